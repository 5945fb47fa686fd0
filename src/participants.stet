// Where each participant stands, for the team.
import calls
import fields
import time { Date }
import server/backend { Now, Staff }
import server/http { Request }
import ./assessment { Assessment }
import ./catalog { Method }
import ./deadlines { Need }
import ./matching { Standing }
import ./roster { Participant }
import ./state { State }

// One participant's row. `method` is the one that they've moved to, and `request` is the
// reason that they gave for an open request.
pub data Case {
  key id: Text,
  name: Text,
  email: Text,
  standing: Standing,
  method: Text,
  last_day: Date?,
  is_extended: Bool,
  need: Need?,
  request: Text?,
}

pub Case is fields.Fields

pub data CaseDetails { row: Case, assessment: Assessment }

export query list(staff: Staff, now: Now, request: Request) -> List<Case> {
  roster.read(staff, request, (db, people) => cases(db, people, time.date(now)))
}

export query one(staff: Staff, now: Now, request: Request, id: Text) -> CaseDetails {
  found = roster.read(staff, request, (db, people) => {
    people
      .first_where(person => person.id == id)
      .map(person => details_of(db, person, time.date(now)))
  })

  found else fail calls.not_found("That person isn't a participant.")
}

pub fn cases(db: State, people: [Participant], today: Date) -> List<Case> {
  offered = catalog.offered(db)
  people.map(person => case_of(db, person, offered, today))
}

fn case_of(db: State, person: Participant, offered: [Method], today: Date) -> Case {
  standing = matching.standing(person.profile, offered)
  deadline = deadlines.deadline_for(db, person.id)
  request = deadlines.open_request(person.profile.request, deadline)
  Case {
    id: person.id,
    name: person.name,
    email: person.email,
    standing,
    method: matching.moved_to(person.profile, offered)?.name else "",
    last_day: deadline?.last_day(),
    is_extended: deadline?.is_extended() else false,
    need: deadlines.need(standing, person.profile.request, deadline, today),
    request: if standing == :moved { none } else { request?.reason },
  }
}

fn details_of(db: State, person: Participant, today: Date) -> CaseDetails {
  offered = catalog.offered(db)
  CaseDetails {
    row: case_of(db, person, offered, today),
    assessment: assessment.assess(person.profile, offered, db.abilities.all().values()),
  }
}

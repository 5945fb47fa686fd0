// Where each participant stands, for the team.
import calls
import fields
import time { Date }
import server/backend { Now, Staff }
import server/http { Request }
import ./access { judged_profile }
import ./assessment { Assessment }
import ./catalog { Method }
import ./deadlines { Need, last_day_of, needs_extension }
import ./matching { Standing, can_do }
import ./moves { has_moved }
import ./roster { Participant, counted }
import ./state { State }

// One participant's row. `method` is the one that they've moved to, and `request` is the
// reason that they gave for an open request.
pub data Case {
  key id: Text,
  name: Text,
  email: Text,
  standing: Standing,
  method: Text,
  last_day: Date?,
  is_extended: Bool,
  need: Need?,
  request: Text?,
}

pub Case is fields.Fields

pub data CaseDetails { row: Case, assessment: Assessment }

// Says that a row goes by this person's own saved profile and extension.
pub spec fn is_case_of(
  row: Case,
  db: State,
  offered: [Method],
  person_id: Str,
  today: Date,
) -> Bool {
  row.id == person_id
    and row.standing == matching.standing(judged_profile(db, person_id), offered)
    and row.last_day == last_day_of(db, person_id)
    and row.is_extended == (row.last_day != db.retirement?.cutoff)
    and (row.need is not none) == needs_extension(db, offered, person_id, today)
}

spec fn is_left_with_nothing(db: State, person_id: Str) -> Bool {
  profile = judged_profile(db, person_id)
  profile.answers.size > 0
    and last_day_of(db, person_id) == db.retirement?.cutoff
    and (every method in catalog.offered(db) {
      any step in method.steps { not can_do(profile, step) }
    })
}

export query list(staff: Staff, now: Now, request: Request) -> List<Case> {
  // Each participant has one row, which is their own.
  claim if succeeds {
    any roster.all_accounts() returned accounts {
      any roster.everyone(db, _, _) returned _ {
        result.size == counted(accounts).size
          and (every i, member in counted(accounts) {
            is_case_of(result[i], db, catalog.offered(db), member.id, time.date(now))
          })
      }
    }
  }

  // Someone is shown as moved just while their method is a way in, and they've tried all of it.
  claim if succeeds {
    any roster.everyone(db, _, _) returned _ {
      every row in result { (row.standing == :moved) == has_moved(db, row.id) }
    }
  }

  // Nobody nears their last day unlisted, unless they've got through all of a method as it is now.
  claim if succeeds {
    any roster.everyone(db, _, _) returned _ {
      every row in result {
        if not has_moved(db, row.id) and last_day_of(db, row.id) is some(day) {
          row.need is not none or day.day_number() - time.date(now).day_number() > 14
        }
      }
    }
  }

  // Nor is anyone left off who has answered, and has neither a method nor time past the cutoff.
  claim if succeeds {
    any roster.everyone(db, _, _) returned _ {
      every row in result {
        if is_left_with_nothing(db, row.id) { row.need is not none }
      }
    }
  }

  roster.read(staff, request, (db, people) => cases(db, people, time.date(now)))
}

export query one(staff: Staff, now: Now, request: Request, id: Text) -> CaseDetails {
  claim if succeeds {
    any roster.everyone(db, _, _) returned _ {
      is_case_of(result.row, db, catalog.offered(db), id, time.date(now))
    }
  }

  found = roster.read(staff, request, (db, people) => {
    people
      .first_where(person => person.id == id)
      .map(person => details_of(db, person, time.date(now)))
  })

  found else fail calls.not_found("That person isn't a participant.")
}

pub fn cases(db: State, people: [Participant], today: Date) -> List<Case> {
  claim if every person in people { identical(person.profile, judged_profile(db, person.id)) } {
    every row in result { (row.standing == :moved) == has_moved(db, row.id) }
  }

  offered = catalog.offered(db)
  people.map(person => case_of(db, person, offered, today))
}

fn case_of(db: State, person: Participant, offered: [Method], today: Date) -> Case {
  claim if identical(person.profile, judged_profile(db, person.id)) {
    is_case_of(result, db, offered, person.id, today)
  }

  standing = matching.standing(person.profile, offered)
  deadline = deadlines.deadline_for(db, person.id)
  request = deadlines.open_request(person.profile.request, deadline)
  Case {
    id: person.id,
    name: person.name,
    email: person.email,
    standing,
    method: matching.moved_to(person.profile, offered)?.name else "",
    last_day: deadline?.last_day(),
    is_extended: deadline?.is_extended() else false,
    need: deadlines.need(standing, person.profile, deadline, today),
    request: if standing == :moved { none } else { request?.reason },
  }
}

fn details_of(db: State, person: Participant, today: Date) -> CaseDetails {
  offered = catalog.offered(db)
  CaseDetails {
    row: case_of(db, person, offered, today),
    assessment: assessment.assess(person.profile, offered, db.abilities.all().values()),
  }
}

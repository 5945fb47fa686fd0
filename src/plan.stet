// A participant's own plan for leaving the old sign-in.
import calls
import time
import server/backend { Now, User }
import ./access
import ./assessment { Assessment }
import ./catalog
import ./deadlines { Timing }
import ./matching
import ./state { Note, Profile, State, TimeRequest }

pub data Plan { assessment: Assessment, timing: Timing?, has_asked: Bool }

// This is none for the team, whose first screen is another.
export query mine(user: User, now: Now, db: State) -> Plan? {
  if not access.is_participant(user.role) { return none }
  profile = access.own_profile(db, user)
  deadline = deadlines.deadline_for(db, user.id)
  Plan {
    assessment: assessment.assess(profile, catalog.offered(db), db.abilities.all().values()),
    timing: deadlines.timing_for(db, user.id, time.date(now)),
    has_asked: deadlines.open_request(profile.request, deadline) is not none,
  }
}

export mutation ask_for_time(user: User, edit db: State, reason: Note) {
  profile = access.own_profile(db, user)
  deadline = deadlines.deadline_for(db, user.id)
    else fail calls.invalid("There's no cutoff yet, so you don't need to ask.")
  if matching.moved_to(profile, catalog.offered(db)) is not none {
    fail calls.invalid("You've told us that you've moved. If that no longer works, say so first.")
  }

  request = TimeRequest { past: deadline.last_day(), reason }
  access.save_own_profile(edit db, user, Profile { ..profile, request })
}

export mutation withdraw_request(user: User, edit db: State) {
  profile = access.own_profile(db, user)
  access.save_own_profile(edit db, user, Profile { ..profile, request: none })
}

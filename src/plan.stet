// A participant's own plan for leaving the old sign-in.
import time
import server/backend { Now, User }
import ./access
import ./assessment { Assessment }
import ./catalog
import ./deadlines { Timing }
import ./state { State }

pub data Plan { assessment: Assessment, timing: Timing? }

// This is none for the team, whose first screen is another.
export query mine(user: User, now: Now, db: State) -> Plan? {
  if not access.is_participant(user.role) { return none }
  profile = access.own_profile(db, user)
  Plan {
    assessment: assessment.assess(profile, catalog.offered(db), db.abilities.all().values()),
    timing: deadlines.timing_for(db, user.id, time.date(now)),
  }
}

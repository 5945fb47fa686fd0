// A participant's own plan for leaving the old sign-in.
import server/backend { User }
import ./access
import ./assessment { Assessment }
import ./catalog
import ./state { State }

pub data Plan { assessment: Assessment }

// This is none for the team, whose first screen is another.
export query mine(user: User, db: State) -> Plan? {
  if not access.is_participant(user.role) { return none }
  profile = access.own_profile(db, user)
  Plan { assessment: assessment.assess(profile, catalog.offered(db), db.abilities.all().values()) }
}

// A participant's own plan for leaving the old sign-in.
import calls
import time
import server/backend { Now, User }
import ./access { judged_profile, saved_profile }
import ./assessment { Assessment }
import ./catalog { Method }
import ./deadlines { Timing }
import ./matching { can_do }
import ./moves { has_moved }
import ./roles { Role }
import ./state { Note, Profile, State, TimeRequest }

pub data Plan { assessment: Assessment, timing: Timing?, has_asked: Bool }

// This is none for the team, whose first screen is another.
export query mine(user: User, now: Now, db: State) -> Plan? {
  spec own = judged_profile(db, user.id)
  claim succeeds and (result is none) == (user.role >= Role.staff.rank())

  // They're suggested just the methods on offer that they can do, going by their own saved profile.
  claim if succeeds and result is some(plan) {
    every method: Method {
      plan.assessment.suggested.has(method)
        == (catalog.offered(db).has(method) and (every step in method.steps { can_do(own, step) }))
    }
  }

  // They've moved just if they've reported success, with a method that's still a way in for them
  // and has nothing that they didn't try.
  claim if succeeds and result is some(plan) {
    (plan.assessment.standing == :moved) == has_moved(db, user.id)
  }

  // They're told that they've moved by the same rule as the team is, and to the same method.
  claim if succeeds and result is some(plan) {
    plan.assessment.standing == matching.standing(own, catalog.offered(db))
      and plan.assessment.move?.method_id == matching.moved_to(own, catalog.offered(db))?.id
  }

  // The last day that they're told is the cutoff or their own extension's end, whichever is later.
  claim if succeeds and result is some(plan) {
    plan.timing?.last_day == deadlines.last_day_of(db, user.id)
  }

  if not access.is_participant(user.role) { return none }
  profile = access.own_judged_profile(db, user)
  deadline = deadlines.deadline_for(db, user.id)
  Plan {
    assessment: assessment.assess(profile, catalog.offered(db), db.abilities.all().values()),
    timing: deadlines.timing_for(db, user.id, time.date(now)),
    has_asked: deadlines.open_request(profile.request, deadline) is not none,
  }
}

export mutation ask_for_time(user: User, edit db: State, reason: Note) {
  spec was = saved_profile(old db, user.id)
  claim if succeeds {
    deadlines.last_day_of(db, user.id) is some(past)
      and identical(saved_profile(db, user.id), Profile {
        ..was,
        request: TimeRequest { past, reason },
      })
  }

  profile = access.own_saved_profile(db, user)
  deadline = deadlines.deadline_for(db, user.id)
    else fail calls.invalid("There's no cutoff yet, so you don't need to ask.")
  if matching.moved_to(access.own_judged_profile(db, user), catalog.offered(db)) is not none {
    fail calls.invalid("You've told us that you've moved. If that no longer works, say so first.")
  }

  request = TimeRequest { past: deadline.last_day(), reason }
  access.save_own_profile(edit db, user, Profile { ..profile, request })
}

export mutation withdraw_request(user: User, edit db: State) {
  spec was = saved_profile(old db, user.id)
  claim if succeeds {
    identical(saved_profile(db, user.id), Profile { ..was, request: none })
  }

  profile = access.own_saved_profile(db, user)
  access.save_own_profile(edit db, user, Profile { ..profile, request: none })
}

// Who has moved, going by what's saved. The claims use this, and the code doesn't.
import ./access { judged_profile }
import ./matching { can_do, was_tried }
import ./state { State }

pub spec fn has_moved(db: State, person_id: Str) -> Bool {
  profile = judged_profile(db, person_id)
  profile.success is some(success)
    and db.methods.row(success.method_id) is some(method)
    and method.is_offered
    and (every id in method.step_ids {
      db.steps.row(id) is some(step) and can_do(profile, step) and was_tried(success, step)
    })
}

pub spec fn keeps_moves(before: State, after: State) -> Bool {
  every person_id: Text {
    if has_moved(before, person_id) { has_moved(after, person_id) }
  }
}

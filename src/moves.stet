// Who has moved, going by what's saved. The claims use this, and the code doesn't.
import ./access { judged_profile }
import ./matching { can_do, was_tried }
import ./merges
import ./state { State, Step }

pub spec fn has_moved(db: State, person_id: Str) -> Bool {
  profile = judged_profile(db, person_id)
  profile.success is some(success)
    and db.methods.row(success.method_id) is some(method)
    and method.is_offered
    and (every id in method.step_ids {
      db.steps.row(id) is some(step) and can_do(profile, step) and was_tried(success, step)
    })
}

pub spec fn keeps_moves(before: State, after: State) -> Bool {
  every person_id: Text {
    if has_moved(before, person_id) { has_moved(after, person_id) }
  }
}

pub spec fn is_stuck_on_either(db: State, person_id: Str, one: Step, other: Step) -> Bool {
  any it in judged_profile(db, person_id).setbacks {
    it.step.id == one.id or it.step.id == other.id
  }
}

spec fn has_done(db: State, person_id: Str, step: Step) -> Bool {
  profile = judged_profile(db, person_id)
  profile.success is some(success) and can_do(profile, step) and was_tried(success, step)
}

// Says that what someone had done before `gone` was merged into `stays` still counts after it.
pub spec fn keeps_step(
  before: State,
  after: State,
  person_id: Str,
  gone: Step,
  stays: Step,
  step: Step,
) -> Bool {
  if has_done(before, person_id, step) and not is_stuck_on_either(before, person_id, gone, stays) {
    if step.id != gone.id {
      has_done(after, person_id, step)
    } else if every id in stays.demands { step.demands.has(id) } {
      has_done(after, person_id, stays)
    }
  }
}

pub proof fn step_is_kept(
  before: State,
  after: State,
  person_id: Str,
  gone: Step,
  stays: Step,
  step: Step,
) {
  require identical(before.profiles, after.profiles)
  require every id: Text {
    was = merges.kept_id(before, id)
    merges.kept_id(after, id) == if was == gone.id { stays.id } else { was }
  }

  claim keeps_step(before, after, person_id, gone, stays, step)
}

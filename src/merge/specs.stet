// The terms in which a merge's claims are written, and the lemma that its proof uses. None of this
// runs, and it calls none of the code that rewrites the methods, so one slip can't change both.
import ../access { judged_profile }
import ../matching { can_do, was_tried }
import ../state { SavedMethod, State, Step }
import ./history

// State.invariants keeps this true.
pub spec fn are_under_own_ids(db: State) -> Bool {
  every id: Text { (db.steps.row(id)?.id else id) == id }
}

pub spec fn is_saved(step: Step, db: State) -> Bool {
  db.steps.row(step.id) == step and not db.merges.has(step.id)
}

// A method that had either step has the kept one once, in the earlier place, and its other steps in
// the same order. Any other method is as it was.
pub spec fn is_merged_method(
  was: SavedMethod?,
  now: SavedMethod?,
  duplicate_id: Str,
  kept_id: Str,
) -> Bool {
  before = was else return now is none
  after = now else return false
  after == SavedMethod { ..before, step_ids: after.step_ids }
    and is_merged_list(before.step_ids, after.step_ids, duplicate_id, kept_id)
}

pub spec fn is_merged_list(before: [Text], after: [Text], duplicate_id: Str, kept_id: Str) -> Bool {
  place = before.find_where(id => id == duplicate_id or id == kept_id) else return after == before
  after.count(id => id == kept_id) == 1
    and (every id in after { id != duplicate_id and (id == kept_id or before.has(id)) })
    and after.get(place) == kept_id
    and after.filter(id => id != kept_id)
      == before.filter(id => id != duplicate_id and id != kept_id)
}

// Says that a method is as it was, or that all its steps exist. That's what a change has to prove
// for the rule “every step of a method exists” in State.invariants, and `merge_in_methods` claims
// it so that a slip is reported there.
pub spec fn is_same_or_whole(before: State, after: State, method_id: Str) -> Bool {
  method = after.methods.row(method_id) else return true
  before.methods.row(method_id) == method or (every id in method.step_ids { after.steps.has(id) })
}

pub spec fn is_stuck_on_either(db: State, person_id: Str, one: Step, other: Step) -> Bool {
  any it in judged_profile(db, person_id).setbacks {
    it.step.id == one.id or it.step.id == other.id
  }
}

spec fn has_done(db: State, person_id: Str, step: Step) -> Bool {
  profile = judged_profile(db, person_id)
  profile.success is some(success) and can_do(profile, step) and was_tried(success, step)
}

// Says that what someone had done before `gone` was merged into `stays` still counts after it.
pub spec fn keeps_step(
  before: State,
  after: State,
  person_id: Str,
  gone: Step,
  stays: Step,
  step: Step,
) -> Bool {
  if has_done(before, person_id, step) and not is_stuck_on_either(before, person_id, gone, stays) {
    if step.id != gone.id {
      has_done(after, person_id, step)
    } else if every id in stays.demands { step.demands.has(id) } {
      has_done(after, person_id, stays)
    }
  }
}

// `merge` uses this on each step of someone's method, to show that they stay moved.
pub proof fn step_is_kept(
  before: State,
  after: State,
  person_id: Str,
  gone: Step,
  stays: Step,
  step: Step,
) {
  require identical(before.profiles, after.profiles)
  require every id: Text {
    was = history.kept_id(before, id)
    history.kept_id(after, id) == if was == gone.id { stays.id } else { was }
  }

  claim keeps_step(before, after, person_id, gone, stays, step)
}

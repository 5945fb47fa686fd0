// What a participant reports after trying a method. No export here names a person, so each can only
// report for themselves.
//
// Put a new export in another file. main.stet's claim can't keep those here from calling `worked`,
// so each says so itself, and reports.tests fails if there's one more.
import calls { Seen }
import time
import server/backend { Now, User }
import ./access { judged_profile, saved_profile }
import ./catalog { Method }
import ./matching { can_do }
import ./merge/history { kept_id }
import ./state { Note, Profile, Setback, State, Step, Success }

// allow(mass-assignment): what was seen is only compared.
export mutation worked(user: User, now: Now, edit db: State, seen: Seen<Method>) {
  spec was = saved_profile(old db, user.id)
  spec success = Success {
    method_id: seen.value.id,
    day: time.date(now),
    tried: Frozen.of(seen.value.steps),
    made_at: now,
  }

  // It records the method as they saw it and nothing else, and only if that's a way in for them.
  claim if succeeds {
    identical(saved_profile(db, user.id), Profile { ..was, success })
  }

  claim if succeeds {
    catalog.offered(old db).has(seen.value)
      and (every step in seen.value.steps { can_do(judged_profile(old db, user.id), step) })
  }

  method = tried_method(db, user, seen)
  report = Success {
    method_id: method.id,
    day: time.date(now),
    tried: Frozen.of(method.steps),
    made_at: now,
  }

  access.save_own_success(edit db, user, report)
}

export mutation stopped_working(user: User, edit db: State) {
  claim never uses worked

  spec was = saved_profile(old db, user.id)
  claim if succeeds {
    identical(saved_profile(db, user.id), Profile { ..was, success: none })
  }

  profile = access.own_saved_profile(db, user)
  access.save_own_profile(edit db, user, Profile { ..profile, success: none })
}

// allow(mass-assignment): what was seen is only compared.
export mutation got_stuck(
  user: User,
  now: Now,
  edit db: State,
  seen: Seen<Method>,
  step_id: Text,
  note: Note,
) {
  claim never uses worked

  spec was = judged_profile(old db, user.id)

  // That step is ruled out for them, and so is whatever was before.
  claim if succeeds {
    every step: Step {
      if can_do(judged_profile(db, user.id), step) { step.id != step_id and can_do(was, step) }
    }
  }

  // No report that's left says that they got past it, whatever its method has for now.
  claim if succeeds and judged_profile(db, user.id).success is some(kept) {
    every step: Step {
      if matching.was_tried(kept, step) { step.id != step_id }
    }
  }

  var profile = access.own_saved_profile(db, user)
  step = tried_method(db, user, seen).steps.first_where(it => it.id == step_id)
    else fail calls.invalid("Choose one of this method's steps.", field: "step_id")

  // This can't happen, since a merge takes its duplicate out of every method. But no rule of State
  // says so, and the claims above need the setback to go on being about `step_id`.
  if db.merges.has(step_id) { panic("no method has a step that was merged away") }

  if success_has_step(db, profile, step_id) { profile.success = none }
  profile.setbacks.push(Setback { step, note, id: "{step_id} at {now.ms()}" })
  access.save_own_profile(edit db, user, profile)
}

export mutation try_again(user: User, edit db: State, step_id: Text) {
  claim never uses worked

  spec was = saved_profile(old db, user.id)
  spec asked_id = kept_id(old db, step_id)
  spec setbacks = was.setbacks.filter(setback => kept_id(old db, setback.step.id) != asked_id)
  spec was_stuck = any setback in was.setbacks { kept_id(old db, setback.step.id) == asked_id }

  // The setback goes, and with it only a success that it stood in the way of.
  claim if succeeds {
    success = if was_stuck and success_has_step(old db, was, asked_id) { none } else { was.success }
    identical(saved_profile(db, user.id), Profile { ..was, setbacks, success })
  }

  var profile = access.own_saved_profile(db, user)
  id = kept_id(db, step_id)  // Their page may be from before a merge.

  // Their method may have gained the step since they got stuck, and they have yet to get past it.
  is_stuck = profile.setbacks.any(setback => kept_id(db, setback.step.id) == id)
  if is_stuck and success_has_step(db, profile, id) { profile.success = none }
  profile.setbacks.retain(setback => kept_id(db, setback.step.id) != id)
  access.save_own_profile(edit db, user, profile)
}

// A report is about the steps that the person followed, so it's refused if those have changed.
fn tried_method(db: State, user: User, seen: Seen<Method>) -> Method {
  profile = access.own_judged_profile(db, user)
  method = catalog.offered(db).first_where(it => it.id == seen.value.id)
    else fail calls.not_found("That method is no longer on offer.")
  seen.check_unchanged(method)
  if not matching.suits(profile, method) {
    fail calls.invalid(
      "That method isn't suggested for you. If you can use it, change your answers."
    )
  }

  method
}

// Whether the method that they've reported success with had this step then, or has it now.
fn success_has_step(db: State, profile: Profile, step_id: Str) -> Bool {
  success = profile.success else return false
  (success.tried is some(tried) and tried.any(step => kept_id(db, step.id) == step_id))
    or (db.methods.get(success.method_id) is some(method) and method.step_ids.has(step_id))
}

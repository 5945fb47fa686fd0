// Merging a step that was written twice. This file changes the steps and the methods, history.stet
// says what that means for people's reports, and specs.stet has the terms that the claims use.
//
// It's a part of steps.stet, so the page calls it as `Server.steps.merge`.
part of steps

import ../access { judged_profile }
import ../matching { can_do }
import ../moves { has_moved }
import ../state { Merge, SavedMethod }
import ./history
import ./specs {
  are_under_own_ids, is_merged_list, is_merged_method, is_same_or_whole, is_saved,
  is_stuck_on_either,
}

// allow(mass-assignment): what was seen is only compared.
export mutation merge(_: Staff, edit db: State, seen_duplicate: Seen<Step>, seen_kept: Seen<Step>) {
  spec gone = seen_duplicate.value
  spec stays = seen_kept.value

  // It's made just if they're two steps, each as it was shown. Otherwise nothing changes.
  claim succeeds == (gone.id != stays.id and is_saved(gone, old db) and is_saved(stays, old db))
  claim if fails { identical(db, old db) }

  claim if succeeds {
    every id: Text {
      is_merged_method((old db).methods.row(id), db.methods.row(id), gone.id, stays.id)
    }
  }

  // The duplicate leaves the list. No other step changes, and nor does anyone's profile.
  claim if succeeds {
    every id: Text {
      db.steps.row(id) == if id == gone.id { none } else { (old db).steps.row(id) }
    }
  }

  claim if succeeds { db.methods_with(gone.id).is_empty() }
  claim identical(db, State { ..old db, steps: db.steps, merges: db.merges, methods: db.methods })

  // It costs nobody their move, unless the kept step demands more or they're stuck on either.
  claim if succeeds
      and are_under_own_ids(old db)
      and (every id in stays.demands { gone.demands.has(id) }) {
    every person_id: Text {
      if has_moved(old db, person_id) and not is_stuck_on_either(old db, person_id, gone, stays) {
        has_moved(db, person_id)
      }
    }
  }

  // Nobody is sent to the kept step if they got stuck on it under either name.
  claim if succeeds {
    every person_id: Text {
      if is_stuck_on_either(old db, person_id, gone, stays) {
        not can_do(judged_profile(db, person_id), stays)
      }
    }
  }

  (duplicate, kept) = (unchanged_step(db, seen_duplicate), unchanged_step(db, seen_kept))
  if duplicate.id == kept.id { fail calls.invalid("A step can't be merged into itself.") }

  db.steps.remove(duplicate.id)
  merge_in_methods(edit db, duplicate.id, kept.id)
  history.record(edit db, Merge { duplicate, kept })
  prove every id: Text { db.methods.row(id)?.step_ids.has(gone.id) != true }
  prove every person_id: Text {
    every step: Step { specs.keeps_step(old db, db, person_id, gone, stays, step) }
  } by {
    specs.step_is_kept(old db, db, person_id, gone, stays, step)
  }
}

fn unchanged_step(db: State, seen: Seen<Step>) -> Step {
  Step { id, text, .. } = seen.value
  if db.merges.has(id) {
    fail calls.not_found("“{text}” has been merged into another step.")
  }

  saved = db.steps.get(id) else fail calls.not_found("“{text}” has been deleted.")
  seen.check_unchanged(
    saved,
    message: "“{text}” has been edited since you chose it. Cancel, and start again.",
  )
  saved
}

fn merge_in_methods(edit db: State, duplicate_id: Str, kept_id: Str) {
  proved require duplicate_id != kept_id
  claim identical(db, State { ..old db, methods: db.methods })
  claim every id: Text {
    is_merged_method((old db).methods.row(id), db.methods.row(id), duplicate_id, kept_id)
      and is_same_or_whole(old db, db, id)
  }

  rows = db.methods.all().to_list()
  for at, (id, method) in rows {
    invariant every other: Text {
      if any row in rows[..at] { row.0 == other } {
        is_merged_method((old db).methods.row(other), db.methods.row(other), duplicate_id, kept_id)
          and is_same_or_whole(old db, db, other)
      } else {
        db.methods.row(other) == (old db).methods.row(other)
      }
    }

    step_ids = merged_ids(method.step_ids, duplicate_id, kept_id)
    if step_ids == method.step_ids { continue }

    // This can't happen, since the only step that has gone was just replaced. But a proof doesn't
    // assume that the saved rows obey State.invariants, and needs this to show that these do.
    if not step_ids.all(step_id => db.steps.has(step_id)) { panic("a method's steps exist") }
    db.methods.put(id, SavedMethod { ..method, step_ids })
  }
}

// The kept step takes the earliest place that either had.
fn merged_ids(ids: [Text], duplicate_id: Str, kept_id: Str) -> List<Text> {
  claim if duplicate_id != kept_id { is_merged_list(ids, result, duplicate_id, kept_id) }

  place = ids.find_where(id => id == duplicate_id or id == kept_id) else return ids
  var merged = ids.filter(id => id != duplicate_id and id != kept_id)
  merged.insert(place, kept_id)
  merged
}

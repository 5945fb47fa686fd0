// The steps that methods are made of. Methods share them, so that a picture puzzle that's in three
// methods is one barrier, and is mended once.
import calls { Edit, Seen }
import unicode
import server/backend { Staff, Tx }
import ./access { judged_profile }
import ./matching { can_do }
import ./merges
import ./moves { has_moved, is_stuck_on_either, keeps_moves }
import ./state { Merge, SavedMethod, State, Step, Title }

pub data StepDetails { text: Title, demands: List<Text> }

pub data ListedStep { step: Step, method_names: List<Text> }

export query list(_: Staff, db: State) -> List<ListedStep> {
  db.steps.all().values().map(step => ListedStep {
    step,
    method_names: db.methods_with(step.id).map(method => Text(method.name)),
  })
}

export mutation add(_: Staff, edit db: State, edit tx: Tx, details: StepDetails) -> Text {
  id = tx.new_id()
  db.steps.insert(id, checked_step(db, id, details))
  id
}

export mutation update(
  _: Staff,
  edit db: State,
  id: Text,
  change: Edit<StepDetails>,
) -> StepDetails {
  // An edit that adds no demand costs nobody their move. Each step is saved under its own id.
  claim if succeeds and (old db).steps.row(id) is some(was) and was.id == id {
    if every demand in result.demands { was.demands.has(demand) } { keeps_moves(old db, db) }
  }

  saved = db.steps.get(id) else fail calls.not_found("That step has been deleted.")
  step = checked_step(db, id, change.over(details_of(saved)))
  db.steps.put(id, step)
  details_of(step)
}

export mutation delete(_: Staff, edit db: State, id: Text, seen: Seen<StepDetails>) {
  saved = db.steps.get(id) else return
  seen.check_unchanged(details_of(saved))
  if db.methods_with(id).first() is some(method) {
    fail calls.invalid("“{method.name}” has that step. Take it out of the method first.")
  }

  db.steps.remove(id)
}

// allow(mass-assignment): what was seen is only compared.
export mutation merge(_: Staff, edit db: State, seen_duplicate: Seen<Step>, seen_kept: Seen<Step>) {
  spec gone = seen_duplicate.value
  spec stays = seen_kept.value

  // It's made just if they're two steps, each as it was shown. Otherwise nothing changes.
  claim succeeds == (gone.id != stays.id and is_saved(gone, old db) and is_saved(stays, old db))
  claim if fails { identical(db, old db) }

  claim if succeeds {
    every id: Text {
      is_merged_method((old db).methods.row(id), db.methods.row(id), gone.id, stays.id)
    }
  }

  // The duplicate leaves the list. No other step changes, and nor does anyone's profile.
  claim if succeeds {
    every id: Text {
      db.steps.row(id) == if id == gone.id { none } else { (old db).steps.row(id) }
    }
  }

  claim if succeeds { db.methods_with(gone.id).is_empty() }
  claim identical(db, State { ..old db, steps: db.steps, merges: db.merges, methods: db.methods })

  // It costs nobody their move, unless the kept step demands more or they're stuck on either.
  claim if succeeds
      and are_under_own_ids(old db)
      and (every id in stays.demands { gone.demands.has(id) }) {
    every person_id: Text {
      if has_moved(old db, person_id) and not is_stuck_on_either(old db, person_id, gone, stays) {
        has_moved(db, person_id)
      }
    }
  }

  // Nobody is sent to the kept step if they got stuck on it under either name.
  claim if succeeds {
    every person_id: Text {
      if is_stuck_on_either(old db, person_id, gone, stays) {
        not can_do(judged_profile(db, person_id), stays)
      }
    }
  }

  (duplicate, kept) = (unchanged_step(db, seen_duplicate), unchanged_step(db, seen_kept))
  if duplicate.id == kept.id { fail calls.invalid("A step can't be merged into itself.") }

  db.steps.remove(duplicate.id)
  merge_in_methods(edit db, duplicate.id, kept.id)
  merges.record(edit db, Merge { duplicate, kept })
  prove every id: Text { db.methods.row(id)?.step_ids.has(gone.id) != true }
  prove every person_id: Text {
    every step: Step { moves.keeps_step(old db, db, person_id, gone, stays, step) }
  } by {
    moves.step_is_kept(old db, db, person_id, gone, stays, step)
  }
}

// State.invariants keeps this true.
spec fn are_under_own_ids(db: State) -> Bool {
  every id: Text { (db.steps.row(id)?.id else id) == id }
}

spec fn is_saved(step: Step, db: State) -> Bool {
  db.steps.row(step.id) == step and not db.merges.has(step.id)
}

// A method that had either step has the kept one once, in the earlier place, and its other steps in
// the same order. Any other method is as it was.
spec fn is_merged_method(
  was: SavedMethod?,
  now: SavedMethod?,
  duplicate_id: Str,
  kept_id: Str,
) -> Bool {
  before = was else return now is none
  after = now else return false
  after == SavedMethod { ..before, step_ids: after.step_ids }
    and is_merged_list(before.step_ids, after.step_ids, duplicate_id, kept_id)
}

spec fn is_merged_list(before: [Text], after: [Text], duplicate_id: Str, kept_id: Str) -> Bool {
  place = before.find_where(id => id == duplicate_id or id == kept_id) else return after == before
  after.count(id => id == kept_id) == 1
    and (every id in after { id != duplicate_id and (id == kept_id or before.has(id)) })
    and after.get(place) == kept_id
    and after.filter(id => id != kept_id)
      == before.filter(id => id != duplicate_id and id != kept_id)
}

fn unchanged_step(db: State, seen: Seen<Step>) -> Step {
  Step { id, text, .. } = seen.value
  if db.merges.has(id) {
    fail calls.not_found("“{text}” has been merged into another step.")
  }

  saved = db.steps.get(id) else fail calls.not_found("“{text}” has been deleted.")
  seen.check_unchanged(
    saved,
    message: "“{text}” has been edited since you chose it. Cancel, and start again.",
  )
  saved
}

fn merge_in_methods(edit db: State, duplicate_id: Str, kept_id: Str) {
  proved require duplicate_id != kept_id
  claim identical(db, State { ..old db, methods: db.methods })
  claim every id: Text {
    is_merged_method((old db).methods.row(id), db.methods.row(id), duplicate_id, kept_id)
      and is_same_or_whole(old db, db, id)
  }

  rows = db.methods.all().to_list()
  for at, (id, method) in rows {
    invariant every other: Text {
      if any row in rows[..at] { row.0 == other } {
        is_merged_method((old db).methods.row(other), db.methods.row(other), duplicate_id, kept_id)
          and is_same_or_whole(old db, db, other)
      } else {
        db.methods.row(other) == (old db).methods.row(other)
      }
    }

    step_ids = merged_ids(method.step_ids, duplicate_id, kept_id)
    if step_ids == method.step_ids { continue }
    if not step_ids.all(step_id => db.steps.has(step_id)) { panic("a method's steps exist") }
    db.methods.put(id, SavedMethod { ..method, step_ids })
  }
}

// Says that a method is as it was, or that all its steps exist.
spec fn is_same_or_whole(before: State, after: State, method_id: Str) -> Bool {
  method = after.methods.row(method_id) else return true
  before.methods.row(method_id) == method or (every id in method.step_ids { after.steps.has(id) })
}

// The kept step takes the earliest place that either had.
fn merged_ids(ids: [Text], duplicate_id: Str, kept_id: Str) -> List<Text> {
  claim if duplicate_id != kept_id { is_merged_list(ids, result, duplicate_id, kept_id) }

  place = ids.find_where(id => id == duplicate_id or id == kept_id) else return ids
  var merged = ids.filter(id => id != duplicate_id and id != kept_id)
  merged.insert(place, kept_id)
  merged
}

fn details_of(step: Step) -> StepDetails { StepDetails { text: step.text, demands: step.demands } }

fn checked_step(db: State, id: Str, details: StepDetails) -> Step {
  StepDetails { text, demands } = details
  key = unicode.name_key(text)
  if db.steps.all().values().any(other => other.id != id and unicode.name_key(other.text) == key) {
    fail calls.invalid("There's already a step that says that.")
  }

  if not demands.all(ability_id => db.abilities.has(ability_id)) {
    fail calls.invalid("One of those abilities has been deleted. Check what the step demands.")
  }

  if Set.of(demands).size < demands.size { fail calls.invalid("List each ability only once.") }
  Step { id, text, demands: demands.sorted() }
}

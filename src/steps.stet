// The steps that methods are made of. Methods share them, so that a picture puzzle that's in three
// methods is one barrier, and is mended once.
import calls { Edit, Seen }
import unicode
import server/backend { Staff, Tx }
import ./merges
import ./moves { keeps_moves }
import ./state { Merge, SavedMethod, State, Step, Title }

pub data StepDetails { text: Title, demands: List<Text> }

pub data ListedStep { step: Step, method_names: List<Text> }

export query list(_: Staff, db: State) -> List<ListedStep> {
  db.steps.all().values().map(step => ListedStep {
    step,
    method_names: db.methods_with(step.id).map(method => Text(method.name)),
  })
}

export mutation add(_: Staff, edit db: State, edit tx: Tx, details: StepDetails) -> Text {
  id = tx.new_id()
  db.steps.insert(id, checked_step(db, id, details))
  id
}

export mutation update(
  _: Staff,
  edit db: State,
  id: Text,
  change: Edit<StepDetails>,
) -> StepDetails {
  // An edit that adds no demand costs nobody their move. Each step is saved under its own id.
  claim if succeeds and (old db).steps.row(id) is some(was) and was.id == id {
    if every demand in result.demands { was.demands.has(demand) } { keeps_moves(old db, db) }
  }

  saved = db.steps.get(id) else fail calls.not_found("That step has been deleted.")
  details = change.over(details_of(saved))
  db.steps.put(id, checked_step(db, id, details))
  details
}

export mutation delete(_: Staff, edit db: State, id: Text, seen: Seen<StepDetails>) {
  saved = db.steps.get(id) else return
  seen.check_unchanged(details_of(saved))
  if db.methods_with(id).first() is some(method) {
    fail calls.invalid("“{method.name}” has that step. Take it out of the method first.")
  }

  db.steps.remove(id)
}

// allow(mass-assignment): what was seen is only compared.
export mutation merge(_: Staff, edit db: State, seen_duplicate: Seen<Step>, seen_kept: Seen<Step>) {
  (duplicate, kept) = (unchanged_step(db, seen_duplicate), unchanged_step(db, seen_kept))
  if duplicate.id == kept.id { fail calls.invalid("A step can't be merged into itself.") }

  for (id, method) in db.methods.all().to_list() {
    if method.step_ids.has(duplicate.id) {
      step_ids = merged_ids(method.step_ids, duplicate.id, kept.id)
      db.methods.put(id, SavedMethod { ..method, step_ids })
    }
  }

  db.steps.remove(duplicate.id)
  merges.record(edit db, Merge { duplicate, kept })
}

fn unchanged_step(db: State, seen: Seen<Step>) -> Step {
  Step { id, text, .. } = seen.value
  if db.merges.has(id) {
    fail calls.not_found("“{text}” has been merged into another step.")
  }

  saved = db.steps.get(id) else fail calls.not_found("“{text}” has been deleted.")
  seen.check_unchanged(saved, message: "“{text}” has been edited since you chose it. Cancel, and start again.")
  saved
}

// The kept step takes the earliest place that either had.
fn merged_ids(ids: [Text], duplicate_id: Str, kept_id: Str) -> List<Text> {
  place = ids.find_where(id => id == duplicate_id or id == kept_id) else return ids
  var merged = ids.filter(id => id != duplicate_id and id != kept_id)
  merged.insert(place, kept_id)
  merged
}

fn details_of(step: Step) -> StepDetails { StepDetails { text: step.text, demands: step.demands } }

fn checked_step(db: State, id: Str, details: StepDetails) -> Step {
  StepDetails { text, demands } = details
  key = unicode.name_key(text)
  if db.steps.all().values().any(other => other.id != id and unicode.name_key(other.text) == key) {
    fail calls.invalid("There's already a step that says that.")
  }

  if not demands.all(ability_id => db.abilities.has(ability_id)) {
    fail calls.invalid("One of those abilities has been deleted. Check what the step demands.")
  }

  if Set.of(demands).size < demands.size { fail calls.invalid("List each ability only once.") }
  Step { id, text, demands }
}

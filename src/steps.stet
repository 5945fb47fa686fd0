// The steps that methods are made of. Methods share them, so that a picture puzzle that's in three
// methods is one barrier, and is mended once.
import calls { Edit, Seen }
import unicode
import server/backend { Staff, Tx }
import ./moves { keeps_moves }
import ./state { State, Step, Title }

part merge/mutation

pub data StepDetails { text: Title, demands: List<Text> }

pub data ListedStep { step: Step, method_names: List<Text> }

export query list(_: Staff, db: State) -> List<ListedStep> {
  db.steps.all().values().map(step => ListedStep {
    step,
    method_names: db.methods_with(step.id).map(method => Text(method.name)),
  })
}

export mutation add(_: Staff, edit db: State, edit tx: Tx, details: StepDetails) -> Text {
  id = tx.new_id()
  db.steps.insert(id, checked_step(db, id, details))
  id
}

export mutation update(
  _: Staff,
  edit db: State,
  id: Text,
  change: Edit<StepDetails>,
) -> StepDetails {
  // An edit that adds no demand costs nobody their move. Each step is saved under its own id.
  claim if succeeds and (old db).steps.row(id) is some(was) and was.id == id {
    if every demand in result.demands { was.demands.has(demand) } { keeps_moves(old db, db) }
  }

  saved = db.steps.get(id) else fail calls.not_found("That step has been deleted.")
  step = checked_step(db, id, change.over(details_of(saved)))
  db.steps.put(id, step)
  details_of(step)
}

export mutation delete(_: Staff, edit db: State, id: Text, seen: Seen<StepDetails>) {
  saved = db.steps.get(id) else return
  seen.check_unchanged(details_of(saved))
  if db.methods_with(id).first() is some(method) {
    fail calls.invalid("“{method.name}” has that step. Take it out of the method first.")
  }

  db.steps.remove(id)
}

fn details_of(step: Step) -> StepDetails { StepDetails { text: step.text, demands: step.demands } }

fn checked_step(db: State, id: Str, details: StepDetails) -> Step {
  StepDetails { text, demands } = details
  key = unicode.name_key(text)
  if db.steps.all().values().any(other => other.id != id and unicode.name_key(other.text) == key) {
    fail calls.invalid("There's already a step that says that.")
  }

  if not demands.all(ability_id => db.abilities.has(ability_id)) {
    fail calls.invalid("One of those abilities has been deleted. Check what the step demands.")
  }

  if Set.of(demands).size < demands.size { fail calls.invalid("List each ability only once.") }
  Step(id, text, demands)
}

// The abilities that a step may demand, which are also what participants are asked about.
import calls
import unicode
import server/backend { Staff, Tx }
import ./state { Ability, Note, State, Title, Topic }

export query list(_: Staff, db: State) -> List<Ability> { db.abilities.all().values() }

export mutation add(
  _: Staff,
  edit db: State,
  edit tx: Tx,
  topic: Topic,
  wording: Title,
  hint: Note,
) -> Text {
  key = unicode.name_key(wording)
  if db.abilities.all().values().any(other => unicode.name_key(other.wording) == key) {
    fail calls.invalid("Participants are already asked that.", field: "wording")
  }

  id = tx.new_id()
  db.abilities.insert(id, Ability { id, topic, wording, hint })
  id
}

export mutation delete(_: Staff, edit db: State, id: Text) {
  if db.steps_demanding(id).first() is some(step) {
    fail calls.invalid("The step “{step.text}” demands that. Change the step first.")
  }

  db.abilities.remove(id)
}

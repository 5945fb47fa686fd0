// The team's replacements for the old sign-in.
import calls { Edit, Seen }
import unicode
import server/backend { Staff, Tx }
import ./catalog { Method }
import ./moves { keeps_moves }
import ./state { Note, SavedMethod, State, Title }

// A method is saved whole, so that participants never see one that's half edited.
pub data MethodDetails { name: Title, summary: Note, step_ids: List<Text> }

pub data ListedMethod { method: Method, is_offered: Bool }

export query list(_: Staff, db: State) -> List<ListedMethod> {
  db.methods.all().to_list().map(((id, saved)) => ListedMethod {
    method: catalog.method(db, id, saved),
    is_offered: saved.is_offered,
  })
}

export query details(_: Staff, db: State, id: Text) -> MethodDetails { details_of(find(db, id)) }

export mutation add(_: Staff, edit db: State, edit tx: Tx, entered: MethodDetails) -> Text {
  id = tx.new_id()
  db.methods.insert(id, checked_method(db, id, entered, is_offered: false))
  id
}

export mutation update(
  _: Staff,
  edit db: State,
  id: Text,
  change: Edit<MethodDetails>,
) -> MethodDetails {
  // An edit that adds no step costs nobody their move.
  claim if succeeds and (old db).methods.row(id) is some(was) {
    if every step_id in result.step_ids { was.step_ids.has(step_id) } { keeps_moves(old db, db) }
  }

  saved = find(db, id)
  entered = change.over(details_of(saved))
  db.methods.put(id, checked_method(db, id, entered, saved.is_offered))
  entered
}

// allow(mass-assignment): what was seen is only compared.
export mutation set_offered(
  _: Staff,
  edit db: State,
  id: Text,
  seen: Seen<Method>,
  is_offered: Bool,
) {
  saved = find(db, id)
  seen.check_unchanged(catalog.method(db, id, saved))
  db.methods.put(id, checked_method(db, id, details_of(saved), is_offered))
}

// allow(mass-assignment): what was seen is only compared.
export mutation delete(_: Staff, edit db: State, id: Text, seen: Seen<Method>) {
  saved = db.methods.get(id) else return
  if saved.is_offered {
    fail calls.invalid("That method is on offer. Withdraw it first.")
  }

  seen.check_unchanged(catalog.method(db, id, saved))
  db.methods.remove(id)
}

fn find(db: State, id: Str) -> SavedMethod {
  db.methods.get(id) else fail calls.not_found("That method has been deleted.")
}

fn details_of(saved: SavedMethod) -> MethodDetails {
  MethodDetails { name: saved.name, summary: saved.summary, step_ids: saved.step_ids }
}

fn checked_method(db: State, id: Str, entered: MethodDetails, is_offered: Bool) -> SavedMethod {
  MethodDetails { name, summary, step_ids } = entered
  if is_name_taken(db, id, name) { fail calls.invalid("There's already a method of that name.") }
  if Set.of(step_ids).size < step_ids.size { fail calls.invalid("List each step only once.") }

  if not step_ids.all(step_id => db.steps.has(step_id)) {
    fail calls.invalid("One of those steps has been deleted. Check the list, and save it again.")
  }

  // With no steps, it would suit everyone.
  if is_offered and step_ids.is_empty() {
    fail calls.invalid("A method that's on offer needs at least one step.")
  }

  SavedMethod { name, summary, step_ids, is_offered }
}

fn is_name_taken(db: State, own_id: Str, name: Str) -> Bool {
  key = unicode.name_key(name)
  db.methods.all()
    .to_list()
    .any(((id, other)) => id != own_id and unicode.name_key(other.name) == key)
}

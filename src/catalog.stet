// Reads the saved methods, with their steps filled in.
import ./state { Note, SavedMethod, State, Step, Title }

pub data Method { key id: Text, name: Title, summary: Note, steps: List<Step> }

pub fn method(db: State, id: Str, saved: SavedMethod) -> Method {
  // No step is lost on the way, so a method is never judged by only some of its steps.
  claim result.id == id and result.steps.size == saved.step_ids.size
  claim every i, step in result.steps { db.steps.row(saved.step_ids[i]) == step }

  steps = saved.step_ids.map(step_id => db.steps.get(step_id) else panic("a method's steps exist"))
  Method { id, name: saved.name, summary: saved.summary, steps }
}

pub fn offered(db: State) -> List<Method> {
  // No draft is among them, each has all its steps, and no method on offer is left out.
  claim every it in result {
    db.methods.row(it.id) is some(saved)
      and saved.is_offered
      and it.steps.size == saved.step_ids.size
      and (every i, step in it.steps { db.steps.row(saved.step_ids[i]) == step })
  }

  claim every id: Text {
    if db.methods.row(id)?.is_offered == true {
      any it in result { it.id == id }
    }
  }

  db.methods.all()
    .to_list()
    .filter(((_, saved)) => saved.is_offered)
    .map(((id, saved)) => method(db, id, saved))
}

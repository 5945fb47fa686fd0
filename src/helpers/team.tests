// What the team does and sees, by the calls that its screens make.
import calls { Edit, Seen }
import time
import server/scenarios { StoredRow, TestClient, stored_rows }
import ../catalog { Method }
import ../extensions
import ../methods { MethodDetails }
import ../participants { Case }
import ../retirement { RetirementDetails }
import ../state { Step, Title }
import ../steps { StepDetails }

// A scene starts on March 1, 2027.
pub fn day(text: Str) -> time.Date { time.Date.parse(text) else panic("that isn't a date") }

pub fn set_cutoff(team: TestClient, cutoff: Str, old_method: Title = "Grid card") {
  entered = some(RetirementDetails { old_method, cutoff: day(cutoff) })
  _ = team.send(Server.retirement.set(Edit.of(team.send(Server.retirement.details()), entered)))
}

pub fn add_step(team: TestClient, text: Title, demands: List<Text>) -> Text {
  team.send(Server.steps.add(StepDetails { text, demands }))
}

pub fn saved_step(team: TestClient, id: Str) -> Step {
  team.send(Server.steps.list()).first_where(it => it.step.id == id)?.step else panic("not listed")
}

pub fn set_step(team: TestClient, id: Str, text: Title, demands: List<Text>) {
  saved = saved_step(team, id)
  was = StepDetails { text: saved.text, demands: saved.demands }
  _ = team.send(Server.steps.update(id, Edit.of(was, StepDetails { text, demands })))
}

pub fn merge_steps(team: TestClient, duplicate_id: Str, kept_id: Str) {
  (duplicate, kept) = (saved_step(team, duplicate_id), saved_step(team, kept_id))
  team.send(Server.steps.merge(Seen.of(duplicate), Seen.of(kept)))
}

pub fn add_method(team: TestClient, name: Title, step_ids: List<Text>) -> Text {
  team.send(Server.methods.add(MethodDetails { name, summary: "", step_ids }))
}

pub fn offer_method(team: TestClient, name: Title, step_ids: List<Text>) -> Text {
  id = add_method(team, name, step_ids)
  set_on_offer(team, id, true)
  id
}

// Returns the method as a screen would show it now.
pub fn seen_method(team: TestClient, id: Str) -> Seen<Method> {
  listed = team.send(Server.methods.list())
  Seen.of((listed.first_where(it => it.method.id == id) else panic("it isn't listed")).method)
}

pub fn set_on_offer(team: TestClient, id: Str, is_offered: Bool) {
  team.send(Server.methods.set_offered(id, seen_method(team, id), is_offered))
}

pub fn set_steps(team: TestClient, id: Str, step_ids: List<Text>) {
  was = team.send(Server.methods.details(id))
  _ = team.send(Server.methods.update(id, Edit.of(was, MethodDetails { ..was, step_ids })))
}

pub fn case_named(team: TestClient, name: Str) -> Case {
  team.send(Server.participants.list()).first_where(it => it.name == name) else panic("not listed")
}

pub fn extend(team: TestClient, name: Str, until: Str) {
  _ = team.send(Server.extensions.grant([case_named(team, name).id], day(until)))
}

// For showing that something has changed nothing, or has been saved.
pub fn saved_data() -> List<StoredRow> {
  ["steps", "merges", "methods", "profiles", "mail_records"].flat_map(name => stored_rows(name))
}

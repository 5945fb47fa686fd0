// What a participant does and sees.
import calls { Edit }
import test_tabs { BrowserTab, css }
import server/scenarios { TestClient }
import ../answers
import ../assessment { Assessment }
import ../matching { Standing }
import ../plan
import ../reports
import ../state { Note }
import ./accounts { joined }
import ./team { seen_method }

// Answers every question, ticking those with these wordings.
pub fn answer(person: TestClient, wordings: [Str]) {
  asked = person.send(Server.answers.questions())
  ticked = asked.abilities.filter(it => wordings.has(it.wording)).map(it => it.id)
  shown = asked.abilities.map(it => it.id)
  _ = person.send(Server.answers.save(shown, Edit.of(asked.ticked, ticked)))
}

pub fn joined_who_can(name: Str, wordings: [Str]) -> TestClient {
  person = joined(name)
  answer(person, wordings)
  person
}

// A report names the method as it is now. `team` looks that up, so it can even be a draft.
pub fn report_success(team: TestClient, person: TestClient, method_id: Str) {
  person.send(Server.reports.worked(seen_method(team, method_id)))
}

pub fn report_setback(
  team: TestClient,
  person: TestClient,
  method_id: Str,
  step_id: Str,
  note: Note = "It froze",
) {
  person.send(Server.reports.got_stuck(seen_method(team, method_id), step_id, note))
}

pub fn joined_and_moved(
  team: TestClient,
  name: Str,
  wordings: [Str],
  method_id: Str,
) -> TestClient {
  person = joined_who_can(name, wordings)
  report_success(team, person, method_id)
  expect standing_of(person) == :moved
  person
}

pub fn assessment_of(person: TestClient) -> Assessment {
  person.send(Server.plan.mine())?.assessment else panic("they aren't a participant")
}

pub fn standing_of(person: TestClient) -> Standing { assessment_of(person).standing }

// These read a tab that has their plan open.
pub fn suggested(tab: BrowserTab) -> List<Text> { tab.texts(css(".method h2")) }
pub fn headline(tab: BrowserTab) -> Text { tab.texts(css("h1")).join("") }

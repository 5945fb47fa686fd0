// What the team's edits to methods and steps do to the people who have moved.
import calls { Edit }
import server/scenarios { TestClient }
import ./abilities
import ./account { signed_in }
import ./deadlines { Need }
import ./main { play }
import ./matching { Standing }
import ./methods { MethodDetails, add_method, add_step, seen_method, set_on_offer, set_steps }
import ./participants { case_named }
import ./portal { joined_who_can }
import ./reach
import ./reports { standing_of }
import ./retirement { set_cutoff }
import ./state { Title }
import ./steps { set_step }

with scenarios

// Each Text is an id.
data Setup {
  team: TestClient,
  ann: TestClient,
  see: Text,
  speak: Text,
  link_step: Text,
  phrase_step: Text,
  email_link: Text,
}

// Ann has moved to “Email link”, whose only step is “Open the link”. It's March 1.
fn ann_has_moved(cutoff: Str) -> Setup {
  team = signed_in("admin")
  set_cutoff(team, cutoff)
  see = team.send(Server.abilities.add(:seeing, "See", ""))
  speak = team.send(Server.abilities.add(:hearing, "Speak aloud", ""))
  link_step = add_step(team, "Open the link", [see])
  phrase_step = add_step(team, "Say a phrase", [speak])
  email_link = offer(team, "Email link", [link_step])
  ann = joined_and_moved(team, "ann", email_link)
  Setup { team, ann, see, speak, link_step, phrase_step, email_link }
}

fn offer(team: TestClient, name: Title, step_ids: List<Text>) -> Text {
  id = add_method(team, name, step_ids)
  set_on_offer(team, id, true)
  id
}

fn joined_and_moved(team: TestClient, name: Str, method_id: Str) -> TestClient {
  person = joined_who_can(name, ["See", "Speak aloud"])
  person.send(Server.reports.worked(seen_method(team, method_id)))
  expect standing_of(person) == :moved
  person
}

fn Setup.make_it_voice_id(self) {
  was = @team.send(Server.methods.details(@email_link))
  now = MethodDetails { name: "Voice ID", summary: "Talk to us", step_ids: [@phrase_step] }
  _ = @team.send(Server.methods.update(@email_link, Edit.of(was, now)))
}

// Each participant's standing, the method that they've moved to, and why they need an extension.
fn Setup.listed(self) -> List<(Standing, Text, Need?)> {
  @team.send(Server.participants.list()).map(row => (row.standing, copy row.method, row.need))
}

fn Setup.moved_counts(self) -> List<Int> {
  @team.send(Server.reach.of_methods()).map(it => it.moved)
}

test "someone whose method's step is replaced hasn't moved until they report again" {
  play(() => {
    setup = ann_has_moved(cutoff: "2027-03-03")
    setup.make_it_voice_id()
    expect standing_of(setup.ann) == :ready
    expect setup.listed() == [(:ready, "", :running_out)] and setup.moved_counts() == [0]

    setup.ann.send(Server.reports.worked(seen_method(setup.team, setup.email_link)))
    expect setup.listed() == [(:moved, "Voice ID", none)] and setup.moved_counts() == [1]
  })
}

test "a new demand means reporting again in every method that shares the step, and no other" {
  play(() => {
    setup = ann_has_moved(cutoff: "2027-04-30")
    team = setup.team
    text_link = offer(team, "Text link", [setup.phrase_step, setup.link_step])
    voice_id = offer(team, "Voice ID", [setup.phrase_step])
    _ = (joined_and_moved(team, "bo", text_link), joined_and_moved(team, "cy", voice_id))

    set_step(team, setup.link_step, "Open the link", [setup.see, setup.speak])
    expect setup.listed() == [(:ready, "", none), (:ready, "", none), (:moved, "Voice ID", none)]
    expect setup.moved_counts() == [0, 0, 1]
  })
}

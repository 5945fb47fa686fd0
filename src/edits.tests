// What the team's edits to methods and steps do to the people who have moved.
import calls { Edit }
import tasks
import test_tabs { css }
import server/scenarios { TestClient, becomes_true, wait }
import ./abilities
import ./deadlines { Need }
import ./main { play }
import ./matching { Standing }
import ./methods { MethodDetails }
import ./participants
import ./plan
import ./reach
import ./reports
import ./helpers/accounts { signed_in }
import ./helpers/participant {
  answer, assessment_of, headline, joined_and_moved, joined_who_can, report_setback, report_success,
  standing_of, suggested,
}
import ./helpers/team {
  add_step, case_named, day, offer_method, seen_method, set_cutoff, set_on_offer, set_step,
  set_steps,
}

with scenarios

// Each Text is an id.
data Setup {
  team: TestClient,
  ann: TestClient,
  see: Text,
  speak: Text,
  link_step: Text,
  phrase_step: Text,
  email_link: Text,
}

// Ann has moved to “Email link”, whose only step is “Open the link”. It's March 1.
fn ann_has_moved(cutoff: Str) -> Setup {
  team = signed_in("admin")
  set_cutoff(team, cutoff)
  see = team.send(Server.abilities.add(:seeing, "See", ""))
  speak = team.send(Server.abilities.add(:hearing, "Speak aloud", ""))
  link_step = add_step(team, "Open the link", [see])
  phrase_step = add_step(team, "Say a phrase", [speak])
  email_link = offer_method(team, "Email link", [link_step])
  ann = joined_and_moved(team, "ann", ["See", "Speak aloud"], email_link)
  Setup { team, ann, see, speak, link_step, phrase_step, email_link }
}

fn Setup.make_it_voice_id(self) {
  was = @team.send(Server.methods.details(@email_link))
  now = MethodDetails { name: "Voice ID", summary: "Talk to us", step_ids: [@phrase_step] }
  _ = @team.send(Server.methods.update(@email_link, Edit.of(was, now)))
}

// Each participant's standing, the method that they've moved to, and why they need an extension.
fn Setup.listed(self) -> List<(Standing, Text, Need?)> {
  @team.send(Server.participants.list()).map(row => (row.standing, copy row.method, row.need))
}

fn Setup.moved_counts(self) -> List<Int> {
  @team.send(Server.reach.of_methods()).map(it => it.moved)
}

test "someone whose method's step is replaced hasn't moved until they report again" {
  play(() => {
    setup = ann_has_moved(cutoff: "2027-03-03")
    setup.make_it_voice_id()
    expect standing_of(setup.ann) == :ready
    expect setup.listed() == [(:ready, "", :running_out)] and setup.moved_counts() == [0]

    report_success(setup.team, setup.ann, setup.email_link)
    expect setup.listed() == [(:moved, "Voice ID", none)] and setup.moved_counts() == [1]
  })
}

test "a new demand means reporting again in every method that shares the step, and no other" {
  play(() => {
    setup = ann_has_moved(cutoff: "2027-04-30")
    team = setup.team
    text_link = offer_method(team, "Text link", [setup.phrase_step, setup.link_step])
    voice_id = offer_method(team, "Voice ID", [setup.phrase_step])
    _ = (
      joined_and_moved(team, "bo", ["See", "Speak aloud"], text_link),
      joined_and_moved(team, "cy", ["See", "Speak aloud"], voice_id),
    )

    set_step(team, setup.link_step, "Open the link", [setup.see, setup.speak])
    expect setup.listed() == [(:ready, "", none), (:ready, "", none), (:moved, "Voice ID", none)]
    expect setup.moved_counts() == [0, 0, 1]
  })
}

test "a report counts again, with its own day, once the edit is undone" {
  play(() => {
    setup = ann_has_moved(cutoff: "2027-03-03")
    setup.make_it_voice_id()
    wait(24h)
    set_steps(setup.team, setup.email_link, [setup.link_step])
    expect setup.listed() == [(:moved, "Voice ID", none)]
    expect assessment_of(setup.ann).move?.day == day("2027-03-01")
  })
}

test "undoing an edit doesn't bring back a report that getting stuck has cleared" {
  play(() => {
    setup = ann_has_moved(cutoff: "2027-04-30")
    setup.make_it_voice_id()
    report_setback(setup.team, setup.ann, setup.email_link, setup.phrase_step, note: "")
    set_steps(setup.team, setup.email_link, [setup.link_step])
    expect standing_of(setup.ann) == :ready
  })
}

test "getting stuck on a step that's in a report clears it, even while its method lacks the step" {
  play(() => {
    setup = ann_has_moved(cutoff: "2027-04-30")
    (team, ann, id) = (setup.team, setup.ann, setup.email_link)
    set_steps(team, id, [setup.link_step, setup.phrase_step])
    report_success(team, ann, id)
    set_steps(team, id, [setup.link_step])
    bo = joined_and_moved(team, "bo", ["See", "Speak aloud"], id)  // His report never had the step.

    voice_id = offer_method(team, "Voice ID", [setup.phrase_step])
    report_setback(team, ann, voice_id, setup.phrase_step, note: "")
    report_setback(team, bo, voice_id, setup.phrase_step, note: "")
    expect standing_of(ann) == :ready and standing_of(bo) == :moved

    ann.send(Server.reports.try_again(setup.phrase_step))
    set_steps(team, id, [setup.link_step, setup.phrase_step])
    expect standing_of(ann) == :ready
  })
}

test "rewording and taking out leave people moved, and putting back only those who tried it" {
  play(() => {
    setup = ann_has_moved(cutoff: "2027-04-30")
    (team, id) = (setup.team, setup.email_link)
    set_steps(team, id, [setup.link_step, setup.phrase_step])
    report_success(team, setup.ann, id)

    set_step(team, setup.link_step, "Follow the link", [])
    was = team.send(Server.methods.details(id))
    now = MethodDetails { name: "Magic link", summary: "It's quick", step_ids: [setup.link_step] }
    _ = team.send(Server.methods.update(id, Edit.of(was, now)))
    expect standing_of(setup.ann) == :moved

    _ = joined_and_moved(team, "bo", ["See", "Speak aloud"], id)
    set_steps(team, id, [setup.phrase_step, setup.link_step])
    expect setup.listed() == [(:moved, "Magic link", none), (:ready, "", none)]
  })
}

test "a new step that demands nothing means reporting again, so they may ask for more time" {
  play(() => {
    setup = ann_has_moved(cutoff: "2027-04-30")
    set_steps(setup.team, setup.email_link, [setup.link_step, add_step(setup.team, "Wait", [])])
    expect setup.listed() == [(:ready, "", none)]
    setup.ann.send(Server.plan.ask_for_time("I'm away"))
    expect setup.listed() == [(:ready, "", :asked)]
  })
}

test "a step that's added while someone is confirming isn't taken as tried" with test_tabs {
  play(() => {
    setup = ann_has_moved(cutoff: "2027-04-30")
    bo = joined_who_can("bo", ["See", "Speak aloud"])
    tab = bo.open_tab("/")
    tab.click("It worked: Email link")
    set_steps(setup.team, setup.email_link, [setup.link_step, setup.phrase_step])
    wait(each(0s, 5s))
    tab.click("Yes, I got in")
    expect standing_of(bo) == :ready
  })
}

test "when reports race an edit, nobody ends up moved to a step that they didn't see" {
  play(() => {
    setup = ann_has_moved(cutoff: "2027-04-30")
    people = [copy setup.ann, joined_who_can("bo", ["See", "Speak aloud"])]
    seen = seen_method(setup.team, setup.email_link)
    was = setup.team.send(Server.methods.details(setup.email_link))
    change = Edit.of(was, MethodDetails { ..was, step_ids: [setup.phrase_step] })
    simulate(only: [], () => {
      _ = tasks.map_index(3, i => {
        if i < 2 { return people[i].post_call(Server.reports.worked(seen)) }
        setup.team.post_call(Server.methods.update(setup.email_link, change))
      })
    })

    expect people.all(person => standing_of(person) == :ready)
  })
}

test "the plan and the team's page say what has changed, until it has been tried" with test_tabs {
  play(() => {
    setup = ann_has_moved(cutoff: "2027-03-03")
    setup.make_it_voice_id()
    team_tab = setup.team.open_tab("/participants/{case_named(setup.team, "ann").id}")
    expect team_tab.texts(css(".facts dd")) == [
      "Has a method",
      "“Voice ID” has changed since it worked for them, so they need to try it again. These steps are new, or demand more: Say a phrase",
      "2 of 2 questions",
      "Mar 3, 2027",
      "Time is nearly up",
    ]

    tab = setup.ann.open_tab("/")
    expect headline(tab) == "1 method suits you" and suggested(tab) == ["Voice ID"]
    expect tab.texts(css(".lapse p, .lapse li")) == [
      "“Voice ID” has changed since it worked for you, so we don't count you as moved. These steps are new, or demand more:",
      "Say a phrase",
      "Please try it again, and tell us how it went.",
    ]

    tab.click("It worked: Voice ID")
    tab.click("Yes, I got in")
    expect headline(tab) == "You've moved to “Voice ID”" and tab.count(css(".lapse")) == 0
    expect becomes_true(5s, () => team_tab.count(css(".lapse")) == 0)
  })
}

test "just the steps that are new or demand more are named, while the method is a way in"
    with test_tabs {
  play(() => {
    setup = ann_has_moved(cutoff: "2027-04-30")
    (team, id) = (setup.team, setup.email_link)
    set_steps(team, id, [setup.link_step, setup.phrase_step])
    report_success(team, setup.ann, id)
    set_step(team, setup.phrase_step, "Say any phrase", [])
    set_step(team, setup.link_step, "Read the link out", [setup.see, setup.speak])
    set_steps(team, id, [add_step(team, "Wait", []), setup.phrase_step, setup.link_step])
    tabs = [setup.ann.open_tab("/"), team.open_tab("/participants/{case_named(team, "ann").id}")]
    for tab in tabs {
      expect tab.texts(css(".lapse li")) == ["Wait", "Read the link out"]
    }

    if each(true, false) { set_on_offer(team, id, false) } else { answer(setup.ann, ["See"]) }
    for tab in tabs {
      expect becomes_true(5s, () => tab.screen().contains("has been withdrawn"))
      expect not tab.screen().contains("try it again")
    }
  })
}

test "a plan that asks someone to try a changed method again shows it first" with test_tabs {
  play(() => {
    setup = ann_has_moved(cutoff: "2027-04-30")
    team = setup.team
    text_link = offer_method(team, "Text link", [setup.link_step])
    _ = offer_method(team, "Voice ID", [setup.phrase_step])
    bo = joined_and_moved(team, "bo", ["See", "Speak aloud"], text_link)
    set_steps(team, text_link, [setup.link_step, setup.phrase_step])
    tab = bo.open_tab("/")
    expect suggested(tab) == ["Text link", "Email link", "Voice ID"]

    bo.send(Server.reports.stopped_working())
    expect becomes_true(5s, () => suggested(tab) == ["Email link", "Text link", "Voice ID"])
  })
}

test "both editors say which edits make people report again" with test_tabs {
  play(() => {
    setup = ann_has_moved(cutoff: "2027-04-30")
    tab = setup.team.open_tab("/methods/{setup.email_link}/edit")
    expect tab.screen().contains("Adding a step makes people who have moved to this method report")
    tab.visit("/steps")
    tab.click("Edit Open the link")
    expect tab.screen().contains("Adding a demand makes people who have moved to those methods")
  })
}

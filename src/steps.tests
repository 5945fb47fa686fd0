import test_tabs { css }
import server/scenarios { wait }
import ./abilities
import ./main { play }
import ./helpers/accounts { signed_in }

with scenarios

test "the team writes a step, changes what it demands, and deletes it" with test_tabs {
  play(() => {
    team = signed_in("admin")
    for wording in ["Hear", "Speak", "See"] {
      _ = team.send(Server.abilities.add(:hearing, wording, ""))
    }

    tab = team.open_tab("/steps")
    tab.click("Add a step")
    tab.type("What the person has to do", "Answer a call")
    tab.click("Hear")
    tab.click("Speak")
    tab.click("Add")
    expect tab.texts(css(".demands li")) == ["Hear", "Speak"]

    tab.click("Edit Answer a call")
    tab.click("Speak")
    tab.click("Save step")
    expect tab.texts(css(".demands li")) == ["Hear"]

    tab.click("Delete Answer a call")
    tab.click("Delete")
    expect tab.is_visible("No steps yet")
  })
}

test "a step can't demand what isn't asked, and what it demands can't be deleted" {
  play(() => {
    team = signed_in("admin")
    hear = team.send(Server.abilities.add(:hearing, "Hear", ""))
    expect team.send(Server.steps.add(StepDetails { text: "Fly", demands: ["wings"] })) fails e
      and e.message.contains("has been deleted")
    _ = team.send(Server.steps.add(StepDetails { text: "Answer a call", demands: [hear] }))
    expect team.send(Server.abilities.delete(hear)) fails e
      and e.message == "The step “Answer a call” demands that. Change the step first."
  })
}

test "a demand that a colleague deletes while it's ticked can be unticked" with test_tabs {
  play(() => {
    team = signed_in("admin")
    hear = team.send(Server.abilities.add(:hearing, "Hear", ""))
    tab = team.open_tab("/steps")
    tab.click("Add a step")
    tab.type("What the person has to do", "Answer a call")
    tab.click("Hear")
    team.send(Server.abilities.delete(hear))
    wait(5s)
    tab.click("Add")
    expect tab.screen().contains("One of those abilities has been deleted.")
    tab.click("A deleted ability")
    tab.click("Add")
    expect tab.texts(css(".demands li")) == ["Demands nothing"]
  })
}

test "every step form shows each tick that it would send, whichever abilities are deleted"
    with test_tabs {
  set_time_limit(2m)
  (address, opener, saver) = each(
    ("/steps", "Add a step", "Add"),
    ("/steps", "Edit Wait", "Save step"),
    ("/methods/new", "Write a new step", "Add"),
  )
  deleted_count = each(0..=2)
  play(() => {
    team = signed_in("admin")
    _ = team.send(Server.steps.add(StepDetails { text: "Wait", demands: [] }))
    ids = ["Hear", "Speak"].map(wording => team.send(Server.abilities.add(:hearing, wording, "")))
    tab = team.open_tab(address)
    tab.click(opener)
    tab.type("What the person has to do", "Answer a call")
    for wording in ["Hear", "Speak"] { tab.click(wording) }
    for id in ids[..deleted_count] { team.send(Server.abilities.delete(id)) }
    wait(5s)

    expect tab.count(css(".demand-choices input:checked")) == 2
    for id in ids[..deleted_count] { tab.click(css(".demand-choices input[value='{id}']")) }
    tab.click(saver)
    saved = team.send(Server.steps.list()).first_where(it => it.step.text == "Answer a call")
    expect saved?.step.demands == ids[deleted_count..]
  })
}

test "a step isn't added twice, or edited or deleted from a screen that's out of date" {
  play(() => {
    team = signed_in("admin")
    (first, second) =
      (StepDetails { text: "Wait", demands: [] }, StepDetails { text: "Pause", demands: [] })
    id = team.send(Server.steps.add(first))
    expect team.send(Server.steps.add(StepDetails { text: "WAIT ", demands: [] })) fails e
      and e.message == "There's already a step that says that."

    _ = team.send(Server.steps.update(id, Edit.of(first, second)))
    late = Edit.of(first, StepDetails { text: "Rest", demands: [] })
    expect team.send(Server.steps.update(id, late)) fails e and e.code == "changed_elsewhere"
    expect team.send(Server.steps.delete(id, Seen.of(first))) fails e
      and e.code == "changed_elsewhere"
  })
}

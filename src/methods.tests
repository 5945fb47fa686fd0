import test_tabs { BrowserTab, css }
import server/scenarios { wait }
import ./abilities
import ./main { play }
import ./steps { StepDetails }
import ./helpers/accounts { signed_in }
import ./helpers/team { add_method, add_step, seen_method, set_on_offer }

with scenarios

fn pick_step(tab: BrowserTab, typed: Str) {
  tab.type("Add an existing step", typed)
  tab.press("enter")
}

test "the team describes a method with old and new steps, reorders it and offers it"
    with test_tabs {
  play(() => {
    team = signed_in("admin")
    hear = team.send(Server.abilities.add(:hearing, "Hear", ""))
    _ = (add_step(team, "Type the code", []), add_step(team, "Wait", [hear]))
    tab = team.open_tab("/methods")
    tab.click("Add a method")
    tab.type("Name", "Phone call")
    pick_step(tab, "code")
    pick_step(tab, "wait")
    tab.click("Write a new step")
    tab.type("What the person has to do", "Answer a call")
    tab.click("Hear")
    tab.click("Add")
    tab.click("Remove Wait")
    tab.click("Save as a draft")
    expect tab.texts(css(".steps > li")) == ["Type the code Demands nothing", "Answer a call Hear"]
    expect tab.is_visible("Draft")

    tab.click("Edit Phone call")
    tab.press_in("Move Answer a call", "space")
    tab.press("up")
    tab.press("space")
    tab.click("Save method")
    expect tab.texts(css(".steps > li")) == ["Answer a call Hear", "Type the code Demands nothing"]

    tab.click("Offer Phone call")
    expect tab.is_visible("On offer") and not tab.is_visible("Delete Phone call")
    tab.click("Steps")
    expect tab.texts(css("main li small")) == ["In Phone call", "In no method", "In Phone call"]
  })
}

test "a method is withdrawn before it's deleted, and its steps after it" with test_tabs {
  play(() => {
    team = signed_in("admin")
    step_id = add_step(team, "Wait", [])
    id = add_method(team, "Letter", [step_id])
    set_on_offer(team, id, true)
    delete_step = Server.steps.delete(step_id, Seen.of(StepDetails { text: "Wait", demands: [] }))
    expect team.send(delete_step) fails e and e.message.starts_with("“Letter” has that step.")
    expect team.send(Server.methods.delete(id, seen_method(team, id))) fails e
      and e.message == "That method is on offer. Withdraw it first."

    tab = team.open_tab("/methods")
    for verb in ["Withdraw", "Delete"] {
      tab.click("{verb} Letter")
      tab.click(verb)
    }

    expect tab.is_visible("No methods yet")
    team.send(delete_step)
  })
}

test "a method that's on offer always has a step" {
  play(() => {
    team = signed_in("admin")
    empty = MethodDetails { name: "Letter", summary: "", step_ids: [] }
    full = MethodDetails { ..empty, step_ids: [add_step(team, "Wait", [])] }
    id = team.send(Server.methods.add(empty))
    expect set_on_offer(team, id, true) fails e and e.message.contains("at least one step")
    _ = team.send(Server.methods.update(id, Edit.of(empty, full)))
    set_on_offer(team, id, true)
    expect team.send(Server.methods.update(id, Edit.of(full, empty))) fails e
      and e.message.contains("at least one step")
  })
}

test "a method can't repeat a step or a name, or have a step that's gone" {
  play(() => {
    team = signed_in("admin")
    step_id = add_step(team, "Wait", [])
    _ = add_method(team, "Letter", [step_id])
    expect add_method(team, "letter", []) fails e and e.message.contains("already a method")
    expect add_method(team, "Post", [step_id, step_id]) fails e and e.message.contains("only once")
    expect add_method(team, "Post", ["gone"]) fails e and e.message.contains("has been deleted")
  })
}

test "a method isn't offered if a colleague has changed it since it was shown" {
  play(() => {
    team = signed_in("admin")
    first = MethodDetails { name: "Letter", summary: "", step_ids: [add_step(team, "Wait", [])] }
    id = team.send(Server.methods.add(first))
    seen = seen_method(team, id)
    _ = team.send(Server.methods.update(id, Edit.of(first, MethodDetails { ..first, name: "Fax" })))
    expect team.send(Server.methods.set_offered(id, seen, true)) fails e
      and e.code == "changed_elsewhere"
  })
}

test "when two people change a method's steps at once, the second chooses what to keep"
    with test_tabs {
  play(() => {
    team = signed_in("admin")
    (wait_step, read_step) = (add_step(team, "Wait", []), add_step(team, "Read", []))
    first = MethodDetails { name: "Letter", summary: "", step_ids: [wait_step] }
    id = team.send(Server.methods.add(first))
    tab = team.open_tab("/methods/{id}/edit")
    tab.click("Remove Wait")
    second = MethodDetails { ..first, step_ids: [wait_step, read_step] }
    _ = team.send(Server.methods.update(id, Edit.of(first, second)))
    wait(2s)

    tab.click("Save method")
    expect team.send(Server.methods.details(id)) == second and not tab.screen().contains("Step ids")
    tab.click("Use theirs")
    expect tab.texts(css(".chosen-step strong")) == ["Wait", "Read"]
  })
}

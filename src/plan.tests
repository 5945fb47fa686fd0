import calls { Edit }
import test_tabs { css }
import server/scenarios { becomes_true }
import ./abilities
import ./main { play }
import ./steps { StepDetails }
import ./helpers/accounts { joined }
import ./helpers/participant { answer, headline, joined_who_can, suggested }
import ./helpers/portals { open_portal }
import ./helpers/team { add_method, set_on_offer }

with scenarios, test_tabs

test "a newcomer is suggested nothing until they've answered, and then what they can do" {
  play(() => {
    _ = open_portal()
    tab = joined("ann").open_tab("/")
    expect suggested(tab).is_empty()
    tab.click("Tick what you can do")
    tab.click("See")
    tab.click("Hear")
    tab.click("Save and see my methods")

    expect headline(tab) == "2 methods suit you"
    expect suggested(tab) == ["Text message", "Email link"]
    expect tab.texts(css(".method li")) == ["Solve the puzzle", "Type the code", "Solve the puzzle"]
    expect tab.texts(css(".ruled-out li")) == ["Phone call Answer a call. Not ticked: Speak."]
  })
}

test "a draft is never shown, and appears once it's offered" {
  play(() => {
    portal = open_portal()
    letter = add_method(portal.team, "Letter", [portal.code_step])
    tab = joined_who_can("ann", []).open_tab("/")
    expect headline(tab) == "No method suits you yet" and not tab.screen().contains("Letter")
    set_on_offer(portal.team, letter, true)
    expect becomes_true(5s, () => suggested(tab) == ["Letter"])
    expect headline(tab) == "1 method suits you"
  })
}

test "a method that gains a new demand isn't suggested until the person says that they can meet it" {
  play(() => {
    portal = open_portal()
    ann = joined_who_can("ann", ["See"])
    hurry = portal.team.send(Server.abilities.add(:thinking, "Hurry", ""))
    was = StepDetails { text: "Solve the puzzle", demands: [portal.see] }
    now = StepDetails { ..was, demands: [portal.see, hurry] }
    _ = portal.team.send(Server.steps.update(portal.puzzle_step, Edit.of(was, now)))

    tab = ann.open_tab("/")
    expect headline(tab) == "We need to ask you a little more" and suggested(tab).is_empty()
    expect tab.is_visible("Solve the puzzle. Not answered yet: Hurry.")
    expect tab.is_visible("Answer 1 new question")
    answer(ann, ["See", "Hurry"])
    expect becomes_true(5s, () => suggested(tab) == ["Text message", "Email link"])
  })
}

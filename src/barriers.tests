import test_tabs { css }
import server/scenarios { becomes_true }
import ./main { play }
import ./people
import ./helpers/accounts { invited, joined }
import ./helpers/participant { answer, joined_who_can, report_setback }
import ./helpers/portals { CommonPortal, offer_fingerprint, open_common_portal, open_portal }
import ./helpers/team { add_method, add_step, set_on_offer }

with scenarios

test "each blocked person counts once per step, whatever their reasons" with test_tabs {
  play(() => {
    portal = open_portal()
    _ = joined_who_can("ann", [])  // She lacks both of the call's demands.
    _ = joined_who_can("bo", ["See", "Hear"])
    _ = joined("cy")  // She hasn't answered, so nothing is known to block her.

    // Di gets stuck on the puzzle, which two methods have, and then unticks its demand as well.
    di = joined_who_can("di", ["See", "Hear"])
    report_setback(portal.team, di, portal.email_link, portal.puzzle_step)
    answer(di, ["Hear"])

    tab = portal.team.open_tab("/barriers")
    expect tab.texts(css(".barrier strong")) == ["Answer a call", "Solve the puzzle"]
    expect tab.texts(css(".barrier .count")) == ["Blocks 3 of 4", "Blocks 2 of 4"]
    expect tab.texts(css(".key span"))
      == ["2 with no method", "1 who has or may have another method", "2 with no method"]
    expect tab.attribute(css("li:first-child .bar .stuck"), "style") == "width: 50%;"
    expect tab.attribute(css("li:first-child .bar .blocked"), "style") == "width: 25%;"
    expect tab.texts(css(".facts dd")) == [
      "Phone call",
      "Speak (3), Hear (1)",
      "Text message, Email link",
      "See (2)",
      "di: “It froze”",
    ]
    expect tab.texts(css(".clear-steps li")) == ["Type the code"]
  })
}

test "a legend leaves out a zero, and says who the others are" with test_tabs {
  play(() => {
    portal = open_portal()
    _ = (joined_who_can("ann", ["See"]), joined_who_can("bo", ["See"]))
    tab = portal.team.open_tab(each("/barriers", "/overview"))
    expect tab.texts(css(".barrier .key span")) == ["2 who have or may have another method"]
  })
}

test "the overview says how many people a mend would free, as the Barriers screen does"
    with test_tabs {
  play(() => {
    portal = open_portal()
    _ = (joined_who_can("ann", []), joined_who_can("bo", []))

    // Mending the call wouldn't free Cy, and mending the code would free only her.
    cy = joined_who_can("cy", ["Hear", "Speak"])
    report_setback(portal.team, cy, portal.phone_call, portal.code_step)
    tab = portal.team.open_tab(each("/barriers", "/overview"))
    expect tab.texts(css(".barrier strong, .payoff")) == [
      "Solve the puzzle",
      "Mending just this gives 3 more people a way in.",
      "Answer a call",
      "Mending just this gives 2 more people a way in.",
      "Type the code",
      "Mending just this gives 1 more person a way in.",
    ]
  })
}

test "a new question doesn't hide whom a mend would free, or count as blocking anyone"
    with test_tabs {
  play(() => {
    CommonPortal { team, cy, di } = open_common_portal()
    frees_one: Text = "Mending just this gives 1 more person a way in."
    offer_fingerprint(team)
    tab = team.open_tab(each("/barriers", "/overview"))
    lines = css(".barrier strong, .barrier .count, .payoff")
    expect tab.texts(lines)[..3] == ["Solve the picture puzzle", "Blocks 2 of 3", frees_one]
    expect tab.count(css(".payoff")) == 1

    answer(cy, [])
    tab.visit("/barriers")
    expect tab.texts(lines).join("|").contains("Touch the reader|Blocks 1 of 3|{frees_one}")
    expect tab.texts(lines)[..3] == ["Solve the picture puzzle", "Blocks 2 of 3", frees_one]

    answer(di, ["Open my own email", "Use a fingerprint reader"])
    tab.reload()
    expect tab.texts(lines).join("|").contains("Touch the reader|Blocks 1 of 3|{frees_one}")
    expect tab.count(css(".payoff")) == 1
  })
}

test "ties share a rank, and the step that would free more people comes first" with test_tabs {
  play(() => {
    portal = open_portal()
    set_on_offer(portal.team, portal.email_link, false)
    ann = joined_who_can("ann", ["Hear", "Speak"])
    report_setback(portal.team, ann, portal.phone_call, portal.code_step)
    _ = joined_who_can("bo", ["See"])

    // Ann is blocked by the puzzle too, but mending only that wouldn't get her in.
    tab = portal.team.open_tab("/barriers")
    expect tab.texts(css(".barrier strong"))
      == ["Type the code", "Solve the puzzle", "Answer a call"]
    expect tab.texts(css(".rank")) == ["Rank 1", "Rank 1", "Rank 1"]
    expect tab.texts(css(".payoff")) == ["Mending just this gives 1 more person a way in."]

    _ = joined_who_can("cy", [])
    expect becomes_true(5s, () => tab.texts(css(".rank")) == ["Rank 1", "Rank 1", "Rank 3"])
  })
}

test "a step that's mended stops being a barrier" with test_tabs {
  play(() => {
    portal = open_portal()
    _ = joined_who_can("ann", ["Hear", "Speak"])
    tab = portal.team.open_tab("/barriers")
    tab.click("Edit Solve the puzzle")
    tab.click("See")
    tab.click("Save step")
    expect tab.is_visible("No barriers found") and tab.count(css(".clear-steps li")) == 3
  })
}

test "drafts, and people who have left or joined the team, aren't counted" {
  play(() => {
    portal = open_portal()
    _ = add_method(portal.team, "Letter", [add_step(portal.team, "Read a letter", [portal.see])])
    ((ann, ann_id), (bo, bo_id), (cy, _)) = (invited("ann"), invited("bo"), invited("cy"))
    for person in [ann, bo, cy] { answer(person, ["Hear", "Speak"]) }
    portal.team.send(Server.people.set_disabled(ann_id, true))
    portal.team.send(Server.people.set_role(bo_id, :staff))

    found = portal.team.send(Server.barriers.list())
    expect found.participant_count == 1
    expect found.ranked.map(it => it.tally.blocked) == [1]
  })
}

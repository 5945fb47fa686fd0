import test_tabs { BrowserTab, css }
import server/scenarios
import ./main { play }
import ./helpers/accounts { joined }
import ./helpers/participant { joined_who_can }
import ./helpers/portals { add_five_people, open_portal }
import ./helpers/team { case_named, set_cutoff }

with scenarios

fn listed_names(tab: BrowserTab) -> List<Text> { tab.texts(css("tbody a")) }

test "the team sees where everyone stands, even those who have never signed in" with test_tabs {
  play(() => {
    portal = open_portal()
    add_five_people(portal)
    set_cutoff(portal.team, "2027-06-30")
    tab = portal.team.open_tab("/participants")
    expect tab.texts(css("tbody tr")) == [
      "ann ann@example.com Moved Email link Jun 30, 2027",
      "bo bo@example.com Has a method Jun 30, 2027",
      "cy cy@example.com No method Jun 30, 2027",
      "di di@example.com Yet to answer Jun 30, 2027",
      "ed ed@example.com Yet to answer Jun 30, 2027",
    ]

    tab.visit("/participants?filter=standing:unanswered")
    expect listed_names(tab) == ["di", "ed"]
  })
}

test "the team sees what suits one person, and what stops them" with test_tabs {
  play(() => {
    portal = open_portal()
    add_five_people(portal)
    tab = portal.team.open_tab("/participants")
    tab.click("bo")
    expect tab.texts(css(".facts dd")) == ["Has a method", "3 of 3 questions"]
    expect tab.texts(css(".suited li")) == ["Phone call"]
    expect tab.texts(css(".ruled-out strong")) == ["Text message", "Email link"]
    expect tab.texts(css(".stuck-steps li")) == ["Solve the puzzle It froze"]
  })
}

test "a participant who opens another's page is refused, and shown nothing of it" with test_tabs {
  play(() => {
    portal = open_portal()
    _ = joined_who_can("annabel", ["See"])
    (id, bo) = (case_named(portal.team, "annabel").id, joined("bo"))
    expect bo.send(Server.participants.one(id)) fails e and e.kind is :forbidden
    expect not bo.open_tab("/participants/{id}").screen().contains("annabel")
  })
}

test "a person's page says what they reported, and why they need an extension" with test_tabs {
  play(() => {
    portal = open_portal()
    add_five_people(portal)
    set_cutoff(portal.team, "2027-03-10")
    tab = portal.team.open_tab("/participants/{case_named(portal.team, "ann").id}")
    expect tab.texts(css(".facts dd"))
      == ["Moved", "“Email link” worked, on Mar 1, 2027", "3 of 3 questions", "Mar 10, 2027"]
    tab.visit("/participants/{case_named(portal.team, "di").id}")
    expect tab.texts(css(".facts dd"))
      == ["Yet to answer", "0 of 3 questions", "Mar 10, 2027", "Time is nearly up"]
  })
}

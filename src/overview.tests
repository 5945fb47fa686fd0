import test_tabs { css }
import server/scenarios { becomes_true }
import ./main { play }
import ./plan
import ./helpers/accounts { joined, signed_in }
import ./helpers/participant { joined_who_can }
import ./helpers/portals { add_five_people, open_portal }
import ./helpers/team { set_cutoff }

with scenarios, test_tabs

test "the overview counts each participant once, and follows what they do" {
  play(() => {
    portal = open_portal()
    add_five_people(portal)
    flo = joined_who_can("flo", ["See"])
    set_cutoff(portal.team, "2027-03-31")
    tab = portal.team.open_tab("/")
    expect tab.is_visible("The cutoff is March 31, 2027. 30 days left.")
    expect tab.is_visible("1 of 6 participants has moved")
    expect tab.texts(css(".stats > div"))
      == ["Moved 1", "Has a method 2", "Yet to answer 2", "No method 1"]
    expect (tab.attribute(css(".progress .bar .ready"), "style") else "").starts_with("width: 33.3")
    expect tab.texts(css(".urgent li")) == ["cy No method suits them"]
    expect tab.texts(css(".barrier strong")) == ["Answer a call", "Solve the puzzle"]
    expect tab.texts(css(".barrier .count")) == ["Blocks 3 of 6", "Blocks 2 of 6"]

    flo.send(Server.plan.ask_for_time(""))
    expect becomes_true(5s, () => tab.is_visible("Need an extension (2)"))
    expect tab.texts(css(".urgent li")) == ["flo Asked for more time", "cy No method suits them"]
  })
}

test "the overview shows five of those who need an extension, but counts them all" {
  play(() => {
    portal = open_portal()
    for number in 1..=6 { _ = joined("person{number}") }
    set_cutoff(portal.team, "2027-03-02")
    tab = portal.team.open_tab("/")
    expect tab.is_visible("Need an extension (6)") and tab.count(css(".urgent li")) == 5
  })
}

test "a new server's overview says what there is to do" {
  play(() => {
    team = signed_in("admin")
    tab = team.open_tab("/")
    expect tab.count(css(".setup li")) == 3 and tab.count(css(".setup .badge")) == 0
    set_cutoff(team, "2027-03-31")
    expect becomes_true(5s, () => tab.count(css(".setup .badge")) == 1)
  })
}

import test_tabs { css }
import server/scenarios
import ./main { play }
import ./helpers/portals { add_five_people, open_portal }
import ./helpers/team { add_method, add_step }

test "the team sees whom each method serves, and whom a draft would" with scenarios, test_tabs {
  play(() => {
    portal = open_portal()
    add_five_people(portal)
    _ = add_method(portal.team, "Voicemail", [add_step(portal.team, "Listen", [portal.hear])])
    tab = portal.team.open_tab("/methods")
    expect tab.texts(css(".reach p")) == [
      "Suits 1 of 5, and 0 moved to it.",
      "It's the only way in for 1 person.",
      "Suits 1 of 5, and 0 moved to it.",
      "Suits 1 of 5, and 1 moved to it.",
      "Would suit 2 of 5.",
      "Offering it gives 1 more person a way in.",
    ]
    expect tab.attribute(css("[aria-label=Voicemail] .bar .ready"), "style") == "width: 40%;"
    expect tab.attribute(css("[aria-label='Email link'] .bar .moved"), "style") == "width: 20%;"
    expect tab.count(css("[aria-label='Email link'] .bar .ready")) == 0
  })
}

import test_tabs { css }
import server/scenarios
import ./main { play }
import ./helpers/accounts { signed_in }
import ./helpers/participant { joined_who_can, suggested }

test "a new team starts from the common methods, once, and as drafts" with scenarios, test_tabs {
  play(() => {
    team = signed_in("admin")
    tab = team.open_tab("/methods")
    tab.click("Start from five common methods")
    expect tab.texts(css(".method > header .badge")) == List.filled(5, Text("Draft"))
    expect team.send(Server.common_methods.add()) fails e and e.message.contains("only be added")

    tab.click("Offer Code by post")
    tab.click("Offer Link by email")
    ann = joined_who_can("ann", ["Read text in a picture", "Open my own email"])
    expect suggested(ann.open_tab("/", browser: "ann")) == ["Link by email"]
  })
}

import test_tabs { css }
import server/scenarios { TestClient }
import ./abilities
import ./main { play }
import ./methods
import ./notices { run_round }
import ./helpers/accounts { invite, signed_in }
import ./helpers/participant { joined_who_can, suggested }
import ./helpers/team { add_step, offer_method, set_cutoff, set_on_offer }

pub data CommonPortal { team: TestClient, cy: TestClient, di: TestClient }

// The five common methods are on offer, and the cutoff is 60 days away. Di has ticked only her
// email, Cy has ticked nothing, and Flo is only invited. Everyone has been told their news.
pub fn open_common_portal() -> CommonPortal {
  team = signed_in("admin")
  team.send(Server.common_methods.add())
  for listed in team.send(Server.methods.list()) { set_on_offer(team, listed.method.id, true) }
  set_cutoff(team, "2027-04-30")
  (cy, di) = (joined_who_can("cy", []), joined_who_can("di", ["Open my own email"]))
  _ = invite(team, "flo")
  team.send(Server.notices.set_on(true))
  _ = run_round(team)
  CommonPortal { team, cy, di }
}

// Offers a method whose one step demands something that nobody has been asked about.
pub fn offer_fingerprint(team: TestClient) {
  ability = team.send(Server.abilities.add(:moving, "Use a fingerprint reader", ""))
  step = add_step(team, "Touch the reader", [ability])
  _ = offer_method(team, "Fingerprint", [step])
}

test "a new team starts from the common methods, once, and as drafts" with scenarios, test_tabs {
  play(() => {
    team = signed_in("admin")
    tab = team.open_tab("/methods")
    tab.click("Start from five common methods")
    expect tab.texts(css(".method > header .badge")) == List.filled(5, Text("Draft"))
    expect team.send(Server.common_methods.add()) fails e and e.message.contains("only be added")

    tab.click("Offer Code by post")
    tab.click("Offer Link by email")
    ann = joined_who_can("ann", ["Read text in a picture", "Open my own email"])
    expect suggested(ann.open_tab("/", browser: "ann")) == ["Link by email"]
  })
}

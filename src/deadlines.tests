// Who needs an extension once there's a question that they haven't answered.
import test_tabs { css }
import server/scenarios { TestClient }
import ./common_methods { CommonPortal, offer_fingerprint, open_common_portal }
import ./extensions { extend }
import ./main { play }
import ./participants { case_named }
import ./plan
import ./portal { answer, joined_who_can, open_portal }
import ./retirement { set_cutoff }

with scenarios, test_tabs

const no_method = "No method suits them"
const has_question = "No method yet, and a question to answer"

// Each person with their reason, the most urgent first. Both screens have to agree.
fn needing(team: TestClient) -> List<Text> {
  tab = team.open_tab("/overview")
  listed = tab.texts(css(".urgent li"))
  expect tab.is_visible("Need an extension ({listed.size})")

  tab.click("Extensions")
  (names, reasons) = (tab.texts(css("#needing tbody a")), tab.texts(css("#needing tbody .status")))
  expect names.size == listed.size and tab.is_visible("Need an extension ({listed.size})")
  for i, name in names { expect listed[i] == "{name} {reasons[i]}" }
  tab.close()
  listed
}

test "a new question takes nobody off the list, until their answer opens a method" {
  play(() => {
    CommonPortal { team, cy, di } = open_common_portal()
    expect needing(team) == ["cy {no_method}", "di {no_method}"]

    offer_fingerprint(team)
    expect needing(team) == ["cy {has_question}", "di {has_question}"]
    expect team.open_tab("/participants").texts(css("tbody .badge"))
      == List.filled(3, Text("Yet to answer"))

    answer(di, ["Open my own email", "Use a fingerprint reader"])
    expect needing(team) == ["cy {has_question}"]
    answer(cy, [])
    expect needing(team) == ["cy {no_method}"]
  })
}

test "someone with a question to answer leaves the list if they're extended, and can ask" {
  play(() => {
    CommonPortal { team, di, .. } = open_common_portal()
    offer_fingerprint(team)
    extend(team, "cy", "2027-05-30")
    expect needing(team) == ["di {has_question}"]
    di.send(Server.plan.ask_for_time(""))
    expect needing(team) == ["di Asked for more time"]
  })
}

test "that reason applies with no cutoff, and comes between having no method and little time" {
  play(() => {
    team = open_portal().team
    _ = (joined_who_can("ann", ["See"]), joined_who_can("bo", []))
    offer_fingerprint(team)
    _ = joined_who_can("cy", [])
    expect needing(team) == ["cy {no_method}", "bo {has_question}"]

    set_cutoff(team, "2027-03-10")
    expect needing(team) == ["cy {no_method}", "bo {has_question}", "ann Time is nearly up"]
  })
}

test "that reason isn't cut off on a phone" {
  play(() => {
    team = open_common_portal().team
    offer_fingerprint(team)
    tab = team.open_tab("/")
    tab.resize(320, 800)
    for address in ["/overview", "/extensions", "/participants/{case_named(team, "di").id}"] {
      tab.visit(address)
      boxes = tab.bounding_boxes(css(".status", text: has_question))
      expect not boxes.is_empty() and boxes.all(box => box.x + box.width <= 320.0)
    }
  })
}

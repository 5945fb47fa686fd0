// Who needs an extension once there's a question that they haven't answered.
import test_tabs { css }
import server/scenarios { TestClient, wait }
import ./abilities
import ./answers
import ./main { play }
import ./plan
import ./helpers/mailbox { run_round, told }
import ./helpers/participant { answer, headline, joined_who_can }
import ./helpers/portals {
  CommonPortal, Portal, mailing_portal, offer_fingerprint, open_common_portal, open_portal,
}
import ./helpers/team { case_named, extend, set_cutoff, set_on_offer, set_step }

with scenarios, test_tabs

const no_method = "No method suits them"
const has_question = "No method yet, and a question to answer"

// Each person with their reason, the most urgent first. Both screens have to agree.
fn needing(team: TestClient) -> List<Text> {
  tab = team.open_tab("/overview")
  listed = tab.texts(css(".urgent li"))
  expect tab.is_visible("Need an extension ({listed.size})")

  tab.click("Extensions")
  (names, reasons) = (tab.texts(css("#needing tbody a")), tab.texts(css("#needing tbody .status")))
  expect names.size == listed.size and tab.is_visible("Need an extension ({listed.size})")
  for i, name in names { expect listed[i] == "{name} {reasons[i]}" }
  tab.close()
  listed
}

fn progress_shown(team: TestClient) -> List<Text> {
  tab = team.open_tab("/participants")
  shown = tab.texts(css("tbody .badge:not(.aside)"))
  tab.close()
  shown
}

// Bo ticked nothing, and hasn't been asked about the fingerprint reader. No round has run yet.
fn bo_has_a_question() -> (Portal, TestClient) {
  portal = mailing_portal()
  bo = joined_who_can("bo", [])
  offer_fingerprint(portal.team)
  expect needing(portal.team) == ["bo {has_question}"]
  (portal, bo)
}

test "a new question takes nobody off the list, until their answer opens a method" {
  play(() => {
    CommonPortal { team, cy, di } = open_common_portal()
    expect needing(team) == ["cy {no_method}", "di {no_method}"]

    offer_fingerprint(team)
    expect needing(team) == ["cy {has_question}", "di {has_question}"]
    expect team.open_tab("/participants").texts(css("tbody .badge"))
      == List.filled(3, Text("Yet to answer"))

    answer(di, ["Open my own email", "Use a fingerprint reader"])
    expect needing(team) == ["cy {has_question}"]
    answer(cy, [])
    expect needing(team) == ["cy {no_method}"]
  })
}

test "someone with a question to answer leaves the list if they're extended, and can ask" {
  play(() => {
    CommonPortal { team, di, .. } = open_common_portal()
    offer_fingerprint(team)
    extend(team, "cy", "2027-05-30")
    expect needing(team) == ["di {has_question}"]
    di.send(Server.plan.ask_for_time(""))
    expect needing(team) == ["di Asked for more time"]
  })
}

test "that reason applies with no cutoff, and comes between having no method and little time" {
  play(() => {
    team = open_portal().team
    _ = (joined_who_can("ann", ["See"]), joined_who_can("bo", []))
    offer_fingerprint(team)
    _ = joined_who_can("cy", [])
    expect needing(team) == ["cy {no_method}", "bo {has_question}"]

    set_cutoff(team, "2027-03-10")
    expect needing(team) == ["cy {no_method}", "bo {has_question}", "ann Time is nearly up"]
  })
}

test "someone who deletes their answers leaves the list, and isn't told of the question" {
  play(() => {
    (portal, bo) = bo_has_a_question()
    bo.send(Server.answers.delete_all())
    expect needing(portal.team) == [] and progress_shown(portal.team) == ["Yet to answer"]
    expect told("bo", run_round(portal.team)) == [[:last_day]]
  })
}

test "that reason lasts until their last day has passed, or they're extended" {
  play(() => {
    team = bo_has_a_question().0.team
    set_cutoff(team, "2027-03-02")
    expect needing(team) == ["bo {has_question}"]
    wait(48h)
    expect needing(team) == ["bo Past their last day"]
    extend(team, "bo", "2027-03-10")
    expect needing(team) == ["bo Time is nearly up"] and progress_shown(team) == ["Yet to answer"]
  })
}

test "answers to deleted questions count for the list and the mail, but not on the screens" {
  play(() => {
    (portal, bo) = bo_has_a_question()
    team = portal.team
    for id in [portal.phone_call, portal.text_message, portal.email_link] {
      set_on_offer(team, id, false)
    }

    set_step(team, portal.puzzle_step, "Solve the puzzle", [])
    set_step(team, portal.call_step, "Answer a call", [])
    for id in [portal.see, portal.hear, portal.speak] { team.send(Server.abilities.delete(id)) }
    expect needing(team) == ["bo {has_question}"]
    expect told("bo", run_round(team)) == [[:last_day, :open_question]]

    expect team.open_tab("/participants/{case_named(team, "bo").id}").is_visible("0 of 1 questions")
    tab = bo.open_tab("/")
    expect headline(tab) == "Let's find a way to sign in that works for you"
    tab.click("Tick what you can do")
    expect tab.texts(css(".choice")) == ["Use a fingerprint reader"]  // It isn't marked “New”.
  })
}

test "that reason isn't cut off on a phone" {
  play(() => {
    team = open_common_portal().team
    offer_fingerprint(team)
    tab = team.open_tab("/")
    tab.resize(320, 800)
    for address in ["/overview", "/extensions", "/participants/{case_named(team, "di").id}"] {
      tab.visit(address)
      boxes = tab.bounding_boxes(css(".status", text: has_question))
      expect not boxes.is_empty() and boxes.all(box => box.x + box.width <= 320.0)
    }
  })
}

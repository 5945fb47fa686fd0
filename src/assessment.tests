// What a plan says once the team has edited a method or a step, and that the mail agrees with it.
import calls { Edit }
import test_tabs { css }
import server/scenarios { TestClient }
import ./main { play }
import ./methods { MethodDetails }
import ./state { Title }
import ./helpers/mailbox { mail_count, run_round, told }
import ./helpers/participant { joined_who_can, report_setback, report_success, suggested }
import ./helpers/portals { Portal, mailing_portal }
import ./helpers/team { case_named, set_on_offer, set_step, set_steps }

with scenarios, test_tabs

fn rename(team: TestClient, method_id: Str, name: Title) {
  was = team.send(Server.methods.details(method_id))
  _ = team.send(Server.methods.update(method_id, Edit.of(was, MethodDetails { ..was, name })))
}

// She has ticked everything, and has been told her news.
fn ann_stuck_on_call(portal: Portal) -> TestClient {
  ann = joined_who_can("ann", ["See", "Hear", "Speak"])
  report_setback(portal.team, ann, portal.phone_call, portal.call_step)
  expect told("ann", run_round(portal.team)) == [[:last_day, :suggested_method]]
  ann
}

fn reword_call(portal: Portal, text: Title) {
  set_step(portal.team, portal.call_step, text, [portal.hear, portal.speak])
}

fn stuck_steps_shown(person: TestClient) -> List<Text> {
  tab = person.open_tab("/")
  shown = tab.texts(css(".stuck-steps li"))
  tab.close()
  shown
}

test "the method to try again comes first on the plan, even once another has taken its name" {
  play(() => {
    portal = mailing_portal()
    (team, ann) = (portal.team, joined_who_can("ann", ["See", "Hear", "Speak"]))
    report_success(portal.team, ann, portal.email_link)
    set_steps(team, portal.email_link, [portal.puzzle_step, portal.code_step])
    rename(team, portal.email_link, "Magic link")
    rename(team, portal.text_message, "Email link")

    tab = ann.open_tab("/")
    expect tab.has_text(css(".lapse"), "“Magic link” has changed")
    expect suggested(tab) == ["Magic link", "Phone call", "Email link"]
    expect team.open_tab("/participants/{case_named(team, "ann").id}").texts(css(".suited li"))
      == ["Phone call", "Email link", "Magic link"]
  })
}

test "a step that someone got stuck on is shown, and its change is told, only while it's on offer" {
  play(() => {
    portal = mailing_portal()
    (team, ann) = (portal.team, ann_stuck_on_call(portal))
    set_on_offer(team, portal.phone_call, false)
    reword_call(portal, "Pick up the phone")
    expect stuck_steps_shown(ann) == [] and mail_count(run_round(team)) == 0

    set_on_offer(team, portal.phone_call, true)
    expect stuck_steps_shown(ann)
      == ["Pick up the phone It froze Changed since you tried it Try again"]
    expect told("ann", run_round(team)) == [[:changed_step]]
  })
}

test "a step whose old words are put back before a round hasn't changed" {
  play(() => {
    portal = mailing_portal()
    ann = ann_stuck_on_call(portal)
    reword_call(portal, "Pick up the phone")
    expect stuck_steps_shown(ann)
      == ["Pick up the phone It froze Changed since you tried it Try again"]

    reword_call(portal, "Answer a call")
    expect stuck_steps_shown(ann) == ["Answer a call It froze Try again"]
    expect mail_count(run_round(portal.team)) == 0
  })
}

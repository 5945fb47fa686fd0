// Who is mailed which news. Each scene starts on March 1, just after that day's round would have
// run.
import test_tabs { css }
import server/scenarios { becomes_true, set_peer, checkpoint, kill, start, stored_rows, wait }
import ./abilities
import ./answers
import ./main { play }
import ./methods
import ./reports
import ./state { NewsKind, Title }
import ./helpers/mailbox { mail_count, notices_to, run_round, shown_notices, told }
import ./helpers/participant {
  answer, joined_and_moved, joined_who_can, report_setback, report_success,
}
import ./helpers/portals { Portal, mailing_portal, open_portal }
import ./helpers/team {
  add_step, extend, offer_method, set_cutoff, set_on_offer, set_step, set_steps,
}

with scenarios

fn lengthen_email_link(portal: Portal, text: Title) {
  was = portal.team.send(Server.methods.details(portal.email_link)).step_ids
  set_steps(portal.team, portal.email_link, was + [add_step(portal.team, text, [])])
}

test "once notices are on, everyone who hasn't moved is told their news once" {
  play(() => {
    portal = open_portal()
    team = portal.team
    set_cutoff(team, "2027-04-30")
    _ = joined_and_moved(team, "ann", ["See"], portal.email_link)
    (bo, _) = (joined_who_can("bo", ["See"]), joined_who_can("cy", []))
    while_off = checkpoint()
    wait(24h)
    expect team.send(Server.notices.send_now()) fails e and e.kind is :invalid
    team.send(Server.notices.set_on(true))
    expect bo.send(Server.notices.set_on(false)) fails e and e.kind is :forbidden
    expect bo.send(Server.notices.send_now()) fails e and e.kind is :forbidden
    wait(1m)
    expect mail_count(while_off) == 0

    first = run_round(team)
    expect mail_count(first) == 2
    expect told("bo", first) == [[:last_day, :suggested_method]]
    expect told("cy", first) == [[:last_day]]
    text = notices_to("cy", first)[0].body
    expect text.contains("“Grid card” is April 30, 2027")
    expect text.lines().has("https://app.example/")

    second = run_round(team)
    kill()
    start([])
    wait(24h)
    expect mail_count(second) == 0
  })
}

test "an extension is news, and so is each report that stops counting" {
  play(() => {
    portal = mailing_portal()
    ann = joined_and_moved(portal.team, "ann", ["See"], portal.email_link)
    _ = (joined_who_can("bo", ["See"]), joined_who_can("cy", []))
    _ = run_round(portal.team)
    lengthen_email_link(portal, "Count to ten")
    extend(portal.team, "bo", "2027-05-31")
    round = run_round(portal.team)
    expect told("ann", round) == [[:last_day, :lapsed_report, :suggested_method]]
    expect told("bo", round) == [[:last_day]] and told("cy", round) == []
    expect round.places_reached("May 31, 2027") == [:mail("bo@example.com")]
    for name in ["Email link", "Count to ten"] { expect round.places_reached(name) == [] }

    report_success(portal.team, ann, portal.email_link)
    lengthen_email_link(portal, "Count to twenty")
    expect told("ann", run_round(portal.team)) == [[:lapsed_report]]
  })
}

test "a second report counts separately, even if it says the same on the same day" {
  play(() => {
    portal = mailing_portal()
    ann = joined_and_moved(portal.team, "ann", ["See"], portal.email_link)
    set_on_offer(portal.team, portal.email_link, false)
    _ = run_round(portal.team)
    set_on_offer(portal.team, portal.email_link, true)
    report_success(portal.team, ann, portal.email_link)
    set_on_offer(portal.team, portal.email_link, false)
    expect told("ann", run_round(portal.team)) == [[:lapsed_report]]
  })
}

test "a method that's withdrawn and offered again between rounds is no news" {
  play(() => {
    portal = mailing_portal()
    _ = joined_and_moved(portal.team, "ann", ["See"], portal.email_link)
    since = checkpoint()
    set_on_offer(portal.team, portal.email_link, false)
    set_on_offer(portal.team, portal.email_link, true)
    _ = run_round(portal.team)
    expect mail_count(since) == 0
  })
}

test "someone with no method hears of a question, then a method, then a changed step" {
  play(() => {
    portal = mailing_portal()
    (team, cy) = (portal.team, joined_who_can("cy", []))
    since = run_round(team)
    whistle = team.send(Server.abilities.add(:hearing, "Whistle", ""))
    tune_step = add_step(team, "Repeat the tune", [whistle])
    jukebox = offer_method(team, "Jukebox", [tune_step])
    expect told("cy", run_round(team)) == [[:open_question]]
    answer(cy, ["Whistle"])
    expect told("cy", run_round(team)) == [[:suggested_method]]
    report_setback(portal.team, cy, jukebox, tune_step)
    expect told("cy", run_round(team)) == []
    set_step(team, tune_step, "Make any sound", [whistle])
    expect told("cy", run_round(team)) == [[:changed_step]]
    expect told("cy", run_round(team)) == []

    for words in ["Whistle", "Jukebox", "Repeat the tune", "Make any sound", "It froze"] {
      expect since.places_reached(words) == []
    }
  })
}

test "getting stuck on a step afresh makes its next change news again" {
  play(() => {
    portal = mailing_portal()
    (team, di) = (portal.team, joined_who_can("di", ["See"]))
    _ = run_round(team)
    report_setback(portal.team, di, portal.text_message, portal.code_step)
    set_step(team, portal.code_step, "Paste the code", [])
    expect told("di", run_round(team)) == [[:changed_step]]

    di.send(Server.reports.try_again(portal.code_step))
    report_setback(portal.team, di, portal.text_message, portal.code_step)
    set_step(team, portal.code_step, "Copy the code", [])
    expect told("di", run_round(team)) == [[:changed_step]]
    expect mail_count(run_round(team)) == 0

    // It's still the same setback.
    set_step(team, portal.code_step, "Enter the code", [])
    expect mail_count(run_round(team)) == 0
  })
}

test "notices can't be turned on until mail is set up, but can be turned off" {
  play(() => {
    team = open_portal().team
    start(["MAIL_FROM="])
    expect team.send(Server.notices.set_on(true)) fails e
      and e.message == "This site can't send email yet."
    team.send(Server.notices.set_on(false))
  })
}

test "the team turns notices on and off on the overview, and sees how a round went" with test_tabs {
  play(() => {
    portal = open_portal()
    set_cutoff(portal.team, "2027-04-30")
    _ = joined_and_moved(portal.team, "ann", ["See"], portal.email_link)
    _ = (joined_who_can("bo", ["See"]), joined_who_can("cy", []))
    tab = portal.team.open_tab("/")
    expect tab.is_visible("Notices are off") and not tab.is_visible("Send now")
    expect tab.texts(css(".last-round")) == ["No round has run yet."]

    tab.click("Turn notices on")
    set_peer("smtp", :slow(10s))
    tab.click("Send now")
    expect becomes_true(5s, () => tab.is_visible("Still going, with 2 people left."))
    wait(15s)
    expect tab.texts(css(".last-round"))
      == ["Last round: Mar 1, 2027, 9:00 AM. 2 notices sent, 0 failed."]
    expect not tab.screen().contains("Still going")

    tab.click("Turn notices off")
    set_cutoff(portal.team, "2027-05-31")
    since = checkpoint()
    tab.close()
    wait(24h)
    expect mail_count(since) == 0
  })
}

test "deleting answers deletes every record of personal news, even in a notice that's on its way"
    with test_tabs {
  play(() => {
    portal = mailing_portal()
    team = portal.team
    ann = joined_and_moved(team, "ann", ["See"], portal.email_link)
    set_cutoff(team, "2027-03-10")
    answer(ann, ["See", "Hear", "Speak"])
    report_setback(portal.team, ann, portal.phone_call, portal.call_step)
    set_step(team, portal.call_step, "Pick up the phone", [portal.hear])
    set_on_offer(team, portal.email_link, false)
    set_peer("smtp", each(:ok, :slow(30s)))
    round = run_round(team)
    ann.send(Server.answers.delete_all())
    wait(1m)

    personal: List<NewsKind> = [:lapsed_report, :suggested_method, :changed_step]
    expect told("ann", round) == [[NewsKind.last_day, :running_out] + personal]
    [stored] = stored_rows("mail_records") else panic("she has one record")
    expect stored.value.contains("running_out")
    expect not personal.any(kind => stored.value.contains(kind.name))
    expect shown_notices(team, "ann")
      == ["Last mailed: Mar 1, 2027, 9:00 AM.", "Their last day", "Time is nearly up"]

    set_peer("smtp", :ok)
    answer(ann, ["See"])
    expect told("ann", run_round(team)) == [[:suggested_method]]
  })
}

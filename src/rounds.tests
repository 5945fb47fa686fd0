// When rounds run, and what happens when things go wrong in one.
import tasks
import test_tabs
import server/scenarios {
  Behavior, TestClient, checkpoint, kill, set_peer, set_peer_behavior, start, wait,
}
import ./main { play }
import ./notices
import ./state { NewsKind }
import ./helpers/accounts { joined, signed_in }
import ./helpers/mailbox { mail_count, run_round, shown_notices, told }
import ./helpers/participant { answer, joined_who_can, report_success }
import ./helpers/portals { mailing_portal }
import ./helpers/team { extend, set_cutoff }

with scenarios

// Lets these days of March begin and have their rounds, and returns each notice that Bo got.
fn bos_notices(first_day: Int, last_day: Int) -> List<(Int, List<NewsKind>)> {
  var found = List<(Int, List<NewsKind>)>()
  for day in first_day..=last_day {
    since = checkpoint()
    wait(24h)
    for kinds in told("bo", since) { found.push((day, kinds)) }
  }

  found
}

// It's March 1, the cutoff is 15 days away, and Bo has been told all his news.
fn bo_is_up_to_date() {
  team = mailing_portal().team
  set_cutoff(team, "2027-03-16")
  _ = joined_who_can("bo", ["See"])
  expect told("bo", run_round(team)) == [[:last_day, :suggested_method]]
}

fn sent_and_failed(team: TestClient) -> (Int, Int)? {
  team.send(Server.notices.status()).last_round.map(round => (round.sent, round.failed))
}

test "a round runs at 09:00 UTC" {
  play(() => {
    _ = (mailing_portal(), joined_who_can("bo", []))
    since = checkpoint()
    wait(23h + 58m)
    expect mail_count(since) == 0
    wait(2m + 5s)
    expect told("bo", since) == [[:last_day]]
  })
}

test "a round runs on starting, just if the server was down at 09:00" {
  play(() => {
    _ = (mailing_portal(), joined_who_can("bo", []))
    (since, downtime) = (checkpoint(), each(23h, 25h, 73h))
    kill()
    wait(downtime)
    start([])
    wait(1m)
    expect mail_count(since) == if downtime > 24h { 1 } else { 0 }
  })
}

test "someone who hasn't moved is warned with 14 days left, and with 3" {
  play(() => {
    bo_is_up_to_date()
    expect bos_notices(2, 21) == [(2, [:running_out]), (13, [:running_out])]
  })
}

test "an extension brings its own warnings" {
  play(() => {
    bo_is_up_to_date()
    expect bos_notices(2, 14).size == 2
    extend(signed_in("admin"), "bo", "2027-03-24")
    expect bos_notices(15, 28) == [(15, [:last_day, :running_out]), (21, [:running_out])]
  })
}

test "a notice that the relay doesn't take is tried again, with what's true then" with test_tabs {
  play(() => {
    portal = mailing_portal()
    (team, ann, _) = (portal.team, joined_who_can("ann", ["See"]), joined_who_can("bo", ["See"]))
    set_peer("smtp", each(:down, :status(451), :status(550)))
    since = run_round(team)
    expect team.open_tab("/").screen().contains("0 notices sent, 2 failed.")
    failure: List<Text> = ["The last try to mail them failed.", "They haven't had a notice."]
    for name in ["ann", "bo"] { expect shown_notices(team, name) == failure }

    report_success(portal.team, ann, portal.email_link)
    set_peer("smtp", :ok)
    _ = run_round(team)
    expect told("bo", since) == [[:last_day, :suggested_method]] and told("ann", since) == []
    expect sent_and_failed(team) == (1, 0)
    expect shown_notices(team, "bo")
      == ["Last mailed: Mar 1, 2027, 9:00 AM.", "Their last day", "A method suits them"]
  })
}

test "one failing address doesn't hold up the others" {
  play(() => {
    team = mailing_portal().team
    for number in 1..=10 { _ = joined("person{number}") }
    set_peer_behavior("smtp", Behavior {
      response: :status(each(451, 550)),
      path: "person1@example.com",
    })

    round = run_round(team)
    for number in 2..=10 { expect told("person{number}", round) == [[:last_day]] }
    expect sent_and_failed(team) == (9, 1)

    set_peer("smtp", :ok)
    next = run_round(team)
    expect told("person1", next) == [[:last_day]] and mail_count(next) == 1
  })
}

test "a notice fails, and isn't lost, while the mail settings are missing" {
  play(() => {
    (team, _) = (mailing_portal().team, joined("bo"))
    start(["MAIL_FROM="])
    _ = run_round(team)
    expect sent_and_failed(team) == (0, 1)
    start(["MAIL_FROM=app@example.com"])
    expect told("bo", run_round(team)) == [[:last_day]]
  })
}

test "a mail that hangs holds up nobody else, and a round that began meanwhile tries it again" {
  play(() => {
    (team, _) = (mailing_portal().team, joined("ann"))
    set_peer("smtp", :stall)
    _ = run_round(team)
    set_peer("smtp", :ok)
    _ = joined("bo")
    round = run_round(team)
    expect told("bo", round) == [[:last_day]] and told("ann", round) == []
    wait(11m)
    expect told("ann", round) == [[:last_day]] and sent_and_failed(team) == (2, 0)
  })
}

test "a round that begins while a notice is on its way tells just what that one lacks" {
  play(() => {
    (team, bo) = (mailing_portal().team, joined("bo"))
    set_peer("smtp", :slow(30s))
    since = run_round(team)
    answer(bo, ["See"])
    _ = (run_round(team), run_round(team))
    wait(2m)
    expect told("bo", since) == [[:last_day], [:suggested_method]]
  })
}

test "turning notices off stops those that are waiting, and loses none" {
  play(() => {
    team = mailing_portal().team
    for number in 1..=10 { _ = joined("person{number}") }
    set_peer("smtp", :slow(30s))
    since = run_round(team)
    team.send(Server.notices.set_on(false))
    wait(2m)
    expect mail_count(since) == 8  // That's how many are sent at a time.

    team.send(Server.notices.set_on(true))
    _ = run_round(team)
    wait(2m)
    for number in 1..=10 { expect told("person{number}", since) == [[:last_day]] }
  })
}

test "when several people press “Send now” at once, everyone gets one notice" {
  play(() => {
    (team, _, _) = (mailing_portal().team, joined("ann"), joined("bo"))
    since = checkpoint()
    simulate(only: [], () => {
      _ = tasks.map_index(3, _ => team.post_call(Server.notices.send_now()))
      wait(1s)
    })

    wait(1m)
    expect told("ann", since) == [[:last_day]] and told("bo", since) == [[:last_day]]
  })
}

test "a round that a crash cuts short goes on after the restart" {
  play(() => {
    (team, _) = (mailing_portal().team, joined("bo"))
    set_peer("smtp", :stall)
    _ = run_round(team)
    kill()
    set_peer("smtp", :ok)
    since = checkpoint()
    start([])
    wait(1m)
    expect told("bo", since) == [[:last_day]] and sent_and_failed(team) == (1, 0)
  })
}

test "whatever fails, a notice may be repeated but is never lost" {
  play(() => {
    (team, _) = (mailing_portal().team, joined_who_can("bo", ["See"]))
    since = checkpoint()
    simulate(() => {
      _ = team.post_call(Server.notices.send_now())
      wait(1s)
    })

    _ = run_round(team)
    wait(20m)
    got = told("bo", since)
    expect not got.is_empty() and got.all(kinds => kinds == [:last_day, :suggested_method])
    expect mail_count(run_round(team)) == 0
  })
}

// When rounds run, and what happens when things go wrong in one.
import server/scenarios { checkpoint, kill, start, wait }
import ./account { signed_in }
import ./extensions { extend }
import ./main { play }
import ./notices { mail_count, mailing_portal, run_round, told }
import ./portal { joined_who_can }
import ./retirement { set_cutoff }
import ./state { NewsKind }

with scenarios

// Lets these days of March begin and have their rounds, and returns each notice that Bo got.
fn bos_notices(first_day: Int, last_day: Int) -> List<(Int, List<NewsKind>)> {
  var found = List<(Int, List<NewsKind>)>()
  for day in first_day..=last_day {
    since = checkpoint()
    wait(24h)
    for kinds in told("bo", since) { found.push((day, kinds)) }
  }

  found
}

// It's March 1, the cutoff is 15 days away, and Bo has been told all his news.
fn bo_is_up_to_date() {
  team = mailing_portal().team
  set_cutoff(team, "2027-03-16")
  _ = joined_who_can("bo", ["See"])
  expect told("bo", run_round(team)) == [[:last_day, :suggested_method]]
}

test "a round runs at 09:00 UTC" {
  play(() => {
    _ = (mailing_portal(), joined_who_can("bo", []))
    since = checkpoint()
    wait(23h + 58m)
    expect mail_count(since) == 0
    wait(2m + 5s)
    expect told("bo", since) == [[:last_day]]
  })
}

test "a round runs on starting, just if the server was down at 09:00" {
  play(() => {
    _ = (mailing_portal(), joined_who_can("bo", []))
    (since, downtime) = (checkpoint(), each(23h, 25h, 73h))
    kill()
    wait(downtime)
    start([])
    wait(1m)
    expect mail_count(since) == if downtime > 24h { 1 } else { 0 }
  })
}

test "someone who hasn't moved is warned with 14 days left, and with 3" {
  play(() => {
    bo_is_up_to_date()
    expect bos_notices(2, 21) == [(2, [:running_out]), (13, [:running_out])]
  })
}

test "an extension brings its own warnings" {
  play(() => {
    bo_is_up_to_date()
    expect bos_notices(2, 14).size == 2
    extend(signed_in("admin"), "bo", "2027-03-24")
    expect bos_notices(15, 28) == [(15, [:last_day, :running_out]), (21, [:running_out])]
  })
}

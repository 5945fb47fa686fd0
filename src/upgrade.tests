// Starts the server on the files that an earlier release saved.
import test_tabs { css }
import server/scenarios { checkpoint, kill, start, wait }
import ./answers
import ./main { play_on }
import ./methods
import ./notices
import ./reports
import ./helpers/accounts { signed_in }
import ./helpers/mailbox { mail_count, run_round, told }
import ./helpers/participant { assessment_of, headline, report_setback, standing_of, suggested }
import ./helpers/team { case_named, day, set_step }

with scenarios, test_tabs

fn play_on_old_data(folder: [(Str, [u8])], scene: fn()) {
  paths = folder.map(file => "data/{file.0}")
  play_on(List.filled_by(folder.size, i => (paths[i][..], folder[i].1)), scene)
}

// A scene wrote these with the layout in saved/0001, whose reports don't say what was tried. It
// opened the portal with a cutoff of March 3. Ann ticked everything, got stuck on the call, was
// granted until March 10, and reported that “Email link” worked.
const old_data = embed "../test/old_data/"

test "a report that doesn't say what was tried has to be made again, and all else is kept" {
  play_on_old_data(old_data, () => {
    (team, ann) = (signed_in("admin"), signed_in("ann"))
    asked = ann.send(Server.answers.questions())
    expect asked.ticked.size == 3 and asked.ticked == asked.abilities.map(it => it.id)
    row = case_named(team, "ann")
    expect (row.standing, row.last_day, row.need) == (:ready, day("2027-03-10"), :running_out)
    expect team.open_tab("/participants/{row.id}").texts(css(".lapse")) == [
      "“Email link” worked, but the report doesn't say which steps it had, so they need to try it again",
    ]

    tab = ann.open_tab("/")
    expect headline(tab) == "2 methods suit you"
    expect suggested(tab) == ["Email link", "Text message"]
    expect tab.texts(css(".stuck-steps li")) == ["Answer a call It froze Try again"]
    expect tab.texts(css(".lapse")) == [
      "You told us that “Email link” worked, but we didn't record which steps it had then, so we don't count you as moved. Please try it again, and tell us how it went.",
    ]

    tab.click("It worked: Email link")
    tab.click("Yes, I got in")
    kill()
    start([])
    expect standing_of(ann) == :moved
  })
}

test "notices start off, and then tell of an old report once" {
  play_on_old_data(old_data, () => {
    // This also outlasts the idempotency keys in those files, which a scene would use again.
    since = checkpoint()
    wait(48h)
    expect mail_count(since) == 0

    team = signed_in("admin")
    team.send(Server.notices.set_on(true))
    expect told("ann", run_round(team))
      == [[:last_day, :running_out, :lapsed_report, :suggested_method]]
    expect told("ann", run_round(team)) == []
  })
}

// A scene wrote these with the layout in saved/0003, whose setbacks have no ids. It opened the
// portal with notices on. Di got stuck on the code, which was reworded, and a round told her so.
const old_notices = embed "../test/old_notices/"

test "a changed step that an earlier release told isn't told again, until a fresh setback" {
  play_on_old_data(old_notices, () => {
    since = checkpoint()
    wait(48h)
    (team, di) = (signed_in("admin"), signed_in("di"))
    stuck = assessment_of(di).stuck_steps.first() else panic("she got stuck")
    _ = run_round(team)
    expect stuck.has_changed and mail_count(since) == 0

    text_message = team.send(Server.methods.list())[1].method.id
    di.send(Server.reports.try_again(stuck.id))
    report_setback(team, di, text_message, stuck.id, note: "")
    set_step(team, stuck.id, "Copy the code", [])
    expect told("di", run_round(team)) == [[:changed_step]]
  })
}

// A scene wrote these with the layout in saved/0004, whose demands are in the order of their ticks.
// It opened the portal with notices on. Bo got stuck on the call, and Cy on a duplicate of it. Both
// steps were saved with their demands reversed, and then merged. Ann moved to “Phone call”, and a
// round told Bo and Cy that the step had changed.
const old_order = embed "../test/old_order/"

test "a step whose demands an earlier release saved in another order hasn't changed" {
  play_on_old_data(old_order, () => {
    since = checkpoint()
    wait(48h)
    team = signed_in("admin")
    expect standing_of(signed_in("ann")) == :moved and mail_count(since) == 0
    for name in ["bo", "cy"] {
      tab = signed_in(name).open_tab("/", browser: name)
      expect tab.texts(css(".stuck-steps li")) == ["Answer a call It froze Try again"]
    }

    call = team.send(Server.methods.list())[0].method.steps[0]
    expect call.demands.size == 2
    set_step(team, call.id, call.text, call.demands[..1])
    round = run_round(team)
    expect told("bo", round) == [[:changed_step]] and told("cy", round) == [[:changed_step]]
  })
}

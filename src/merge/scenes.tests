// The team merges steps on a running server: the methods, the people who use them, and the dialog.
import calls { Seen }
import tasks
import test_tabs { BrowserTab, css }
import server/scenarios { TestClient, kill, start, wait }
import ../abilities
import ../barriers
import ../main { play }
import ../methods
import ../notices
import ../reports
import ../steps { StepDetails }
import ../helpers/accounts { signed_in }
import ../helpers/mailbox { mail_count, run_round, told }
import ../helpers/participant {
  assessment_of, joined_who_can, report_setback, report_success, standing_of,
}
import ../helpers/portals { mailing_portal }
import ../helpers/team {
  add_method, add_step, case_named, day, merge_steps, offer_method, saved_data, saved_step,
  seen_method, set_cutoff, set_step, set_steps,
}

with scenarios

// Each Text is an id.
data Setup {
  team: TestClient,
  ann: TestClient,
  di: TestClient,
  see: Text,
  puzzle: Text,
  captcha: Text,
  code: Text,
  email_link: Text,
  text_message: Text,
}

// “Email link” is the puzzle, and “Text message” is the CAPTCHA and then the code. Ann moved to
// that yesterday, on March 1. Di can see too, and Bo and Cy can't. Everyone has been told their
// news.
fn written_twice(is_captcha_hurried: Bool = false) -> Setup {
  team = signed_in("admin")
  set_cutoff(team, "2027-04-30")
  see = team.send(Server.abilities.add(:seeing, "See", ""))
  hurry = team.send(Server.abilities.add(:thinking, "Hurry", ""))
  puzzle = add_step(team, "Solve the puzzle", [see])
  captcha =
    add_step(team, "Complete the CAPTCHA", if is_captcha_hurried { [see, hurry] } else { [see] })
  code = add_step(team, "Type the code", [])
  email_link = offer_method(team, "Email link", [puzzle])
  text_message = offer_method(team, "Text message", [captcha, code])

  (ann, di) = (joined_who_can("ann", ["See", "Hurry"]), joined_who_can("di", ["See"]))
  _ = (joined_who_can("bo", []), joined_who_can("cy", []))
  report_success(team, ann, text_message)
  team.send(Server.notices.set_on(true))
  wait(24h + 5s)
  Setup { team, ann, di, see, puzzle, captcha, code, email_link, text_message }
}

fn Setup.steps_of(self, method_id: Str) -> List<Text> {
  @team.send(Server.methods.details(method_id)).step_ids
}

// Each barrier's step, how many it blocks, and the methods that it's used in.
fn Setup.barriers(self) -> List<(Text, Int, List<Text>)> {
  ranked = @team.send(Server.barriers.list()).ranked
  ranked.map(it => (copy it.tally.step.id, it.tally.blocked, copy it.method_names))
}

fn suggested_to(person: TestClient) -> List<Text> {
  assessment_of(person).suggested.map(method => method.id)
}

fn Setup.is_ann_still_moved(self) -> Bool {
  assessment_of(@ann).move.map(it => (copy it.method_id, it.day))
      == (@text_message, day("2027-03-01"))
    and case_named(@team, "ann").standing == :moved
}

test "a merge leaves one barrier, keeps people moved, and is no news" {
  play(() => {
    setup = written_twice()
    Setup { team, puzzle, captcha, code, .. } = setup
    expect setup.barriers() == [(puzzle, 2, ["Email link"]), (captcha, 2, ["Text message"])]
    kept = saved_step(team, puzzle)

    merge_steps(team, captcha, puzzle)
    expect setup.steps_of(setup.text_message) == [puzzle, code]
    expect team.send(Server.steps.list()).map(it => it.step) == [kept, saved_step(team, code)]
    expect setup.barriers() == [(puzzle, 2, ["Email link", "Text message"])]
    expect team.send(Server.barriers.list()).participant_count == 4
    expect setup.is_ann_still_moved()
    kill()
    start([])
    expect setup.is_ann_still_moved() and mail_count(run_round(team)) == 0
  })
}

test "a method that had both steps has the kept one in the earlier place" {
  play(() => {
    setup = written_twice()
    Setup { team, puzzle, captcha, code, .. } = setup
    first = add_method(team, "First", [captcha, code, puzzle])
    second = add_method(team, "Second", [code, puzzle, captcha])
    merge_steps(team, captcha, puzzle)
    expect setup.steps_of(first) == [puzzle, code] and setup.steps_of(second) == [code, puzzle]
    expect team.send(Server.methods.list()).map(it => it.is_offered) == [true, true, false, false]
  })
}

test "a method that a merge opens to someone is news to them alone" {
  play(() => {
    setup = written_twice(is_captcha_hurried: true)
    expect suggested_to(setup.di) == [setup.email_link]
    merge_steps(setup.team, setup.captcha, setup.puzzle)
    expect saved_step(setup.team, setup.puzzle).demands == [setup.see]
    expect suggested_to(setup.di) == [setup.email_link, setup.text_message]
    round = run_round(setup.team)
    expect told("di", round) == [[:suggested_method]] and mail_count(round) == 1
  })
}

test "the kept step can be merged in its turn" {
  play(() => {
    setup = written_twice()
    picture = add_step(setup.team, "Pass the picture check", [setup.see])
    merge_steps(setup.team, setup.captcha, setup.puzzle)
    merge_steps(setup.team, setup.puzzle, picture)
    expect setup.steps_of(setup.email_link) == [picture]
    expect setup.steps_of(setup.text_message) == [picture, setup.code]
    expect setup.is_ann_still_moved()
  })
}

test "a merge is refused if either step is no longer as it was shown, and changes nothing" {
  play(() => {
    team = signed_in("admin")
    see = team.send(Server.abilities.add(:seeing, "See", ""))
    (wait_id, rest_id) = (add_step(team, "Wait", []), add_step(team, "Rest", []))
    (changed, other) = (saved_step(team, wait_id), saved_step(team, add_step(team, "Pause", [])))
    _ = add_method(team, "Slow", [other.id])
    reason = each("reworded", "harder", "deleted", "merged")
    match reason {
      "reworded" => set_step(team, wait_id, "Wait a bit", [])
      "harder" => set_step(team, wait_id, "Wait", [see])
      "deleted" =>
        team.send(Server.steps.delete(wait_id, Seen.of(StepDetails { text: "Wait", demands: [] })))
      else => merge_steps(team, wait_id, rest_id)
    }

    message = match reason {
      "deleted" => "“Wait” has been deleted."
      "merged" => "“Wait” has been merged into another step."
      else => "“Wait” has been edited since you chose it. Cancel, and start again."
    }

    before = saved_data()
    for (duplicate, kept) in [(changed, other), (other, changed)] {
      expect team.send(Server.steps.merge(Seen.of(duplicate), Seen.of(kept))) fails e
        and e.message == message
    }

    expect saved_data() == before
  })
}

test "a step isn't merged into itself, or by a participant" {
  play(() => {
    Setup { team, ann, puzzle, captcha, .. } = written_twice()
    before = saved_data()
    expect merge_steps(team, puzzle, puzzle) fails e
      and e.message == "A step can't be merged into itself."
    merge =
      Server.steps.merge(Seen.of(saved_step(team, captcha)), Seen.of(saved_step(team, puzzle)))
    expect ann.send(merge) fails e and e.kind is :forbidden
    expect saved_data() == before
  })
}

test "nobody stays moved to a kept step that demands more than they tried" {
  play(() => {
    setup = written_twice(is_captcha_hurried: true)
    report_success(setup.team, setup.ann, setup.email_link)
    merge_steps(setup.team, setup.puzzle, setup.captcha)
    expect standing_of(setup.ann) == :ready
    expect assessment_of(setup.ann).lapse == :changed("Email link", ["Complete the CAPTCHA"])

    set_step(setup.team, setup.captcha, "Complete the CAPTCHA", [setup.see])
    expect standing_of(setup.ann) == :moved
  })
}

test "someone who got stuck on the duplicate isn't sent to the kept step, until they try it again" {
  play(() => {
    setup = written_twice()
    Setup { team, di, puzzle, captcha, .. } = setup
    report_setback(team, di, setup.text_message, captcha, note: "Too blurry")
    has_both = each(false, true)
    if has_both {
      report_setback(team, di, setup.email_link, puzzle, note: "Too small")
    }

    merge_steps(team, captcha, puzzle)
    expect suggested_to(di) == [] and setup.barriers().map(it => it.1) == [3]
    expect team.send(Server.barriers.list()).ranked[0].stories.map(it => it.note)
      == [if has_both { "Too blurry / Too small" } else { "Too blurry" }]
    expect mail_count(run_round(team)) == 0

    set_step(team, puzzle, "Solve the easier puzzle", [setup.see])
    expect told("di", run_round(team)) == [[:changed_step]]

    // A page from before the merge sends the duplicate's id.
    di.send(Server.reports.try_again(each(copy puzzle, copy captcha)))
    expect suggested_to(di) == [setup.email_link, setup.text_message]
  })
}

test "someone who got stuck on both steps, with one note, is shown and counted once, with that note"
    with test_tabs {
  play(() => {
    portal = mailing_portal()
    (team, ann) = (portal.team, joined_who_can("ann", ["See", "Hear", "Speak"]))
    report_setback(team, ann, portal.phone_call, portal.call_step, note: "")
    report_setback(team, ann, portal.email_link, portal.puzzle_step, note: "Too blurry")
    merge_steps(team, portal.call_step, portal.puzzle_step)
    expect ann.open_tab("/").texts(css(".stuck-steps li"))
      == ["Solve the puzzle Too blurry Try again"]

    tab = team.open_tab("/barriers")
    expect tab.texts(css(".barrier strong, .barrier .count"))
      == ["Solve the puzzle", "Blocks 1 of 1"]
    expect tab.texts(css(".facts dd"))
      == ["Phone call, Text message, Email link", "ann: “Too blurry”"]
  })
}

test "someone who got in with one step and stuck on the other has to report afresh" {
  play(() => {
    setup = written_twice()
    Setup { team, ann, puzzle, captcha, .. } = setup
    report_setback(team, ann, setup.email_link, puzzle, note: "")
    expect setup.is_ann_still_moved()
    (duplicate, kept) = if each(true, false) { (captcha, puzzle) } else { (puzzle, captcha) }
    merge_steps(team, duplicate, kept)
    expect standing_of(ann) == :stuck
    expect told("ann", run_round(team)) == [[:last_day, :lapsed_report]]
    ann.send(Server.reports.try_again(kept))
    expect standing_of(ann) == :ready
  })
}

test "when two people merge the same steps each way at once, just one merge is made" {
  play(() => {
    setup = written_twice()
    seen = [setup.puzzle, setup.captcha].map(id => Seen.of(saved_step(setup.team, id)))
    report = Server.reports.worked(seen_method(setup.team, setup.email_link))
    replies = simulate(only: [], () => {
      tasks.map_index(3, i => {
        if i == 2 { return setup.di.post_call(report) }
        setup.team.post_call(Server.steps.merge(seen[i], seen[1 - i]))
      })
    })

    expect replies[..2].count(reply => reply.status() < 300) == 1
    [kept] = setup.steps_of(setup.email_link) else panic("it has one step")
    expect setup.steps_of(setup.text_message) == [kept, setup.code] and setup.is_ann_still_moved()
    expect (standing_of(setup.di) == :moved) == (replies[2].status() < 300)
  })
}

// Goes as far as the dialog that asks for a yes.
fn Setup.begin_merge(self, duplicate_text: Str, typed: Str) -> BrowserTab {
  tab = @team.open_tab("/steps")
  tab.click("Merge {duplicate_text}")
  tab.type("The step to keep", typed)
  tab.press("enter")
  tab
}

test "the dialog shows both steps and the methods that will change, and merges after a yes"
    with test_tabs {
  play(() => {
    setup = written_twice(is_captcha_hurried: true)
    tab = setup.team.open_tab("/steps")
    tab.click("Merge Complete the CAPTCHA")
    expect tab.texts(css("[role=option]")) == ["Solve the puzzle", "Type the code"]
    tab.press("enter")
    tab.press("enter")
    expect tab.texts(css("dialog dd"))
      == ["Complete the CAPTCHA See Hurry", "Solve the puzzle See", "Text message"]
    expect tab.is_visible("This can't be undone.") and tab.count(css("dialog .warning")) == 0
    tab.click("Cancel")
    expect setup.steps_of(setup.text_message) == [setup.captcha, setup.code]
    expect tab.is_focused("Merge Complete the CAPTCHA")

    tab.click("Merge Complete the CAPTCHA")
    tab.click(css("[role=option]", text: "Solve the puzzle"))
    tab.set_network(each(:ok, :lost_reply(1)))
    tab.click("Yes, merge them")
    wait(45s)
    expect tab.count(css("dialog")) == 0
    expect tab.texts(css(".list strong, .list small"))
      == ["Solve the puzzle", "In Email link, Text message", "Type the code", "In Text message"]
  })
}

test "the dialog warns of a new demand, and follows which methods have the duplicate"
    with test_tabs {
  play(() => {
    setup = written_twice(is_captcha_hurried: true)
    tab = setup.begin_merge("Solve the puzzle", "captcha")
    expect tab.has_text(css("dialog .warning"), "will have to report again")
    _ = add_method(setup.team, "A draft", [setup.puzzle])
    wait(5s)
    expect tab.texts(css("dialog dd")).last() == "Email link, A draft"

    set_steps(setup.team, setup.email_link, [setup.code])
    wait(5s)
    expect tab.texts(css("dialog dd")).last() == "A draft"
  })
}

test "a yes is refused, with the reason, if a colleague changes a step while the dialog is open"
    with test_tabs {
  play(() => {
    setup = written_twice()
    tab = setup.begin_merge("Complete the CAPTCHA", "puzzle")
    is_reworded = each(true, false)
    if is_reworded {
      set_step(setup.team, setup.puzzle, "Do the puzzle", [setup.see])
    } else {
      merge_steps(setup.team, setup.captcha, setup.code)
    }

    wait(5s)
    before = saved_data()
    reason = if is_reworded {
      "“Solve the puzzle” has been edited since you chose it. Cancel, and start again."
    } else {
      "“Complete the CAPTCHA” has been merged into another step."
    }

    for _ in 0..2 {
      tab.click("Yes, merge them")
      expect tab.has_text(css("dialog"), reason) and saved_data() == before
    }

    expect setup.steps_of(setup.text_message).has(setup.captcha) == is_reworded
  })
}

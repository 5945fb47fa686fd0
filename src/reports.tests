import tasks
import test_tabs { css }
import server/scenarios { Call, becomes_true, kill, served_routes, start, wait }
import ./main { play }
import ./matching { Standing }
import ./methods
import ./participants
import ./helpers/accounts { signed_in }
import ./helpers/participant {
  answer, headline, joined_who_can, report_setback, report_success, standing_of, suggested,
}
import ./helpers/portals { open_portal }
import ./helpers/team {
  add_method, case_named, seen_method, set_cutoff, set_on_offer, set_step, set_steps,
}

with scenarios

test "a participant moves by saying that a method worked, and can take that back" with test_tabs {
  play(() => {
    _ = open_portal()
    ann = joined_who_can("ann", ["See"])
    tab = ann.open_tab("/")
    tab.click("It worked: Email link")
    tab.click("Not yet")
    expect standing_of(ann) == :ready

    tab.click("It worked: Email link")
    tab.click("Yes, I got in")
    expect headline(tab) == "You've moved to “Email link”" and suggested(tab) == ["Email link"]
    expect tab.screen().contains("You told us on March 1, 2027")
    kill()
    start([])
    expect standing_of(ann) == :moved

    tab.click("It no longer works for me")
    expect becomes_true(30s, () => headline(tab) == "2 methods suit you")
  })
}

test "a step that someone got stuck on rules out every method that has it" with test_tabs {
  play(() => {
    portal = open_portal()
    tab = joined_who_can("ann", ["See", "Hear", "Speak"]).open_tab("/")
    tab.click("I got stuck: Phone call")
    tab.click(css(".choice", text: "Type the code"))
    tab.type("What happened? (optional)", "Too long")
    tab.click("Tell the team")
    expect suggested(tab) == ["Email link"]
    expect tab.texts(css(".ruled-out strong")) == ["Phone call", "Text message"]
    expect tab.texts(css(".stuck-steps li")) == ["Type the code Too long Try again"]

    set_step(portal.team, portal.code_step, "Paste the code", [])
    expect becomes_true(5s, () => tab.is_visible("Changed since you tried it"))
    wait(1s)
    tab.click("Try again: Paste the code")
    expect headline(tab) == "3 methods suit you"
  })
}

test "nobody reports on a draft, or a method that isn't theirs or has changed" {
  play(() => {
    portal = open_portal()
    ann = joined_who_can("ann", ["See"])
    draft = add_method(portal.team, "Letter", [portal.code_step])
    expect report_success(portal.team, ann, draft) fails e and e.kind is :not_found
    expect report_success(portal.team, ann, portal.phone_call) fails e
      and e.message.contains("isn't suggested for you")
    expect report_setback(portal.team, ann, portal.email_link, portal.code_step) fails e
      and e.message == "Choose one of this method's steps."
    expect report_success(portal.team, portal.team, portal.email_link) fails e
      and e.kind is :forbidden

    seen = seen_method(portal.team, portal.text_message)
    set_step(portal.team, portal.code_step, "Paste the code", [])
    expect ann.send(Server.reports.worked(seen)) fails e and e.code == "changed_elsewhere"
    expect standing_of(ann) == :ready
  })
}

test "someone isn't counted as moved while their method is no way in for them" with test_tabs {
  play(() => {
    portal = open_portal()
    ann = joined_who_can("ann", ["See"])
    report_success(portal.team, ann, portal.email_link)
    set_on_offer(portal.team, portal.email_link, false)
    expect standing_of(ann) == :ready
    expect ann.open_tab("/").screen().contains("so we don't count you as moved")
    set_on_offer(portal.team, portal.email_link, true)
    expect standing_of(ann) == :moved
    answer(ann, [])
    expect standing_of(ann) == :stuck
  })
}

// If this fails, move the new export to another file, where main.stet's claim covers it.
test "reports.stet has just “It worked”, and the exports that claim not to call it" {
  play(() => {
    names = served_routes().filter_map(it => it.1.strip_prefix("/_calls/reports/").map(Text))
    expect names.sorted() == ["got_stuck", "stopped_working", "try_again", "worked"]
  })
}

test "no other route moves someone who sends it what “It worked” sends" {
  play(() => {
    portal = open_portal()
    _ = joined_who_can("ann", ["See"])
    report = Server.reports.worked(seen_method(portal.team, portal.email_link))
    var movers = List<Text>()
    for (method, path) in served_routes() {
      // The last route may have signed her out, moved her or deleted her answers.
      ann = signed_in("ann")
      ann.send(Server.reports.stopped_working())
      answer(ann, ["See"])

      _ = Call { ..ann.new_call(report), method, path }.send()
      if case_named(portal.team, "ann").standing == :moved { movers.push(path) }
    }

    expect movers == ["/_calls/reports/worked"]
  })
}

test "trying a step again doesn't bring back a success that it undid" {
  play(() => {
    portal = open_portal()
    ann = joined_who_can("ann", ["See"])
    report_success(portal.team, ann, portal.email_link)
    report_setback(portal.team, ann, portal.text_message, portal.puzzle_step)
    expect standing_of(ann) == :stuck
    ann.send(Server.reports.try_again(portal.puzzle_step))
    expect standing_of(ann) == :ready
  })
}

test "trying a step again doesn't move someone whose method has since gained it" with test_tabs {
  play(() => {
    portal = open_portal()
    ann = joined_who_can("ann", ["See"])
    report_setback(portal.team, ann, portal.text_message, portal.code_step)
    report_success(portal.team, ann, portal.email_link)
    set_steps(portal.team, portal.email_link, [portal.puzzle_step, portal.code_step])
    expect standing_of(ann) == :stuck

    tab = ann.open_tab("/")
    tab.click("Try again: Type the code")
    expect headline(tab) == "2 methods suit you"
    tab.click("It worked: Email link")
    tab.click("Yes, I got in")
    expect standing_of(ann) == :moved
  })
}

test "a setback is saved once, whatever the network does" with test_tabs {
  play(() => {
    _ = open_portal()
    tab = joined_who_can("ann", ["See"]).open_tab("/")
    tab.click("I got stuck: Email link")
    tab.click(css(".choice", text: "Solve the puzzle"))
    tab.set_network(each(:lost_request(1), :lost_reply(1), :repeat(5s)))
    tab.click("Tell the team")
    wait(45s)
    expect tab.count(css(".stuck-steps li")) == 1 and not tab.is_visible("Tell the team")
  })
}

test "a success is saved, even if the server crashes or its disk fails" {
  play(() => {
    portal = open_portal()
    ann = joined_who_can("ann", ["See"]).with_header("idempotency-key", "first-report")
    report = Server.reports.worked(seen_method(portal.team, portal.email_link))
    _ = simulate(() => ann.post_call(report))
    ann.send(report)
    expect portal.team.send(Server.participants.list()).map(it => it.standing) == [Standing.moved]
  })
}

test "when a report races a withdrawal, nobody ends up moved to a withdrawn method" {
  play(() => {
    portal = open_portal()
    people = ["ann", "bo"].map(name => joined_who_can(name, ["See"]))
    seen = seen_method(portal.team, portal.email_link)
    simulate(only: [], () => {
      _ = tasks.map_index(3, i => {
        if i < 2 { return people[i].post_call(Server.reports.worked(seen)) }
        portal.team.post_call(Server.methods.set_offered(portal.email_link, seen, false))
      })
    })

    expect people.all(person => standing_of(person) == :ready)
  })
}

test "someone who has moved is no longer shown a countdown" with test_tabs {
  play(() => {
    portal = open_portal()
    set_cutoff(portal.team, "2027-06-30")
    ann = joined_who_can("ann", ["See"])
    tab = ann.open_tab("/")
    expect tab.count(css(".deadline")) == 1
    report_success(portal.team, ann, portal.email_link)
    expect becomes_true(5s, () => tab.count(css(".deadline")) == 0)
  })
}

import test_tabs { css }
import server/scenarios { anonymous, wait }
import ./abilities
import ./main { play }
import ./participants
import ./plan
import ./helpers/accounts { joined }
import ./helpers/participant { answer, joined_who_can, report_setback, report_success }
import ./helpers/portals { open_portal }
import ./helpers/team { case_named, extend, offer_method, set_cutoff }

with scenarios

test "a participant ticks what they can do, changes it, and deletes it" with test_tabs {
  play(() => {
    (portal, ann) = (open_portal(), joined("ann"))
    tab = ann.open_tab("/answers")
    tab.click("Tick everything")
    tab.click("Hear")
    tab.click("Save and see my methods")
    expect ann.send(Server.answers.questions()).ticked == [copy portal.see, copy portal.speak]

    tab.click("My answers")
    expect tab.is_checked("See") and not tab.is_checked("Hear")
    tab.click("See")
    tab.click("Save and see my methods")
    expect ann.send(Server.answers.questions()).ticked == [copy portal.speak]

    tab.click("My answers")
    tab.click("Delete my answers")
    tab.click("Delete")
    expect ann.send(Server.answers.questions()).unasked.size == 3
  })
}

test "someone who has only asked for more time can delete that, once it's granted" with test_tabs {
  play(() => {
    (team, ann) = (open_portal().team, joined("ann"))
    set_cutoff(team, "2027-04-01")
    ann.send(Server.plan.ask_for_time("I'm in hospital"))
    extend(team, "ann", "2027-05-01")
    expect ann.open_tab("/answers").is_visible("Delete my answers")
  })
}

type Telling = answers | success | setback | request

test "whichever one thing someone has told the team, the page lets them delete it" with test_tabs {
  telling = each(Telling.all)
  play(() => {
    (portal, ann) = (open_portal(), joined("ann"))
    set_cutoff(portal.team, "2027-04-01")

    // This demands nothing, so she can report on it without answering.
    easy = offer_method(portal.team, "Letter", [portal.code_step])
    her_case = Server.participants.one(case_named(portal.team, "ann").id)
    untold = portal.team.send(her_case)
    match telling {
      :answers => answer(ann, [])
      :success => report_success(portal.team, ann, easy)
      :setback => report_setback(portal.team, ann, easy, portal.code_step)
      :request => ann.send(Server.plan.ask_for_time("I'm in hospital"))
    }

    expect portal.team.send(her_case) != untold
    tab = ann.open_tab("/answers")
    tab.click("Delete my answers")
    tab.click("Delete")
    expect portal.team.send(her_case) == untold
    tab.click("My answers")
    expect not tab.is_visible("Delete my answers")
  })
}

test "ticking nothing is an answer too" with test_tabs {
  play(() => {
    (_, ann) = (open_portal(), joined("ann"))
    ann.open_tab("/answers").click("Save and see my methods")
    asked = ann.send(Server.answers.questions())
    expect asked.ticked.is_empty() and asked.unasked.is_empty()
  })
}

test "an ability that the form didn't show stays unanswered, and is marked as new" with test_tabs {
  play(() => {
    (portal, ann) = (open_portal(), joined("ann"))
    shown = ann.send(Server.answers.questions()).unasked
    remember = portal.team.send(Server.abilities.add(:thinking, "Remember", ""))
    _ = ann.send(Server.answers.save(shown, Edit.of(List<Text>(), [copy portal.see])))
    expect ann.send(Server.answers.questions()).unasked == [remember]
    expect ann.open_tab("/answers").texts(css(".choice"))
      == ["See", "Hear", "Speak", "Remember New"]
  })
}

test "a question that's added while the form is open isn't saved as a no" with test_tabs {
  play(() => {
    (portal, ann) = (open_portal(), joined("ann"))
    tab = ann.open_tab("/answers")
    tab.click("Tick everything")
    read = portal.team.send(Server.abilities.add(:seeing, "Read", ""))
    wait(5s)
    tab.click("Save and see my methods")
    expect ann.send(Server.answers.questions()).unasked == [read]
    expect tab.is_visible("Answer 1 new question")
  })
}

type Meanwhile = add_question | delete_question | add_and_delete

test "only what she left unticked is saved as a no, whatever the team does meanwhile"
    with test_tabs {
  set_time_limit(2m)
  (has_answered, is_before_ticking) = (each(false, true), each(false, true))
  meanwhile = each(Meanwhile.all)
  play(() => {
    (portal, ann) = (open_portal(), joined("ann"))
    spare = portal.team.send(Server.abilities.add(:moving, "Type", ""))
    if has_answered { answer(ann, ["Hear"]) }
    tab = ann.open_tab("/answers")
    if not is_before_ticking { tab.click("Tick everything") }
    if meanwhile is not :add_question { portal.team.send(Server.abilities.delete(spare)) }
    if meanwhile is not :delete_question {
      _ = portal.team.send(Server.abilities.add(:seeing, "Read", ""))
    }

    wait(5s)
    if is_before_ticking { tab.click("Tick everything") }
    tab.click("Hear")
    tab.click("Save and see my methods")
    saved = ann.send(Server.answers.questions())
    lacking = saved.abilities.filter(it => not (saved.ticked + saved.unasked).has(it.id))
    expect lacking.map(it => Text(it.wording)) == ["Hear"]
  })
}

test "a form that's out of date doesn't put back a tick that was taken off elsewhere" {
  play(() => {
    portal = open_portal()
    ann = joined_who_can("ann", ["See"])
    answer(ann, [])
    both: List<Text> = [portal.see, portal.hear]
    late = Server.answers.save(both, Edit.of(both[..1].map(id => id), both))
    expect ann.send(late) fails e and e.code == "changed_elsewhere"
  })
}

test "the team and visitors have no answers" {
  play(() => {
    expect answer(open_portal().team, ["See"]) fails e and e.kind is :forbidden
    expect answer(anonymous(), ["See"]) fails e and e.kind is :signed_out
  })
}

// The order in which a step's demands were ticked makes no difference to anything.
import test_tabs { css }
import server/scenarios { TestClient, wait }
import ./abilities
import ./main { play }
import ./methods
import ./helpers/mailbox { mail_count, run_round, told }
import ./helpers/participant { joined_who_can, report_setback }
import ./helpers/portals { open_common_portal }
import ./helpers/team { saved_data }

with scenarios, test_tabs

const call = "Answer an automated call"
const own_phone = "Use a phone of my own"
const hear_call = "Hear a phone call"

fn joined_able_to_do_anything(team: TestClient, name: Str) -> TestClient {
  abilities = team.send(Server.abilities.list())
  joined_who_can(name, abilities.map(ability => ability.wording[..]))
}

// Presses those boxes in the call's editor, and saves.
fn edit_call(team: TestClient, boxes: [Str]) {
  tab = team.open_tab("/steps", browser: "colleague")
  tab.click("Edit {call}")
  for box in boxes { tab.click(box) }
  tab.click("Save step")
  expect tab.count(css("dialog")) == 0
  tab.close()
}

test "a demand that's unticked and ticked again is no news, and a real mend afterward is" {
  saves_between = each(false, true)
  play(() => {
    team = open_common_portal().team
    bo = joined_able_to_do_anything(team, "bo")
    by_phone = team.send(Server.methods.list())[1].method
    report_setback(team, bo, by_phone.id, by_phone.steps[1].id, note: "")
    _ = run_round(team)

    if saves_between {
      for _ in 0..2 { edit_call(team, [own_phone]) }
    } else {
      edit_call(team, [own_phone, own_phone])
    }

    tab = bo.open_tab("/", browser: "bo")
    expect tab.texts(css(".stuck-steps li")) == ["{call} Try again"]
    expect mail_count(run_round(team)) == 0

    edit_call(team, [hear_call])
    expect told("bo", run_round(team)) == [[:changed_step]]
    expect tab.is_visible("Changed since you tried it")
  })
}

test "a demand that's unticked and ticked again doesn't get a colleague's merge refused" {
  play(() => {
    team = open_common_portal().team
    tab = team.open_tab("/steps")
    tab.click("Merge Say your name when you're asked")
    tab.type("The step to keep", call)
    tab.press("enter")
    edit_call(team, [own_phone, own_phone])
    wait(5s)
    tab.click("Yes, merge them")
    expect team.send(Server.methods.list())[1].method.steps.map(step => Text(step.text))
      == ["Solve the picture puzzle", call, "Type in the code"]
  })
}

// Each has who presses, where, what they press before the colleague saves, and what after.
test "no open form or decision is stopped by a colleague's ticking a demand again" {
  set_time_limit(2m)
  (name, address, opener, finisher) = each(
    ("admin", "/steps", "Edit {call}", "Save step"),
    ("admin", "/barriers", "Edit {call}", "Save step"),
    ("admin", "/methods", "Withdraw Code by phone call", "Withdraw"),
    ("bo", "/", "It worked: Code by phone call", "Yes, I got in"),
    ("bo", "/", "I got stuck: Code by phone call", "Tell the team"),
  )
  box = each(own_phone, hear_call)
  play(() => {
    team = open_common_portal().team
    bo = joined_able_to_do_anything(team, "bo")
    tab = (if name == "bo" { bo } else { team }).open_tab(address)
    tab.click(opener)
    if finisher == "Save step" { tab.type("What the person has to do", "Pick up the phone") }
    if finisher == "Tell the team" { tab.click(css("dialog label", text: call)) }
    edit_call(team, [box, box])
    wait(5s)

    before = saved_data()
    tab.click(finisher)
    expect saved_data() != before and tab.count(css("dialog")) == 0
  })
}

// What the editor says to someone who presses those boxes, and saves just after a colleague.
fn answer_to_late_save(boxes: [Str], their_boxes: [Str]) -> List<Text> {
  var shown = List<Text>()
  play(() => {
    team = open_common_portal().team
    tab = team.open_tab("/steps")
    tab.click("Edit {call}")
    for box in boxes { tab.click(box) }
    edit_call(team, their_boxes)
    wait(5s)
    tab.click("Save step")
    shown = tab.texts(css("dialog"))
  })

  shown
}

test "the order of someone's ticks doesn't decide whether they clash with a colleague's edit" {
  (read, handle) = ("Read a printed letter", "Handle a small device")
  (one_way, other_way) =
    each(([read, handle], [handle, read]), ([own_phone, own_phone], [hear_call, hear_call]))
  expect answer_to_late_save(one_way, [read, handle])
    == answer_to_late_save(other_way, [read, handle])
}

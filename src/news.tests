import ./state { Setback, Step, Success }

fn june(day: Int) -> Date { Date.of(2027, 6, day) else panic("June has that day") }

fn method(id: Str, step: Step) -> Method {
  Method { id, name: "A way", summary: "", steps: [step] }
}

const look = Step { id: "look", text: "Look", demands: ["see"] }

fn who_answered(ability_id: Str, is_ticked: Bool) -> Profile {
  var profile = Profile {}
  profile.answers[ability_id] = is_ticked
  profile
}

// Does to the record what a round would, and returns the kinds that it told.
fn tell(edit record: MailRecord, current: [News], last_day: Date?) -> List<NewsKind> {
  forget_untrue(edit record, current)
  items = untold(record, current)
  if not items.is_empty() { mark_told(edit record, items, last_day, Moment.epoch()) }
  kinds_of(items)
}

fn tell_time(edit record: MailRecord, last_day: Int, today: Int) -> List<NewsKind> {
  tell(edit record, about_time(june(last_day), june(today)), june(last_day))
}

test "the warnings begin with 14 and 3 days left, and end with the last day" {
  (last, today) = (june(20), each(1..=30))
  found = about_time(last, june(today))
  expect found.has(:last_day(last)) == (today <= 20)
  expect found.has(:running_out(last, 14)) == (6 <= today <= 20)
  expect found.has(:running_out(last, 3)) == (17 <= today <= 20)
}

test "a last day that's changed back is news again, but its warning isn't" {
  var record = MailRecord {}
  expect tell_time(edit record, last_day: 10, today: 1) == [:last_day, :running_out]
  expect tell_time(edit record, last_day: 11, today: 2) == [:last_day, :running_out]
  expect tell_time(edit record, last_day: 10, today: 3) == [:last_day]
}

test "one notice can give both warnings" {
  var record = MailRecord {}
  expect tell_time(edit record, last_day: 3, today: 1) == [:last_day, :running_out]
  expect tell_time(edit record, last_day: 3, today: 2) == []
}

test "each method is told once, and again after it has been found not to suit" {
  (profile, one, other) = (who_answered("see", true), method("one", look), method("other", look))
  var record = MailRecord {}
  expect tell(edit record, about_plan(profile, [one]), none) == [:suggested_method]
  expect tell(edit record, about_plan(profile, [one, other]), none) == [:suggested_method]
  expect tell(edit record, about_plan(profile, [other]), none) == []
  expect tell(edit record, about_plan(profile, [one, other]), none) == [:suggested_method]
}

test "a question is news only to someone who has answered before, and whom it might help" {
  offered = [method("one", look)]
  expect about_plan(who_answered("hear", false), offered) == [:open_question]
  expect about_plan(Profile {}, offered) == []
  expect about_plan(who_answered("see", false), offered) == []

  easy = method("easy", Step { id: "wait", text: "Wait", demands: [] })
  expect about_plan(who_answered("hear", false), offered + [easy]) == [:suggested_method("easy")]
}

test "a step that someone got stuck on is news while it differs, and is on offer" {
  profile = Profile { setbacks: [Setback { step: look, note: "" }] }
  expect about_plan(profile, [method("one", look)]) == [] and about_plan(profile, []) == []
  changed = each(Step { ..look, text: "Peer" }, Step { ..look, demands: [] })
  expect about_plan(profile, [method("one", changed)]) == [:changed_step("look")]
}

test "a report from an earlier release is news too, if it doesn't count" {
  profile = Profile { success: Success { method_id: "gone", day: june(1) } }
  expect about_plan(profile, []) == [:lapsed_report(none)]
}

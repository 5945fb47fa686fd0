// These tests break each rule on purpose. The mutations never do, so nothing else would notice if
// one were weakened.

const member = Role.member.rank()
const team = Role.staff.rank()

fn ability(id: Str, wording: Title) -> Ability { Ability { id, topic: :seeing, wording, hint: "" } }

fn step(id: Str, demand: Str) -> Step { Step { id, text: "Do it", demands: [demand] } }

fn method(step_id: Str) -> SavedMethod {
  SavedMethod { name: "Puzzle", summary: "", step_ids: [step_id], is_offered: true }
}

fn june(day: Int) -> time.Date { time.Date.of(2027, 6, day) else panic("June has that day") }

fn sample_state() -> State {
  var sample = State {}
  sample.abilities.insert("see", ability("see", "See"))
  sample.steps.insert("look", step("look", "see"))
  sample.methods.insert("puzzle", method("look"))
  sample.profiles.insert("ann", Private("ann", Profile {}))
  sample.extensions.insert("ann", june(15))
  sample
}

// Returns whether the rules let this person make this edit to the sample.
fn is_allowed(user_id: Str, role: Int, make_edit: fn(edit State)) -> Bool {
  before = sample_state()
  var after = copy before, tx = saved_state.fake_tx(user_id, Moment.epoch(), role)
  make_edit(edit after)
  saved_state.run_rules(before, after, edit tx)
  tx.broken_rule is none
}

test "only staff can set someone else's name" {
  expect is_allowed("ann", member, db => db.names.put("ann", "Ann"))
  expect not is_allowed("bo", member, db => db.names.put("ann", "Ann"))
  expect is_allowed("bo", team, db => db.names.put("ann", "Ann"))
}

test "only the team changes the catalog" {
  role = each(member, team)
  expect is_allowed("bo", role, db => db.abilities.put("hear", ability("hear", "Hear")))
    == (role == team)
  expect is_allowed("bo", role, db => db.steps.put("peer", step("peer", "see"))) == (role == team)
  expect is_allowed("bo", role, db => db.methods.put("other", method("look"))) == (role == team)
  merge = Merge { duplicate: step("peer", "see"), kept: step("look", "see") }
  expect is_allowed("bo", role, db => db.merges.put("peer", merge)) == (role == team)
}

test "an ability is never reworded" {
  expect not is_allowed("bo", team, db => db.abilities.put("see", ability("see", "Hear")))
}

test "every ability that a step demands exists" {
  expect not is_allowed("bo", team, db => db.abilities.remove("see"))
  expect not is_allowed("bo", team, db => db.steps.put("look", step("look", "fly")))
}

test "every step of a method exists" {
  expect not is_allowed("bo", team, db => db.steps.remove("look"))
  expect not is_allowed("bo", team, db => db.methods.put("puzzle", method("fly")))
}

test "a step or an ability is saved under its own id" {
  expect not is_allowed("bo", team, db => db.steps.put("peer", step("look", "see")))
  expect not is_allowed("bo", team, db => db.abilities.put("hear", ability("see", "Hear")))
}

test "a method that's on offer isn't deleted" {
  expect not is_allowed("bo", team, db => db.methods.remove("puzzle"))
}

test "only a participant changes their own profile" {
  var changed = Profile {}
  changed.answers["see"] = true
  expect is_allowed("ann", member, db => db.profiles.put("ann", Private("ann", changed)))
  expect not is_allowed("ann", member, db => db.profiles.put("ann", Private("bo", changed)))

  role = each(member, team)
  expect not is_allowed("bo", role, db => db.profiles.put("ann", Private("ann", changed)))
  expect not is_allowed("bo", role, db => db.profiles.put("cy", Private("cy", changed)))
  expect not is_allowed("bo", role, db => db.profiles.remove("ann"))
}

test "only the team sets the dates" {
  role = each(member, team)
  retirement = Retirement { old_method: "Grid card", cutoff: june(1) }
  expect is_allowed("ann", role, db => { db.retirement = retirement }) == (role == team)
  expect is_allowed("ann", role, db => db.extensions.put("ann", june(16))) == (role == team)
}

test "an extension is never shortened" {
  expect not is_allowed("bo", team, db => db.extensions.put("ann", june(14)))
  expect not is_allowed("bo", team, db => db.extensions.remove("ann"))
}

test "only the team turns notices on or off" {
  (user_id, role) = each(("ann", member), ("", member), ("bo", team))
  expect is_allowed(user_id, role, db => { db.are_notices_on = true }) == (role == team)
}

test "no participant starts a round, or changes what another was told" {
  round = Round { number: 1, started_at: Moment.epoch() }
  expect not is_allowed("ann", member, db => { db.last_round = round })
  expect is_allowed("bo", team, db => { db.last_round = round })

  user_id = each("ann", "bo")
  expect is_allowed(
    user_id,
    member,
    db => db.mail_records.put("ann", Private("ann", MailRecord {})),
  ) == (user_id == "ann")
}

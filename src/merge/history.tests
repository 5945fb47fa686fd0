// How a profile is read after merges, tried on plain values with no server.
import time { Date }
import ../assessment { StuckStep }
import ../catalog { Method }
import ../matching { has_tried }
import ../news

const captcha = Step { id: "captcha", text: "Complete the CAPTCHA", demands: ["hurry", "see"] }
const puzzle = Step { id: "puzzle", text: "Solve the puzzle", demands: ["see"] }
const picture = Step { id: "picture", text: "Pass the picture check", demands: ["aim", "see"] }

const today = Date.of(2027, 6, 1) else panic("that's a date")

// Each pair has the duplicate, and then the step to keep.
fn after_merging(pairs: [(Step, Step)]) -> State {
  var db = State {}
  for (duplicate, kept) in pairs { record(edit db, Merge { duplicate, kept }) }
  db
}

fn covers(db: State, tried: List<Step>, step: Step) -> Bool {
  success = Success { method_id: "way", day: today, tried: Frozen.of(tried) }
  with_merges(db, Profile { success }).success is some(report) and has_tried(report, step)
}

fn stuck_on(steps: [Step]) -> Profile {
  Profile { setbacks: steps.map(step => Setback { step, note: "At {step.id}" }) }
}

fn offering(step: Step) -> List<Method> {
  [Method { id: "way", name: "A way", summary: "", steps: [step] }]
}

fn shown(db: State, profile: Profile, step: Step) -> List<StuckStep> {
  assessment.assess(with_merges(db, profile), offering(step), []).stuck_steps
}

test "having done the duplicate counts for the kept step, with the demands that were tried" {
  expect not covers(State {}, [captcha], puzzle)
  expect covers(after_merging([(captcha, puzzle)]), [captcha], puzzle)
  expect not covers(after_merging([(puzzle, captcha)]), [puzzle], captcha)
}

test "someone who did both steps has tried the demands of both" {
  db = after_merging([(captcha, picture)])
  hardest = Step { ..picture, demands: ["aim", "hurry", "see"] }
  expect covers(db, [captcha, picture], hardest) and not covers(db, [picture], hardest)
}

test "a step follows the one that it was merged into" {
  db = after_merging([(captcha, picture), (picture, puzzle)])
  expect ["captcha", "picture", "puzzle"].all(id => kept_id(db, id) == "puzzle")
  expect kept_id(db, "code") == "code" and covers(db, [captcha], puzzle)
}

test "a merge isn't a change to a step that someone got stuck on, but an edit around it is" {
  // The step is edited before the first merge, between the two, after the second, or never.
  edit_at = each(0..=3)
  first = if edit_at == 0 { Step { ..captcha, text: "Prove it's you" } } else { captcha }
  second = if edit_at == 1 { Step { ..picture, demands: [] } } else { picture }
  last = if edit_at == 2 { Step { ..puzzle, text: "Do the puzzle" } } else { puzzle }
  db = after_merging([(first, picture), (second, puzzle)])
  expect shown(db, stuck_on([captcha]), last).map(it => it.has_changed) == [edit_at < 3]

  // Its news goes by the same id as before, so it isn't told again.
  found = news.facts(with_merges(db, stuck_on([captcha])), offering(last), none, today)
  expect found.size == Int(edit_at < 3) and found.all(it => it == :changed_step("captcha"))
}

test "someone who got stuck on both steps is shown one, with both notes" {
  expect shown(after_merging([(captcha, puzzle)]), stuck_on([puzzle, captcha]), puzzle) == [
    StuckStep {
      id: "puzzle",
      text: "Solve the puzzle",
      note: "At puzzle / At captcha",
      has_changed: false,
    },
  ]
}

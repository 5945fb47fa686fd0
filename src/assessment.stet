// Which methods suit one person, and what rules out the rest.
import time
import ./catalog { Method }
import ./matching { Standing, can_do }
import ./state { Ability, Profile, Step }

// A step that rules a method out. `lacking` and `unasked` have the wordings of its demands.
pub data Obstacle { step_text: Text, lacking: List<Text>, unasked: List<Text>, got_stuck: Bool }

pub data RuledOut { key id: Text, name: Text, obstacles: List<Obstacle> }

pub data Move { method_id: Text, method_name: Text, day: time.Date }

pub data StuckStep { key id: Text, text: Text, note: Text, has_changed: Bool }

// Why someone's report of success doesn't count.
pub type Lapse =
  | lost_method  // It has been withdrawn, or doesn't suit them.
  | changed(method_name: Text, step_texts: List<Text>)  // These steps are new, or demand more.
  | steps_unknown(method_name: Text)  // The report doesn't say what was tried.

// `retry_id` is the method that they're asked to try again, if their report has lapsed and it's
// still suggested.
pub data Assessment {
  standing: Standing,
  move: Move?,
  lapse: Lapse?,
  retry_id: Text?,
  suggested: List<Method>,
  ruled_out: List<RuledOut>,
  stuck_steps: List<StuckStep>,
  answered_count: Int,
  unasked_count: Int,
}

pub fn assess(profile: Profile, offered: [Method], abilities: [Ability]) -> Assessment {
  claim every method in result.suggested {
    every step in method.steps { can_do(profile, step) }
  }

  claim every method in offered {
    if every step in method.steps { can_do(profile, step) } { result.suggested.has(method) }
  }

  unsuitable = offered.filter(method => not matching.suits(profile, method))
  answered_count = abilities.count(ability => profile.answers.has(ability.id))
  suggested = matching.suggestions(profile, offered)
  lapse = lapse_of(profile, suggested)
  stuck_ids = Set.of(profile.setbacks.map(setback => setback.step.id)).into_list()
  Assessment {
    standing: matching.standing(profile, offered),
    move: move_of(profile, offered),
    lapse,
    retry_id: retry_id_of(profile, lapse),
    suggested,
    ruled_out: unsuitable.map(method => rule_out(profile, method, abilities)),
    stuck_steps: stuck_ids.filter_map(id => stuck_step(profile, id, offered)),
    answered_count,
    unasked_count: abilities.size - answered_count,
  }
}

fn move_of(profile: Profile, offered: [Method]) -> Move? {
  method = try matching.moved_to(profile, offered)
  Move { method_id: method.id, method_name: method.name, day: (try profile.success).day }
}

fn lapse_of(profile: Profile, suggested: [Method]) -> Lapse? {
  success = try profile.success
  method = suggested.first_where(it => it.id == success.method_id) else return :lost_method
  if success.tried is none { return :steps_unknown(method.name) }
  untried = method.steps.filter(step => not matching.has_tried(success, step))
  if untried.is_empty() { none } else { :changed(method.name, untried.map(it => Text(it.text))) }
}

fn retry_id_of(profile: Profile, lapse: Lapse?) -> Text? {
  match try lapse {
    :changed(_, _) | :steps_unknown(_) => profile.success?.method_id
    :lost_method => none
  }
}

// This is none once no method on offer has the step.
fn stuck_step(profile: Profile, id: Str, offered: [Method]) -> StuckStep? {
  steps = offered.flat_map(method => method.steps)
  step = try steps.first_where(it => it.id == id)
  has_changed =
    profile.setbacks.any(it => it.step.id == id and matching.has_changed_since(it, offered))
  StuckStep { id, text: step.text, note: notes_on(profile, step), has_changed }
}

// There's more than one if they got stuck on steps that have since been merged.
pub fn notes_on(profile: Profile, step: Step) -> Text {
  setbacks = profile.setbacks.filter(it => it.step.id == step.id and not it.note.is_blank())
  setbacks.map(it => Text(it.note)).join(" / ")
}

fn rule_out(profile: Profile, method: Method, abilities: [Ability]) -> RuledOut {
  steps = method.steps.filter(step => not matching.is_able(profile, step))
  obstacles = steps.map(step => obstacle(profile, step, abilities))
  RuledOut { id: method.id, name: method.name, obstacles }
}

fn obstacle(profile: Profile, step: Step, abilities: [Ability]) -> Obstacle {
  demanded = abilities.filter(ability => step.demands.has(ability.id))
  Obstacle {
    step_text: step.text,
    got_stuck: matching.got_stuck_on(profile, step),
    lacking: demanded.filter(it => profile.answers.get(it.id) == false).map(it => Text(it.wording)),
    unasked: demanded.filter(it => not profile.answers.has(it.id)).map(it => Text(it.wording)),
  }
}

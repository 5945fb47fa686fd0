// Which methods suit a person. These are plain functions, which know nothing of the store.
import ./catalog { Method }
import ./state { Profile, Setback, Step, Success }

// The claims use these three definitions, and the code doesn't, so one slip can't change both.
// The first two are false of a step if the person hasn't been asked about what it demands.
pub spec fn can_do(profile: Profile, step: Step) -> Bool {
  (every id in step.demands { profile.answers.get(id) == true })
    and (every setback in profile.setbacks { setback.step.id != step.id })
}

pub spec fn cannot_do(profile: Profile, step: Step) -> Bool {
  (any id in step.demands { profile.answers.get(id) == false })
    or (any setback in profile.setbacks { setback.step.id == step.id })
}

// Says that the report was about this step, and about all that it demands now. A report has a step
// twice if two of its steps have since been merged.
pub spec fn was_tried(success: Success, step: Step) -> Bool {
  success.tried is some(tried)
    and (any it in tried { it.id == step.id })
    and (every id in step.demands {
      any it in tried { it.id == step.id and it.demands.has(id) }
    })
}

pub fn got_stuck_on(profile: Profile, step: Step) -> Bool {
  profile.setbacks.any(setback => setback.step.id == step.id)
}

// Whether the step that stopped them is on offer, with other words or demands than it had then.
pub fn has_changed_since(setback: Setback, offered: [Method]) -> Bool {
  offered.any(method => method.steps.any(it => it.id == setback.step.id and it != setback.step))
}

pub fn is_able(profile: Profile, step: Step) -> Bool {
  claim result == can_do(profile, step)

  step.demands.all(id => profile.answers.get(id) else false) and not got_stuck_on(profile, step)
}

pub fn is_blocked(profile: Profile, step: Step) -> Bool {
  claim result == cannot_do(profile, step)

  step.demands.any(id => not (profile.answers.get(id) else true)) or got_stuck_on(profile, step)
}

pub fn suits(profile: Profile, method: Method) -> Bool {
  claim result == (every step in method.steps { can_do(profile, step) })

  method.steps.all(step => is_able(profile, step))
}

pub fn suggestions(profile: Profile, methods: [Method]) -> List<Method> {
  // Nobody is sent to a step that they can't do, or that they might not be able to.
  claim every method in result {
    every step in method.steps { can_do(profile, step) and not cannot_do(profile, step) }
  }

  // Nobody is denied a method that they could use.
  claim every method in methods {
    if every step in method.steps { can_do(profile, step) } { result.has(method) }
  }

  claim every method in result { methods.has(method) }

  methods.filter(method => suits(profile, method))
}

// This goes by ids, so rewording a step changes nothing.
pub fn has_tried(success: Success, step: Step) -> Bool {
  claim result == was_tried(success, step)

  success.tried is some(tried)
    and tried.any(it => it.id == step.id)
    and step.demands.all(id => tried.any(it => it.id == step.id and it.demands.has(id)))
}

// Returns the method that they've reported success with, as long as it's still a way in for them,
// and asks for nothing that they didn't try.
pub fn moved_to(profile: Profile, offered: [Method]) -> Method? {
  claim if result is some(method) {
    profile.success is some(success)
      and success.method_id == method.id
      and offered.has(method)
      and (every step in method.steps { can_do(profile, step) and was_tried(success, step) })
  }

  claim if result is none and profile.success is some(success) {
    every method in offered {
      success.method_id != method.id
        or (any step in method.steps { not can_do(profile, step) or not was_tried(success, step) })
    }
  }

  success = try profile.success
  offered.first_where(method => {
    method.id == success.method_id
      and suits(profile, method)
      and method.steps.all(step => has_tried(success, step))
  })
}

// `unanswered` is for someone whose missing answers might yet open a method.
pub type Standing = moved | ready | unanswered | stuck

pub fn standing(profile: Profile, offered: [Method]) -> Standing {
  // Nobody is marked as moved until they report success.
  claim if result == :moved { profile.success is not none }
  claim (result == :moved) == (moved_to(profile, offered) is not none)
  claim (result is :moved | :ready) == (any method in offered {
    every step in method.steps { can_do(profile, step) }
  })

  claim (result == :stuck) == (every method in offered {
    any step in method.steps { cannot_do(profile, step) }
  })

  if moved_to(profile, offered) is not none { return :moved }
  if offered.any(method => suits(profile, method)) { return :ready }
  is_stuck = offered.all(method => method.steps.any(step => is_blocked(profile, step)))
  if is_stuck { :stuck } else { :unanswered }
}

// Whether a question stands between them and a method. Someone who has never answered has every
// question ahead of them, and nothing is known of them yet.
pub fn has_open_question(found: Standing, profile: Profile) -> Bool {
  found == :unanswered and profile.has_answered()
}

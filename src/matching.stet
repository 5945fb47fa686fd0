// Which methods suit a person. These are plain functions, which know nothing of the store.
import ./catalog { Method }
import ./state { Profile, Step }

// The claims use these two definitions, and the code doesn't, so one slip can't change both.
// Neither is true of a step if the person hasn't been asked about what it demands.
pub spec fn can_do(profile: Profile, step: Step) -> Bool {
  every id in step.demands { profile.answers.get(id) == true }
}

pub spec fn cannot_do(profile: Profile, step: Step) -> Bool {
  any id in step.demands { profile.answers.get(id) == false }
}

pub fn is_able(profile: Profile, step: Step) -> Bool {
  claim result == can_do(profile, step)

  step.demands.all(id => profile.answers.get(id) else false)
}

pub fn is_blocked(profile: Profile, step: Step) -> Bool {
  claim result == cannot_do(profile, step)

  step.demands.any(id => not (profile.answers.get(id) else true))
}

pub fn suits(profile: Profile, method: Method) -> Bool {
  claim result == (every step in method.steps { can_do(profile, step) })

  method.steps.all(step => is_able(profile, step))
}

pub fn suggestions(profile: Profile, methods: [Method]) -> List<Method> {
  // Nobody is sent to a step that they can't do, or that they might not be able to.
  claim every method in result {
    every step in method.steps { can_do(profile, step) and not cannot_do(profile, step) }
  }

  // Nobody is denied a method that they could use.
  claim every method in methods {
    if every step in method.steps { can_do(profile, step) } { result.has(method) }
  }

  claim every method in result { methods.has(method) }

  methods.filter(method => suits(profile, method))
}

// `unanswered` is for someone whose missing answers might yet open a method.
pub table Standing | label: Str {
  ready            | "Has a method"
  unanswered       | "Yet to answer"
  stuck            | "No method"
}

pub fn standing(profile: Profile, offered: [Method]) -> Standing {
  claim (result == :stuck) == (every method in offered {
    any step in method.steps { cannot_do(profile, step) }
  })

  if offered.any(method => suits(profile, method)) { return :ready }
  is_stuck = offered.all(method => method.steps.any(step => is_blocked(profile, step)))
  if is_stuck { :stuck } else { :unanswered }
}

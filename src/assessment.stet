// Which methods suit one person, and what rules out the rest.
import ./catalog { Method }
import ./matching { Standing, can_do }
import ./state { Ability, Profile, Step }

// A step that rules a method out. `lacking` and `unasked` have the wordings of its demands.
pub data Obstacle { step_text: Text, lacking: List<Text>, unasked: List<Text> }

pub data RuledOut { key id: Text, name: Text, obstacles: List<Obstacle> }

pub data Assessment {
  standing: Standing,
  suggested: List<Method>,
  ruled_out: List<RuledOut>,
  answered_count: Int,
  unasked_count: Int,
}

pub fn assess(profile: Profile, offered: [Method], abilities: [Ability]) -> Assessment {
  claim every method in result.suggested {
    every step in method.steps { can_do(profile, step) }
  }

  claim every method in offered {
    if every step in method.steps { can_do(profile, step) } { result.suggested.has(method) }
  }

  unsuitable = offered.filter(method => not matching.suits(profile, method))
  answered_count = abilities.count(ability => profile.answers.has(ability.id))
  Assessment {
    standing: matching.standing(profile, offered),
    suggested: matching.suggestions(profile, offered),
    ruled_out: unsuitable.map(method => rule_out(profile, method, abilities)),
    answered_count,
    unasked_count: abilities.size - answered_count,
  }
}

fn rule_out(profile: Profile, method: Method, abilities: [Ability]) -> RuledOut {
  steps = method.steps.filter(step => not matching.is_able(profile, step))
  obstacles = steps.map(step => obstacle(profile, step, abilities))
  RuledOut { id: method.id, name: method.name, obstacles }
}

fn obstacle(profile: Profile, step: Step, abilities: [Ability]) -> Obstacle {
  demanded = abilities.filter(ability => step.demands.has(ability.id))
  Obstacle {
    step_text: step.text,
    lacking: demanded.filter(it => profile.answers.get(it.id) == false).map(it => Text(it.wording)),
    unasked: demanded.filter(it => not profile.answers.has(it.id)).map(it => Text(it.wording)),
  }
}

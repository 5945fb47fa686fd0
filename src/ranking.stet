// Ranks the steps by how many people they block. `profiles` has one profile for each participant.
import ./catalog { Method }
import ./matching { cannot_do }
import ./state { Profile, Step }

// Of those it blocks, `stuck` have every method ruled out, and `would_free` have no suggested
// method but would have one if only this step were mended.
pub data Tally { step: Step, blocked: Int, stuck: Int, would_free: Int }

pub fn ranked(steps: [Step], profiles: [Profile], offered: [Method]) -> List<Tally> {
  // Each step is listed once, and counts each person whom it blocks once.
  claim is_permutation(result.map(it => it.step), steps)
  claim every it in result {
    it.blocked == profiles.count(profile => cannot_do(profile, it.step))
  }

  // No step is listed below a lesser barrier.
  claim every i in 1..result.size { result[i - 1].blocked >= result[i].blocked }

  without_method = profiles.filter(profile => not offered.any(it => matching.suits(profile, it)))
  stuck_profiles = without_method.filter(profile => matching.standing(profile, offered) == :stuck)
  var tallies = steps.map(step => Tally {
    step,
    blocked: profiles.count(profile => matching.is_blocked(profile, step)),
    stuck: stuck_profiles.count(profile => matching.is_blocked(profile, step)),
    would_free: without_method.count(profile => is_only_obstacle(profile, step, offered)),
  })

  tallies.sort_by(it => (-it.blocked, -it.would_free, -it.stuck))
  tallies
}

fn is_only_obstacle(profile: Profile, step: Step, offered: [Method]) -> Bool {
  if not matching.is_blocked(profile, step) { return false }
  offered.any(method => {
    method.steps.any(it => it.id == step.id)
      and method.steps.all(it => it.id == step.id or matching.is_able(profile, it))
  })
}

// Steps that block equally many people share a rank, as in 1, 2, 2, 4.
pub fn rank_of(tally: Tally, tallies: [Tally]) -> Int {
  1 + tallies.count(other => other.blocked > tally.blocked)
}

// The steps that block the most people, and what the team needs to know to mend each.
import server/backend { Staff }
import server/http { Request }
import ./assessment
import ./catalog { Method }
import ./matching { cannot_do }
import ./ranking { Tally }
import ./roster { Participant, counted, is_everyone }
import ./state { State, Step }

// How many people lack one of a step's demands.
pub data Cause { key wording: Text, count: Int }

// What someone said when they got stuck.
pub data Story { key person_id: Text, name: Text, note: Text }

pub data Barrier {
  rank: Int,
  tally: Tally,
  method_names: List<Text>,
  causes: List<Cause>,
  stories: List<Story>,
}

pub data Barriers { participant_count: Int, ranked: List<Barrier>, clear_steps: List<Text> }

spec fn steps_on_offer(db: State, offered: [Method]) -> [Step] {
  db.steps.all().values().filter(step => any method in offered { method.steps.has(step) })
}

spec fn blocked_count(people: [Participant], step: Step) -> Int {
  people.count(person => cannot_do(person.profile, step))
}

// Says that each of `steps` that blocks anyone is listed once, with its count, the largest first.
spec fn is_ranking(tallies: [Tally], steps: [Step], people: [Participant]) -> Bool {
  is_permutation(tallies.map(it => it.step), steps.filter(step => blocked_count(people, step) > 0))
    and (every it in tallies { it.blocked == blocked_count(people, it.step) })
    and (every i in 1..tallies.size { tallies[i - 1].blocked >= tallies[i].blocked })
}

export query list(staff: Staff, request: Request) -> Barriers {
  claim if succeeds {
    any roster.all_accounts() returned accounts {
      any roster.everyone(db, _, _) returned people {
        is_everyone(people, db, accounts)
          and result.participant_count == people.size
          and is_ranking(
            result.ranked.map(it => it.tally),
            steps_on_offer(db, catalog.offered(db)),
            people,
          )
      }
    }
  }

  roster.read(staff, request, find)
}

pub fn find(db: State, people: [Participant]) -> Barriers {
  claim result.participant_count == people.size
  claim is_ranking(
    result.ranked.map(it => it.tally),
    steps_on_offer(db, catalog.offered(db)),
    people,
  )

  offered = catalog.offered(db)
  steps = offered_steps(db)
  tallies = ranking.ranked(steps, people.map(person => person.profile), offered)
  blocking = tallies.filter(tally => tally.blocked > 0)

  // Dropping the steps that block nobody keeps the counts, the order and every other step.
  prove every it in tallies { it.blocked == blocked_count(people, it.step) }
  prove every i in 0..tallies.size {
    every j in i + 1..tallies.size { tallies[i].blocked >= tallies[j].blocked }
  }

  prove every i in 1..blocking.size { blocking[i - 1].blocked >= blocking[i].blocked }
  prove blocking.map(it => it.step)
    == tallies.map(it => it.step).filter(step => blocked_count(people, step) > 0)
  prove is_ranking(blocking, steps, people)

  ranked = blocking.map(tally => Barrier {
    rank: ranking.rank_of(tally, tallies),
    tally,
    method_names: methods_with(tally.step, offered),
    causes: causes_of(db, tally.step, people),
    stories: people.filter_map(person => story_of(person, tally.step)),
  })

  Barriers {
    participant_count: people.size,
    ranked,
    clear_steps: tallies.filter(tally => tally.blocked == 0).map(tally => Text(tally.step.text)),
  }
}

fn offered_steps(db: State) -> List<Step> {
  claim identical(result, steps_on_offer(db, catalog.offered(db)))

  // No saved step of a method on offer is left out.
  claim every id: Text {
    if db.methods.row(id) is some(saved) and saved.is_offered {
      every step_id in saved.step_ids { db.steps.row(step_id) is some(step) and result.has(step) }
    }
  }

  offered = catalog.offered(db)
  db.steps.all().values().filter(step => offered.any(method => method.steps.has(step)))
}

fn methods_with(step: Step, offered: [Method]) -> List<Text> {
  offered.filter(method => method.steps.has(step)).map(method => Text(method.name))
}

fn causes_of(db: State, step: Step, people: [Participant]) -> List<Cause> {
  demanded = db.abilities.all().values().filter(ability => step.demands.has(ability.id))
  causes = demanded.map(ability => Cause {
    wording: ability.wording,
    count: people.count(person => person.profile.answers.get(ability.id) == false),
  })

  causes.filter(cause => cause.count > 0).sorted_by(cause => -cause.count)
}

fn story_of(person: Participant, step: Step) -> Story? {
  if not matching.got_stuck_on(person.profile, step) { return none }
  Story { person_id: person.id, name: person.name, note: assessment.notes_on(person.profile, step) }
}

// The steps that block the most people, and what the team needs to know to mend each.
import server/backend { Staff }
import server/http { Request }
import ./catalog { Method }
import ./ranking { Tally }
import ./roster { Participant }
import ./state { State, Step }

// How many people lack one of a step's demands.
pub data Cause { key wording: Text, count: Int }

// What someone said when they got stuck.
pub data Story { key person_id: Text, name: Text, note: Text }

pub data Barrier {
  rank: Int,
  tally: Tally,
  method_names: List<Text>,
  causes: List<Cause>,
  stories: List<Story>,
}

pub data Barriers { participant_count: Int, ranked: List<Barrier>, clear_steps: List<Text> }

export query list(staff: Staff, request: Request) -> Barriers { roster.read(staff, request, find) }

pub fn find(db: State, people: [Participant]) -> Barriers {
  offered = catalog.offered(db)
  steps = db.steps.all().values().filter(step => not methods_with(step, offered).is_empty())
  tallies = ranking.ranked(steps, people.map(person => person.profile), offered)
  Barriers {
    participant_count: people.size,
    ranked: tallies.filter(tally => tally.blocked > 0).map(tally => Barrier {
      rank: ranking.rank_of(tally, tallies),
      tally,
      method_names: methods_with(tally.step, offered),
      causes: causes_of(db, tally.step, people),
      stories: people.filter_map(person => story_of(person, tally.step)),
    }),
    clear_steps: tallies.filter(tally => tally.blocked == 0).map(tally => Text(tally.step.text)),
  }
}

fn methods_with(step: Step, offered: [Method]) -> List<Text> {
  offered.filter(method => method.steps.has(step)).map(method => Text(method.name))
}

fn causes_of(db: State, step: Step, people: [Participant]) -> List<Cause> {
  demanded = db.abilities.all().values().filter(ability => step.demands.has(ability.id))
  causes = demanded.map(ability => Cause {
    wording: ability.wording,
    count: people.count(person => person.profile.answers.get(ability.id) == false),
  })

  causes.filter(cause => cause.count > 0).sorted_by(cause => -cause.count)
}

fn story_of(person: Participant, step: Step) -> Story? {
  setback = try person.profile.setbacks.first_where(it => it.step.id == step.id)
  Story { person_id: person.id, name: person.name, note: setback.note }
}

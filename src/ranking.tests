// Compares the ranking with a plain model, in which a set of abilities or of steps is a byte.
import ./state { Setback }

// There are four abilities and four steps, so that they often overlap.
const names: List<Text> = ["a", "b", "c", "d"]

data Person { asked: u8, ticked: u8, stuck_on: u8 }

fn has_bit(bits: u8, at: Int) -> Bool { (bits >> at) & 1 == 1 }
fn positions(bits: u8) -> List<Int> { [0, 1, 2, 3].filter(at => has_bit(bits, at)) }

fn Person.blocked_steps(self, demands: [u8]) -> List<Int> {
  positions(15).filter(at => has_bit(@stuck_on, at) or demands[at] & @asked & ~@ticked & 15 != 0)
}

fn Person.easy_steps(self, demands: [u8]) -> List<Int> {
  positions(15)
    .filter(at => not has_bit(@stuck_on, at) and demands[at] & ~(@asked & @ticked) & 15 == 0)
}

fn opens_a_method(steps: [Int], methods: [u8]) -> Bool {
  methods.any(bits => positions(bits).all(at => steps.has(at)))
}

fn Person.profile(self, steps: [Step]) -> Profile {
  Profile {
    answers: Map.of(positions(@asked), at => (copy names[at], has_bit(@ticked, at))),
    setbacks: positions(@stuck_on).map(at => Setback { step: steps[at], note: "" }),
  }
}

test "the counts match a plain model" (demands: [u8; 4], methods: List<u8>, people: List<Person>) {
  steps = positions(15).map(at => Step {
    id: names[at],
    text: "A step",
    demands: positions(demands[at]).map(it => copy names[it]),
  })

  offered = methods.map(bits => Method {
    id: "{bits}",
    name: "A method",
    summary: "",
    steps: positions(bits).map(at => copy steps[at]),
  })

  stuck = people.filter(person => {
    methods.all(bits => person.blocked_steps(demands).any(at => has_bit(bits, at)))
  })

  for tally in ranked(steps, people.map(person => person.profile(steps)), offered) {
    at = names.find(tally.step.id) else panic("it's one of the steps")
    expect tally.blocked == people.count(person => person.blocked_steps(demands).has(at))
    expect tally.stuck == stuck.count(person => person.blocked_steps(demands).has(at))

    // A mend frees whoever the step blocks, if they have no method before it and have one after.
    expect tally.would_free == people.count(person => {
      easy = person.easy_steps(demands)
      person.blocked_steps(demands).has(at)
        and not opens_a_method(easy, methods)
        and opens_a_method(easy + [at], methods)
    })
  }
}

// A small portal that the scenes share.
import calls { Edit }
import server/scenarios { TestClient }
import ./abilities
import ./answers
import ./helpers/accounts { joined, signed_in }
import ./helpers/team { add_step, offer_method }

// Each Text is an id.
pub data Portal {
  team: TestClient,
  see: Text,
  hear: Text,
  speak: Text,
  puzzle_step: Text,
  call_step: Text,
  code_step: Text,
  phone_call: Text,
  text_message: Text,
  email_link: Text,
}

// Three methods are on offer. Two of them share the puzzle, and the call demands two things.
// - Phone call: answer a call (hear, speak), type the code.
// - Text message: solve the puzzle (see), type the code.
// - Email link: solve the puzzle (see).
pub fn open_portal() -> Portal {
  team = signed_in("admin")
  see = team.send(Server.abilities.add(:seeing, "See", ""))
  hear = team.send(Server.abilities.add(:hearing, "Hear", ""))
  speak = team.send(Server.abilities.add(:hearing, "Speak", ""))
  puzzle_step = add_step(team, "Solve the puzzle", [see])
  call_step = add_step(team, "Answer a call", [hear, speak])
  code_step = add_step(team, "Type the code", [])
  phone_call = offer_method(team, "Phone call", [call_step, code_step])
  text_message = offer_method(team, "Text message", [puzzle_step, code_step])
  email_link = offer_method(team, "Email link", [puzzle_step])

  Portal {
    team,
    see,
    hear,
    speak,
    puzzle_step,
    call_step,
    code_step,
    phone_call,
    text_message,
    email_link,
  }
}

// Answers every question, ticking those with these wordings.
pub fn answer(person: TestClient, wordings: [Str]) {
  asked = person.send(Server.answers.questions())
  ticked = asked.abilities.filter(it => wordings.has(it.wording)).map(it => it.id)
  shown = asked.abilities.map(it => it.id)
  _ = person.send(Server.answers.save(shown, Edit.of(asked.ticked, ticked)))
}

pub fn joined_who_can(name: Str, wordings: [Str]) -> TestClient {
  person = joined(name)
  answer(person, wordings)
  person
}

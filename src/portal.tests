// A small portal that the scenes share.
import server/scenarios { TestClient }
import ./abilities
import ./helpers/accounts { signed_in }
import ./helpers/team { add_step, offer_method }

// Each Text is an id.
pub data Portal {
  team: TestClient,
  see: Text,
  hear: Text,
  speak: Text,
  puzzle_step: Text,
  call_step: Text,
  code_step: Text,
  phone_call: Text,
  text_message: Text,
  email_link: Text,
}

// Three methods are on offer. Two of them share the puzzle, and the call demands two things.
// - Phone call: answer a call (hear, speak), type the code.
// - Text message: solve the puzzle (see), type the code.
// - Email link: solve the puzzle (see).
pub fn open_portal() -> Portal {
  team = signed_in("admin")
  see = team.send(Server.abilities.add(:seeing, "See", ""))
  hear = team.send(Server.abilities.add(:hearing, "Hear", ""))
  speak = team.send(Server.abilities.add(:hearing, "Speak", ""))
  puzzle_step = add_step(team, "Solve the puzzle", [see])
  call_step = add_step(team, "Answer a call", [hear, speak])
  code_step = add_step(team, "Type the code", [])
  phone_call = offer_method(team, "Phone call", [call_step, code_step])
  text_message = offer_method(team, "Text message", [puzzle_step, code_step])
  email_link = offer_method(team, "Email link", [puzzle_step])

  Portal {
    team,
    see,
    hear,
    speak,
    puzzle_step,
    call_step,
    code_step,
    phone_call,
    text_message,
    email_link,
  }
}

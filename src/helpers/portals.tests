// The portals that scenes start from: a small one, and one with the five common methods.
import server/scenarios { TestClient }
import ../abilities
import ../common_methods
import ../methods
import ../notices
import ./accounts { invite, joined, signed_in }
import ./mailbox { run_round }
import ./participant { joined_and_moved, joined_who_can, report_setback }
import ./team { add_step, offer_method, set_cutoff, set_on_offer }

// Each Text is an id.
pub data Portal {
  team: TestClient,
  see: Text,
  hear: Text,
  speak: Text,
  puzzle_step: Text,
  call_step: Text,
  code_step: Text,
  phone_call: Text,
  text_message: Text,
  email_link: Text,
}

// Three methods are on offer. Two of them share the puzzle, and the call demands two things.
// - Phone call: answer a call (hear, speak), type the code.
// - Text message: solve the puzzle (see), type the code.
// - Email link: solve the puzzle (see).
pub fn open_portal() -> Portal {
  team = signed_in("admin")
  see = team.send(Server.abilities.add(:seeing, "See", ""))
  hear = team.send(Server.abilities.add(:hearing, "Hear", ""))
  speak = team.send(Server.abilities.add(:hearing, "Speak", ""))
  puzzle_step = add_step(team, "Solve the puzzle", [see])
  call_step = add_step(team, "Answer a call", [hear, speak])
  code_step = add_step(team, "Type the code", [])
  phone_call = offer_method(team, "Phone call", [call_step, code_step])
  text_message = offer_method(team, "Text message", [puzzle_step, code_step])
  email_link = offer_method(team, "Email link", [puzzle_step])

  Portal {
    team,
    see,
    hear,
    speak,
    puzzle_step,
    call_step,
    code_step,
    phone_call,
    text_message,
    email_link,
  }
}

// Notices are on, and the cutoff is 60 days away.
pub fn mailing_portal() -> Portal {
  portal = open_portal()
  set_cutoff(portal.team, "2027-04-30")
  portal.team.send(Server.notices.set_on(true))
  portal
}

// Ann has moved, Bo has a method, Cy has none, Di hasn't answered, and Ed is only invited.
pub fn add_five_people(portal: Portal) {
  _ = joined_who_can("cy", ["Hear"])
  _ = joined_and_moved(portal.team, "ann", ["See"], portal.email_link)
  bo = joined_who_can("bo", ["See", "Hear", "Speak"])
  report_setback(portal.team, bo, portal.email_link, portal.puzzle_step)
  _ = joined("di")
  _ = invite(portal.team, "ed")
}

pub data CommonPortal { team: TestClient, cy: TestClient, di: TestClient }

// The five common methods are on offer, and the cutoff is 60 days away. Di has ticked only her
// email, Cy has ticked nothing, and Flo is only invited. Everyone has been told their news.
pub fn open_common_portal() -> CommonPortal {
  team = signed_in("admin")
  team.send(Server.common_methods.add())
  for listed in team.send(Server.methods.list()) { set_on_offer(team, listed.method.id, true) }
  set_cutoff(team, "2027-04-30")
  (cy, di) = (joined_who_can("cy", []), joined_who_can("di", ["Open my own email"]))
  _ = invite(team, "flo")
  team.send(Server.notices.set_on(true))
  _ = run_round(team)
  CommonPortal { team, cy, di }
}

// Offers a method whose one step demands something that nobody has been asked about.
pub fn offer_fingerprint(team: TestClient) {
  ability = team.send(Server.abilities.add(:moving, "Use a fingerprint reader", ""))
  step = add_step(team, "Touch the reader", [ability])
  _ = offer_method(team, "Fingerprint", [step])
}

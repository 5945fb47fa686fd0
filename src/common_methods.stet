// Common ways to sign in, which save a new team from starting with a blank page.
import calls
import server/backend { Staff, Tx }
import ./state { Ability, Note, SavedMethod, State, Step, Title, Topic }

table CommonAbility | topic: Topic | wording: Title                     | hint: Note {
  read_picture      | :seeing      | "Read text in a picture"           | "Such as wavy letters, which a screen reader can't read out."
  aim_camera        | :seeing      | "Aim a camera at something"        | "Such as a square code on a screen, or your own face."
  read_print        | :seeing      | "Read a printed letter"            | "On paper, in ordinary type."
  hear_call         | :hearing     | "Hear a phone call"                | "A recorded voice, with no captions."
  speak             | :hearing     | "Speak to an automated phone line" | "It has to understand a few words from you."
  type_code         | :moving      | "Type a short code accurately"     | "Six digits, on a keyboard or a keypad."
  handle_small      | :moving      | "Handle a small device"            | "Such as plugging in a key the size of a coin."
  remember          | :thinking    | "Remember a password or a PIN"     | "Using a password manager counts."
  hurry             | :thinking    | "Finish a task within 30 seconds"  | "Some codes expire that quickly."
  has_phone         | :having      | "Use a phone of my own"            | "A landline or a mobile."
  has_smartphone    | :having      | "Use apps on a smartphone"         | "One that you can install an app on."
  has_email         | :having      | "Open my own email"                | "An address that only you use."
}

table CommonStep | text: Title                                     | demands: List<CommonAbility> {
  password       | "Enter your password"                           | [:remember]
  puzzle         | "Solve the picture puzzle"                      | [:read_picture]
  open_link      | "Open the link that we email you"               | [:has_email]
  answer_call    | "Answer an automated call"                      | [:has_phone, :hear_call]
  say_name       | "Say your name when you're asked"               | [:speak]
  scan           | "Scan a square code with the app"               | [:has_smartphone, :aim_camera]
  app_code       | "Type the app's code before it changes"         | [:type_code, :hurry]
  plug_in        | "Plug in your security key and press it"        | [:handle_small]
  read_letter    | "Find your code in the letter that we post you" | [:read_print]
  enter_code     | "Type in the code"                              | [:type_code]
}

table CommonMethod | title: Title         | summary: Note                                        | steps: List<CommonStep> {
  email            | "Link by email"      | "There's nothing to remember or install."            | [:puzzle, :open_link]
  phone            | "Code by phone call" | "It works with a landline too."                      | [:puzzle, :answer_call, :say_name, :enter_code]
  app              | "Authenticator app"  | "It works without a phone signal."                   | [:password, :scan, :app_code]
  security_key     | "Security key"       | "A small device that you keep with your house keys." | [:password, :plug_in]
  post             | "Code by post"       | "Allow a few days for the letter to come."           | [:read_letter, :enter_code]
}

// The methods are added as drafts, since the team has to check them against its own portal.
export mutation add(_: Staff, edit db: State, edit tx: Tx) {
  if db.abilities.size() + db.steps.size() + db.methods.size() > 0 {
    fail calls.invalid("These can only be added while there are no methods, steps or abilities.")
  }

  var ability_ids = Map<CommonAbility, Text>()
  for common in CommonAbility.all {
    invariant every _, added in ability_ids { db.abilities.has(added) }

    id = tx.new_id()
    db.abilities.insert(id, Ability {
      id,
      topic: common.topic,
      wording: common.wording,
      hint: common.hint,
    })

    ability_ids[common] = id
  }

  var step_ids = Map<CommonStep, Text>()
  for common in CommonStep.all {
    invariant every _, added in step_ids { db.steps.has(added) }

    id = tx.new_id()
    db.steps.insert(id, Step(id, common.text, ids_of(common.demands, ability_ids)))
    step_ids[common] = id
  }

  for common in CommonMethod.all {
    db.methods.insert(tx.new_id(), SavedMethod {
      name: common.title,
      summary: common.summary,
      step_ids: ids_of(common.steps, step_ids),
    })
  }
}

fn ids_of<T: Key + Copy + Owned>(wanted: [T], ids: Map<T, Text>) -> List<Text> {
  claim every id in result {
    any _, known in ids { known == id }
  }

  wanted.map(it => ids.get(it) else panic("each was added before what uses it"))
}

// Giving people time past the cutoff.
import calls
import csv
import time { Date }
import server/backend { Staff, Tx }
import server/http { Request }
import server/members { Member }
import server/sheets
import server/verbs { Verbs }
import ./account
import ./deadlines
import ./roster
import ./state { database, State }

// Returns how many of these people now have longer. Anyone who already had longer keeps that, so
// two grants have the same outcome in either order, and a screen that's out of date does no harm.
export mutation grant(
  _: Staff,
  edit db: State,
  edit tx: Tx,
  person_ids: List<Text>,
  until: Date,
) -> Int {
  check_end(db, until, time.date(tx.now))
  var extended = 0
  for id in person_ids {
    if not (tx.members.get(id) is some(member) and roster.takes_part(member)) {
      fail calls.invalid("Someone you chose is no longer a participant. Check the list.")
    }

    if db.extensions.get(id) is some(end) and end >= until { continue }
    db.extensions.put(id, until)
    extended += 1
  }

  if extended == 0 {
    fail calls.invalid(
      "They already have at least that long. An extension is never shortened.",
      field: "until",
    )
  }

  extended
}

fn check_end(db: State, until: Date, today: Date) {
  cutoff = db.retirement?.cutoff else fail calls.invalid("Set the cutoff first.")
  if until <= cutoff {
    fail calls.invalid("Choose a day after the cutoff.", field: "until")
  }

  if until < today { fail calls.invalid("That day has passed.", field: "until") }

  // A slip in the year couldn't be undone.
  start = if today > cutoff { today } else { cutoff }
  if start.plus_months(12) is some(latest) and until > latest {
    fail calls.invalid("Grant at most a year at a time.", field: "until")
  }
}

// The planner doesn't control the portal, so whoever runs that needs to be told whom to let in. The
// sheet doesn't say why anyone has an extension, since it leaves the team.
pub fn add_download(edit router: backend.Router) {
  router.read("GET /extensions.csv", (_: Staff, request: Request) => {
    accounts = database.members().list().items
    database.read(request, db => sheets.download("extensions.csv", sheet_of(db, accounts)))
  })
}

// This has every account, so that joining the team or being disabled here doesn't cost anyone the
// time that they were promised on the portal.
fn sheet_of(db: State, accounts: [Member]) -> csv.Writer {
  var sheet = csv.Writer.for_people(',', [:words, :words, :general])
  sheet.write_row(["Name", "Email", "Last day"])
  for member in accounts {
    if deadlines.deadline_for(db, member.id) is some(deadline) and deadline.is_extended() {
      sheet.write_row([account.name_of(db, member.id), member.name, "{deadline.last_day()}"])
    }
  }

  sheet
}

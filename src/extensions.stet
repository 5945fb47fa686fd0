// Giving people time past the cutoff.
import calls
import csv
import fields
import time { Date }
import server/backend { Staff, Tx }
import server/http { Request }
import server/members { Member }
import server/sheets
import server/verbs { Verbs }
import ./account
import ./access
import ./catalog { Method }
import ./deadlines
import ./matching { Standing }
import ./roster
import ./state { database, State }

// Returns how many of these people now have longer. Anyone who already had longer keeps that, so
// two grants have the same outcome in either order, and a screen that's out of date does no harm.
export mutation grant(
  _: Staff,
  edit db: State,
  edit tx: Tx,
  person_ids: List<Text>,
  until: Date,
) -> Int {
  // Whoever is chosen has at least that long, and an account by which the download finds them.
  claim if succeeds {
    every id in person_ids {
      db.extensions.row(id) is some(end) and end >= until and tx.members.get(id) is not none
    }
  }

  // Nobody gets what they weren't granted.
  claim every id: Text {
    db.extensions.row(id) == (old db).extensions.row(id)
      or (person_ids.has(id) and db.extensions.row(id) == until)
  }

  check_end(db, until, time.date(tx.now))
  var extended = 0
  for id in person_ids {
    if not (tx.members.get(id) is some(member) and roster.takes_part(member)) {
      fail calls.invalid("Someone you chose is no longer a participant. Check the list.")
    }

    if db.extensions.get(id) is some(end) and end >= until { continue }
    db.extensions.put(id, until)
    extended += 1
  }

  if extended == 0 {
    fail calls.invalid(
      "They already have at least that long. An extension is never shortened.",
      field: "until",
    )
  }

  extended
}

fn check_end(db: State, until: Date, today: Date) {
  cutoff = db.retirement?.cutoff else fail calls.invalid("Set the cutoff first.")
  if until <= cutoff {
    fail calls.invalid("Choose a day after the cutoff.", field: "until")
  }

  if until < today { fail calls.invalid("That day has passed.", field: "until") }

  // A slip in the year couldn't be undone.
  start = if today > cutoff { today } else { cutoff }
  if start.plus_months(12) is some(latest) and until > latest {
    fail calls.invalid("Grant at most a year at a time.", field: "until")
  }
}

// Someone who has time past the cutoff. `standing` is none if they're no longer a participant.
pub data Holder { key id: Text, name: Text, email: Text, standing: Standing?, last_day: Date }

pub Holder is fields.Fields

// These are the people in the download, so that the team can see what the portal is told.
export query holders(staff: Staff, request: Request) -> List<Holder> {
  accounts = roster.all_accounts()
  database.read(request, db => {
    offered = catalog.offered(db)
    accounts.filter_map(member => holder(db, staff, member, offered))
  })
}

fn holder(db: State, staff: Staff, member: Member, offered: [Method]) -> Holder? {
  claim result?.last_day == promised_day(db, member.id)

  deadline = try deadlines.deadline_for(db, member.id)
  if not deadline.is_extended() { return none }
  standing = matching.standing(access.judged_profile_for_team(db, staff, member.id), offered)
  Holder {
    id: member.id,
    name: account.name_of(db, member.id),
    email: member.name,
    standing: if roster.takes_part(member) { standing } else { none },
    last_day: deadline.last_day(),
  }
}

// The planner doesn't control the portal, so whoever runs that needs to be told whom to let in. The
// sheet doesn't say why anyone has an extension, since it leaves the team.
pub fn add_download(edit router: backend.Router) { router.read("GET /extensions.csv", download) }

// This goes by every account, so that joining the team or being disabled here doesn't cost anyone
// the time that they were promised on the portal.
fn download(_: Staff, request: Request) -> http.Response {
  claim before sheet_of(_, given) {
    any roster.all_accounts() returned accounts { given == accounts }
  }

  claim before sheets.download(_, sent) {
    any sheet_of(_, _) returned sheet { identical(sent, sheet) }
  }

  accounts = roster.all_accounts()
  database.read(request, db => sheets.download("extensions.csv", sheet_of(db, accounts)))
}

// The end of someone's extension, unless the cutoff gives them as long.
spec fn promised_day(db: State, person_id: Str) -> Date? {
  until = try db.extensions.row(person_id)
  if until > (try db.retirement).cutoff { until } else { none }
}

fn sheet_of(db: State, accounts: [Member]) -> csv.Writer {
  // Everyone who was promised a day is written down, with their own address and that very day.
  claim every member in accounts {
    if promised_day(db, member.id) is some(day) {
      any write_line(_, _, email, last_day) returned _ { email == member.name and last_day == day }
    }
  }

  // The portal isn't told to let anyone else in, or for any longer.
  claim before write_line(_, _, email, last_day) {
    any member in accounts {
      email == member.name and promised_day(db, member.id) == last_day
    }
  }

  var sheet = csv.Writer.for_people(',', [:words, :words, :general])
  sheet.write_row(["Name", "Email", "Last day"])
  for member in accounts {
    if deadlines.deadline_for(db, member.id) is some(deadline) and deadline.is_extended() {
      write_line(edit sheet, account.name_of(db, member.id), member.name, deadline.last_day())
    }
  }

  sheet
}

fn write_line(edit sheet: csv.Writer, name: Str, email: Str, last_day: Date) {
  sheet.write_row([name, email, "{last_day}"])
}

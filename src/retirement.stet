// What's being retired, and when.
import calls { Edit }
import time
import server/backend { Now, Staff }
import ./state { Retirement, State, Title }

pub data RetirementDetails { old_method: Title, cutoff: time.Date }

export query details(_: Staff, db: State) -> RetirementDetails? { details_of(db) }

export mutation set(
  _: Staff,
  now: Now,
  edit db: State,
  change: Edit<RetirementDetails?>,
) -> RetirementDetails? {
  RetirementDetails { old_method, cutoff } =
    change.over(details_of(db)) else fail calls.invalid("Say what's being retired, and when.")

  // The name can still be corrected after the cutoff.
  if cutoff < time.date(now) and cutoff != db.retirement?.cutoff {
    fail calls.invalid("That day has passed. Choose today or a later one.")
  }

  db.retirement = Retirement { old_method, cutoff }
  details_of(db)
}

fn details_of(db: State) -> RetirementDetails? {
  db.retirement.map(it => RetirementDetails { old_method: it.old_method, cutoff: it.cutoff })
}

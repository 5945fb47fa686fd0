// How long someone has, and whether they need longer.
import time { Date }
import ./state { State }

pub data Deadline { cutoff: Date, extension: Date? }

// This is none until the team has set a cutoff.
pub fn deadline_for(db: State, person_id: Str) -> Deadline? {
  Deadline { cutoff: (try db.retirement).cutoff, extension: db.extensions.get(person_id) }
}

// The old method works for this person through the whole of this day.
pub fn Deadline.last_day(self) -> Date {
  // An extension never leaves anyone with less time, even if the cutoff has since moved past it.
  claim result >= @cutoff
  claim if @extension is some(until) { result >= until }
  claim result == @cutoff or result == @extension

  if @extension is some(until) and until > @cutoff { until } else { @cutoff }
}

pub fn Deadline.is_extended(self) -> Bool { @last_day() > @cutoff }

// This is 0 on the last day itself, and negative after it.
pub fn Deadline.days_left(self, today: Date) -> Int { time.days_between(today, @last_day()) }

// A deadline as the page shows it.
pub data Timing { old_method: Text, cutoff: Date, last_day: Date, days_left: Int }

pub fn timing_for(db: State, person_id: Str, today: Date) -> Timing? {
  deadline = try deadline_for(db, person_id)
  Timing {
    old_method: (try db.retirement).old_method,
    cutoff: deadline.cutoff,
    last_day: deadline.last_day(),
    days_left: deadline.days_left(today),
  }
}

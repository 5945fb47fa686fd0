// How long someone has, and whether they need longer.
import time { Date }
import ./access { judged_profile }
import ./catalog { Method }
import ./matching { Standing }
import ./state { Profile, State, TimeRequest }

// How long before their last day someone who hasn't moved is listed as needing an extension.
pub const warning_days = 14

pub data Deadline { cutoff: Date, extension: Date? }

// Someone's last day by what's saved. The claims use this, and the code doesn't.
pub spec fn last_day_of(db: State, person_id: Str) -> Date? {
  cutoff = (try db.retirement).cutoff
  until = db.extensions.row(person_id) else cutoff
  if until > cutoff { until } else { cutoff }
}

// This is none until the team has set a cutoff.
pub fn deadline_for(db: State, person_id: Str) -> Deadline? {
  Deadline { cutoff: (try db.retirement).cutoff, extension: db.extensions.get(person_id) }
}

// The old method works for this person through the whole of this day.
pub fn Deadline.last_day(self) -> Date {
  // An extension never leaves anyone with less time, even if the cutoff has since moved past it.
  claim result >= @cutoff
  claim if @extension is some(until) { result >= until }
  claim result == @cutoff or result == @extension

  if @extension is some(until) and until > @cutoff { until } else { @cutoff }
}

pub fn Deadline.is_extended(self) -> Bool { @last_day() > @cutoff }

// This is 0 on the last day itself, and negative after it.
pub fn Deadline.days_left(self, today: Date) -> Int { time.days_between(today, @last_day()) }

// A request is answered by anything that gives the person longer than they had when they asked.
pub fn open_request(request: TimeRequest?, deadline: Deadline?) -> TimeRequest? {
  if (try deadline).last_day() <= (try request).past { request } else { none }
}

// Who needs an extension, by their own saved profile and extension. This is for the claims too.
pub spec fn needs_extension(db: State, offered: [Method], person_id: Str, today: Date) -> Bool {
  profile = judged_profile(db, person_id)
  standing = matching.standing(profile, offered)
  has_no_method = standing == :stuck or (standing == :unanswered and profile.answers.size > 0)
  last_day = last_day_of(db, person_id) else return has_no_method
  has_asked = profile.request is some(request) and request.past >= last_day
  has_nothing = has_no_method and last_day == db.retirement?.cutoff
  standing != :moved
    and (has_asked or has_nothing or last_day.day_number() - today.day_number() <= 14)
}

// Why someone needs an extension, with the most urgent first.
pub type Need = overdue | asked | no_method | open_question | running_out

// `deadline` is none until the team has set a cutoff.
pub fn need(standing: Standing, profile: Profile, deadline: Deadline?, today: Date) -> Need? {
  // Nobody who hasn't moved comes within two weeks of being shut out without being listed.
  claim if standing != :moved and deadline is some(due) {
    if due.last_day().day_number() - today.day_number() <= 14 { result is not none }
  }

  // Someone with no method is listed until they've been given time past the cutoff.
  claim if standing == :stuck or (standing == :unanswered and profile.answers.size > 0) {
    result is not none
      or (deadline is some(due) and due.extension is some(until) and until > due.cutoff)
  }

  // So is someone who has asked, until they have longer than they had.
  claim if standing != :moved and profile.request is some(asked) and deadline is some(due) {
    if due.last_day() <= asked.past { result is not none }
  }

  // The list isn't padded with people who have moved, or who have a method and plenty of time.
  claim if standing == :moved { result is none }
  claim if standing == :ready and profile.request is none and deadline is some(due) {
    if due.last_day().day_number() - today.day_number() > 14 { result is none }
  }

  if standing == :moved { return none }
  due = deadline else return lack_of_method(standing, profile)
  if due.days_left(today) < 0 { return :overdue }
  if open_request(profile.request, deadline) is not none { return :asked }
  if lack_of_method(standing, profile) is some(reason) and not due.is_extended() { return reason }
  if due.days_left(today) <= warning_days { :running_out } else { none }
}

fn lack_of_method(standing: Standing, profile: Profile) -> Need? {
  if standing == :stuck { return :no_method }
  if matching.has_open_question(standing, profile) { :open_question } else { none }
}

// A deadline as the page shows it.
pub data Timing { old_method: Text, cutoff: Date, last_day: Date, days_left: Int }

pub fn timing_for(db: State, person_id: Str, today: Date) -> Timing? {
  deadline = try deadline_for(db, person_id)
  Timing {
    old_method: (try db.retirement).old_method,
    cutoff: deadline.cutoff,
    last_day: deadline.last_day(),
    days_left: deadline.days_left(today),
  }
}

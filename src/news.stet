// What there is to tell one person. These are plain functions, which know nothing of the store.
import time { Date }
import ./catalog { Method }
import ./deadlines { warning_days }
import ./matching
import ./state { MailRecord, News, NewsKind, Profile, SentNotice, Setback }

const final_warning_days = 3

pub table kind_of(item: News) -> NewsKind {
  :last_day(_)         => :last_day
  :running_out(_, _)   => :running_out
  :lapsed_report(_)    => :lapsed_report
  :suggested_method(_) => :suggested_method
  :open_question       => :open_question
  :changed_step(_)     => :changed_step
}

pub fn kinds_of(items: [News]) -> List<NewsKind> {
  NewsKind.all.filter(kind => items.any(item => kind_of(item) == kind))
}

// All that's true of someone today, whether or not they've been told it.
pub fn facts(profile: Profile, offered: [Method], last_day: Date?, today: Date) -> List<News> {
  about_time(last_day, today) + about_plan(profile, offered)
}

fn about_time(last_day: Date?, today: Date) -> List<News> {
  day = last_day else return []
  days_left = time.days_between(today, day)
  if days_left < 0 { return [] }
  var found: List<News> = [:last_day(day)]
  if days_left <= warning_days { found.push(:running_out(day, warning_days)) }
  if days_left <= final_warning_days { found.push(:running_out(day, final_warning_days)) }
  found
}

fn about_plan(profile: Profile, offered: [Method]) -> List<News> {
  standing = matching.standing(profile, offered)
  suited = offered.filter(method => matching.suits(profile, method))
  changed = profile.setbacks.filter(setback => has_changed(setback, offered))
  var found = suited.map(method => News.suggested_method(method.id))
    + changed.map(setback => News.changed_step(setback.step.id))
  if standing != :moved and profile.success is some(report) {
    found.push(:lapsed_report(report.made_at))
  }

  if standing == :unanswered and not profile.answers.is_empty() { found.push(:open_question) }
  found
}

fn has_changed(setback: Setback, offered: [Method]) -> Bool {
  offered.any(method => method.steps.any(it => it.id == setback.step.id and it != setback.step))
}

pub fn untold(record: MailRecord, current: [News]) -> List<News> {
  current.filter(item => match item {
    :last_day(day) => record.last_notice?.last_day != day
    else => not record.told.has(item)
  })
}

// What's forgotten is news again if it comes true again. A warning never is, for the same last day.
pub fn forget_untrue(edit record: MailRecord, current: [News]) {
  record.told.retain(item => item is :running_out(_, _) or current.has(item))
}

// Every notice gives the last day, so that's remembered with the notice.
pub fn mark_told(edit record: MailRecord, items: [News], last_day: Date?, at: Moment) {
  record.told += items.filter(item => item is not :last_day(_))
  record.last_notice = SentNotice { at, kinds: kinds_of(items), last_day }
  record.has_failed = false
}

pub fn forget_personal(edit record: MailRecord) {
  record.told.retain(item => not kind_of(item).is_personal)
  if edit record.last_notice is some(notice) { notice.kinds.retain(kind => not kind.is_personal) }
}

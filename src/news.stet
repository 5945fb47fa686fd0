// What there is to tell one person. These are plain functions, which know nothing of the store.
import time { Date }
import ./catalog { Method }
import ./deadlines { warning_days }
import ./matching { can_do, cannot_do }
import ./state { MailRecord, News, NewsKind, Profile, SentNotice }

const final_warning_days = 3

pub table kind_of(item: News) -> NewsKind {
  :last_day(_)         => :last_day
  :running_out(_, _)   => :running_out
  :lapsed_report(_)    => :lapsed_report
  :suggested_method(_) => :suggested_method
  :open_question       => :open_question
  :changed_step(_)     => :changed_step
}

pub fn kinds_of(items: [News]) -> List<NewsKind> {
  NewsKind.all.filter(kind => items.any(item => kind_of(item) == kind))
}

// The six kinds of news. The claims use this, and the code doesn't.
pub spec fn is_true(
  item: News,
  profile: Profile,
  offered: [Method],
  last_day: Date?,
  today: Date,
) -> Bool {
  match item {
    :last_day(day) => last_day == day and day.day_number() >= today.day_number()
    :running_out(day, within_days) => last_day == day
      and (within_days == 14 or within_days == 3)
      and 0 <= day.day_number() - today.day_number() <= within_days
    :lapsed_report(made_at) => profile.success is some(report)
      and report.made_at == made_at
      and matching.moved_to(profile, offered) is none
    :suggested_method(id) => is_suggested(id, profile, offered)
    :open_question => profile.answers.size > 0
      and (every method in offered {
        any step in method.steps { not can_do(profile, step) }
      })
      and (any method in offered {
        every step in method.steps { not cannot_do(profile, step) }
      })
    :changed_step(id) => is_changed_step(id, profile, offered)
  }
}

spec fn is_suggested(id: Str, profile: Profile, offered: [Method]) -> Bool {
  any method in offered {
    method.id == id and (every step in method.steps { can_do(profile, step) })
  }
}

spec fn is_changed_step(id: Str, profile: Profile, offered: [Method]) -> Bool {
  any setback in profile.setbacks {
    (setback.id else setback.step.id) == id
      and (any method in offered {
        any step in method.steps { step.id == setback.step.id and step != setback.step }
      })
  }
}

// All that's true of someone today, whether or not they've been told it.
pub fn facts(profile: Profile, offered: [Method], last_day: Date?, today: Date) -> List<News> {
  claim every item: News {
    result.has(item) == is_true(item, profile, offered, last_day, today)
  }

  about_time(last_day, today) + about_plan(profile, offered)
}

fn about_time(last_day: Date?, today: Date) -> List<News> {
  day = last_day else return []
  days_left = time.days_between(today, day)
  if days_left < 0 { return [] }
  var found: List<News> = [:last_day(day)]
  if days_left <= warning_days { found.push(:running_out(day, warning_days)) }
  if days_left <= final_warning_days { found.push(:running_out(day, final_warning_days)) }
  found
}

fn about_plan(profile: Profile, offered: [Method]) -> List<News> {
  standing = matching.standing(profile, offered)
  var found = about_methods(profile, offered) + about_setbacks(profile, offered)
  if standing != :moved and profile.success is some(report) {
    found.push(:lapsed_report(report.made_at))
  }

  if matching.has_open_question(standing, profile) { found.push(:open_question) }
  found
}

fn about_methods(profile: Profile, offered: [Method]) -> List<News> {
  claim every item: News {
    result.has(item) == (item is :suggested_method(id) and is_suggested(id, profile, offered))
  }

  matching.suggestions(profile, offered).map(it => News.suggested_method(it.id))
}

fn about_setbacks(profile: Profile, offered: [Method]) -> List<News> {
  claim every item: News {
    result.has(item) == (item is :changed_step(id) and is_changed_step(id, profile, offered))
  }

  changed = profile.setbacks.filter(it => matching.has_changed_since(it, offered))
  changed.map(it => News.changed_step(it.news_id()))
}

pub fn untold(record: MailRecord, current: [News]) -> List<News> {
  current.filter(item => match item {
    :last_day(day) => record.last_notice?.last_day != day
    else => not record.told.has(item)
  })
}

// What's forgotten is news again if it comes true again. A warning never is, for the same last day.
pub fn forget_untrue(edit record: MailRecord, current: [News]) {
  record.told.retain(item => item is :running_out(_, _) or current.has(item))
}

// Every notice gives the last day, so that's remembered with the notice.
pub fn mark_told(edit record: MailRecord, items: [News], last_day: Date?, at: Moment) {
  record.told += items.filter(item => item is not :last_day(_))
  record.last_notice = SentNotice { at, kinds: kinds_of(items), last_day }
  record.has_failed = false
}

// Says that a record has nothing of kinds 3 to 6. The claims use this, and the code doesn't.
pub spec fn is_only_about_time(record: MailRecord) -> Bool {
  (every item in record.told { item is :last_day(_) | :running_out(_, _) })
    and (if record.last_notice is some(notice) {
      every kind in notice.kinds { kind is :last_day | :running_out }
    } else {
      true
    })
}

pub fn forget_personal(edit record: MailRecord) {
  record.told.retain(item => not kind_of(item).is_personal)
  if edit record.last_notice is some(notice) { notice.kinds.retain(kind => not kind.is_personal) }
}

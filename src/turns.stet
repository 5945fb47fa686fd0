// One person's turn in a round: what it finds, and what's saved of it afterward.
import time { Date }
import ./access { saved_mail_record, judged_profile }
import ./catalog { Method }
import ./deadlines { Timing, last_day_of }
import ./letters { Letter }
import ./matching
import ./moves { has_moved }
import ./news
import ./state { News, NewsKind, State }

// `to_tell` is empty if they're to get no notice. `deletions` is what their record had at the time.
pub data Turn { facts: List<News>, to_tell: List<News>, timing: Timing?, deletions: Int }

pub type Delivery = not_needed | sent | failed

spec fn was_told(item: News, db: State, person_id: Str) -> Bool {
  record = saved_mail_record(db, person_id)
  if item is :last_day(day) { record.last_notice?.last_day == day } else { record.told.has(item) }
}

pub fn find(db: State, person_id: Str, today: Date) -> Turn {
  spec own = judged_profile(db, person_id)
  claim every item: News {
    result.facts.has(item)
      == news.is_true(item, own, catalog.offered(db), last_day_of(db, person_id), today)
  }

  // Someone who hasn't moved is to be told all that's true and untold, and anyone else nothing.
  claim every item: News {
    result.to_tell.has(item)
      == (not has_moved(db, person_id)
        and result.facts.has(item)
        and not was_told(item, db, person_id))
  }

  claim result.timing?.last_day == last_day_of(db, person_id)
  claim result.timing?.old_method == db.retirement?.old_method

  profile = access.judged_profile_for_round(db, person_id)
  record = access.mail_record_for_round(db, person_id)
  offered = catalog.offered(db)
  timing = deadlines.timing_for(db, person_id, today)
  facts = news.facts(profile, offered, timing?.last_day, today)
  is_moved = matching.moved_to(profile, offered) is not none
  prove is_moved == has_moved(db, person_id)
  Turn {
    to_tell: if is_moved { [] } else { news.untold(record, facts) },
    facts,
    timing,
    deletions: record.deletions,
  }
}

pub fn Turn.letter(self, is_invited: Bool) -> Letter {
  claim every kind: NewsKind {
    result.kinds.has(kind) == (any item in @to_tell { news.kind_of(item) == kind })
  }

  claim result.timing == @timing

  Letter { kinds: news.kinds_of(@to_tell), timing: @timing, is_invited }
}

pub fn save(edit db: State, person_id: Str, turn: Turn, delivery: Delivery, now: Moment) {
  // Nothing comes to count as told unless it was sent, so a failure loses no news.
  claim every item: News {
    if was_told(item, db, person_id) and not was_told(item, old db, person_id) {
      delivery == :sent
        and (turn.to_tell.has(item) or (item is :last_day(day) and turn.timing?.last_day == day))
    }
  }

  // A notice that was on its way brings back nothing that they've deleted.
  claim if saved_mail_record(old db, person_id).deletions != turn.deletions {
    news.is_only_about_time(saved_mail_record(db, person_id))
  }

  was = access.mail_record_for_round(db, person_id)
  var record = copy was
  news.forget_untrue(edit record, turn.facts)
  match delivery {
    :not_needed => {}
    :sent => news.mark_told(edit record, turn.to_tell, turn.timing?.last_day, now)
    :failed => record.has_failed = true
  }

  if record.deletions != turn.deletions { news.forget_personal(edit record) }
  if record != was { access.save_mail_record(edit db, person_id, record) }
}

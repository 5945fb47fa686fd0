// One person's turn in a round: what it finds, and what's saved of it afterward.
import time { Date }
import ./access
import ./catalog
import ./deadlines { Timing }
import ./letters { Letter }
import ./matching
import ./news
import ./state { News, State }

// `to_tell` is empty if they're to get no notice. `deletions` is what their record had at the time.
pub data Turn { facts: List<News>, to_tell: List<News>, timing: Timing?, deletions: Int }

pub type Delivery = not_needed | sent | failed

pub fn find(db: State, person_id: Str, today: Date) -> Turn {
  profile = access.profile_for_round(db, person_id)
  record = access.mail_record_for_round(db, person_id)
  offered = catalog.offered(db)
  timing = deadlines.timing_for(db, person_id, today)
  facts = news.facts(profile, offered, timing?.last_day, today)
  is_moved = matching.moved_to(profile, offered) is not none
  Turn {
    to_tell: if is_moved { [] } else { news.untold(record, facts) },
    facts,
    timing,
    deletions: record.deletions,
  }
}

pub fn Turn.letter(self, is_invited: Bool) -> Letter {
  Letter { kinds: news.kinds_of(@to_tell), timing: @timing, is_invited }
}

pub fn save(edit db: State, person_id: Str, turn: Turn, delivery: Delivery, now: Moment) {
  was = access.mail_record_for_round(db, person_id)
  var record = copy was
  news.forget_untrue(edit record, turn.facts)
  match delivery {
    :not_needed => {}
    :sent => news.mark_told(edit record, turn.to_tell, turn.timing?.last_day, now)
    :failed => record.has_failed = true
  }

  if record.deletions != turn.deletions { news.forget_personal(edit record) }
  if record != was { access.save_mail_record(edit db, person_id, record) }
}

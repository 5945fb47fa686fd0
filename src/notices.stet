// The team's controls for notices.
import calls
import server/backend { After, Staff, Tx }
import ./access
import ./account_mail
import ./rounds
import ./state { database, NewsKind, State }

// `waiting` is how many people have yet to finish their turn.
pub data RoundSummary { started_at: Moment, sent: Int, failed: Int, waiting: Int }

pub data NoticeStatus { is_on: Bool, last_round: RoundSummary? }

export query status(_: Staff) -> NoticeStatus {
  (db, waiting) = (database.state(), rounds.waiting_count())
  NoticeStatus {
    is_on: db.are_notices_on,
    last_round: db.last_round.map(round => RoundSummary {
      started_at: round.started_at,
      sent: round.sent,
      failed: round.failed,
      waiting,
    }),
  }
}

// `kinds` is what the last notice told. `has_failed` is about the last try, which may be a later
// one.
pub data LastMailed { at: Moment?, kinds: List<NewsKind>, has_failed: Bool }

export query last_mailed(staff: Staff, db: State, id: Text) -> LastMailed {
  record = access.mail_record_for_team(db, staff, id)
  LastMailed {
    at: record.last_notice?.at,
    kinds: record.last_notice?.kinds else [],
    has_failed: record.has_failed,
  }
}

// Checking the mail settings needs a port, so Switch's `save` is the transaction.
export mutation set_on(_: Staff, is_on: Bool) -> After<Switch, ()> {
  if is_on { account_mail.check_can_send() }
  After(Switch { is_on })
}

data Switch { is_on: Bool }

Switch is backend.Change {
  fn save(self, _: Staff, edit db: State, edit _tx: Tx) { db.are_notices_on = @is_on }
}

export mutation send_now(_: Staff, edit db: State, edit tx: Tx) {
  if not db.are_notices_on { fail calls.invalid("Notices are off. Turn them on first.") }
  rounds.begin(edit db, edit tx)
}

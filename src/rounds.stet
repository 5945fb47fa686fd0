// Rounds of notices. A round queues a job for each participant, which holds only their id. The job
// looks for their news when its turn comes, and nothing is marked as told until the relay has it.
import error
import logging
import smtp
import time
import zone
import server/jobs
import server/mail
import server/password_reset
import server/saved_state { Tx }
import ./access
import ./letters { Letter }
import ./mail_settings
import ./roles { Role }
import ./roster
import ./state { database, MailRecord, Round, State }
import ./turns { Delivery, Turn }

data Turns {}

Turns is jobs.Queue { name = "turns" }

// How a job went. `turn` is none if notices were off by then, or the person wasn't a participant.
data Outcome { round_number: Int, turn: Turn? = none, delivery: Delivery = :not_needed }

// So nobody's answers, reports, standing or last day have changed.
spec fn changes_only_mail(before: State, after: State) -> Bool {
  identical(after, State {
    ..before,
    last_round: after.last_round,
    mail_records: after.mail_records,
  })
}

pub fn begin(edit db: State, edit tx: Tx) {
  claim changes_only_mail(old db, db)

  if not db.are_notices_on { return }
  db.last_round = Round { number: round_number(db) + 1, started_at: tx.now }
  for member in tx.members.list().items.filter(roster.takes_part) {
    // If they delete their answers during their first notice, this is where that's counted.
    if not db.mail_records.has(member.id) {
      access.save_mail_record(edit db, member.id, MailRecord {})
    }

    // Two jobs at once would both send the same news.
    if Turns {}.count_for(tx, member.id) == 0 { Turns {}.add(edit tx, member.id, member.id) }
  }
}

// This goes on until the server stops. If it was down at 09:00, it starts a round at once.
pub fn begin_daily() {
  jobs.daily(database, "rounds", zone.Zone.new_utc(), begin, hour: 9)
}

pub fn waiting_count() -> Int { database.jobs().count(Turns {}) }

fn round_number(db: State) -> Int { db.last_round?.number else 0 }

// Runs the jobs until the server stops.
pub fn send_notices() {
  options = jobs.Options { try_timeout: mail.try_timeout }
  Turns {}.run(database, :one_peer, job => take_turn(job.value), finish_turn, options)
}

fn take_turn(person_id: Str) -> Outcome {
  // A notice goes to this participant's own address, and is written from their own turn.
  claim before send(email, _) {
    any saved_state.Database<State>.members(_) returned accounts {
      accounts.get(person_id) is some(own)
        and own.name == email
        and own.role < Role.staff.rank()
        and not own.disabled
    }
  }

  claim before send(_, letter) {
    any turns.find(saved, id, _) returned found {
      saved.are_notices_on and id == person_id and letter == found.letter(letter.is_invited)
    }
  }

  // Any news is sent in one notice, which counts only if that succeeds.
  claim send.calls.size <= 1
  claim every turns.find(_, _, _) returned found {
    result.turn == found and (send called) == (not found.to_tell.is_empty())
  }

  claim (result.delivery == :sent) == (send returned _)

  db = database.state()
  skipped = Outcome { round_number: round_number(db.value) }
  member = database.members().get(person_id) else return skipped
  if not (db.are_notices_on and roster.takes_part(member)) { return skipped }

  turn = turns.find(db.value, person_id, time.date(Clock.now()))
  if turn.to_tell.is_empty() { return Outcome { ..skipped, turn } }

  // The job itself doesn't fail, since it's the next round that tries again.
  send(member.name, turn.letter(member.invited)) catch e {
    logging.warn("a notice wasn't sent: {e}")
    return Outcome { ..skipped, turn, delivery: :failed }
  }

  Outcome { ..skipped, turn, delivery: :sent }
}

// Fails unless the relay confirms that it has the mail.
fn send(email: Str, letter: Letter) {
  claim before mail.try_send_smtp(_, _, sent, _, _) {
    sent.to.size == 1
      and sent.to[0].address.as_str() == email
      and sent.cc.is_empty()
      and sent.bcc.is_empty()
  }

  claim before mail.try_send_smtp(_, _, sent, _, _) {
    sent.subject == letters.subject
      and sent.html is none
      and sent.attachments.is_empty()
      and (any mail_settings.site_url() returned url { sent.text == letter.text(url) })
  }

  claim if succeeds { mail.try_send_smtp returned :done(_) }

  mailer = mail_settings.mailer()
  address = smtp.Address.parse_international(email) else fail error.other("mail: bad address")
  message = smtp.Mail {
    sender: smtp.Mailbox { name: "", address: mailer.sender },
    to: [smtp.Mailbox { name: "", address }],
    subject: letters.subject,
    text: letter.text(mail_settings.site_url()),
  }

  jobs.require_sent(mail.try_send_smtp(mailer.relay, "", message))
}

fn finish_turn(edit db: State, edit tx: Tx, person_id: Text, outcome: Outcome) {
  claim changes_only_mail(old db, db)
  claim before turns.save(_, id, saved, delivery, _) {
    id == person_id and outcome.turn == saved and delivery == outcome.delivery
  }

  member = tx.members.get(person_id)
  if member is not none and outcome.turn is some(turn) {
    turns.save(edit db, person_id, turn, outcome.delivery, tx.now)
  }

  // This ends their old invitation, so it waits until mail is known to reach the relay.
  if outcome.delivery is :sent and member is some(it) and it.invited and roster.takes_part(it) {
    password_reset.queue_code(edit tx, person_id, database)
  }

  if outcome.round_number != round_number(db) {
    // A round has started since this job looked, and left the person to it.
    Turns {}.add(edit tx, person_id, person_id)
  } else if edit db.last_round is some(round) {
    if outcome.delivery is :sent { round.sent += 1 }
    if outcome.delivery is :failed { round.failed += 1 }
  }
}

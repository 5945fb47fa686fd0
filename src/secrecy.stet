// Proofs that a participant learns nothing about another. Each makes the same call on two States,
// which may differ in anything that isn't public or the caller's own. Nothing calls this code.
import calls { Edit, Seen }
import time
import server/backend { Now, User }
import ./account
import ./answers
import ./catalog { Method }
import ./plan
import ./reports
import ./state { Note, State }
import ./turns

// This lists all that a participant may know, so a table that's added later is a secret.
spec fn look_alike(one: State, other: State, user_id: Str) -> Bool {
  identical(one.retirement, other.retirement)
    and identical(one.abilities, other.abilities)
    and identical(one.steps, other.steps)
    and identical(one.merges, other.merges)
    and identical(one.methods, other.methods)
    and identical(one.names.row(user_id), other.names.row(user_id))
    and identical(one.profiles.row(user_id), other.profiles.row(user_id))
    and identical(one.extensions.row(user_id), other.extensions.row(user_id))
}

type Outcome<T, E> = replied(T) | refused(E)

// A refusal could give something away too, so it's compared as a reply is.
fn outcome<T, E>(call: fn() -> T fails E) -> Outcome<T, E> {
  :replied(call() catch refusal { return :refused(refusal) })
}

pub fn plan_hides_others(one: State, other: State, user: User, now: Now) -> ProofOnly<Bool>
    fails nothing {
  proved require look_alike(one, other, user.id)
  claim result

  first = outcome(() => plan.mine(user, now, one))
  second = outcome(() => plan.mine(user, now, other))
  proof_only(identical(first, second))
}

pub fn questions_hide_others(one: State, other: State, user: User) -> ProofOnly<Bool>
    fails nothing {
  proved require look_alike(one, other, user.id)
  claim result

  first = outcome(() => (answers.questions(user, one), account.my_name(user, one)))
  second = outcome(() => (answers.questions(user, other), account.my_name(user, other)))
  proof_only(identical(first, second))
}

// A notice is written from a turn, which also goes by what its own person has been told.
pub fn notices_hide_others(
  one: State,
  other: State,
  person_id: Str,
  today: time.Date,
) -> ProofOnly<Bool> fails nothing {
  proved require look_alike(one, other, person_id)
  proved require identical(one.mail_records.row(person_id), other.mail_records.row(person_id))
  claim result

  first = turns.find(one, person_id, today)
  second = turns.find(other, person_id, today)
  proof_only(identical(first, second))
}

// Every mutation of a participant's that takes the data. Add a case for each new one.
pub type Change =
  | save_answers(shown: List<Text>, ticked: Edit<List<Text>>)
  | delete_answers
  | worked(seen: Seen<Method>)
  | stopped_working
  | got_stuck(seen: Seen<Method>, step_id: Text, note: Note)
  | try_again(step_id: Text)
  | ask_for_time(reason: Note)
  | withdraw_request

// Only saving answers has a reply.
fn make(change: Change, user: User, now: Now, edit db: State) -> List<Text> {
  match change {
    :save_answers(shown, ticked) => return answers.save(user, edit db, shown, ticked)
    :delete_answers => answers.delete_all(user, edit db)
    :worked(seen) => reports.worked(user, now, edit db, seen)
    :stopped_working => reports.stopped_working(user, edit db)
    :got_stuck(seen, step_id, note) => reports.got_stuck(user, now, edit db, seen, step_id, note)
    :try_again(step_id) => reports.try_again(user, edit db, step_id)
    :ask_for_time(reason) => plan.ask_for_time(user, edit db, reason)
    :withdraw_request => plan.withdraw_request(user, edit db)
  }

  []
}

// The States still look alike afterward, so a change can't copy a secret to where a query shows it.
pub fn changes_hide_others(
  edit one: State,
  edit other: State,
  user: User,
  now: Now,
  change: Change,
) -> ProofOnly<Bool> fails nothing {
  proved require look_alike(one, other, user.id)
  claim result

  first = outcome(() => make(change, user, now, edit one))
  second = outcome(() => make(change, user, now, edit other))
  proof_only(identical(first, second) and look_alike(one, other, user.id))
}

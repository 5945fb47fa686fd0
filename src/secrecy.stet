// A proof that nothing a participant reads depends on anyone else's profile. Nothing calls this.
import server/backend { Now, User }
import server/private_rows { Private }
import ./answers
import ./plan
import ./state { Profile, State }

type Outcome<T, E> = replied(T) | refused(E)

// A refusal could give something away too, so it's compared as a reply is.
fn outcome<T, E>(read: fn() -> T fails E) -> Outcome<T, E> {
  :replied(read() catch refusal { return :refused(refusal) })
}

pub fn hides_other_profiles(
  edit db: State,
  user: User,
  now: Now,
  other_id: Text,
  other_profile: Profile,
) -> ProofOnly<Bool> fails nothing {
  claim result

  if other_id == user.id { return proof_only(true) }
  plan_before = outcome(() => plan.mine(user, now, db))
  questions_before = outcome(() => answers.questions(user, db))

  db.profiles.put(other_id, Private(other_id, other_profile))

  plan_after = outcome(() => plan.mine(user, now, db))
  questions_after = outcome(() => answers.questions(user, db))
  proof_only(identical(plan_before, plan_after) and identical(questions_before, questions_after))
}

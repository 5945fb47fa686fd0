// Who may see a participant's profile, and the record of their mail. The other exports that are for
// the team take a `Staff`, which the server only supplies to them.
//
// A profile comes in two forms, and each function's name says which it gives:
// - A *saved* profile is the one to change and save. It may name steps that have been merged away.
// - A *judged* profile has the merges applied, and is never saved. Compare only this one with steps
//   or methods, or someone could be sent to a step that stopped them under its old name.
import calls
import server/backend { Staff, User }
import server/private_rows { Private }
import ./merge/history { kept_id, with_merges }
import ./roles { Role }
import ./state { MailRecord, Profile, State, Success }

pub fn is_participant(rank: Int) -> Bool { rank < Role.staff.rank() }

// The team's own answers would only distort its counts.
pub fn check_participant(user: User) {
  if not is_participant(user.role) {
    fail calls.forbidden("That's for participants, and your account is one of the team's.")
  }
}

// What's saved of one person, for the claims. It's empty if they haven't said anything yet.
pub spec fn saved_profile(db: State, person_id: Str) -> Profile {
  stored = db.profiles.row(person_id) else return Profile {}
  stored.read(private_rows.read_as(person_id)) else Profile {}
}

pub spec fn judged_profile(db: State, person_id: Str) -> Profile {
  with_merges(db, saved_profile(db, person_id))
}

pub spec fn saved_mail_record(db: State, person_id: Str) -> MailRecord {
  stored = db.mail_records.row(person_id) else return MailRecord {}
  stored.read(private_rows.read_as(person_id)) else MailRecord {}
}

pub fn own_saved_profile(db: State, user: User) -> Profile {
  claim before private_rows.read_as(owner) { owner == user.id }
  claim if succeeds { identical(result, saved_profile(db, user.id)) }

  check_participant(user)
  opened(db.profiles.get(user.id), user.id) else Profile {}
}

pub fn own_judged_profile(db: State, user: User) -> Profile {
  with_merges(db, own_saved_profile(db, user))
}

pub fn own_mail_record(db: State, user: User) -> MailRecord? {
  opened(db.mail_records.get(user.id), user.id)
}

// Taking a `Staff` means that only one of the team's exports can call this.
pub fn judged_profile_for_team(db: State, _: Staff, person_id: Str) -> Profile {
  claim identical(result, judged_profile(db, person_id))

  with_merges(db, opened(db.profiles.get(person_id), person_id) else Profile {})
}

pub fn mail_record_for_team(db: State, _: Staff, person_id: Str) -> MailRecord {
  opened(db.mail_records.get(person_id), person_id) else MailRecord {}
}

pub fn save_own_profile(edit db: State, user: User, take profile: Profile) {
  // Every caller has to prove that it leaves the success as it was, or clears it.
  proved require profile.success is none or profile.success == saved_profile(db, user.id).success

  // Only a new report shows that someone has got past a step that stopped them. So if the success
  // is kept, so is every setback on its method.
  proved require if profile.success is some(kept) and db.methods.row(kept.method_id) is some(used) {
    every setback in saved_profile(db, user.id).setbacks {
      if used.step_ids.has(kept_id(db, setback.step.id)) { profile.setbacks.has(setback) }
    }
  }

  db.profiles.put(user.id, Private(user.id, profile))
}

// This is the only way to set a success, and main.stet keeps it for “It worked”.
pub fn save_own_success(edit db: State, user: User, success: Success) {
  db.profiles.put(user.id, Private(user.id, Profile { ..own_saved_profile(db, user), success }))
}

// A round has no caller. main.stet keeps these two for the task that sends the notices.
pub fn judged_profile_for_round(db: State, person_id: Str) -> Profile {
  with_merges(db, opened(db.profiles.get(person_id), person_id) else Profile {})
}

pub fn mail_record_for_round(db: State, person_id: Str) -> MailRecord {
  opened(db.mail_records.get(person_id), person_id) else MailRecord {}
}

pub fn save_mail_record(edit db: State, person_id: Str, take record: MailRecord) {
  db.mail_records.put(person_id, Private(person_id, record))
}

fn opened<T: Copy + Owned>(stored: Private<T>?, owner: Str) -> T? {
  (try stored).read(private_rows.read_as(owner)) else panic("a row is saved under its owner")
}

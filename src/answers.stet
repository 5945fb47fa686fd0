// A participant's own answers about what they can do.
import calls { Edit }
import server/backend { User }
import ./access { saved_profile }
import ./news
import ./state { Ability, Profile, State }

// `ticked` and `unasked` have the ids of abilities. `has_profile` says that there's something to
// delete, which may be only a report or a request.
pub data Questions {
  abilities: List<Ability>,
  ticked: List<Text>,
  unasked: List<Text>,
  has_profile: Bool,
}

export query questions(user: User, db: State) -> Questions {
  profile = access.own_saved_profile(db, user)
  Questions {
    abilities: db.abilities.all().values(),
    ticked: ticked_by(db, profile),
    unasked: db.abilities.all().keys().filter(id => not profile.answers.has(id)),
    has_profile: db.profiles.has(user.id),
  }
}

// `shown` is what the form asked about. An ability that was added since stays unanswered, and isn't
// taken for one that the person lacks.
export mutation save(
  user: User,
  edit db: State,
  shown: List<Text>,
  ticked: Edit<List<Text>>,
) -> List<Text> {
  spec was = saved_profile(old db, user.id)

  // Each ability that was shown is saved as it was ticked, and no other is answered for them.
  claim if succeeds {
    saved = saved_profile(db, user.id)
    ticked.over(ticked_by(old db, was)) returns chosen
      and (every id: Text {
        is_asked = shown.has(id) and db.abilities.has(id)
        saved.answers.get(id) == if is_asked { some(chosen.has(id)) } else { was.answers.get(id) }
      })
  }

  claim if succeeds {
    saved = saved_profile(db, user.id)
    identical(saved, Profile { ..was, answers: saved.answers })
  }

  var profile = access.own_saved_profile(db, user)
  now_ticked = ticked.over(ticked_by(db, profile))
  asked = db.abilities.all().keys().filter(id => shown.has(id))
  prove every id: Text { asked.has(id) == (shown.has(id) and db.abilities.has(id)) }
  record(edit profile.answers, asked, now_ticked)
  access.save_own_profile(edit db, user, profile)
  prove identical(saved_profile(db, user.id), profile)
  ticked_by(db, profile)
}

// Removes their reports, their request and their personal news too, since those also say what they
// can't do.
export mutation delete_all(user: User, edit db: State) {
  claim if succeeds { not db.profiles.has(user.id) }
  claim if succeeds {
    news.is_only_about_time(access.saved_mail_record(db, user.id))
  }

  access.check_participant(user)
  db.profiles.remove(user.id)

  var record = access.own_mail_record(db, user) else return
  news.forget_personal(edit record)
  record.deletions += 1
  access.save_mail_record(edit db, user.id, record)
}

fn record(edit answers: Map<Text, Bool>, asked: [Text], ticked: [Text]) {
  claim every id: Text {
    answers.get(id) == if asked.has(id) { some(ticked.has(id)) } else { (old answers).get(id) }
  }

  for id in asked { answers[id] = ticked.has(id) }
}

fn ticked_by(db: State, profile: Profile) -> List<Text> {
  db.abilities.all().keys().filter(id => profile.answers.get(id) == true)
}

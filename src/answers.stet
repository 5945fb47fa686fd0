// A participant's own answers about what they can do.
import calls { Edit }
import server/backend { User }
import ./access
import ./state { Ability, Profile, State }

// `ticked` and `unasked` have the ids of abilities.
pub data Questions { abilities: List<Ability>, ticked: List<Text>, unasked: List<Text> }

export query questions(user: User, db: State) -> Questions {
  profile = access.own_profile(db, user)
  Questions {
    abilities: db.abilities.all().values(),
    ticked: ticked_by(db, profile),
    unasked: db.abilities.all().keys().filter(id => not profile.answers.has(id)),
  }
}

// `shown` is what the form asked about. An ability that was added since stays unanswered, and isn't
// taken for one that the person lacks.
export mutation save(
  user: User,
  edit db: State,
  shown: List<Text>,
  ticked: Edit<List<Text>>,
) -> List<Text> {
  var profile = access.own_profile(db, user)
  now_ticked = ticked.over(ticked_by(db, profile))
  for id in db.abilities.all().keys() {
    if shown.has(id) { profile.answers[id] = now_ticked.has(id) }
  }

  access.save_own_profile(edit db, user, profile)
  ticked_by(db, profile)
}

// Removes their reports and their request too, since those also say what they can't do.
export mutation delete_all(user: User, edit db: State) {
  access.check_participant(user)
  db.profiles.remove(user.id)
}

fn ticked_by(db: State, profile: Profile) -> List<Text> {
  db.abilities.all().keys().filter(id => profile.answers.get(id) == true)
}

// Who the participants are, for the team.
import server/backend { Staff }
import server/http { Request }
import server/members { Member }
import server/saved_state
import ./access { judged_profile }
import ./account
import ./roles { Role }
import ./state { database, Profile, State }

pub data Participant { id: Text, name: Text, email: Text, profile: Profile }

// The accounts that the team's figures are about. The claims use this, and the code doesn't.
pub spec fn counted(accounts: [Member]) -> [Member] {
  accounts.filter(member => member.role < Role.staff.rank() and not member.disabled)
}

// Says that `people` has each of those accounts once, with the profile that's saved under it.
pub spec fn is_everyone(people: [Participant], db: State, accounts: [Member]) -> Bool {
  people.size == counted(accounts).size
    and (every i, member in counted(accounts) {
      people[i].id == member.id
        and people[i].email == member.name
        and identical(people[i].profile, judged_profile(db, member.id))
    })
}

// Runs `work` on the data and on every participant, without holding up other requests.
//
// This goes by the accounts and not by the profiles, so that it has the people who have never
// answered. They're the likeliest to be shut out.
pub fn read<T: Copy + Owned>(
  staff: Staff,
  request: Request,
  work: pure fn(State, [Participant]) -> T,
) -> T {
  accounts = all_accounts()
  database.read(request, db => work(db, everyone(db, staff, accounts)))
}

pub fn all_accounts() -> List<Member> {
  claim any saved_state.Database<State>.members(_) returned saved { result == saved.list().items }

  database.members().list().items
}

pub fn everyone(db: State, staff: Staff, accounts: [Member]) -> List<Participant> {
  claim is_everyone(result, db, accounts)

  accounts.filter(takes_part).map(member => participant(db, staff, member))
}

pub fn takes_part(member: Member) -> Bool {
  access.is_participant(member.role) and not member.disabled
}

fn participant(db: State, staff: Staff, member: Member) -> Participant {
  Participant {
    id: member.id,
    name: account.name_of(db, member.id),
    email: member.name,
    profile: access.judged_profile_for_team(db, staff, member.id),
  }
}

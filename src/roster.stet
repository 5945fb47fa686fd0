// Who the participants are, for the team.
import server/backend { Staff }
import server/http { Request }
import server/members { Member }
import server/saved_state
import ./access
import ./account
import ./state { database, Profile, State }

pub data Participant { id: Text, name: Text, email: Text, profile: Profile }

// Runs `work` on the data and on every participant, without holding up other requests.
//
// This goes by the accounts and not by the profiles, so that it has the people who have never
// answered. They're the likeliest to be shut out.
pub fn read<T: Copy + Owned>(
  staff: Staff,
  request: Request,
  work: pure fn(State, [Participant]) -> T,
) -> T {
  accounts = all_accounts().filter(takes_part)
  database.read(request, db => work(db, accounts.map(member => participant(db, staff, member))))
}

pub fn all_accounts() -> List<Member> {
  claim any saved_state.Database<State>.members(_) returned everyone {
    result == everyone.list().items
  }

  database.members().list().items
}

pub fn takes_part(member: Member) -> Bool {
  access.is_participant(member.role) and not member.disabled
}

fn participant(db: State, staff: Staff, member: Member) -> Participant {
  Participant {
    id: member.id,
    name: account.name_of(db, member.id),
    email: member.name,
    profile: access.profile_for_team(db, staff, member.id),
  }
}

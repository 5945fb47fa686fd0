// How the whole retirement is going.
import time { Date }
import server/backend { Now, Staff }
import server/http { Request }
import ./barriers { Barrier }
import ./access { judged_profile }
import ./catalog { Method }
import ./deadlines { needs_extension }
import ./matching { Standing }
import ./participants { Case }
import ./roster { Participant, is_everyone }
import ./state { State }

const preview_size = 5

pub data Share { key standing: Standing, count: Int }

// `days_left` counts to the cutoff.
pub data Overview {
  days_left: Int?,
  offered_count: Int,
  participant_count: Int,
  shares: List<Share>,
  needing_count: Int,
  most_urgent: List<Case>,
  top_barriers: List<Barrier>,
}

// Says that the overview counts each of these people once, and all of them who need an extension.
spec fn counts_people(
  shown: Overview,
  db: State,
  offered: [Method],
  people: [Participant],
  today: Date,
) -> Bool {
  shown.participant_count == people.size
    and shown.needing_count
      == people.count(person => needs_extension(db, offered, person.id, today))
    and shown.shares.map(share => share.standing) == Standing.all
    and (every share in shown.shares {
      share.count
        == people.count(person => matching.standing(person.profile, offered) == share.standing)
    })
}

export query summary(staff: Staff, now: Now, request: Request) -> Overview {
  claim if succeeds {
    any roster.all_accounts() returned accounts {
      any roster.everyone(db, _, _) returned people {
        is_everyone(people, db, accounts)
          and counts_people(result, db, catalog.offered(db), people, time.date(now))
          and result.top_barriers == first_few(barriers.find(db, people).ranked)
      }
    }
  }

  roster.read(staff, request, (db, people) => summarize(db, people, time.date(now)))
}

fn summarize(db: State, people: [Participant], today: Date) -> Overview {
  claim if every person in people { identical(person.profile, judged_profile(db, person.id)) } {
    counts_people(result, db, catalog.offered(db), people, today)
  }

  claim result.top_barriers == first_few(barriers.find(db, people).ranked)

  cases = participants.cases(db, people, today)
  spec offered = catalog.offered(db)
  prove every standing: Standing {
    cases.count(row => row.standing == standing)
      == people.count(person => matching.standing(person.profile, offered) == standing)
  }

  prove if every person in people { identical(person.profile, judged_profile(db, person.id)) } {
    cases.count(row => row.need is not none)
      == people.count(person => needs_extension(db, offered, person.id, today))
  }

  needing =
    cases.filter(row => row.need is not none).sorted_by(row => row.need.map(it => Int(it)) else 0)
  Overview {
    days_left: db.retirement.map(it => time.days_between(today, it.cutoff)),
    offered_count: db.methods.all().values().count(method => method.is_offered),
    participant_count: cases.size,
    shares: Standing.all.map(standing => Share {
      standing,
      count: cases.count(row => row.standing == standing),
    }),
    needing_count: needing.size,
    most_urgent: first_few(needing),
    top_barriers: first_few(barriers.find(db, people).ranked),
  }
}

fn first_few<T: Copy + Owned>(items: [T]) -> List<T> { items[..min(preview_size, items.size)] }

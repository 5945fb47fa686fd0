// How many people each method serves, or would serve if it were offered.
import server/backend { Staff }
import server/http { Request }
import ./catalog
import ./matching
import ./roster { Participant }
import ./state { State }

// `depend_on_it` is how many of those it suits have no other method on offer.
pub data Reach { method_id: Text, total: Int, suits: Int, moved: Int, depend_on_it: Int }

export query of_methods(staff: Staff, request: Request) -> List<Reach> {
  roster.read(staff, request, measure)
}

fn measure(db: State, people: [Participant]) -> List<Reach> {
  offered = catalog.offered(db)
  db.methods.all().to_list().map(((id, saved)) => {
    method = catalog.method(db, id, saved)
    others = offered.filter(other => other.id != id)
    suited = people.filter(person => matching.suits(person.profile, method))
    Reach {
      method_id: id,
      total: people.size,
      suits: suited.size,
      moved: suited.count(person => matching.moved_to(person.profile, offered)?.id == id),
      depend_on_it: suited.count(
        person => not others.any(it => matching.suits(person.profile, it))
      ),
    }
  })
}

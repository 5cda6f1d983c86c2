// The tests that are off.
import fields
import unicode
import server/backend { Now, User }
import server/http { SignedIn }
import server/verbs { Verbs }
import ../share/timing
import ./access { Actor }
import ./repairs { ListedRepair }
import ./state { State, database }

pub data OffTest {
  key number: Int,
  test_name: Text,
  since: Moment,
  days_off: Int,
  waiting: List<ListedRepair>,
}

pub OffTest is fields.Fields

// The one that has been off for longest is first.
export query list(user: User, db: State, now: Now) -> List<OffTest> {
  reader = Actor.reading(user)
  tests = access.off_numbers(db).map(number => {
    proposal = access.proposal(db, reader, number)
    since = proposal.ending?.at else panic("it has been switched off")
    days_off = (now - since) / timing.day
    waiting = repairs.listed(db, reader, number)
    OffTest { number, test_name: proposal.test_name, since, days_off, waiting }
  })

  tests.sorted_by(it => it.since)
}

pub fn add_list_route(edit router: backend.Router) {
  router.read("GET /off.txt", (_: SignedIn<Text>, request: http.Request) => {
    names = database.read(request, db => list_for_ci(db))
    http.text(200, names).header("cache-control", "no-store")
  })
}

fn list_for_ci(db: State) -> Text {
  var names: Text = ""
  for number in access.off_numbers(db) {
    proposal = db.proposals.get(number) else panic("it has just been found")
    names.add("{unicode.trim(proposal.test_name)}\n")
  }

  names
}

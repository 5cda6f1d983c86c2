// The tests that are off.
import fields
import unicode
import server/backend { Now, User }
import server/http { SignedIn }
import server/verbs { Verbs }
import ../share/timing
import ./access
import ./account
import ./state { State, database }

pub data WaitingRepair { key owner_id: Text, owner: Text, note: Text }

pub WaitingRepair is fields.Fields

pub data OffTest {
  key number: Int,
  test_name: Text,
  since: Moment,
  days_off: Int,
  waiting: List<WaitingRepair>,
}

pub OffTest is fields.Fields

// The one that has been off for longest is first.
export query list(_user: User, db: State, now: Now) -> List<OffTest> {
  tests = access.off_proposals(db).map(((number, proposal)) => {
    since = proposal.ending?.at else panic("it has been switched off")
    days_off = (now - since) / timing.day
    OffTest { number, test_name: proposal.test_name, since, days_off, waiting: waiting(db, number) }
  })

  tests.sorted_by(it => it.since)
}

fn waiting(db: State, number: Int) -> List<WaitingRepair> {
  reports = db.repairs.all().under(number).to_list().sorted_by(((_, repair)) => repair.at)
  reports.map((((_, owner_id), repair)) => {
    WaitingRepair { owner_id, owner: account.name_of(db, owner_id), note: repair.note }
  })
}

pub fn add_list_route(edit router: backend.Router) {
  router.read("GET /off.txt", (_: SignedIn<Text>, request: http.Request) => {
    names = database.read(request, db => list_for_ci(db))
    http.text(200, names).header("cache-control", "no-store")
  })
}

fn list_for_ci(db: State) -> Text {
  var names: Text = ""
  for (_, proposal) in access.off_proposals(db) {
    names.add("{unicode.trim(proposal.test_name)}\n")
  }

  names
}

// The tests that are off.
import unicode
import server/backend
import server/http { SignedIn }
import server/verbs { Verbs }
import ./access
import ./state { State, database }

pub fn add_list_route(edit router: backend.Router) {
  router.read("GET /off.txt", (_: SignedIn<Text>, request: http.Request) => {
    names = database.read(request, db => list_for_ci(db))
    http.text(200, names).header("cache-control", "no-store")
  })
}

fn list_for_ci(db: State) -> Text {
  var names: Text = ""
  for (_, proposal) in access.off_proposals(db) {
    names.add("{unicode.trim(proposal.test_name)}\n")
  }

  names
}

// The proposals that are open.
import server/backend { User }
import ./account
import ./state { State }

pub data Card { key number: Int, test_name: Text, proposer: Text }

export query open(_user: User, db: State) -> List<Card> {
  db.proposals.all().map(row => Card {
    number: row.key(),
    test_name: row.value().test_name,
    proposer: account.name_of(db, row.value().proposer_id),
  })
}

// Proposing that a test be switched off.
import calls
import unicode
import server/backend { Tx }
import ../share/inputs { Evidence, TestName }
import ./state { Proposal, State }

// Returns the new proposal's number.
export mutation propose(
  edit db: State,
  edit tx: Tx,
  test_name: TestName,
  evidence: Evidence,
) -> Int {
  if db.proposals.find(it => it.open_test, unicode.name_key(test_name)) is some((other, _)) {
    fail calls.invalid("Proposal #{other} is already open for that test.", field: "test_name")
  }

  number = db.proposals.size() + 1
  db.proposals.insert(number, Proposal {
    test_name,
    proposer_id: tx.user_id,
    evidence,
    proposed_at: tx.now,
  })

  number
}

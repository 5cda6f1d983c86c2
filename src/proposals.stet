// Proposing that a test be switched off.
import calls { Edit }
import unicode
import server/backend { Tx }
import ../share/inputs { Evidence, TestName }
import ../share/timing { Period }
import ./access
import ./history
import ./rows { Proposal }
import ./state { State }

// Returns the new proposal's number.
export mutation propose(
  edit db: State,
  edit tx: Tx,
  test_name: TestName,
  evidence: Evidence,
) -> Int {
  if db.proposals.find(it => it.open_test, unicode.name_key(test_name)) is some((other, _)) {
    fail calls.invalid("Proposal #{other} is already open for that test.", field: "test_name")
  }

  number = db.proposals.size() + 1
  notice = Period { starts: tx.now, days: db.policy.notice_days }
  db.proposals.insert(number, Proposal { test_name, proposer_id: tx.user_id, evidence, notice })
  history.record(edit db, edit tx, number, :proposed)
  number
}

export mutation edit_evidence(
  edit db: State,
  edit tx: Tx,
  number: Int,
  change: Edit<Evidence>,
) -> Evidence {
  saved = access.proposal_to(:edit_evidence, db, tx, number)
  evidence = change.over(saved.evidence)
  if evidence != saved.evidence {
    db.proposals.put(number, Proposal { ..saved, evidence })
    history.record(edit db, edit tx, number, :edited)
  }

  evidence
}

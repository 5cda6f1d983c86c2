// Seconding a proposal, which keeps its proposer from withdrawing it. Otherwise people could keep a
// test on for nothing, by taking turns to propose it and withdraw just before the notice ends.
import server/backend { Tx }
import ./access
import ./history
import ./rows { Proposal }
import ./state { State }

// This takes no `Seen`, or a proposer could fend off a second by editing the evidence.
export mutation second(edit db: State, edit tx: Tx, number: Int) {
  claim succeeds
    == ((old db).proposals.row(number) is some(it)
      and it.ending is none
      and it.seconder_id is none
      and it.proposer_id != tx.user_id)

  // Nothing changes but the seconder and the history, so no date moves and no day is spent.
  claim if succeeds {
    (old db).proposals.row(number) is some(was)
      and db.proposals.row(number) == Proposal { ..was, seconder_id: tx.user_id }
      and db.proposals.differs_only_at((old db).proposals, number)
      and identical(db, State { ..old db, proposals: db.proposals, history: db.history })
  }

  saved = access.proposal_to(:second, db, tx, number)
  db.proposals.put(number, Proposal { ..saved, seconder_id: tx.user_id })
  history.record(edit db, edit tx, number, :seconded)
}

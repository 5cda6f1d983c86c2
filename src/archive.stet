// The proposals that have closed, which include every test that has been switched off.
import fields
import server/backend { User }
import ../share/outcomes { Outcome }
import ./access { Actor }
import ./account
import ./rows { Proposal }
import ./state { State }

pub data PastProposal {
  key number: Int,
  test_name: Text,
  outcome: Outcome,
  proposer: Text,
  repairer: Text,
  closed_at: Moment,
  comeback_at: Moment?,
}

pub PastProposal is fields.Fields

pub fn past(db: State, number: Int, proposal: Proposal) -> PastProposal {
  ending = proposal.ending else panic("only closed proposals are listed")
  comeback = db.comebacks.get(number)
  repairer_id = if comeback is some(it) { it.repairer_id } else { ending.repairer_id }
  PastProposal {
    number,
    test_name: proposal.test_name,
    outcome: ending.outcome,
    proposer: account.name_of(db, proposal.proposer_id),
    repairer: if repairer_id is some(id) { account.name_of(db, id) } else { "" },
    closed_at: ending.at,
    comeback_at: comeback?.at,
  }
}

export query list(user: User, db: State) -> List<PastProposal> {
  access.closed_proposals(db, Actor.reading(user)).map((number, it) => past(db, number, it))
}

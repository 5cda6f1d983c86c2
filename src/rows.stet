// The rows that the server saves. state.stet has their tables.
import unicode
import server/store
import ../share/inputs { Evidence, Link, Note }
import ../share/outcomes { Outcome }
import ../share/timing { Days, Period, Quarter }
import ./test_names { TestName }

// The lead's settings. `allowance` is the standard one: the days that a maintainer gets in a
// quarter, unless they have their own.
pub data Policy { notice_days: Days = 7, allowance: Days = 21 }

// `days` is none once a lead has removed it. The row stays, and each change gives it a new
// `revision`, so that a page which is behind is noticed even if the days were changed back.
pub data OwnAllowance { days: Days?, revision: Text }

// `repairer_id` is the person whose repair was confirmed.
pub data Ending { outcome: Outcome, by_id: Text, at: Moment, repairer_id: Text? = none }
  where (outcome is :repaired) == (repairer_id is not none)

// A proposal is open until it has an ending.
pub data Proposal {
  test_name: TestName,
  proposer_id: Text,
  evidence: Evidence,
  notice: Period,
  ending: Ending? = none,
  seconder_id: Text? = none,
}

pub data ProposalIndexes {
  any_test: store.Index<Text>,
  open_test: store.Index<Text>,
  closed_test: store.Index<Text>,
  proposer: store.Index<Text>,
  outcome: store.Index<Text>,
}

pub ProposalIndexes is store.Indexes<Int, Proposal> {
  fn add_keys(edit self, _number: Int, proposal: Proposal) {
    @proposer.add(proposal.proposer_id)
    test_key = unicode.name_key(proposal.test_name)
    @any_test.add(test_key)
    if proposal.ending is some(ending) {
      @closed_test.add(test_key)
      @outcome.add(ending.outcome.name)
    } else {
      @open_test.add_unique(test_key)
    }
  }
}

// `quarter` is the one that pays for it, and `returned` is the days that its owner has had back.
pub data Block {
  owner_id: Text,
  promise: Note,
  quarter: Quarter,
  period: Period,
  returned: Size = 0,
} where returned <= period.days

pub fn Block.cost(self) -> Int { @period.days - @returned }

// A repair that has been reported, and hasn't been sent back.
pub data Repair { at: Moment, note: Note, link: Link? }

// How a test that a proposal switched off came back on. `repairer_id` is whoever is credited.
pub data Comeback { by_id: Text, at: Moment, repairer_id: Text? }

pub type Deed =
  | proposed
  | edited
  | blocked(days: Days)
  | extended(days: Days)
  | reported
  | sent_back(owner_id: Text)
  | confirmed(owner_id: Text)
  | switched_off
  | withdrew
  | declined
  | returned(days: Int)
  | seconded
  | switched_on(repairer_id: Text?)

// A line of a proposal's history.
pub data Event { at: Moment, actor_id: Text, deed: Deed, note: Note?, link: Link? }

// What the rules about allowances are for, said of the blocks themselves. `State.rules` has to
// prove `has_true_totals` and `blocks_fit_allowance` of every change.
part of state

// The prover can't follow `totals_match` through a loop, so the proofs add the blocks up for
// themselves. A Payer is one maintainer's allowance for one quarter.
pub type Payer = (Quarter, Text)

pub spec fn State.cost_of_blocks(self, payer: Payer) -> Int {
  @blocks.sum(it => if (it.quarter, it.owner_id) == payer {
    it.period.days - it.returned
  } else {
    0
  })
}

pub spec fn State.total_for(self, payer: Payer) -> Int { @spent.row(payer) else 0 }

// This doesn't use `allowance_of`, so that a mistake there can't be in the claims too.
pub spec fn State.limit_for(self, owner_id: Text) -> Int {
  if @own_allowances.row(owner_id)?.days is some(own) { own } else { @policy.allowance }
}

spec fn State.has_true_totals(self) -> Bool {
  every payer: Payer { @total_for(payer) == @cost_of_blocks(payer) }
}

pub proof fn new_state_has_true_totals() { claim State {}.has_true_totals() }

// What the totals are for, said without them. A quarter's blocks cost nothing until it begins, and
// then never more than their owner's allowance, even if a lead changes that.
spec fn blocks_fit_allowance(before: State, after: State, now: Moment) -> Bool {
  every payer: Payer {
    if payer.0 != Quarter.at(now) {
      after.cost_of_blocks(payer) <= before.cost_of_blocks(payer)
    } else if before.cost_of_blocks(payer) <= before.limit_for(payer.1) {
      after.cost_of_blocks(payer) <= after.limit_for(payer.1)
    }
  }
}

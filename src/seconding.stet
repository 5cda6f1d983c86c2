// Seconding a proposal, which keeps its proposer from withdrawing it.

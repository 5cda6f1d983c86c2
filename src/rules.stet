// The rules that `State.rules` holds every change to. Each compares the State before a change with
// the State after it.
part of state

fn names_are_own(before: State, after: State, tx: Tx) -> Bool {
  tx.role >= Role.lead.rank or after.names.all_changes(before.names, (id, _, _) => id == tx.user_id)
}

fn proposals_start_fairly(before: State, after: State, tx: Tx) -> Bool {
  full_notice = Period { starts: tx.now, days: before.policy.notice_days }
  after.proposals.all_changes(before.proposals, (_, earlier, later) => match (earlier, later) {
    (none, some(added)) => added.proposer_id == tx.user_id and added.notice == full_notice
    else => true
  })
}

fn proposals_keep_their_terms(before: State, after: State, tx: Tx) -> Bool {
  after.proposals.all_changes(before.proposals, (_, earlier, later) => {
    was = earlier else return true
    now = later else return false
    now.test_name == was.test_name
      and now.proposer_id == was.proposer_id
      and now.notice == was.notice
      and (now.evidence == was.evidence or was.proposer_id == tx.user_id)
  })
}

fn history_only_grows(before: State, after: State, tx: Tx) -> Bool {
  after.history.all_changes(before.history, (_, earlier, later) => {
    earlier is none and later is some(event) and event.actor_id == tx.user_id and event.at == tx.now
  })
}

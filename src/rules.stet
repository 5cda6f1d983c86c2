// The rules that `State.rules` holds every change to, in the same order and under the same
// headings. Each compares the State before a change with the State after it. What only the proofs
// need is in allowance_proofs.stet and list_proofs.stet.
part of state

// ## People

fn names_are_own(before: State, after: State, tx: Tx) -> Bool {
  tx.role >= Role.lead.rank or after.names.all_changes(before.names, (id, _, _) => id == tx.user_id)
}

fn mail_choices_are_own(before: State, after: State, tx: Tx) -> Bool {
  after.mail_choices.all_changes(before.mail_choices, (id, _, _) => id == tx.user_id)
}

// Only a lead's change can remove a lead, so nobody else's pays for looking at every invitation.
fn invitations_have_a_lead(before: State, after: State, tx: Tx) -> Bool {
  are_senders_known = after.inviters.all_changes(before.inviters, (id, _, later) => match later {
    some(sender_id) => sender_id == tx.user_id and tx.role >= Role.lead.rank
    none => tx.members.get(id)?.invited != true
  })

  if tx.role < Role.lead.rank { return are_senders_known }
  are_senders_known and after.inviters.all().values().all(sender_id => {
    tx.members.get(sender_id) is some(it) and it.role >= Role.lead.rank and not it.disabled
  })
}

// ## Proposing

fn proposals_start_fairly(before: State, after: State, tx: Tx) -> Bool {
  full_notice = Period { starts: tx.now, days: before.policy.notice_days }
  after.proposals.all_changes(before.proposals, (_, earlier, later) => match (earlier, later) {
    (none, some(added)) =>
      added.proposer_id == tx.user_id and added.notice == full_notice and added.ending is none
    else => true
  })
}

// It's enough to look at new proposals, since other rules keep one from being renamed or reopened.
fn tests_have_one_open_proposal(before: State, after: State) -> Bool {
  after.proposals.all_changes(before.proposals, (_, earlier, later) => match (earlier, later) {
    (none, some(added)) =>
      after.proposals.count_by(it => it.open_test, unicode.name_key(added.test_name)) <= 1
    else => true
  })
}

fn off_tests_are_not_proposed(before: State, after: State) -> Bool {
  after.proposals.all_changes(before.proposals, (_, earlier, later) => {
    if earlier is not none { return true }
    added = later else return true
    latest = before.latest_for(unicode.name_key(added.test_name)) else return true
    not before.is_off(latest)
  })
}

fn proposals_keep_their_terms(before: State, after: State, tx: Tx) -> Bool {
  after.proposals.all_changes(before.proposals, (_, earlier, later) => {
    was = earlier else return true
    now = later else return false
    now.test_name == was.test_name
      and now.proposer_id == was.proposer_id
      and now.notice == was.notice
      and (now.evidence == was.evidence or was.proposer_id == tx.user_id)
  })
}

// ## Blocking

fn blocks_start_fairly(before: State, after: State, tx: Tx) -> Bool {
  after.blocks.all_changes(before.blocks, (key, earlier, later) => match (earlier, later) {
    (none, some(added)) => tx.role >= Role.maintainer.rank
      and added.owner_id == tx.user_id
      and added.quarter == Quarter.at(tx.now)
      and added.returned == 0
      and after.is_open(key.0)
    else => true
  })
}

// Days that could start later would hold a proposal for the time in between, which nobody paid for.
// Days that started sooner would be paid for twice.
fn blocks_leave_no_gap(before: State, after: State, tx: Tx) -> Bool {
  after.blocks.all_changes(before.blocks, (key, earlier, later) => {
    if earlier is not none { return true }
    added = later else return true
    starts = added.period.starts
    others = before.blocks.all().under(key.0).values()
    starts >= tx.now
      and others.all(it => it.owner_id != added.owner_id or it.period.ends() <= starts)
      and (starts == tx.now
        or others.any(it => it.owner_id == added.owner_id and it.period.ends() == starts))
  })
}

fn blocks_stand(before: State, after: State) -> Bool {
  after.blocks.all_changes(before.blocks, (_, earlier, later) => {
    was = earlier else return true
    now = later else return false
    now.owner_id == was.owner_id
      and now.promise == was.promise
      and now.quarter == was.quarter
      and now.period == was.period
  })
}

// ## Allowances

fn policy_is_fair(before: State, after: State, tx: Tx) -> Bool {
  if after.policy == before.policy { return true }
  tx.role >= Role.lead.rank
    and after.spent.all()
      .under(Quarter.at(tx.now))
      .keys()
      .all(it => after.own_days(it.1) is not none or after.days_left(it.0, it.1) >= 0)
}

fn own_allowances_are_fair(before: State, after: State, tx: Tx) -> Bool {
  after.own_allowances.all_changes(before.own_allowances, (owner_id, _, _) => {
    tx.role >= Role.lead.rank and after.days_left(Quarter.at(tx.now), owner_id) >= 0
  })
}

// This limits each total, and the next rule keeps the totals right.
fn is_within_allowance(before: State, after: State) -> Bool {
  after.spent.all_changes(before.spent, (payer, earlier, later) => {
    (later else 0) <= max(earlier else 0, after.allowance_of(payer.1))
  })
}

// This is in `State.invariants`, which follows `State.rules`.
fn spending_adds_up(before: State, after: State) -> Bool {
  after.blocks.totals_match(
    before.blocks,
    key: block => (block.quarter, block.owner_id),
    amount: block => block.period.days - block.returned,
    totals: after.spent,
    totals_before: before.spent,
    total: days => days,
  )
}

// ## Closing and seconding

fn closings_are_allowed(before: State, after: State, tx: Tx) -> Bool {
  after.proposals.all_changes(before.proposals, (number, earlier, later) => {
    was = earlier else return true
    if was.ending is not none { return later == was }
    ending = later?.ending else return true
    may_close = match ending.outcome {
      :switched_off | :declined => tx.role >= Role.lead.rank
      :withdrawn => tx.user_id == was.proposer_id
      :repaired => tx.user_id == was.proposer_id
        and ending.repairer_id is some(repairer_id)
        and repairer_id != tx.user_id
        and before.repairs.has((number, repairer_id))
    }

    may_close and ending.by_id == tx.user_id and ending.at == tx.now
  })
}

fn switch_offs_are_clear(before: State, after: State, tx: Tx) -> Bool {
  after.proposals.all_changes(before.proposals, (number, _, later) => {
    proposal = later else return true
    if proposal.ending?.outcome != :switched_off { return true }
    proposal.notice.ends() <= tx.now
      and before.blocks.all().under(number).values().all(block => block.period.ends() <= tx.now)
  })
}

fn seconds_stand(before: State, after: State, tx: Tx) -> Bool {
  after.proposals.all_changes(before.proposals, (_, earlier, later) => {
    if later?.seconder_id == earlier?.seconder_id { return true }
    now = later else return false
    earlier?.seconder_id is none
      and now.seconder_id == tx.user_id
      and now.proposer_id != tx.user_id
      and now.ending is none
  })
}

// This lists the endings that are allowed, so that any new way to close a proposal is ruled out
// too.
fn seconded_proposals_run_their_course(before: State, after: State, tx: Tx) -> Bool {
  after.proposals.all_changes(before.proposals, (_, earlier, later) => {
    if earlier?.seconder_id is none { return true }
    ending = later?.ending else return true
    ending.outcome is :repaired
      or (ending.outcome is :switched_off | :declined and tx.role >= Role.lead.rank)
  })
}

// ## Days that go back

fn refunds_are_fair(before: State, after: State, tx: Tx) -> Bool {
  after.blocks.all_changes(before.blocks, (key, earlier, later) => match (earlier, later) {
    (some(was), some(now)) if now.returned != was.returned => was.owner_id != tx.user_id
      and now.returned == was.period.unused_days(tx.now)
      and before.is_open(key.0)
      and not after.is_open(key.0)
    else => true
  })
}

// The rule above limits what comes back, and this one sees that it does.
fn refunds_are_made(before: State, after: State, tx: Tx) -> Bool {
  after.proposals.all_changes(before.proposals, (number, _, _) => {
    if not before.is_open(number) or after.is_open(number) { return true }
    after.blocks.all()
      .under(number)
      .values()
      .all(it => it.owner_id == tx.user_id or it.returned >= it.period.unused_days(tx.now))
  })
}

// ## Repairs and comebacks

fn repairs_are_own(before: State, after: State, tx: Tx) -> Bool {
  after.repairs.all_changes(before.repairs, (key, _, later) => {
    (number, owner_id) = key
    (is_open, is_off) = (before.is_open(number), before.is_off(number))
    if later is some(repair) {
      has_blocked = before.blocks.all().under(number).values().any(it => it.owner_id == owner_id)
      owner_id == tx.user_id and repair.at == tx.now and (is_off or (is_open and has_blocked))
    } else {
      is_proposer = before.proposals.get(number)?.proposer_id == tx.user_id
      is_judge = (is_open and is_proposer) or (is_off and tx.role >= Role.lead.rank)
      is_judge and owner_id != tx.user_id
    }
  })
}

fn comebacks_are_allowed(before: State, after: State, tx: Tx) -> Bool {
  after.comebacks.all_changes(before.comebacks, (number, _, later) => {
    comeback = later else return false
    is_credit_due = if comeback.repairer_id is some(repairer_id) {
      repairer_id != tx.user_id and before.repairs.has((number, repairer_id))
    } else {
      true
    }

    tx.role >= Role.lead.rank
      and before.is_off(number)
      and is_credit_due
      and comeback.by_id == tx.user_id
      and comeback.at == tx.now
  })
}

// ## The history

fn history_only_grows(before: State, after: State, tx: Tx) -> Bool {
  after.history.all_changes(before.history, (_, earlier, later) => {
    earlier is none and later is some(event) and event.actor_id == tx.user_id and event.at == tx.now
  })
}

// A history is never trimmed, and a proposal's page draws all of it. So something has to limit each
// kind of line, or one person could fill the server, or keep everyone from the page's buttons.
fn history_is_limited(before: State, after: State, tx: Tx) -> Bool {
  after.history.all_changes(before.history, (key, _, later) => {
    event = later else return true
    match event.deed {
      // A proposal opens once, is seconded once and closes once, and its test comes back on once.
      :proposed | :seconded | :switched_on(_) => true
      :confirmed(_) | :switched_off | :withdrew | :declined | :returned(_) => true
      // A pledge costs days, and it takes a new report to send one back.
      :blocked(_) | :extended(_) | :sent_back(_) => true
      :edited | :reported =>
        before.times_today(key.0, event.actor_id, event.deed, tx.now) < daily_repeats
    }
  })
}

// What the server saves, and the rules that it follows. Rows are held in memory, and each change is
// synced to a log on disk before the reply is sent.
part allowance_proofs
part list_proofs
part rules

import unicode
import server/members
import server/saved_state { Tx }
import server/store
import ../share/names { SavedName }
import ../share/outcomes { Outcome }
import ../share/roles { Role }
import ../share/timing { Days, Period, Quarter, Schedule }
import ./rows {
  Block, Comeback, Deed, Event, OwnAllowance, Policy, Proposal, ProposalIndexes, Repair,
}

// Everyone who is signed in may see all of these rows. Email addresses are kept with the accounts.
pub type State {
  pub policy: Policy = Policy {},
  pub names: store.Table<Text, SavedName> = store.Table(),    // by user id
  pub mail_choices: store.Table<Text, Bool> = store.Table(),  // by user id
  pub proposals: store.Table<Int, Proposal, store.InMemory, ProposalIndexes> = store.Table(),
  pub blocks: store.Table<(Int, Text), Block> = store.Table(),  // by proposal and id
  pub spent: store.Table<(Quarter, Text), Size> = store.Table(),  // days, by quarter and maintainer
  pub repairs: store.Table<(Int, Text), Repair> = store.Table(),  // by proposal and repairer
  pub history: store.Table<(Int, Text), Event> = store.Table(),  // by proposal and id
  pub comebacks: store.Table<Int, Comeback> = store.Table(),  // by proposal
  pub own_allowances: store.Table<Text, OwnAllowance> = store.Table(),  // by user id

  // Who last sent each invitation that's waiting, by the invitee's id. Older ones have no row.
  pub inviters: store.Table<Text, Text> = store.Table(),
}

pub State is store.Tables

pub fn State.wants_mail(self, user_id: Str) -> Bool { @mail_choices.get(user_id) else true }

pub fn State.is_open(self, number: Int) -> Bool {
  @proposals.get(number) is some(proposal) and proposal.ending is none
}

pub fn State.blocks_on(self, number: Int) -> List<Block> { @blocks.all().under(number).values() }

pub fn State.repairers_of(self, number: Int) -> List<Text> {
  @repairs.all().under(number).keys().map(((_, owner_id)) => owner_id)
}

pub fn State.schedule(self, number: Int, proposal: Proposal) -> Schedule {
  Schedule { notice: proposal.notice, blocks: @blocks_on(number).map(block => block.period) }
}

pub spec fn State.outcome_of(self, number: Int) -> Outcome? {
  @proposals.row(number)?.ending?.outcome
}

// This doesn't use `blocks_on`, so that a mistake there can't be in the claims too.
pub spec fn State.is_blocked(self, number: Int, now: Moment) -> Bool {
  any block in @blocks.all().under(number).values() { now < block.period.ends() }
}

pub spec fn State.is_clear(self, number: Int, now: Moment) -> Bool {
  @proposals.row(number) is some(proposal)
    and proposal.notice.ends() <= now
    and not @is_blocked(number, now)
}

// The key by which a proposal's test is compared with others.
pub spec fn State.test_of(self, number: Int) -> Text? {
  if @proposals.row(number) is some(it) { unicode.name_key(it.test_name) } else { none }
}

pub spec fn State.is_latest(self, number: Int) -> Bool {
  every other: Int {
    if @test_of(other) == @test_of(number) { other <= number }
  }
}

// What `is_off` means, said without its index.
pub spec fn State.keeps_test_off(self, number: Int) -> Bool {
  opaque  // or it slows the proofs of the rules about blocks
  @outcome_of(number) == :switched_off and @comebacks.row(number) is none and @is_latest(number)
}

// Whether this proposal has switched its test off, and the test is still off. In older data a test
// could be proposed while it was off, and then only the latest proposal counts.
pub fn State.is_off(self, number: Int) -> Bool {
  claim result == @keeps_test_off(number)

  proposal = @proposals.get(number) else return false
  proposal.ending?.outcome == :switched_off
    and not @comebacks.has(number)
    and @latest_for(unicode.name_key(proposal.test_name)) == number
}

pub fn State.latest_for(self, test_key: Str) -> Int? {
  claim if result is some(latest) { @test_of(latest) == test_key }
  claim every number: Int {
    if @test_of(number) == test_key { result is some(latest) and number <= latest }
  }

  @proposals.all_with_key(it => it.any_test, test_key).keys().max()
}

pub fn State.days_spent(self, quarter: Quarter, owner_id: Str) -> Size {
  @spent.get((quarter, owner_id)) else 0
}

// The most that anyone on the standard allowance has spent, whether or not they can still block.
pub fn State.most_spent_of_standard(self, quarter: Quarter) -> Size {
  claim every payer in @spent.all().under(quarter).keys() {
    if @own_days(payer.1) is none { @total_for(payer) <= result }
  }

  var most: Size = 0
  for payer in @spent.all().under(quarter).keys() {
    if @own_days(payer.1) is none { most = max(most, @days_spent(payer.0, payer.1)) }
  }

  most
}

pub fn State.own_days(self, owner_id: Str) -> Days? { @own_allowances.get(owner_id)?.days }

pub fn State.allowance_of(self, owner_id: Str) -> Days {
  @own_days(owner_id) else @policy.allowance
}

pub fn State.days_left(self, quarter: Quarter, owner_id: Str) -> Int {
  claim result == @limit_for(owner_id) - @total_for((quarter, owner_id))

  @allowance_of(owner_id) - @days_spent(quarter, owner_id)
}

// How often someone may edit a proposal's evidence in 24 hours, or report a repair of it.
pub const daily_repeats = 20

// How often someone has done this to a proposal in the last 24 hours.
pub fn State.times_today(self, number: Int, actor_id: Str, deed: Deed, now: Moment) -> Size {
  events = @history.all().under(number).values()
  events.count(it => it.actor_id == actor_id and it.deed == deed and now < it.at + timing.day)
}

pub const database = saved_state.Database<State>.new()

// Users sign in with an email address that they've shown is theirs. Their session is in a cookie.
pub const store_options: saved_state.Options = saved_state.Options {
  members: members.Options {
    token_transport: :cookie,
    names: :confirmed_emails,
    top_role: Role.lead.rank,  // so that a lead who leaves can be removed by another
  },
}

pub State is saved_state.Stored {
  keeps_members = true
  keeps_jobs = true

  // Maintainers aren't staff, or one could disable the proposer whom they disagree with.
  staff_role = Role.lead.rank

  // This runs after every change, whichever mutation, job or sign-up made it. If a rule is broken,
  // nothing is saved. state.tests breaks each one on purpose.
  fn rules(before: State, after: State, edit tx: Tx) {
    // A new table won't compile until it's listed here, as a reminder to give it a rule.
    State {
      policy: _,
      names: _,
      mail_choices: _,
      proposals: _,
      blocks: _,
      spent: _,
      repairs: _,
      history: _,
      comebacks: _,
      own_allowances: _,
      inviters: _,
    } = after

    // ## People

    kept_names =
      tx.keeps_rule("only a lead can set someone else's name", names_are_own(before, after, tx))
    proved require kept_names

    kept_mail =
      tx.keeps_rule("nobody turns off someone else's mail", mail_choices_are_own(before, after, tx))
    proved require kept_mail

    // This one is about the accounts, which the proofs take as given.
    tx.guard_rule(
      "an invitation ends when its sender stops being a lead",
      invitations_have_a_lead(before, after, tx),
    )

    // ## Proposing

    kept_notice = tx.keeps_rule(
      "a proposal starts in its proposer's name, with full notice",
      proposals_start_fairly(before, after, tx),
    )
    proved require kept_notice

    kept_one_open = tx.keeps_rule(
      "a test has one open proposal at most",
      tests_have_one_open_proposal(before, after),
    )
    proved require kept_one_open

    kept_off =
      tx.keeps_rule("a test that's off isn't proposed", off_tests_are_not_proposed(before, after))
    proved require kept_off

    kept_terms = tx.keeps_rule(
      "only a proposal's evidence is edited, by its proposer",
      proposals_keep_their_terms(before, after, tx),
    )
    proved require kept_terms

    // ## Blocking

    kept_blocker = tx.keeps_rule(
      "only a maintainer blocks, with their own days",
      blocks_start_fairly(before, after, tx),
    )
    proved require kept_blocker

    kept_start = tx.keeps_rule(
      "a block starts at once, or when its owner's running block ends",
      blocks_leave_no_gap(before, after, tx),
    )
    proved require kept_start

    kept_blocks =
      tx.keeps_rule("a block is never removed, shortened or handed on", blocks_stand(before, after))
    proved require kept_blocks

    // ## Allowances

    kept_policy = tx.keeps_rule(
      "only a lead sets the allowance, and never below what's been spent",
      policy_is_fair(before, after, tx),
    )
    proved require kept_policy

    kept_own_allowances = tx.keeps_rule(
      "only a lead changes someone's own allowance, and never to less than they've spent",
      own_allowances_are_fair(before, after, tx),
    )
    proved require kept_own_allowances

    kept_allowance =
      tx.keeps_rule("nobody spends more than their allowance", is_within_allowance(before, after))
    proved require kept_allowance

    // ## Closing and seconding

    kept_closing = tx.keeps_rule(
      "a proposal is closed once, by someone who may",
      closings_are_allowed(before, after, tx),
    )
    proved require kept_closing

    kept_clear = tx.keeps_rule(
      "a test is only switched off once its notice and every block have ended",
      switch_offs_are_clear(before, after, tx),
    )
    proved require kept_clear

    kept_seconds = tx.keeps_rule(
      "an open proposal is seconded once and for good, by someone other than its proposer",
      seconds_stand(before, after, tx),
    )
    proved require kept_seconds

    kept_course = tx.keeps_rule(
      "only a lead's decision or a confirmed repair closes a seconded proposal",
      seconded_proposals_run_their_course(before, after, tx),
    )
    proved require kept_course

    // ## Days that go back

    kept_refund_limit = tx.keeps_rule(
      "only unused days come back, when someone else closes the proposal",
      refunds_are_fair(before, after, tx),
    )
    proved require kept_refund_limit

    kept_refunds = tx.keeps_rule(
      "closing a proposal gives everyone else their unused days back",
      refunds_are_made(before, after, tx),
    )
    proved require kept_refunds

    // ## Repairs and comebacks

    kept_repairs = tx.keeps_rule(
      "a repair is reported by its maker, and sent back by its judge",
      repairs_are_own(before, after, tx),
    )
    proved require kept_repairs

    kept_comebacks = tx.keeps_rule(
      "only a lead switches a test back on, once, and never credits their own repair",
      comebacks_are_allowed(before, after, tx),
    )
    proved require kept_comebacks

    // ## The history

    kept_history =
      tx.keeps_rule("the history is never rewritten", history_only_grows(before, after, tx))
    proved require kept_history

    kept_pace = tx.keeps_rule("nobody can flood a history", history_is_limited(before, after, tx))
    proved require kept_pace

    // ## What the rules are for

    // Only state.tests skips these, since package.stet doesn't let the server.
    if not tx.skips_proof {
      proved require if before.has_true_totals() { after.has_true_totals() }
      proved require if before.has_true_totals() { blocks_fit_allowance(before, after, tx.now) }
      proved require changes_rows_fairly(before, after, tx.role, tx.now)
      proof list_is_guarded(before, after, tx.role, tx.now)
    }
  }

  // A release also tests this on the rows that it starts with.
  fn invariants(before: State, after: State, edit checks: saved_state.Checks) {
    checks.guard_rule("the days spent are what the blocks cost", spending_adds_up(before, after))
  }
}

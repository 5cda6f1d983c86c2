// These tests break each rule in `State.rules` on purpose. The mutations never do, so nothing else
// would notice if a rule were weakened or removed.
import ../share/inputs { Evidence }
import ../share/outcomes { Outcome }

// Lena is the lead, Mia and Max are maintainers, and anyone else is a contributor.
table role_of(user_id: Str) -> Role {
  "lena"         => :lead
  "mia" or "max" => :maintainer
  else           => :contributor
}

fn on_day(number: Int) -> Moment { Moment.epoch() + timing.day * number }

fn proposal_by(proposer_id: Str) -> Proposal {
  Proposal {
    test_name: "test_retry",
    proposer_id,
    evidence: Evidence { summary: "Times out." },
    notice: Period { starts: on_day(0), days: 7 },
  }
}

// Ann made proposal 1 on day 0, and Mia blocked it for ten days.
fn sample() -> State {
  var db = State {}
  db.proposals.insert(1, proposal_by("ann"))
  db.history.insert((1, "a"), event_by("ann"))
  put_block(edit db, "a", block_by("mia", 10))
  db
}

const first_quarter = Quarter { year: 1970, number: 1 }

fn block_by(owner_id: Str, days: timing.Days) -> Block {
  Block {
    owner_id,
    promise: "Soon.",
    quarter: first_quarter,
    period: Period { starts: on_day(0), days },
  }
}

// Saves a block on proposal 1, or replaces one, and keeps the totals right.
fn put_block(edit db: State, id: Str, block: Block) {
  remove_block(edit db, id)
  db.blocks.put((1, id), block)
  charge(edit db, block, block.cost())
}

fn remove_block(edit db: State, id: Str) {
  block = db.blocks.get((1, id)) else return
  db.blocks.remove((1, id))
  charge(edit db, block, -block.cost())
}

fn charge(edit db: State, block: Block, days: Int) {
  db.spent.put((block.quarter, block.owner_id), db.days_spent(block.quarter, block.owner_id) + days)
}

fn event_by(actor_id: Str) -> Event {
  Event { at: on_day(0), actor_id, deed: :proposed, note: none, link: none }
}

// Returns the first rule that this edit of the sample breaks, or "" if it's allowed.
fn broken(user_id: Str, day: Int = 0, before: State = sample(), make_edit: fn(edit State)) -> Text {
  var after = copy before, tx = saved_state.fake_tx(user_id, on_day(day), role_of(user_id).rank)
  make_edit(edit after)
  saved_state.run_rules(before, after, edit tx)
  if tx.broken_rule is some(rule) { "{rule.text()}" } else { "" }
}

test "only a lead can set someone else's name" {
  expect broken(each("ann", "lena"), db => db.names.put("ann", "Ann")) == ""
  expect broken("mia", db => db.names.put("ann", "Ann")).contains("someone else's name")
}

test "nobody turns off someone else's mail" {
  expect broken("mia", db => db.mail_choices.put("mia", false)) == ""
  expect broken("lena", db => db.mail_choices.put("mia", false)).contains("someone else's mail")
}

test "an invitation ends when its sender stops being a lead" {
  rule = "an invitation ends when its sender stops being a lead"
  var tx = saved_state.fake_tx("lena", on_day(0), Role.lead.rank)
  by_app = members.allowed_by_app()
  omar = members.add_account(edit tx, "omar@example.com", members.no_password(), database).id
  cy = members.add_account(edit tx, "cy@example.com", members.no_password(), database).id
  members.set_role(edit tx, omar, Role.lead.rank, by_app, database)
  var before = State {}
  before.inviters.put(cy, omar)
  var after = copy before
  slip = each("nothing", "disabled", "demoted", "sender forgotten", "sender forged")
  match slip {
    "disabled" => members.disable(edit tx, omar, by_app, database)
    "demoted" => members.set_role(edit tx, omar, Role.maintainer.rank, by_app, database)
    "sender forgotten" => after.inviters.remove(cy)
    "sender forged" => after.inviters.put("dee", omar)
    else => {}
  }

  saved_state.run_rules(before, after, edit tx)
  expect tx.broken_rule.map(it => Text("{it.text()}"))
    == if slip == "nothing" { none } else { rule }
  expect broken("mia", db => db.inviters.put("dee", "mia")) == rule
}

test "a proposal starts in its proposer's name, with the whole notice period ahead" {
  rule = "a proposal starts in its proposer's name, with full notice"
  anns = Proposal { ..proposal_by("ann"), test_name: "test_other" }
  hurried = Proposal { ..anns, notice: Period { starts: on_day(0), days: 6 } }
  expect broken("ann", db => db.proposals.put(9, anns)) == ""
  expect broken("lena", db => db.proposals.put(9, anns)) == rule
  expect broken("ann", day: 1, db => db.proposals.put(9, anns)) == rule
  expect broken("ann", db => db.proposals.put(9, hurried)) == rule

  ending = rows.Ending { outcome: :withdrawn, by_id: "ann", at: on_day(0) }
  expect broken("ann", db => db.proposals.put(9, Proposal { ..anns, ending })) == rule
}

test "a test has one open proposal at most" {
  second = Proposal { ..proposal_by("bo"), test_name: each("test_retry", " TEST_RETRY") }
  expect broken("bo", db => db.proposals.put(9, second)) == "a test has one open proposal at most"

  var closed = sample()
  close(edit closed, :declined, "lena", 0)
  expect broken("bo", before: closed, db => db.proposals.put(9, second)) == ""
}

test "a test that's off isn't proposed" {
  again = Proposal { ..proposal_by("bo"), test_name: each("test_retry", " TEST_RETRY") }
  expect broken("bo", before: switched_off(), db => db.proposals.put(9, again))
    == "a test that's off isn't proposed"

  other = Proposal { ..again, test_name: "test_other" }
  expect broken("bo", before: switched_off(), db => db.proposals.put(9, other)) == ""
}

test "only a proposal's evidence is edited, and only by its proposer" {
  rule = "only a proposal's evidence is edited, by its proposer"
  saved = proposal_by("ann")
  reworded = Proposal { ..saved, evidence: Evidence { summary: "Hangs." } }
  expect broken("ann", db => db.proposals.put(1, reworded)) == ""
  expect broken("lena", db => db.proposals.put(1, reworded)) == rule
  expect broken("ann", db => db.proposals.remove(1)) == rule
  for altered in [
    Proposal { ..saved, test_name: "test_other" },
    Proposal { ..saved, proposer_id: "bo" },
    Proposal { ..saved, notice: Period { starts: on_day(0), days: 1 } },
  ] {
    expect broken("ann", db => db.proposals.put(1, altered)) == rule
  }
}

test "the history is never rewritten or forged" {
  rule = "the history is never rewritten"
  expect broken("bo", db => db.history.put((1, "b"), event_by("bo"))) == ""
  expect broken("bo", db => db.history.put((1, "b"), event_by("ann"))) == rule
  expect broken("bo", db => db.history.put((1, "a"), event_by("bo"))) == rule
  expect broken("bo", day: 1, db => db.history.put((1, "b"), event_by("bo"))) == rule
  expect broken("lena", db => db.history.remove((1, "a"))) == rule
}

test "nobody can flood a history with lines that cost nothing" {
  line = Event { ..event_by("ann"), deed: each(Deed.edited, :reported) }
  var before = sample()
  for i in 0..19 { before.history.insert((1, "b{i}"), line) }
  expect broken("ann", before: before, db => db.history.put((1, "c"), line)) == ""

  before.history.insert((1, "c"), line)
  expect broken("ann", before: before, db => db.history.put((1, "d"), line))
    == "nobody can flood a history"

  // The count is for one person, one proposal and one day.
  (mias, later) = (Event { ..line, actor_id: "mia" }, Event { ..line, at: on_day(1) })
  expect broken("mia", before: before, db => db.history.put((1, "d"), mias)) == ""
  expect broken("ann", before: before, db => db.history.put((2, "d"), line)) == ""
  expect broken("ann", day: 1, before: before, db => db.history.put((1, "d"), later)) == ""
}

test "only a maintainer blocks, with their own days from this quarter" {
  rule = "only a maintainer blocks, with their own days"
  expect broken("max", db => put_block(edit db, "b", block_by("max", 3))) == ""
  expect broken("bo", db => put_block(edit db, "b", block_by("bo", 3))) == rule
  for unfair in [
    block_by("mia", 3),
    Block { ..block_by("max", 3), returned: 3 },
    Block { ..block_by("max", 3), quarter: Quarter { year: 1970, number: 2 } },
  ] {
    expect broken("max", db => put_block(edit db, "b", unfair)) == rule
  }
}

fn starting_breaks(owner_id: Str, day: Int, starts_on: Int, before: State = sample()) -> Text {
  block = Block { ..block_by(owner_id, 1), period: Period { starts: on_day(starts_on), days: 1 } }
  broken(owner_id, day: day, before: before, db => put_block(edit db, "b", block))
}

test "a block starts at once, or when its owner's running block ends" {
  rule = "a block starts at once, or when its owner's running block ends"
  expect starting_breaks("max", day: 3, starts_on: 3) == ""
  expect starting_breaks("max", day: 3, starts_on: each(0, 2, 4, 10, 365)) == rule

  // Mia's block runs until day 10.
  expect starting_breaks("mia", day: 3, starts_on: 10) == ""
  expect starting_breaks("mia", day: 3, starts_on: each(3, 9, 11, 365)) == rule
  expect starting_breaks("mia", day: 12, starts_on: 12) == ""
  expect starting_breaks("mia", day: 12, starts_on: 10) == rule
}

test "a block on one proposal doesn't put off the start of one on another" {
  var before = sample()
  before.proposals.insert(2, Proposal { ..proposal_by("ann"), test_name: "test_other" })
  before.blocks.insert((2, "a"), block_by("max", 5))
  charge(edit before, block_by("max", 5), 5)
  expect starting_breaks("max", day: 3, starts_on: 3, before: before) == ""
  expect starting_breaks("max", day: 3, starts_on: 5, before: before).contains("starts at once")
}

test "a block stands" {
  rule = "a block is never removed, shortened or handed on"
  user_id = each("lena", "mia")
  expect broken(user_id, db => remove_block(edit db, "a")) == rule
  for altered in [
    block_by("mia", 9),
    block_by("max", 10),
    Block { ..block_by("mia", 10), promise: "Never." },
    Block { ..block_by("mia", 10), quarter: Quarter { year: 1970, number: 2 } },
    Block { ..block_by("mia", 10), period: Period { starts: on_day(-1), days: 10 } },
  ] {
    expect broken(user_id, db => put_block(edit db, "a", altered)) == rule
  }
}

fn mias_extension(days: timing.Days) -> Block {
  Block { ..block_by("mia", days), period: Period { starts: on_day(10), days } }
}

test "blocks never cost more than the allowance" {
  expect broken("mia", db => put_block(edit db, "b", mias_extension(11))) == ""
  expect broken("mia", db => put_block(edit db, "b", mias_extension(12)))
    == "nobody spends more than their allowance"
  expect broken("mia", db => db.blocks.put((1, "b"), mias_extension(12)))
    == "the days spent are what the blocks cost"
}

// Closes proposal 1, and leaves its blocks as they are.
fn close(edit db: State, outcome: Outcome, by_id: Str, day: Int, repairer_id: Text? = none) {
  ending = rows.Ending { outcome, by_id, at: on_day(day), repairer_id }
  _ = db.proposals.update(1, proposal => { proposal.ending = ending })
}

// Gives days back from Mia's block in the sample.
fn refund(edit db: State, days: Size) {
  put_block(edit db, "a", Block { ..block_by("mia", 10), returned: days })
}

fn closing_breaks(outcome: Outcome, user_id: Str, day: Int) -> Text {
  broken(user_id, day: day, db => {
    close(edit db, outcome, user_id, day)
    refund(edit db, 10 - day)
  })
}

test "only a lead switches off or declines, and only the proposer withdraws" {
  rule = "a proposal is closed once, by someone who may"
  expect closing_breaks(:declined, "lena", 1) == "" and closing_breaks(:withdrawn, "ann", 1) == ""
  expect closing_breaks(each(:switched_off, :declined), each("ann", "mia"), 10) == rule
  expect closing_breaks(:withdrawn, "lena", 1) == rule
  expect broken("lena", db => close(edit db, :declined, "mia", 0)) == rule
  expect broken("lena", day: 10, db => close(edit db, :declined, "lena", 9)) == rule
}

test "a closed proposal isn't reopened or blocked" {
  var closed = sample()
  close(edit closed, :declined, "lena", 0)
  expect broken("lena", before: closed, db => db.proposals.put(1, proposal_by("ann")))
    .contains("closed once")
  expect broken("max", before: closed, db => put_block(edit db, "b", block_by("max", 1)))
    .contains("blocks")
}

test "a test isn't switched off during its notice or a block" {
  rule = "a test is only switched off once its notice and every block have ended"
  expect closing_breaks(:switched_off, "lena", 9) == rule
  expect closing_breaks(:switched_off, "lena", 10) == ""

  var extended = sample()
  put_block(edit extended, "b", mias_extension(1))
  expect broken("lena", day: 10, before: extended, db => close(edit db, :switched_off, "lena", 10))
    .contains("only switched off")

  var unblocked = sample()
  remove_block(edit unblocked, "a")
  expect broken("lena", day: 6, before: unblocked, db => close(edit db, :switched_off, "lena", 6))
    == rule
  expect broken("lena", day: 7, before: unblocked, db => close(edit db, :switched_off, "lena", 7))
    == ""
}

// On day 3, Lena gives back days from a block of ten.
fn refund_breaks(owner_id: Str, returned: Size, is_closing: Bool = true) -> Text {
  var before = sample()
  put_block(edit before, "a", block_by(owner_id, 10))
  broken("lena", day: 3, before: before, db => {
    if is_closing { close(edit db, :declined, "lena", 3) }
    put_block(edit db, "a", Block { ..block_by(owner_id, 10), returned })
  })
}

test "only unused days come back, when someone else closes the proposal" {
  rule = "only unused days come back, when someone else closes the proposal"
  expect refund_breaks("mia", 7) == ""
  expect refund_breaks("mia", each(6, 8)) == rule
  expect refund_breaks("mia", 7, is_closing: false) == rule
  expect refund_breaks("lena", 7) == rule

  var closed = sample()
  close(edit closed, :declined, "lena", 0)
  expect broken("lena", day: 3, before: closed, db => refund(edit db, 7)) == rule
}

const repair = Repair { at: Moment.epoch(), note: "Done.", link: none }

// Ann and Mia have each reported a repair of Ann's proposal.
fn with_repairs() -> State {
  var db = sample()
  for owner_id in ["ann", "mia"] { db.repairs.put((1, owner_id), repair) }
  db
}

fn switched_off() -> State {
  var db = with_repairs()
  close(edit db, :switched_off, "lena", 10)
  db
}

fn confirming_breaks(user_id: Str, repairer_id: Text) -> Text {
  broken(user_id, before: with_repairs(), db => {
    close(edit db, :repaired, user_id, 0, repairer_id: repairer_id)
    refund(edit db, 10)
  })
}

test "the proposer confirms a repair that someone else has reported" {
  expect confirming_breaks("ann", "mia") == ""
  expect confirming_breaks("ann", each("ann", "max")).contains("by someone who may")
  expect confirming_breaks(each("mia", "lena"), "mia").contains("by someone who may")
}

fn set_seconder(edit db: State, seconder_id: Text?) {
  _ = db.proposals.update(1, proposal => { proposal.seconder_id = seconder_id })
}

fn seconded_by_bo() -> State {
  var db = with_repairs()
  set_seconder(edit db, "bo")
  db
}

test "an open proposal is seconded once and for good, by someone other than its proposer" {
  rule = "an open proposal is seconded once and for good, by someone other than its proposer"
  expect broken("bo", db => set_seconder(edit db, "bo")) == ""
  expect broken("ann", db => set_seconder(edit db, "ann")) == rule
  expect broken("lena", db => set_seconder(edit db, "bo")) == rule
  for user_id in ["ann", "bo", "lena"] {
    expect broken(user_id, before: seconded_by_bo(), db => set_seconder(edit db, none)) == rule
  }

  expect broken("lena", before: seconded_by_bo(), db => set_seconder(edit db, "lena")) == rule
  expect broken("lena", day: 10, db => {
    close(edit db, :declined, "lena", 10)
    set_seconder(edit db, "lena")
  }) == rule

  ready_made = Proposal { ..proposal_by("ann"), test_name: "test_other", seconder_id: "bo" }
  expect broken("ann", db => db.proposals.put(9, ready_made)) == rule
}

test "only a lead's decision or a confirmed repair closes a seconded proposal" {
  before = seconded_by_bo()
  expect broken("ann", day: 10, before: before, db => close(edit db, :withdrawn, "ann", 10))
    == "only a lead's decision or a confirmed repair closes a seconded proposal"
  for outcome in [Outcome.switched_off, :declined] {
    expect broken("lena", day: 10, before: before, db => close(edit db, outcome, "lena", 10)) == ""
  }

  expect broken("ann", day: 10, before: before, db => {
    close(edit db, :repaired, "ann", 10, repairer_id: "mia")
  }) == ""
}

test "closing a proposal gives everyone else their unused days back" {
  rule = "closing a proposal gives everyone else their unused days back"
  expect broken("ann", before: with_repairs(), db => {
    close(edit db, :repaired, "ann", 0, repairer_id: "mia")
  }) == rule

  expect broken("ann", day: 9, db => close(edit db, :withdrawn, "ann", 9)) == rule
  expect broken("ann", day: 10, db => close(edit db, :withdrawn, "ann", 10)) == ""
  expect refund_breaks("mia", 0) == rule
  expect refund_breaks("lena", 0) == ""

  var extended = sample()
  put_block(edit extended, "b", mias_extension(2))
  expect broken("lena", before: extended, db => {
    close(edit db, :declined, "lena", 0)
    refund(edit db, 10)
  }) == rule
}

test "a repair is reported by its maker, and sent back by its judge" {
  expect broken("mia", db => db.repairs.put((1, "mia"), repair)) == ""
  expect broken("ann", db => db.repairs.put((1, "mia"), repair)).contains("its maker")
  expect broken("ann", before: with_repairs(), db => db.repairs.remove((1, "mia"))) == ""
  expect broken("lena", before: with_repairs(), db => db.repairs.remove((1, "mia")))
    .contains("its maker")
}

test "a report takes a block and today's date, and nobody sends back their own" {
  rule = "a repair is reported by its maker, and sent back by its judge"
  expect broken("max", db => db.repairs.put((1, "max"), repair)) == rule
  expect broken("mia", day: 1, db => db.repairs.put((1, "mia"), repair)) == rule
  expect broken("ann", before: with_repairs(), db => db.repairs.remove((1, "ann"))) == rule
}

test "a closed proposal's repairs stay as they were" {
  var closed = with_repairs()
  close(edit closed, :declined, "lena", 0)
  reworded = Repair { ..repair, note: "Really done." }
  expect broken("mia", before: closed, db => db.repairs.put((1, "mia"), reworded))
    .contains("its maker")
  expect broken("ann", before: closed, db => db.repairs.remove((1, "mia"))).contains("its maker")
}

test "only a lead sets the allowance, and never below what's been spent" {
  rule = "only a lead sets the allowance, and never below what's been spent"
  expect broken("lena", db => { db.policy.allowance = 10 }) == ""
  expect broken("lena", db => { db.policy.allowance = 9 }) == rule
  expect broken("lena", day: 100, db => { db.policy.allowance = 9 }) == ""
  expect broken("mia", db => { db.policy.allowance = 30 }) == rule
  expect broken("mia", db => { db.policy.notice_days = 1 }) == rule
}

fn set_own(edit db: State, owner_id: Str, days: Days?) {
  db.own_allowances.put(owner_id, OwnAllowance { days, revision: "a" })
}

// Mia has her own 40 days, and has spent 30 of them.
fn with_mias_own() -> State {
  var db = sample()
  set_own(edit db, "mia", 40)
  put_block(edit db, "b", mias_extension(20))
  db
}

test "only a lead changes someone's own allowance, and never to less than they've spent" {
  rule = "only a lead changes someone's own allowance, and never to less than they've spent"
  expect broken("lena", db => set_own(edit db, "mia", 10)) == ""
  expect broken("lena", db => set_own(edit db, "mia", 9)) == rule
  expect broken("lena", db => set_own(edit db, "max", 1)) == ""
  expect broken("lena", day: 100, db => set_own(edit db, "mia", 9)) == ""

  before = with_mias_own()
  expect broken("lena", before: before, db => set_own(edit db, "mia", none)) == rule
  expect broken("lena", before: before, db => db.own_allowances.remove("mia")) == rule
  expect broken("lena", day: 100, before: before, db => set_own(edit db, "mia", none)) == ""
  for user_id in ["mia", "max", "ann"] {
    expect broken(user_id, db => set_own(edit db, "mia", 40)) == rule
    expect broken(user_id, before: before, db => set_own(edit db, "mia", 50)) == rule
    expect broken(user_id, day: 100, before: before, db => set_own(edit db, "mia", none)) == rule
  }
}

test "blocks never cost more than their owner's own allowance, whatever the standard one is" {
  var before = sample()
  own: Days = each(12, 40)
  set_own(edit before, "mia", own)
  expect broken("mia", before: before, db => put_block(edit db, "b", mias_extension(own - 10)))
    == ""
  expect broken("mia", before: before, db => put_block(edit db, "b", mias_extension(own - 9)))
    == "nobody spends more than their allowance"
  expect broken("max", before: before, db => put_block(edit db, "b", block_by("max", 21))) == ""
  expect broken("max", before: before, db => put_block(edit db, "b", block_by("max", 22)))
    == "nobody spends more than their allowance"
}

test "only what's been spent of the standard allowance holds that up" {
  var before = with_mias_own()
  put_block(edit before, "c", block_by("max", 5))
  set_own(edit before, "max", none)
  expect broken("lena", before: before, db => { db.policy.allowance = 5 }) == ""
  expect broken("lena", before: before, db => { db.policy.allowance = 4 })
    == "only a lead sets the allowance, and never below what's been spent"
}

const comeback = Comeback { by_id: "lena", at: on_day(10), repairer_id: none }

fn with_comeback() -> State {
  var db = switched_off()
  db.comebacks.put(1, comeback)
  db
}

fn comeback_breaks(user_id: Str, saved: Comeback, before: State = switched_off()) -> Text {
  broken(user_id, day: 10, before: before, db => db.comebacks.put(1, saved))
}

test "only a lead switches a test back on, once, and never credits their own repair" {
  rule = "only a lead switches a test back on, once, and never credits their own repair"
  expect comeback_breaks("lena", comeback) == ""
  expect comeback_breaks("lena", Comeback { ..comeback, repairer_id: "mia" }) == ""
  for user_id in ["ann", "mia"] {
    expect comeback_breaks(user_id, Comeback { ..comeback, by_id: user_id }) == rule
  }

  var with_own = switched_off()
  with_own.repairs.put((1, "lena"), repair)
  for unfair in [
    Comeback { ..comeback, repairer_id: "lena" },
    Comeback { ..comeback, repairer_id: "max" },
    Comeback { ..comeback, by_id: "mia" },
    Comeback { ..comeback, at: on_day(9) },
  ] {
    expect comeback_breaks("lena", unfair, before: with_own) == rule
  }

  expect comeback_breaks("lena", comeback, before: sample()) == rule
  expect comeback_breaks(
    "lena",
    Comeback { ..comeback, repairer_id: "mia" },
    before: with_comeback(),
  ) == rule
  expect broken("lena", before: with_comeback(), db => db.comebacks.remove(1)) == rule
}

test "anyone reports a repair of a test that's off, in their own name, until it's back on" {
  rule = "a repair is reported by its maker, and sent back by its judge"
  late = Repair { ..repair, at: on_day(11) }
  expect broken("bo", day: 11, before: switched_off(), db => db.repairs.put((1, "bo"), late)) == ""
  expect broken("lena", day: 11, before: switched_off(), db => db.repairs.put((1, "bo"), late))
    == rule
  expect broken("mia", day: 11, before: with_comeback(), db => db.repairs.put((1, "mia"), late))
    == rule
}

test "once a test is off, only a lead sends a repair back, and never their own" {
  rule = "a repair is reported by its maker, and sent back by its judge"
  var off = switched_off()
  off.repairs.put((1, "lena"), repair)
  expect broken("lena", before: off, db => db.repairs.remove((1, "mia"))) == ""
  expect broken("lena", before: off, db => db.repairs.remove((1, "lena"))) == rule
  expect broken(each("ann", "max"), before: off, db => db.repairs.remove((1, "mia"))) == rule
  expect broken("lena", before: with_comeback(), db => db.repairs.remove((1, "mia"))) == rule
}

// Takes random steps on the server and on a plain model, which is written from SPEC.md and NOTES.md
// and calls none of the server's code. They have to accept the same steps and show the same things.
import calls { Edit, Seen }
import random { Rng }
import time
import server/scenarios { TestClient, kill, move_clock, start }
import ../share/inputs { Evidence }
import ../share/outcomes { Outcome }
import ../share/roles { Role }
import ../share/timing { Days, Stage }
import ./allowances
import ./archive
import ./blocks
import ./board
import ./helpers {
  days_left, declining, invited, list_for, pick, rewording, shown_to, signed_in, switching_off,
  switching_on, withdrawing,
}
import ./main { play }
import ./off
import ./own_allowances { Grant }
import ./people
import ./policy { Settings }
import ./proposals
import ./repairs { Report }
import ./seconding

// The admin leads, Ann contributes, and Max is a maintainer for some of the time.
table Person | shown_as: Str {
  admin      | "Project lead"
  mia        | "mia"
  max        | "max"
  ann        | "ann"
}

type Step =
  | propose(test_name: Text)
  | reword(number: Int)
  | second(number: Int)
  | pledge(number: Int, days: Days)
  | report(number: Int)
  | confirm(number: Int, repairer: Person)
  | send_back(number: Int, repairer: Person)
  | switch_off(number: Int)
  | switch_on(number: Int)
  | withdraw(number: Int)
  | decline(number: Int)
  | set_policy(Settings)
  | set_own(owner: Person, days: Days?)
  | change_role_of_max
  | pause(Duration)
  | crash

// ## The model

data PlainBlock {
  number: Int,
  owner: Person,
  quarter: Int,
  days: Int,
  ends: Moment,
  returned: Int = 0,
}

data PlainProposal {
  test_name: Text,
  proposer: Person,
  notice_ends: Moment,
  seconder: Person? = none,
  reporters: List<Person> = [],
  outcome: Outcome? = none,
  closed_at: Moment? = none,
  has_come_back: Bool = false,
  repairer: Person? = none,
}

type Model {
  now: Moment,
  policy: Settings = Settings { notice_days: 7, allowance: 21 },
  own: Map<Person, Days> = Map(),
  is_max_demoted: Bool = false,
  proposals: Map<Int, PlainProposal> = Map(),
  blocks: List<PlainBlock> = [],
  taken: List<(Person, Step, Moment)> = [],
}

fn Model.quarter(self) -> Int {
  date = time.date(@now)
  (date.year * 12 + date.month - 1) / 3
}

fn Model.maintainers(self) -> List<Person> {
  if @is_max_demoted { [:admin, :mia] } else { [:admin, :mia, :max] }
}

fn Model.spent(self, owner: Person) -> Int {
  theirs = @blocks.filter(it => it.owner == owner and it.quarter == @quarter())
  theirs.sum(it => it.days - it.returned)
}

fn Model.allowance(self, owner: Person) -> Int { @own.get(owner) else @policy.allowance }

fn Model.days_left(self, owner: Person) -> Int { @allowance(owner) - @spent(owner) }

fn Model.blocks_by(self, owner: Person, number: Int) -> List<PlainBlock> {
  @blocks.filter(it => it.number == number and it.owner == owner)
}

fn Model.stage(self, number: Int) -> Stage {
  if @blocks.any(it => it.number == number and @now < it.ends) { return :blocked }
  if @now < @proposal(number).notice_ends { :notice } else { :clear }
}

fn Model.proposal(self, number: Int) -> PlainProposal {
  @proposals.get(number) else panic("a step only names a proposal that exists")
}

fn Model.is_open(self, number: Int) -> Bool { @proposal(number).outcome is none }

fn Model.is_off(self, number: Int) -> Bool {
  @proposal(number).outcome == :switched_off and not @proposal(number).has_come_back
}

fn Model.judge(self, number: Int) -> Person? {
  if @is_off(number) { return :admin }
  if @is_open(number) { @proposal(number).proposer } else { none }
}

fn Model.may_repeat(self, actor: Person, step: Step) -> Bool {
  @taken.count(((who, what, at)) => who == actor and what == step and @now - at < 24h) < 20
}

fn Model.accepts(self, actor: Person, step: Step) -> Bool {
  match step {
    :propose(test_name) => @proposals.all((number, it) => {
      has_just_withdrawn = it.outcome == :withdrawn
        and it.proposer == actor
        and it.closed_at is some(at)
        and @now < at + 168h
      it.test_name != test_name
        or (it.outcome is not none and not @is_off(number) and not has_just_withdrawn)
    })
    :reword(number) =>
      @is_open(number) and actor == @proposal(number).proposer and @may_repeat(actor, step)
    :second(number) => @is_open(number)
      and actor != @proposal(number).proposer
      and @proposal(number).seconder is none
    :pledge(number, days) =>
      @is_open(number) and @maintainers().has(actor) and days <= @days_left(actor)
    :report(number) => @may_repeat(actor, step)
      and (@is_off(number) or (@is_open(number) and not @blocks_by(actor, number).is_empty()))
    :confirm(number, repairer) | :send_back(number, repairer) =>
      @judge(number) == actor and actor != repairer and @proposal(number).reporters.has(repairer)
    :switch_off(number) => @is_open(number) and actor == :admin and @stage(number) is :clear
    :switch_on(number) => @is_off(number) and actor == :admin
    :withdraw(number) => @is_open(number)
      and actor == @proposal(number).proposer
      and @proposal(number).seconder is none
    :decline(number) => @is_open(number) and actor == :admin
    :set_policy(wanted) =>
      actor == :admin and Person.all.all(it => @own.has(it) or @spent(it) <= wanted.allowance)
    :set_own(owner, days) => actor == :admin
      and @maintainers().has(owner)
      and @spent(owner) <= (days else @policy.allowance)
    :change_role_of_max => actor == :admin
    :pause(_) | :crash => true
  }
}

fn Model.apply(edit self, actor: Person, step: Step) {
  @taken.push((actor, step, @now))
  match step {
    :propose(test_name) => {
      notice_ends = @now + 24h * @policy.notice_days
      @proposals[@proposals.size + 1] = PlainProposal { test_name, proposer: actor, notice_ends }
    }
    :pledge(number, days) => {
      starts = max(@now, @blocks_by(actor, number).last()?.ends else @now)
      ends = starts + 24h * days
      @blocks.push(PlainBlock { number, owner: actor, quarter: @quarter(), days, ends })
    }
    :second(number) => if edit @proposals.get(number) is some(it) { it.seconder = actor }
    :report(number) => if edit @proposals.get(number) is some(it) { it.reporters.push(actor) }
    :send_back(number, repairer) => if edit @proposals.get(number) is some(it) {
      it.reporters.retain(reporter => reporter != repairer)
    }
    :confirm(number, repairer) => {
      has_come_back = @is_off(number)
      @proposals[number] = PlainProposal { ..@proposal(number), has_come_back, repairer }
      if not has_come_back { @close(actor, number, :repaired) }
    }
    :switch_on(number) => if edit @proposals.get(number) is some(it) { it.has_come_back = true }
    :switch_off(number) => @close(actor, number, :switched_off)
    :withdraw(number) => @close(actor, number, :withdrawn)
    :decline(number) => @close(actor, number, :declined)
    :set_policy(wanted) => @policy = wanted
    :set_own(owner, some(days)) => @own[owner] = days
    :set_own(owner, none) => @own.retain((it, _) => it != owner)
    :change_role_of_max => @is_max_demoted = not @is_max_demoted
    :pause(length) => @now += length
    :reword(_) | :crash => {}
  }
}

fn Model.close(edit self, closer: Person, number: Int, outcome: Outcome) {
  now = @now
  @proposals[number] = PlainProposal { ..@proposal(number), outcome, closed_at: now }
  for edit block in @blocks {
    if block.number != number or block.owner == closer { continue }
    for day in 1..=block.days {
      if block.ends - 24h * day >= now { block.returned += 1 }
    }
  }
}

// ## Choosing steps

// Most steps are by someone who may take them, on a proposal that's open, or few would be accepted.
fn choose_step(edit rng: Rng, model: Model) -> (Person, Step) {
  anyone = pick(edit rng, Person.all)
  if rng.chance(0.3)
      and step_towards_comeback(edit rng, model, anyone) is some((usual_actor, step)) {
    return (if rng.chance(0.8) { usual_actor } else { anyone }, step)
  }

  open = model.proposals.keys().filter(it => model.is_open(it))
  if open.is_empty() or rng.chance(0.1) {
    return (anyone, :propose(pick(edit rng, ["red", "green", "blue"])))
  }

  number = pick(edit rng, if rng.chance(0.9) { open } else { model.proposals.keys() })
  proposal = model.proposal(number)
  blocker = rng.choice(model.blocks.filter(it => it.number == number))?.owner else anyone
  repairer = rng.choice(proposal.reporters) else blocker
  days: Days = pick(edit rng, [1, 2, 5, 8, 13])
  (usual_actor, step): (Person, Step) = match rng.below(32) {
    0..=6 => (anyone, :pledge(number, days))
    7..=9 => (blocker, :report(number))
    10..=11 => (proposal.proposer, :confirm(number, repairer))
    12 => (proposal.proposer, :send_back(number, repairer))
    13..=14 => (:admin, :switch_off(number))
    15 | 21 => (proposal.proposer, :withdraw(number))
    16 => (:admin, :decline(number))
    17 => (:admin, :set_policy(Settings { notice_days: days, allowance: rng.between(5, 30) }))
    18 => (:admin, :change_role_of_max)
    19 => (anyone, :crash)
    20 => (proposal.proposer, :reword(number))
    22..=23 => (anyone, :second(number))
    24..=26 => (:admin, :set_own(blocker, pick(edit rng, [1, 5, 13, 21, 40, 90])))
    27 => (:admin, :set_own(blocker, none))
    else => (anyone, :pause(pick(edit rng, [12h, 24h, 48h, 168h, 480h])))
  }

  (if rng.chance(0.8) { usual_actor } else { anyone }, step)
}

// Takes a proposal on its way to a switch-off and back, which few would reach by chance.
fn step_towards_comeback(edit rng: Rng, model: Model, anyone: Person) -> (Person, Step)? {
  numbers = model.proposals.keys()
  if not numbers.any(it => model.is_off(it)) {
    number = try numbers.first_where(it => model.is_open(it))
    return (:admin, if model.stage(number) is :clear { :switch_off(number) } else { :pause(168h) })
  }

  number =
    pick(edit rng, if rng.chance(0.8) { numbers.filter(it => model.is_off(it)) } else { numbers })
  repairer = rng.choice(model.proposal(number).reporters) else anyone
  match rng.below(9) {
    0..=3 => (anyone, :report(number))
    4..=5 => (:admin, :confirm(number, repairer))
    6..=7 => (:admin, :send_back(number, repairer))
    else => (:admin, :switch_on(number))
  }
}

// ## The server

// Both lists are in the order of Person.
data Accounts { clients: List<TestClient>, ids: List<Text> }

// Returns whether the server accepted the step. It mustn't refuse one by breaking a rule.
fn send_step(edit accounts: Accounts, model: Model, actor: Person, step: Step) -> Bool {
  client = copy accounts.clients[Int(actor)]
  reply = match step {
    :propose(test_name) =>
      client.post_call(Server.proposals.propose(test_name, Evidence { summary: "Times out." }))
    :reword(number) =>
      client.post_call(rewording(client, "Try {model.taken.size}.", number: number))
    :second(number) => client.post_call(Server.seconding.second(number))
    :pledge(number, days) => {
      seen = Seen.of(shown_to(client, number).held_until)
      client.post_call(Server.blocks.pledge(number, seen, days, "Soon."))
    }
    :report(number) => client.post_call(Server.repairs.report(number, "Done.", none))
    :confirm(number, repairer) =>
      client.post_call(Server.repairs.confirm(report_of(accounts, repairer, number)))
    :send_back(number, repairer) =>
      client.post_call(Server.repairs.send_back(report_of(accounts, repairer, number), "No."))
    :switch_off(number) => client.post_call(switching_off(client, number: number))
    :switch_on(number) => client.post_call(switching_on(client, number: number))
    :withdraw(number) => client.post_call(withdrawing(client, number: number))
    :decline(number) => client.post_call(declining(client, number: number))
    :set_policy(wanted) => client.post_call(Server.policy.update(Edit.of(model.policy, wanted)))
    :set_own(owner, some(days)) =>
      client.post_call(Server.own_allowances.give(grant_of(accounts, owner), days))
    :set_own(owner, none) =>
      client.post_call(Server.own_allowances.remove(grant_of(accounts, owner)))
    :change_role_of_max => client.post_call(
      Server.people.set_role(
        accounts.ids[Int(Person.max)],
        if model.is_max_demoted { :maintainer } else { :contributor },
      )
    )
    :pause(length) => {
      move_clock(length)
      accounts.clients = Person.all.map(it => signed_in(it.name))  // Sessions don't last.
      return true
    }
    :crash => {
      kill()
      start([])
      return true
    }
  }

  expect reply.status() is 200 | 400 | 403
  reply.status() == 200
}

// Makes one up if there's none, as someone who was cheating would.
fn report_of(accounts: Accounts, repairer: Person, number: Int) -> Seen<Report> {
  owner_id = accounts.ids[Int(repairer)]
  shown = shown_to(accounts.clients[0], number)
  made_up = Report {
    number,
    owner_id,
    at: Moment.epoch(),
    note: "Done.",
    link: none,
    is_off: shown.is_off,
  }

  Seen.of(shown.repairs.first_where(it => it.owner_id == owner_id)?.report else made_up)
}

// This too makes one up, for someone who isn't listed.
fn grant_of(accounts: Accounts, owner: Person) -> Seen<Grant> {
  owner_id = accounts.ids[Int(owner)]
  listed = accounts.clients[0].send(Server.allowances.this_quarter()).maintainers
  Seen.of(listed.first_where(it => it.id == owner_id)?.grant
    else Grant { owner_id, days: none, revision: none })
}

fn expect_same(reader: TestClient, model: Model) {
  balances = reader.send(Server.allowances.this_quarter())
  expect balances.standard == model.policy.allowance
  expect balances.maintainers.map(it => (it.name, it.left, it.allowance, it.grant.days is not none))
    == model.maintainers()
      .map(it => (Text(it.shown_as), model.days_left(it), model.allowance(it), model.own.has(it)))

  ledger = reader.send(Server.allowances.ledger())
  expect ledger.map(it => (it.number, it.maintainer, it.pledged, it.returned))
    == model.blocks
      .sorted_by(it => it.number)
      .map(it => (it.number, Text(it.owner.shown_as), it.days, it.returned))

  closed = reader.send(Server.archive.list()).sorted_by(it => it.number)
  expect closed.map(it => (it.number, some(it.outcome)))
    == model.proposals.keys()
      .filter(it => not model.is_open(it))
      .map(it => (it, model.proposal(it).outcome))

  for past in closed {
    plain = model.proposal(past.number)
    expect (past.comeback_at is not none) == plain.has_come_back
    expect past.repairer == (plain.repairer?.shown_as else "")
  }

  off = model.proposals.keys().filter(it => model.is_off(it))
  expect list_for(reader) == off.map(it => Text("{model.proposal(it).test_name}\n")).join("")
  off_tests = reader.send(Server.off.list())
  expect off_tests.map(it => it.number)
    == off.sorted_by(it => model.proposal(it).closed_at else model.now)
  for shown in off_tests {
    waiting = Person.all.filter(it => model.proposal(shown.number).reporters.has(it))
    expect shown.waiting.map(it => it.owner).sorted()
      == waiting.map(it => Text(it.shown_as)).sorted()
  }

  cards = reader.send(Server.board.open()).cards
  expect cards.size + closed.size == model.proposals.size
  for card in cards {
    expect model.is_open(card.number) and card.stage == model.stage(card.number)
    shown = shown_to(reader, card.number)
    expect shown.seconder == model.proposal(card.number).seconder.map(it => Text(it.shown_as))
    expect card.holds.size
      == Person.all.count(it => not model.blocks_by(it, card.number).is_empty())
    for hold in card.holds {
      owner = Person.all.first_where(it => it.shown_as == hold.owner) else panic("a stranger")
      ends = model.blocks_by(owner, card.number).last()?.ends else panic("they haven't blocked it")
      expect hold.until.round_down(1h) == ends.round_down(1h)
        and hold.is_running == (model.now < ends)
      has_reported = model.proposal(card.number).reporters.has(owner)
      expect hold.has_reported == has_reported
      expect shown.repairs.any(it => it.owner == hold.owner and it.fate is :waiting) == has_reported
    }
  }
}

test "the server agrees with a plain model" (seed: u32) with scenarios {
  set_time_limit(2m)
  play(() => {
    for (name, role) in [("mia", Role.maintainer), ("max", :maintainer), ("ann", :contributor)] {
      _ = invited(name, role)
    }

    admin = signed_in("admin")
    var accounts = Accounts {
      clients: Person.all.map(it => signed_in(it.name)),
      ids: admin.send(Server.people.list()).map(it => it.id),
    }

    var model = Model { now: Clock.now() }, rng = random.new(seed)
    for _ in 0..120 {
      (actor, step) = choose_step(edit rng, model)
      is_flood = step is :reword(_) | :report(_) and rng.chance(0.2)
      for _ in 0..(if is_flood { 21 } else { 1 }) {
        // Pauses are whole hours, so the model's clock only has to put the steps in order.
        model.now += 1ms
        is_accepted = model.accepts(actor, step)
        expect (actor, step, send_step(edit accounts, model, actor, step))
          == (actor, step, is_accepted)
        if is_accepted { model.apply(actor, step) }
      }

      model.now += 1ms
      expect_same(accounts.clients[Int(actor)], model)
    }
  })
}

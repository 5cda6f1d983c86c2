// Closing a proposal, which gives back the days that its blocks haven't used.
import calls { Seen }
import server/backend { Tx }
import ../share/inputs { Link, Note }
import ../share/roles { Role }
import ./access
import ./account
import ./history
import ./rows { Block, Ending, Proposal }
import ./state { Payer, State }

// What a decision to close a proposal depends on. If it has changed since the person saw it, they
// have to look again. It leaves out the seconder, since a second mustn't hold up a lead.
pub data Situation { number: Int, clear_at: Moment, waiting_repairs: Int }

pub fn situation(db: State, number: Int, proposal: Proposal) -> Situation {
  Situation {
    number,
    clear_at: db.schedule(number, proposal).clear_at(),
    waiting_repairs: db.repairs.count_under(number),
  }
}

spec fn is_as_seen(db: State, seen: Situation) -> Bool {
  db.proposals.row(seen.number) is some(proposal)
    and proposal.ending is none
    and seen == situation(db, seen.number, proposal)
}

// Changes are saved one at a time, so this sees every block that was saved before it.
export mutation switch_off(edit db: State, edit tx: Tx, seen: Seen<Situation>, link: Link?) {
  // The veto has a deadline: once that has passed, nothing stops a lead whose page is up to date.
  claim succeeds
    == (tx.role >= Role.lead.rank
      and is_as_seen(old db, seen.value)
      and (old db).is_clear(seen.value.number, tx.now))
  claim if succeeds { db.outcome_of(seen.value.number) == :switched_off }

  number = seen.value.number
  proposal = access.proposal_to(:switch_off, db, tx, number)
  check_clear(db, number, proposal, tx.now)
  seen.check_unchanged(situation(db, number, proposal))
  history.record(edit db, edit tx, number, :switched_off, link: link)
  close(edit db, edit tx, number, Ending { outcome: :switched_off, by_id: tx.user_id, at: tx.now })
}

fn check_clear(db: State, number: Int, proposal: Proposal, now: Moment) {
  // Nothing but the notice and the blocks ever holds a switch-off up.
  claim succeeds
    == (proposal.notice.ends() <= now
      and every block in db.blocks_on(number) { block.period.ends() <= now })

  if db.blocks_on(number).first_where(block => now < block.period.ends()) is some(running) {
    owner = account.name_of(db, running.owner_id)
    fail calls.invalid("{owner} has blocked this proposal, so the test has to stay on.")
  }

  if now < proposal.notice.ends() {
    fail calls.invalid("The notice period hasn't ended, so the test has to stay on.")
  }
}

export mutation withdraw(edit db: State, edit tx: Tx, seen: Seen<Situation>, reason: Note) {
  spec saved = (old db).proposals.row(seen.value.number)
  claim succeeds
    == (saved?.proposer_id == tx.user_id
      and saved?.seconder_id is none
      and is_as_seen(old db, seen.value))
  claim if succeeds { db.outcome_of(seen.value.number) == :withdrawn }

  number = seen.value.number
  proposal = access.proposal_to(:withdraw, db, tx, number)
  seen.check_unchanged(situation(db, number, proposal))
  history.record(edit db, edit tx, number, :withdrew, note: reason)
  close(edit db, edit tx, number, Ending { outcome: :withdrawn, by_id: tx.user_id, at: tx.now })
}

export mutation decline(edit db: State, edit tx: Tx, seen: Seen<Situation>, reason: Note) {
  claim succeeds == (tx.role >= Role.lead.rank and is_as_seen(old db, seen.value))
  claim if succeeds { db.outcome_of(seen.value.number) == :declined }

  number = seen.value.number
  proposal = access.proposal_to(:decline, db, tx, number)
  seen.check_unchanged(situation(db, number, proposal))
  history.record(edit db, edit tx, number, :declined, note: reason)
  close(edit db, edit tx, number, Ending { outcome: :declined, by_id: tx.user_id, at: tx.now })
}

pub fn close(edit db: State, edit tx: Tx, number: Int, ending: Ending) {
  proved require db.is_open(number)

  proposal = db.proposals.get(number) else panic("the caller has found it")
  db.proposals.put(number, Proposal { ..proposal, ending })
  returned = return_unused_days(edit db, number, tx.user_id, tx.now)
  if returned > 0 {
    history.record(edit db, edit tx, number, :returned(returned))
  }
}

// Returns how many days went back in all.
fn return_unused_days(edit db: State, number: Int, closer_id: Str, now: Moment) -> Int {
  // The rules say this too, and their proofs are slow to find it unless it's spelled out.
  claim every key: (Int, Text) {
    match ((old db).blocks.row(key), db.blocks.row(key)) {
      (some(was), some(it)) => it.returned == was.returned
        or (key.0 == number
          and was.owner_id != closer_id
          and it.returned == was.period.unused_days(now))
      (was, it) => was is none and it is none
    }
  }

  claim db.blocks.all()
    .under(number)
    .values()
    .all(it => it.owner_id == closer_id or it.returned >= it.period.unused_days(now))

  var total = 0
  keys = db.blocks.all().under(number).keys()
  for done, key in keys {
    // Each block is as it was, or has had its unused days back.
    invariant every other: (Int, Text) {
      db.blocks.row(other) == (old db).blocks.row(other)
        or (other.0 == number
          and (old db).blocks.row(other) is some(was)
          and was.owner_id != closer_id
          and db.blocks.row(other) == Block { ..was, returned: was.period.unused_days(now) })
    }

    // None has been missed.
    invariant every i in 0..done {
      db.blocks.row(keys[i]) is some(it)
        and (it.owner_id == closer_id or it.returned >= it.period.unused_days(now))
    }

    // Each total has only gone down, and by as much as the cost of its blocks has.
    invariant every payer: Payer { db.total_for(payer) <= (old db).total_for(payer) }
    invariant every payer: Payer {
      db.cost_of_blocks(payer) - db.total_for(payer)
        == (old db).cost_of_blocks(payer) - (old db).total_for(payer)
    }

    block = db.blocks.get(key) else panic("no block is removed")
    unused = block.period.unused_days(now)

    // To get one's own days back by closing a proposal would be to confirm one's own repair.
    if block.owner_id == closer_id or unused <= block.returned { continue }

    db.blocks.put(key, Block { ..block, returned: unused })
    spent = db.days_spent(block.quarter, block.owner_id)
    db.spent.put((block.quarter, block.owner_id), spent + block.returned - unused)
    total += unused
  }

  total
}

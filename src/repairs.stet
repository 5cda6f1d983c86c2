// A maintainer reports the repair that they promised, and the proposer confirms it or sends it
// back. A report doesn't stop the clock, or it would be a block that cost nothing. Once the test is
// off, anyone may report a repair, and a lead judges it.
import calls { Seen }
import fields
import server/backend { Tx }
import ../share/inputs { Link, Note }
import ../share/roles { Role }
import ./access { Actor }
import ./account
import ./closing
import ./comebacks
import ./history
import ./rows { Ending, Repair }
import ./state { State }

// A repair as its judge saw it. `is_off` decides what confirming it does.
pub data Report { number: Int, owner_id: Text, at: Moment, note: Text, link: Text?, is_off: Bool }

pub Report is fields.Fields

fn report_by(db: State, number: Int, owner_id: Str, is_off: Bool) -> Report? {
  repair = try db.repairs.get((number, owner_id))
  Report { number, owner_id, at: repair.at, note: repair.note, link: repair.link, is_off }
}

// What has become of a repair that wasn't sent back.
pub type Fate = waiting | confirmed(judge: Text) | never_confirmed

// A reported repair as every screen shows it, both before and after a switch-off.
pub data ListedRepair { key owner_id: Text, owner: Text, is_mine: Bool, report: Report, fate: Fate }

pub ListedRepair is fields.Fields

// A proposal's repairs, with the oldest first.
pub fn listed(db: State, reader: Actor, number: Int) -> List<ListedRepair> {
  repairers = db.repairers_of(number)
  if repairers.is_empty() { return [] }

  is_off = db.is_off(number)
  last_word = if is_off { none } else { last_word_on(db, number) }
  found = repairers.map(owner_id => ListedRepair {
    owner_id,
    owner: account.name_of(db, owner_id),
    is_mine: owner_id == reader.id,
    report: report_by(db, number, owner_id, is_off) else panic("they have reported one"),
    fate: match last_word {
      none => :waiting
      some(it) if it.repairer_id == owner_id => :confirmed(account.name_of(db, it.by_id))
      some(_) => :never_confirmed
    },
  })

  found.sorted_by(it => it.report.at)
}

// Who ended the wait for a proposal's repairs, and whose repair they confirmed, if anyone's.
data LastWord { by_id: Text, repairer_id: Text? }

// For a proposal whose test isn't off. It's none while the proposal is open.
fn last_word_on(db: State, number: Int) -> LastWord? {
  if db.comebacks.get(number) is some(comeback) {
    return LastWord { by_id: comeback.by_id, repairer_id: comeback.repairer_id }
  }

  ending = try db.proposals.get(number)?.ending
  LastWord { by_id: ending.by_id, repairer_id: ending.repairer_id }
}

// So no test is switched, and nobody's days change.
spec fn changes_only_repairs(before: State, after: State) -> Bool {
  identical(after, State { ..before, repairs: after.repairs, history: after.history })
}

// This replaces any earlier report of the caller's.
export mutation report(edit db: State, edit tx: Tx, number: Int, note: Note, link: Link?) {
  // A promise can be kept whatever has become of its maker's role, and even if it's overdue.
  spec has_promised = any it in (old db).blocks_on(number) { it.owner_id == (old tx).user_id }
  spec may_report = ((old db).is_open(number) and has_promised) or (old db).is_off(number)
  spec reports_today = (old db).times_today(number, (old tx).user_id, :reported, (old tx).now)
  claim succeeds == (may_report and reports_today < 20)
  claim if succeeds {
    db.repairs.row((number, tx.user_id)) == Repair { at: tx.now, note, link }
  }

  claim if succeeds { changes_only_repairs(old db, db) }

  access.check_may_report(db, tx, number)
  history.check_not_flooding(db, tx, number, :reported)
  is_replacement = db.repairs.has((number, tx.user_id))
  db.repairs.put((number, tx.user_id), Repair { at: tx.now, note, link })
  history.record(
    edit db,
    edit tx,
    number,
    :reported,
    note: note,
    link: link,
    is_replacement: is_replacement,
  )
}

// Whether this is someone else's report, and is unchanged, and the caller judges it. That's the
// proposer while its proposal is open, and a lead while its test is off.
spec fn is_waiting_for(db: State, judge_id: Str, rank: Int, seen: Report) -> Bool {
  is_judge = if seen.is_off {
    db.is_off(seen.number) and rank >= Role.lead.rank
  } else {
    db.is_open(seen.number) and db.proposals.row(seen.number)?.proposer_id == judge_id
  }

  is_judge
    and seen.owner_id != judge_id
    and db.repairs.row((seen.number, seen.owner_id)) is some(repair)
    and repair.at == seen.at
    and repair.note == seen.note
    and repair.link == seen.link
}

export mutation confirm(edit db: State, edit tx: Tx, seen: Seen<Report>) {
  claim succeeds == is_waiting_for(old db, tx.user_id, tx.role, seen.value)
  claim if succeeds and not seen.value.is_off {
    db.proposals.row(seen.value.number)?.ending is some(saved)
      and saved.outcome is :repaired
      and saved.repairer_id == seen.value.owner_id
  }

  claim if succeeds and seen.value.is_off {
    comebacks.has_come_back(old db, db, seen.value.number, seen.value.owner_id)
  }

  Report { number, owner_id, .. } = seen.value
  check_can_judge(db, tx, seen)
  if db.is_off(number) { return comebacks.add(edit db, edit tx, number, owner_id) }

  history.record(edit db, edit tx, number, :confirmed(owner_id))
  ending = Ending { outcome: :repaired, by_id: tx.user_id, at: tx.now, repairer_id: owner_id }
  closing.close(edit db, edit tx, number, ending)
}

export mutation send_back(edit db: State, edit tx: Tx, seen: Seen<Report>, reason: Note) {
  claim succeeds == is_waiting_for(old db, tx.user_id, tx.role, seen.value)
  claim if succeeds {
    db.repairs.row((seen.value.number, seen.value.owner_id)) is none
      and changes_only_repairs(old db, db)
  }

  Report { number, owner_id, .. } = seen.value
  check_can_judge(db, tx, seen)
  db.repairs.remove((number, owner_id))
  history.record(edit db, edit tx, number, :sent_back(owner_id), note: reason)
}

fn check_can_judge(db: State, tx: Tx, seen: Seen<Report>) {
  Report { number, owner_id, .. } = seen.value
  access.check_may_judge(db, tx, number, owner_id)
  current = report_by(db, number, owner_id, db.is_off(number))
    else fail calls.invalid("That repair isn't waiting for an answer.")
  seen.check_unchanged(current)
}

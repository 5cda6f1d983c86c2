// A maintainer reports the repair that they promised, and the proposer confirms it or sends it
// back. A report doesn't stop the clock, or it would be a block that cost nothing.
import calls { Seen }
import server/backend { Tx }
import ../share/inputs { Link, Note }
import ./access
import ./closing
import ./history
import ./rows { Ending, Repair }
import ./state { State }

// A repair as the proposer saw it when they judged it.
pub data Report { number: Int, owner_id: Text, at: Moment, note: Text, link: Text? }

pub fn report_by(db: State, number: Int, owner_id: Str) -> Report? {
  repair = try db.repairs.get((number, owner_id))
  Report { number, owner_id, at: repair.at, note: repair.note, link: repair.link }
}

// This replaces any earlier report of the caller's.
export mutation report(edit db: State, edit tx: Tx, number: Int, note: Note, link: Link?) {
  access.check_may_report(db, tx, number)
  db.repairs.put((number, tx.user_id), Repair { at: tx.now, note, link })
  history.record(edit db, edit tx, number, :reported, note: note, link: link)
}

export mutation confirm(edit db: State, edit tx: Tx, seen: Seen<Report>) {
  Report { number, owner_id, .. } = seen.value
  check_can_judge(db, tx, seen)
  history.record(edit db, edit tx, number, :confirmed(owner_id))
  ending = Ending { outcome: :repaired, by_id: tx.user_id, at: tx.now, repairer_id: owner_id }
  closing.close(edit db, edit tx, number, ending)
}

export mutation send_back(edit db: State, edit tx: Tx, seen: Seen<Report>, reason: Note) {
  Report { number, owner_id, .. } = seen.value
  check_can_judge(db, tx, seen)
  db.repairs.remove((number, owner_id))
  history.record(edit db, edit tx, number, :sent_back(owner_id), note: reason)
}

fn check_can_judge(db: State, tx: Tx, seen: Seen<Report>) {
  Report { number, owner_id, .. } = seen.value
  access.check_may_judge(db, tx, number, owner_id)
  current = report_by(db, number, owner_id)
    else fail calls.invalid("That repair isn't waiting for an answer.")
  seen.check_unchanged(current)
}

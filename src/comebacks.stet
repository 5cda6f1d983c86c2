// A comeback is a test coming back on, when a lead confirms a repair of it or calls `switch_on`.
// Its proposal stays as it was closed, and nobody's days change.
import calls { Seen }
import server/backend { Tx }
import ../share/inputs { Note }
import ../share/roles { Role }
import ./access
import ./account
import ./closing { Situation }
import ./history
import ./rows { Comeback }
import ./state { State }

// This credits nobody, so the lead has to have seen that any repairs are waiting.
export mutation switch_on(edit db: State, edit tx: Tx, seen: Seen<Situation>, reason: Note) {
  claim succeeds
    == (tx.role >= Role.lead.rank
      and (old db).is_off(seen.value.number)
      and (old db).proposals.row(seen.value.number) is some(saved)
      and seen.value == closing.situation(old db, seen.value.number, saved))
  claim if succeeds { has_come_back(old db, db, seen.value.number, none) }

  number = seen.value.number
  proposal = access.proposal_to(:switch_on, db, tx, number)
  seen.check_unchanged(closing.situation(db, number, proposal))
  add(edit db, edit tx, number, none, reason: reason)
}

// Whether this test has come back on, and nothing else has changed but the history.
pub spec fn has_come_back(before: State, after: State, number: Int, repairer_id: Text?) -> Bool {
  after.comebacks.row(number) is some(comeback)
    and comeback.repairer_id == repairer_id
    and after.comebacks.differs_only_at(before.comebacks, number)
    and identical(after, State { ..before, comebacks: after.comebacks, history: after.history })
}

pub fn add(edit db: State, edit tx: Tx, number: Int, repairer_id: Text?, reason: Note? = none) {
  history.record(edit db, edit tx, number, :switched_on(repairer_id), note: reason)
  db.comebacks.insert(number, Comeback { by_id: tx.user_id, at: tx.now, repairer_id })
}

pub data ShownComeback { by: Text, at: Moment, repairer: Text? }

pub fn shown(db: State, number: Int) -> ShownComeback? {
  Comeback { by_id, at, repairer_id } = try db.comebacks.get(number)
  repairer = repairer_id.map(id => Text(account.name_of(db, id)))
  ShownComeback { by: account.name_of(db, by_id), at, repairer }
}

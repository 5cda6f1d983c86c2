// A lead gives someone an allowance of their own, changes it or removes it. Nobody is mailed.
import calls { Seen }
import server/backend { Staff, Tx }
import ../share/roles { Role }
import ../share/timing { Days, Quarter }
import ./access
import ./account
import ./rows { OwnAllowance }
import ./state { Payer, State }

// Someone's own allowance as a lead saw it. `days` is none if they're on the standard one. It
// leaves out what they've spent, since a pledge mustn't hold up a change that it fits in.
pub data Grant { owner_id: Text, days: Days?, revision: Text? }

pub fn grant_to(db: State, owner_id: Str) -> Grant {
  saved = db.own_allowances.get(owner_id)
  Grant { owner_id, days: saved?.days, revision: saved?.revision }
}

// Whether its owner is listed, the lead's page is up to date, and what's been spent fits in
// `wanted`.
spec fn can_set(db: State, tx: Tx, seen: Grant, wanted: Int) -> Bool {
  saved = db.own_allowances.row(seen.owner_id)
  tx.members.get(seen.owner_id) is some(member)
    and member.role >= Role.maintainer.rank
    and not member.disabled
    and not member.invited
    and (seen.days, seen.revision) == (saved?.days, saved?.revision)
    and db.total_for((Quarter.at(tx.now), seen.owner_id)) <= wanted
}

// Whether this is now their own allowance, and nothing else has changed.
spec fn has_set(before: State, after: State, owner_id: Text, days: Days?) -> Bool {
  after.own_allowances.row(owner_id)?.days == days
    and after.own_allowances.differs_only_at(before.own_allowances, owner_id)
    and identical(after, State { ..before, own_allowances: after.own_allowances })
}

// This also changes one that they have.
export mutation give(_lead: Staff, edit db: State, edit tx: Tx, seen: Seen<Grant>, days: Days) {
  claim succeeds == can_set(old db, old tx, seen.value, days)
  claim if succeeds { has_set(old db, db, seen.value.owner_id, days) }

  set(edit db, edit tx, seen, days)
}

export mutation remove(_lead: Staff, edit db: State, edit tx: Tx, seen: Seen<Grant>) {
  claim succeeds == can_set(old db, old tx, seen.value, (old db).policy.allowance)
  claim if succeeds { has_set(old db, db, seen.value.owner_id, none) }

  set(edit db, edit tx, seen, none)
}

fn set(edit db: State, edit tx: Tx, seen: Seen<Grant>, days: Days?) {
  // Nobody else's days change, and no proposal is clear any sooner or later.
  claim every payer: Payer {
    payer.1 == seen.value.owner_id
      or db.days_left(payer.0, payer.1) == (old db).days_left(payer.0, payer.1)
  }

  claim every number: Int {
    every at: Moment { db.is_clear(number, at) == (old db).is_clear(number, at) }
  }

  owner_id = seen.value.owner_id
  if not (tx.members.get(owner_id) is some(member) and access.can_block(member)) {
    fail calls.invalid("Only someone who can block has an allowance to change.")
  }

  name = account.name_of(db, owner_id)
  current = db.allowance_of(owner_id).with_noun("day", "days")
  seen.check_unchanged(
    grant_to(db, owner_id),
    message: "{name}'s allowance has just been changed, and is now {current}. Try again if you still want to change it.",
  )

  (spent, wanted) = (db.days_spent(Quarter.at(tx.now), owner_id), days else db.policy.allowance)
  if wanted < spent {
    fail calls.invalid(
      "{name} has already spent {spent} days this quarter, so their allowance can't go down to {wanted}."
    )
  }

  db.own_allowances.put(owner_id, OwnAllowance { days, revision: tx.new_id() })
}

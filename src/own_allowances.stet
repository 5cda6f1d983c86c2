// A lead gives someone an allowance of their own, changes it or removes it. Nobody is mailed.
import calls { Seen }
import server/backend { Staff, Tx }
import ../share/timing { Days, Quarter }
import ./access
import ./account
import ./rows { OwnAllowance }
import ./state { State }

// Someone's own allowance as a lead saw it. `days` is none if they're on the standard one. It
// leaves out what they've spent, since a pledge mustn't hold up a change that it fits in.
pub data Grant { owner_id: Text, days: Days?, revision: Text? }

pub fn grant_to(db: State, owner_id: Str) -> Grant {
  saved = db.own_allowances.get(owner_id)
  Grant { owner_id, days: saved?.days, revision: saved?.revision }
}

// This also changes one that they have.
export mutation give(_lead: Staff, edit db: State, edit tx: Tx, seen: Seen<Grant>, days: Days) {
  set(edit db, edit tx, seen, days)
}

export mutation remove(_lead: Staff, edit db: State, edit tx: Tx, seen: Seen<Grant>) {
  set(edit db, edit tx, seen, none)
}

fn set(edit db: State, edit tx: Tx, seen: Seen<Grant>, days: Days?) {
  owner_id = seen.value.owner_id
  if not (tx.members.get(owner_id) is some(member) and access.can_block(member)) {
    fail calls.invalid("Only someone who can block has an allowance to change.")
  }

  name = account.name_of(db, owner_id)
  current = db.allowance_of(owner_id).with_noun("day", "days")
  seen.check_unchanged(
    grant_to(db, owner_id),
    message: "{name}'s allowance has just been changed, and is now {current}. Try again if you still want to change it.",
  )

  (spent, wanted) = (db.days_spent(Quarter.at(tx.now), owner_id), days else db.policy.allowance)
  if wanted < spent {
    fail calls.invalid(
      "{name} has already spent {spent} days this quarter, so their allowance can't go down to {wanted}."
    )
  }

  db.own_allowances.put(owner_id, OwnAllowance { days, revision: tx.new_id() })
}

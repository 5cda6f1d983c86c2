// Blocking a proposal, which takes days from the maintainer's allowance.
import calls { Seen }
import server/backend { Tx }
import ../share/inputs { Note }
import ../share/roles { Role }
import ../share/timing { Days, Period, Quarter }
import ./access
import ./history
import ./rows { Block }
import ./state { State }

// When a maintainer's last block on a proposal ends or ended, or none if they haven't blocked it.
pub fn held_until(db: State, number: Int, owner_id: Str) -> Moment? {
  spec blocks = db.blocks_on(number)
  claim every it in blocks {
    if it.owner_id == owner_id { result is some(end) and it.period.ends() <= end }
  }

  claim result is none
    or any it in blocks { it.owner_id == owner_id and result == it.period.ends() }

  db.blocks_on(number).filter(it => it.owner_id == owner_id).map(it => it.period.ends()).max()
}

// A maintainer whose block is still running extends it, so that they don't pay twice for a day.
//
// `seen` is the caller's own `held_until`, so a second tab can't pledge again unawares. Nothing
// else is compared, or a proposer could fend off blocks by editing the evidence.
export mutation pledge(
  edit db: State,
  edit tx: Tx,
  number: Int,
  seen: Seen<Moment?>,
  days: Days,
  promise: Note,
) {
  // The rules would all hold if every pledge were refused, so this says just when one is.
  claim succeeds
    == (tx.role >= Role.maintainer.rank
      and (old db).is_open(number)
      and seen.value == held_until(old db, number, tx.user_id)
      and (old db).total_for((Quarter.at(tx.now), tx.user_id)) + days
        <= (old db).limit_for(tx.user_id))

  // Or if it were dropped. It saves one block, which lasts at least as long as was asked for.
  claim if succeeds {
    any id: Text {
      db.blocks.differs_only_at((old db).blocks, (number, id))
        and (old db).blocks.row((number, id)) is none
        and db.blocks.row((number, id)) is some(block)
        and (block.owner_id, block.promise, block.period.days) == (tx.user_id, promise, days)
        and block.period.ends() >= tx.now + timing.day * days
    }
  }

  _ = access.proposal_to(:block, db, tx, number)
  until = held_until(db, number, tx.user_id)
  seen.check_unchanged(
    until,
    message: "You've just pledged days to this proposal. Pledge again if you want to add more.",
  )

  quarter = Quarter.at(tx.now)
  spend(edit db, quarter, tx.user_id, days)
  period = Period.following(until, tx.now, days)
  db.blocks.insert((number, tx.new_id()), Block { owner_id: tx.user_id, promise, quarter, period })

  deed: rows.Deed = if period.starts > tx.now { :extended(days) } else { :blocked(days) }
  history.record(edit db, edit tx, number, deed, note: promise)
}

fn spend(edit db: State, quarter: Quarter, owner_id: Str, days: Days) {
  claim succeeds == ((old db).days_spent(quarter, owner_id) + days <= (old db).limit_for(owner_id))

  left = db.days_left(quarter, owner_id)
  if days > left {
    fail calls.invalid("You have {left.with_noun("day", "days")} left this quarter.", field: "days")
  }

  db.spent.put((quarter, owner_id), db.days_spent(quarter, owner_id) + days)
}

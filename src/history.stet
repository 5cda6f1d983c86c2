// Saves what happens to each proposal, and limits how fast that can grow.
import calls
import server/backend { Tx }
import ../share/inputs { Link, Note }
import ./deeds
import ./letters
import ./rows { Deed, Event }
import ./state { State, daily_repeats }

// Adds a line to the history, and has letters.stet announce it. The caller may save the deed itself
// before or after this. `is_replacement` is for a report that replaces a waiting one.
pub fn record(
  edit db: State,
  edit tx: Tx,
  number: Int,
  deed: Deed,
  note: Note? = none,
  link: Link? = none,
  is_replacement: Bool = false,
) {
  event = Event { at: tx.now, actor_id: tx.user_id, deed, note, link }
  db.history.insert((number, tx.new_id()), event)
  letters.announce(db, edit tx, number, deed, is_replacement)
}

// For a deed that costs nothing, and so could otherwise be repeated without end.
pub fn check_not_flooding(db: State, tx: Tx, number: Int, deed: Deed) {
  // The rule against flooding needs this, and its proof doesn't always find it unaided.
  claim succeeds == (db.times_today(number, tx.user_id, deed, tx.now) < daily_repeats)

  if db.times_today(number, tx.user_id, deed, tx.now) >= daily_repeats {
    fail calls.invalid(
      "You've {deeds.describe(db, deed)} {daily_repeats} times in a day. Try again tomorrow."
    )
  }
}

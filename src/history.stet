// What has happened to each proposal.
import server/backend { Tx }
import ../share/inputs { Link, Note }
import ./account
import ./rows { Deed, Event }
import ./state { State }

pub fn record(
  edit db: State,
  edit tx: Tx,
  number: Int,
  deed: Deed,
  note: Note? = none,
  link: Link? = none,
) {
  event = Event { at: tx.now, actor_id: tx.user_id, deed, note, link }
  db.history.insert((number, tx.new_id()), event)
}

// `actor` and `did` make a sentence.
pub data Entry { key id: Text, at: Moment, actor: Text, did: Text, note: Text?, link: Text? }

pub fn entries(db: State, number: Int) -> List<Entry> {
  db.history.all().under(number).map(row => entry(db, row.key().1, row.value()))
}

fn entry(db: State, id: Str, event: Event) -> Entry {
  actor = account.name_of(db, event.actor_id)
  Entry {
    id,
    at: event.at,
    actor,
    did: describe(db, event.deed),
    note: event.note,
    link: event.link,
  }
}

fn describe(db: State, deed: Deed) -> Text {
  match deed {
    :proposed => "proposed switching the test off"
    :edited => "edited the evidence"
    :blocked(days) => "blocked the proposal for {days.with_noun("day", "days")}"
    :extended(days) => "extended their block by {days.with_noun("day", "days")}"
    :reported => "reported a repair"
    :sent_back(owner_id) => "sent back {account.name_of(db, owner_id)}'s repair"
    :confirmed(owner_id) => "confirmed {account.name_of(db, owner_id)}'s repair"
    :switched_off => "switched the test off"
    :withdrew => "withdrew the proposal"
    :declined => "declined the proposal"
    :returned(owner_id, days) =>
      "gave {days.with_noun("unused day", "unused days")} back to {account.name_of(db, owner_id)}"
  }
}

// What has happened to each proposal, and who is told about it.
import calls
import server/backend { Tx }
import ../share/inputs { Link, Note }
import ../share/roles { Role }
import ./account
import ./letters
import ./rows { Deed, Event }
import ./state { State, daily_repeats }

pub fn record(
  edit db: State,
  edit tx: Tx,
  number: Int,
  deed: Deed,
  note: Note? = none,
  link: Link? = none,
) {
  event = Event { at: tx.now, actor_id: tx.user_id, deed, note, link }
  db.history.insert((number, tx.new_id()), event)

  news: Text = "{account.name_of(db, tx.user_id)} {describe(db, deed)}."
  for recipient_id in Set.of(audience(db, tx, number, deed)) {
    if recipient_id != tx.user_id { letters.queue(edit tx, recipient_id, number, news) }
  }
}

// For a deed that costs nothing, and so could otherwise be repeated without end.
pub fn check_not_flooding(db: State, tx: Tx, number: Int, deed: Deed) {
  if db.times_today(number, tx.user_id, deed, tx.now) >= daily_repeats {
    fail calls.invalid(
      "You've {describe(db, deed)} {daily_repeats} times in a day. Try again tomorrow."
    )
  }
}

// Notice only means something if it's given, so every maintainer hears of a new proposal.
fn audience(db: State, tx: Tx, number: Int, deed: Deed) -> List<Text> {
  match deed {
    :proposed => everyone_from(:maintainer, tx)
    :edited | :returned(_) => []

    // Anyone can join and report, so a repeat mails nobody, and other reporters are left out.
    :reported if db.is_off(number) => {
      if db.repairs.has((number, tx.user_id)) { return [] }
      involved_in(db, number) + everyone_from(:lead, tx)
    }
    else => involved_in(db, number) + db.repairers_of(number)
  }
}

fn involved_in(db: State, number: Int) -> List<Text> {
  proposal = db.proposals.get(number) else panic("the caller has found it")
  var involved = db.blocks_on(number).map(it => it.owner_id) + [proposal.proposer_id]
  if proposal.seconder_id is some(seconder_id) { involved.push(seconder_id) }
  involved
}

fn everyone_from(lowest: Role, tx: Tx) -> List<Text> {
  tx.members.list().items.filter(it => it.role >= lowest.rank).map(it => it.id)
}

// `actor` and `did` make a sentence.
pub data Entry { key id: Text, at: Moment, actor: Text, did: Text, note: Text?, link: Text? }

pub fn entries(db: State, number: Int) -> List<Entry> {
  db.history.all().under(number).map(row => entry(db, row.key().1, row.value()))
}

fn entry(db: State, id: Str, event: Event) -> Entry {
  actor = account.name_of(db, event.actor_id)
  Entry {
    id,
    at: event.at,
    actor,
    did: describe(db, event.deed),
    note: event.note,
    link: event.link,
  }
}

fn describe(db: State, deed: Deed) -> Text {
  match deed {
    :proposed => "proposed switching the test off"
    :edited => "edited the evidence"
    :seconded => "seconded the proposal"
    :blocked(days) => "blocked the proposal for {days.with_noun("day", "days")}"
    :extended(days) => "extended their block by {days.with_noun("day", "days")}"
    :reported => "reported a repair"
    :sent_back(owner_id) => "sent back {account.name_of(db, owner_id)}'s repair"
    :confirmed(owner_id) => "confirmed {account.name_of(db, owner_id)}'s repair"
    :switched_off => "switched the test off"
    :switched_on(none) => "switched the test back on"
    :switched_on(some(owner_id)) =>
      "confirmed {account.name_of(db, owner_id)}'s repair, and switched the test back on"
    :withdrew => "withdrew the proposal"
    :declined => "declined the proposal"
    :returned(days) => "gave back {days.with_noun("unused day", "unused days")}"
  }
}

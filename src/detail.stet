// All that's shown about one proposal.
import server/backend { Now, User }
import ../share/inputs { Evidence }
import ../share/outcomes { Outcome }
import ../share/timing { Quarter }
import ./access { Action, Actor }
import ./account
import ./archive { PastProposal }
import ./blocks
import ./board { Card }
import ./closing { Situation }
import ./comebacks { ShownComeback }
import ./deeds
import ./repairs { ListedRepair }
import ./rows { Event }
import ./state { State }

pub data Closed { outcome: Outcome, by: Text, at: Moment }

// A line of the history, in which `actor` and `did` make a sentence.
pub data Entry { key id: Text, at: Moment, actor: Text, did: Text, note: Text?, link: Text? }

pub data Detail {
  now: Moment,
  card: Card,
  seconder: Text?,
  situation: Situation,
  closed: Closed?,
  was_switched_off: Bool,  // even if the test has come back on since
  is_off: Bool,
  comeback: ShownComeback?,
  repairs: List<ListedRepair>,
  evidence: Evidence,
  history: List<Entry>,
  earlier: List<PastProposal>,  // for the same test

  // The rest is about the reader.
  allowed: List<Action>,
  held_until: Moment?,
  days_left: Int,
}

export query one(user: User, db: State, now: Now, number: Int) -> Detail {
  actor = Actor.reading(user)
  proposal = access.proposal(db, actor, number)
  same_test = access.closed_proposals_for(db, actor, proposal.test_name)
  Detail {
    now: board.page_clock(now),
    card: board.card(db, actor, number, proposal, now),
    seconder: proposal.seconder_id.map(id => Text(account.name_of(db, id))),
    situation: closing.situation(db, number, proposal),
    closed: proposal.ending.map(it => Closed {
      outcome: it.outcome,
      by: account.name_of(db, it.by_id),
      at: it.at,
    }),
    was_switched_off: proposal.ending?.outcome == :switched_off,
    is_off: db.is_off(number),
    comeback: comebacks.shown(db, number),
    repairs: repairs.listed(db, actor, number),
    evidence: proposal.evidence,
    history: history_of(db, number),
    earlier: same_test
      .map((other, it) => archive.past(db, other, it))
      .filter(it => it.number < number),
    allowed: access.allowed(db, actor, number, proposal),
    held_until: blocks.held_until(db, number, actor.id),
    days_left: db.days_left(Quarter.at(now), actor.id),
  }
}

fn history_of(db: State, number: Int) -> List<Entry> {
  db.history.all().under(number).map(row => entry(db, row.key().1, row.value()))
}

fn entry(db: State, id: Str, event: Event) -> Entry {
  actor = account.name_of(db, event.actor_id)
  Entry {
    id,
    at: event.at,
    actor,
    did: deeds.describe(db, event.deed),
    note: event.note,
    link: event.link,
  }
}

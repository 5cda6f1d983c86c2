// The proposals that are open, and where each stands.
import server/backend { Now, User }
import ../share/timing { Period, Stage }
import ./access { Actor }
import ./account
import ./repairs
import ./rows { Proposal }
import ./state { State }

// One maintainer's blocks on a proposal, with the latest of their promises.
pub data Hold {
  key owner_id: Text,
  owner: Text,
  promise: Text,
  periods: List<Period>,
  until: Moment,
  is_running: Bool,
  returned: Int,
  has_reported: Bool,
  is_mine: Bool,
}

fn holds(db: State, reader: Actor, number: Int, now: Moment) -> List<Hold> {
  blocks = db.blocks_on(number)
  var found = List<Hold>()
  for owner_id in Set.of(blocks.map(it => it.owner_id)) {
    own = blocks.filter(it => it.owner_id == owner_id)
    latest = own.max_by(it => it.period.ends()) else panic("each owner has a block")
    found.push(Hold {
      owner_id,
      owner: account.name_of(db, owner_id),
      promise: latest.promise,
      periods: own.map(it => it.period),
      until: latest.period.ends(),
      is_running: now < latest.period.ends(),
      returned: own.sum(it => it.returned),
      has_reported: db.repairs.has((number, owner_id)),
      is_mine: owner_id == reader.id,
    })
  }

  found
}

pub data Card {
  key number: Int,
  test_name: Text,
  proposer: Text,
  is_mine: Bool,
  notice: Period,
  holds: List<Hold>,
  stage: Stage,
  clear_at: Moment,
}

pub fn card(db: State, reader: Actor, number: Int, proposal: Proposal, now: Moment) -> Card {
  // The board calls a proposal free just when `closing.switch_off` would find it so.
  claim (result.stage is :blocked) == db.is_blocked(number, now)
  claim (result.stage is :clear)
    == (proposal.notice.ends() <= now and not db.is_blocked(number, now))
  claim (result.stage is :clear) == (result.clear_at <= now)

  schedule = db.schedule(number, proposal)
  Card {
    number,
    test_name: proposal.test_name,
    proposer: account.name_of(db, proposal.proposer_id),
    is_mine: proposal.proposer_id == reader.id,
    notice: proposal.notice,
    holds: holds(db, reader, number, now),
    stage: schedule.stage(now),
    clear_at: schedule.clear_at(),
  }
}

// The page counts down by the server's clock, since its own may be wrong. That's sent to the
// minute, so that a result doesn't change each time that it's asked for.
pub fn page_clock(now: Moment) -> Moment { now.round_down(1m) }

// A repair of a test that's off, which is waiting for the reader to judge it.
pub data RepairToJudge { number: Int, test_name: Text, owner: Text }

fn repairs_to_judge(db: State, reader: Actor) -> List<RepairToJudge> {
  access.off_numbers_judged_by(db, reader).flat_map(number => {
    others = repairs.listed(db, reader, number).filter(it => not it.is_mine)
    others.map(it => RepairToJudge {
      number,
      test_name: access.proposal(db, reader, number).test_name,
      owner: it.owner,
    })
  })
}

// The cards are in the order that they become clear.
pub data Board { now: Moment, cards: List<Card>, to_judge: List<RepairToJudge> }

export query open(user: User, db: State, now: Now) -> Board {
  reader = Actor.reading(user)
  proposals = access.open_proposals(db, reader)
  cards = proposals.map((number, proposal) => card(db, reader, number, proposal, now))
  Board {
    now: page_clock(now),
    cards: cards.sorted_by(it => (it.clear_at, it.number)),
    to_judge: repairs_to_judge(db, reader),
  }
}

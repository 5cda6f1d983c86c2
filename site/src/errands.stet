// What's waiting for the reader: repairs to confirm, and repairs that they owe.
import icons { Icon }
import ../../src/board { Card, Hold, RepairToJudge }
import ./parts { deadline }

data Errand { number: Int, test_name: Text, what: Text }

fn errand(card: Card, hold: Hold) -> Errand? {
  what: Text = if hold.is_mine and not hold.has_reported {
    "Your repair {if hold.is_running { "is" } else { "was" }} due {deadline(hold.until)}"
  } else if card.is_mine and not hold.is_mine and hold.has_reported {
    "Check {hold.owner}'s repair"
  } else {
    return none
  }

  Errand { number: card.number, test_name: card.test_name, what }
}

fn judging(repair: RepairToJudge) -> Errand {
  what: Text = "Check {repair.owner}'s repair of a test that's off"
  Errand { number: repair.number, test_name: repair.test_name, what }
}

pub view Errands(cards: List<Card>, to_judge: List<RepairToJudge>) {
  live errands = cards.flat_map(card => card.holds.filter_map(hold => errand(card, hold)))
    + to_judge.map(judging)

  if not @errands.is_empty() {
    <ul class="errands" aria-label="Waiting for you">
      for i, item in @errands key i {
        <li>
          <a href="/proposals/{item.number}">
            <Icon name={icons.bell}/>
            <strong>{item.what}</strong>
            <small class="code muted">{item.test_name}</small>
          </a>
        </li>
      }
    </ul>
  }
}

import test_tabs { css }
import server/scenarios { TestClient }
import ../share/inputs { TestName }
import ./account { joined, signed_in }
import ./blocks { block, maintainer, skip_days }
import ./closing { switching_off }
import ./main { play, play_from }
import ./proposals { proposed, shown_to }
import ./seconding { propose_by_form }

with scenarios

// Proposes a test, and has the lead switch it off eight days later.
pub fn switched_off(proposer: TestClient, test_name: TestName = "test_a") -> Int {
  number = proposed(proposer, test_name)
  skip_days(8)
  lead = signed_in("admin")
  lead.send(switching_off(lead, number: number))
  number
}

// The last build in which a switch-off was final saved these, by March 15. #1 and #4 both switched
// off test_a, and each has a repair of the lead's that was never answered. #2 switched off test_b,
// and #5 is open for it. #3 switched off test_c, and #6 for it was declined.
const earlier_data = embed "../support/before_the_way_back/"

pub fn play_on_earlier_data(scene: fn()) {
  play_from(earlier_data, () => {
    skip_days(16)
    scene()
  })
}

test "a test that's off can't be proposed, and the refusal links to its proposal" with test_tabs {
  play(() => {
    ann = joined("ann")
    _ = (proposed(ann, "test_other"), switched_off(ann))
    tab = maintainer("omar").open_tab("/propose")
    propose_by_form(tab, each("TEST_A", " test_a "))
    expect tab.texts(css(".field-error")) == ["That test is already off, by proposal #2."]
    tab.click("Go to proposal #2")
    expect tab.address() == "/proposals/2" and proposed(ann, "test_ab") == 3
  })
}

test "in older data, a test is off just when its latest proposal switched it off" {
  play_on_earlier_data(() => {
    (ann, mia) = (joined("ann"), maintainer("mia"))
    expect proposed(ann, "test_a") fails e and e.message.ends_with("off, by proposal #4.")
    expect proposed(ann, "test_b") fails e and e.message.starts_with("Proposal #5 is already open")
    block(mia, 3, number: 5)
    expect shown_to(ann, 5).card.stage is :blocked and proposed(ann, "test_c") == 7
  })
}

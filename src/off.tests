import test_tabs { css }
import server/scenarios { TestClient, anonymous, kill, move_clock, start }
import ../share/inputs { TestName }
import ./account { joined, signed_in }
import ./blocks { block, maintainer, skip_days }
import ./closing { declining, switching_off }
import ./main { play, play_from }
import ./proposals { proposed, shown_to }
import ./seconding { propose_by_form }

with scenarios

// Proposes a test, and has the lead switch it off eight days later.
pub fn switched_off(proposer: TestClient, test_name: TestName = "test_a") -> Int {
  number = proposed(proposer, test_name)
  skip_days(8)
  lead = signed_in("admin")
  lead.send(switching_off(lead, number: number))
  number
}

pub fn list_for(reader: TestClient) -> Text {
  reply = reader.get("/off.txt")
  expect reply.status() == 200
  reply.body
}

// The last build in which a switch-off was final saved these, by March 15. #1 and #4 both switched
// off test_a, and each has a repair of the lead's that was never answered. #2 switched off test_b,
// and #5 is open for it. #3 switched off test_c, and #6 for it was declined.
const earlier_data = embed "../support/before_the_way_back/"

pub fn play_on_earlier_data(scene: fn()) {
  play_from(earlier_data, () => {
    skip_days(16)
    scene()
  })
}

test "a test that's off can't be proposed, and the refusal links to its proposal" with test_tabs {
  play(() => {
    ann = joined("ann")
    _ = (proposed(ann, "test_other"), switched_off(ann))
    tab = maintainer("omar").open_tab("/propose")
    propose_by_form(tab, each("TEST_A", " test_a "))
    expect tab.texts(css(".field-error")) == ["That test is already off, by proposal #2."]
    tab.click("Go to proposal #2")
    expect tab.address() == "/proposals/2" and proposed(ann, "test_ab") == 3
  })
}

test "in older data, a test is off just when its latest proposal switched it off" {
  play_on_earlier_data(() => {
    (ann, mia) = (joined("ann"), maintainer("mia"))
    expect list_for(ann) == "test_a\n"
    expect proposed(ann, "test_a") fails e and e.message.ends_with("off, by proposal #4.")
    expect proposed(ann, "test_b") fails e and e.message.starts_with("Proposal #5 is already open")
    block(mia, 3, number: 5)
    expect shown_to(ann, 5).card.stage is :blocked and proposed(ann, "test_c") == 7
  })
}

test "the list has the tests that are off, as their proposals spell them, in order of number" {
  play(() => {
    (lead, ann) = (signed_in("admin"), joined("ann"))
    for test_name in [" Net/Pool::test_b ", "test_a", "test_c"] { _ = proposed(ann, test_name) }
    move_clock(169h)  // to March 8 at 10:00
    expect shown_to(ann, 3).card.stage is :clear and list_for(ann) == ""
    lead.send(switching_off(lead, number: 2))
    expect list_for(ann) == "test_a\n"
    skip_days(2)
    lead.send(switching_off(lead, number: 1))
    expect list_for(ann) == "Net/Pool::test_b\ntest_a\n"
    kill()
    start([])
    expect list_for(ann) == "Net/Pool::test_b\ntest_a\n"
    lead.send(declining(lead, number: 3))
    expect list_for(ann) == "Net/Pool::test_b\ntest_a\n"
  })
}

test "the list is plain text that's never cached, with one line for a name however odd" {
  play(() => {
    ann = joined("ann")
    _ = switched_off(ann, "\u{a0}tést <b> \"a b\"\u{85}\u{2028}")
    reply = ann.get("/off.txt")
    expect reply.body == "tést <b> \"a b\"\n"
    expect reply.header("content-type") == "text/plain; charset=utf-8"
    expect reply.header("cache-control") == "no-store"
  })
}

test "a visitor gets no names" {
  play(() => {
    _ = switched_off(joined("ann"))
    reply = anonymous().get("/off.txt")
    expect reply.status() == 401 and not reply.contains("test_a")
  })
}

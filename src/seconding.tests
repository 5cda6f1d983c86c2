import test_tabs
import server/scenarios { move_clock }
import ./account { joined, signed_in }
import ./blocks { days_left, maintainer }
import ./closing { switching_off, withdrawing }
import ./main { play }
import ./proposals { proposed }

with scenarios

test "people who take turns to propose and withdraw can't keep a test on for nothing"
    with test_tabs {
  play(() => {
    (lead, ann) = (signed_in("admin"), joined("ann"))
    friends = [maintainer("mia"), joined("bo"), joined("cy")]
    var number = proposed(friends[0])
    expect proposed(ann) fails e and e.message.contains("already open")
    tab = ann.open_tab("/proposals/{number}")
    if tab.is_visible("Second this proposal") {
      tab.click("Second this proposal")
      tab.click("Yes, second it")
    }

    tab.close()
    for turn in 0..4 {
      move_clock(167h)
      (proposer, next) = (friends[turn % 3], friends[(turn + 1) % 3])
      if proposer.post_call(withdrawing(proposer, number: number)).status() != 200 { break }
      number = proposed(next)
    }

    move_clock(1h)
    expect days_left(friends[0]) == 21
    expect lead.send(switching_off(lead, number: number)) succeeds
  })
}

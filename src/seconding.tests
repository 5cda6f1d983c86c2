import test_tabs
import server/scenarios { TestClient, anonymous, kill, move_clock, start }
import ./account { joined, signed_in }
import ./blocks { days_left, maintainer }
import ./closing { declining, switching_off, withdrawing }
import ./main { play }
import ./people { invited }
import ./proposals { proposed, shown_to }

with scenarios

pub fn second_by(seconder: TestClient, number: Int = 1) {
  seconder.send(Server.seconding.second(number))
}

test "people who take turns to propose and withdraw can't keep a test on for nothing"
    with test_tabs {
  play(() => {
    (lead, ann) = (signed_in("admin"), joined("ann"))
    friends = [maintainer("mia"), joined("bo"), joined("cy")]
    var number = proposed(friends[0])
    expect proposed(ann) fails e and e.message.contains("already open")
    tab = ann.open_tab("/proposals/{number}")
    tab.click("Second this proposal")
    tab.click("Yes, second it")
    tab.close()
    for turn in 0..4 {
      move_clock(167h)
      (proposer, next) = (friends[turn % 3], friends[(turn + 1) % 3])
      if proposer.post_call(withdrawing(proposer, number: number)).status() != 200 { break }
      number = proposed(next)
    }

    move_clock(1h)
    expect days_left(friends[0]) == 21
    expect lead.send(switching_off(lead, number: number)) succeeds
  })
}

test "a proposal is seconded once, while it's open, and not by its proposer or a visitor" {
  play(() => {
    (mia, omar, ann) = (maintainer("mia"), maintainer("omar"), joined("ann"))
    _ = proposed(mia)
    expect second_by(mia) fails e and e.message == "You can't second your own proposal."
    expect second_by(anonymous()) fails e and e.kind is :signed_out
    expect second_by(ann, number: 2) fails e and e.kind is :not_found
    second_by(ann)
    for again in [omar, copy ann] {
      expect second_by(again) fails e and e.message == "This proposal has already been seconded."
    }

    expect shown_to(mia).history.map(it => Text("{it.actor} {it.did}"))
      == ["mia proposed switching the test off", "ann seconded the proposal"]

    lead = signed_in("admin")
    lead.send(declining(lead, number: proposed(mia, "test_other")))
    expect second_by(ann, number: 2) fails e
      and e.message == "It's too late: this proposal has already been declined."
  })
}

test "a second outlasts its maker's account and a restart, but not its proposal" {
  play(() => {
    (lead, mia, omar) = (signed_in("admin"), maintainer("mia"), maintainer("omar"))
    (ann, ann_id) = invited("ann")
    second_by(ann, number: proposed(mia))
    lead.send(Server.people.set_disabled(ann_id, true))
    kill()
    start([])
    expect mia.send(withdrawing(mia)) fails e
      and e.message == "This proposal has been seconded, so it can't be withdrawn."
    lead.send(declining(lead))
    expect omar.send(withdrawing(omar, number: proposed(omar))) succeeds
  })
}

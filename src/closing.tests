import test_tabs { css }
import server/scenarios { TestClient, move_clock, wait }
import ./helpers {
  block, days_left, declining, first_pledge, joined, maintainer, proposed, reported, second_by,
  shown_to, signed_in, skip_days, switching_off, withdrawing,
}
import ./main { play }

with scenarios

test "the lead has to wait for the notice period, and then for the block" {
  play(() => {
    (lead, mia) = (signed_in("admin"), maintainer("mia"))
    _ = proposed(joined("ann"))
    wait(167h + 59m)
    expect lead.send(switching_off(lead)) fails e
      and e.message.contains("notice period hasn't ended")
    block(mia, 1)
    wait(23h + 59m)
    expect lead.send(switching_off(lead)) fails e and e.message.contains("mia has blocked")
    wait(1m)
    lead.send(switching_off(lead))
    expect shown_to(mia).closed?.outcome == :switched_off and days_left(mia) == 20
  })
}

test "a block stops a switch-off that was decided on before it, and one that's too late is free" {
  play(() => {
    (lead, mia, max) = (signed_in("admin"), maintainer("mia"), maintainer("max"))
    _ = proposed(joined("ann"))
    skip_days(8)
    decided_earlier = switching_off(lead)
    block(mia, 1)
    expect lead.send(decided_earlier) fails e and e.message.contains("mia has blocked")
    skip_days(1)
    expect lead.send(decided_earlier) fails e and e.code == "changed_elsewhere"

    lead.send(switching_off(lead))
    expect max.send(first_pledge(3)) fails e
      and e.message == "It's too late: this test has already been switched off."
    expect days_left(max) == 21
  })
}

test "nobody declines or withdraws without having seen a new block or repair" {
  play(() => {
    (lead, mia) = (signed_in("admin"), maintainer("mia"))
    _ = proposed(lead)
    is_declining = each(true, false)
    before_block = if is_declining { declining(lead) } else { withdrawing(lead) }
    block(mia, 10)
    expect lead.send(before_block) fails e and e.code == "changed_elsewhere"

    before_repair = if is_declining { declining(lead) } else { withdrawing(lead) }
    _ = reported(mia)
    expect lead.send(before_repair) fails e and e.code == "changed_elsewhere"
    expect shown_to(mia).closed is none
  })
}

test "only a lead switches off or declines, and only the proposer withdraws" {
  play(() => {
    (lead, ann, mia) = (signed_in("admin"), joined("ann"), maintainer("mia"))
    _ = proposed(ann)
    skip_days(8)
    for other in [ann, copy mia] {
      expect other.send(switching_off(other)) fails e and e.kind is :forbidden
      expect other.send(declining(other)) fails e and e.kind is :forbidden
    }

    for other in [lead, mia] {
      expect other.send(withdrawing(other)) fails e and e.kind is :forbidden
    }
  })
}

test "closing a proposal gives back others' unused days, once, but not the closer's own" {
  play(() => {
    (lead, mia) = (signed_in("admin"), maintainer("mia"))
    block(lead, 10, number: proposed(lead))
    block(mia, 10)
    block(mia, 4, number: proposed(lead, "test_other"))
    wait(49h)
    call = if each(true, false) { withdrawing(lead) } else { declining(lead) }
    lead.send(call)
    expect lead.send(call) fails e and e.message.contains("too late")
    expect (days_left(lead), days_left(mia)) == (21 - 10, 21 - 3 - 4)
  })
}

test "someone who withdraws can't keep others from proposing the test by proposing it again" {
  play(() => {
    (mia, ann) = (maintainer("mia"), joined("ann"))
    mia.send(withdrawing(mia, number: proposed(mia)))
    expect proposed(mia) fails e and e.message.contains("You withdrew")
    ann.send(withdrawing(ann, number: proposed(ann)))
    skip_days(8)
    expect proposed(mia) == 3 and shown_to(mia, 3).card.stage is :notice
  })
}

test "the wait after a withdrawal is a week from then, and there's none after any other closing" {
  play(() => {
    lead = signed_in("admin")
    lead.send(declining(lead, number: proposed(lead)))
    number = proposed(lead)
    skip_days(2)
    lead.send(withdrawing(lead, number: number))
    move_clock(167h + 59m)
    expect proposed(lead, " Test_Retry") fails e and e.message.contains("You withdrew")
    expect proposed(lead, "test_other") == 3
    move_clock(1m)
    expect proposed(lead) == 4
  })
}

// ## Through the page

test "the lead is offered a switch-off once the proposal is clear, and carries it out"
    with test_tabs {
  play(() => {
    mia = maintainer("mia")
    tab = signed_in("admin").open_tab("/proposals/{proposed(joined("ann"))}")
    expect not tab.is_visible("Switch the test off")
    skip_days(8)
    expect mia.open_tab("/proposals/1").texts(css(".actions button"))
      == ["Block and promise a repair", "Second this proposal"]
    tab.click("Switch the test off")
    tab.type("Link to the change (optional)", "https://git.example/pull/9")
    tab.click("Switch it off")
    expect tab.is_visible("Switched off") and tab.is_visible("git.example/pull/9")
    expect tab.texts(css(".verdict")) == ["Closed by Project lead on Mar 9, 2027"]
  })
}

test "a block overtakes the lead's slow request, and the lead is told" with test_tabs {
  play(() => {
    mia = maintainer("mia")
    _ = proposed(joined("ann"))
    skip_days(8)
    tab = signed_in("admin").open_tab("/proposals/1")
    tab.click("Switch the test off")
    tab.set_network(:late_request(2s))
    tab.click("Switch it off")
    block(mia, 2)
    wait(10s)
    expect tab.is_visible("mia has blocked this proposal, so the test has to stay on.")
    expect tab.texts(css("dialog .alert.danger")) == ["Blocked by mia until Mar 11, 9:00 AM"]
    expect shown_to(mia).closed is none
  })
}

test "each person is offered just what they may do, and nothing once it's closed" with test_tabs {
  play(() => {
    (lead, ann, bo) = (signed_in("admin"), joined("ann"), joined("bo"))
    (mia, max) = (maintainer("mia"), maintainer("max"))
    block(mia, 10, number: proposed(ann))
    block(max, 10)
    _ = reported(max)
    skip_days(8)
    expect offered_to(lead) == ["Block and promise a repair", "Second this proposal", "Decline"]
    expect offered_to(ann) == ["Withdraw", "Confirm repair", "Send back", "Edit"]
    expect offered_to(mia) == ["Extend my block", "Second this proposal", "Report my repair"]
    expect offered_to(max) == ["Extend my block", "Second this proposal"]
    expect offered_to(bo) == ["Second this proposal"]

    second_by(bo)
    expect offered_to(lead) == ["Block and promise a repair", "Decline"]
    expect offered_to(ann) == ["Confirm repair", "Send back", "Edit"]
    expect offered_to(bo).is_empty()

    lead.send(declining(lead))
    for reader in [lead, ann, bo, mia, max] { expect offered_to(reader).is_empty() }
  })
}

fn offered_to(reader: TestClient) -> List<Text> {
  reader.open_tab("/proposals/1").texts(css("main button"))
}

test "the lead is warned of a repair that's waiting on this proposal" with test_tabs {
  play(() => {
    (ann, mia) = (joined("ann"), maintainer("mia"))
    block(mia, 1, number: proposed(ann))
    _ = (reported(mia), proposed(ann, "test_other"))
    skip_days(8)
    number = each(1, 2)
    tab = signed_in("admin").open_tab("/proposals/{number}")
    tab.click("Switch the test off")
    expect tab.is_visible("A repair is waiting for ann to confirm it.") == (number == 1)
  })
}

test "a proposal is withdrawn or declined with a reason, and shows the days given back"
    with test_tabs {
  play(() => {
    (ann, mia) = (joined("ann"), maintainer("mia"))
    block(mia, 10, number: proposed(ann))
    wait(25h)
    (closer, verb, outcome) = if each(true, false) {
      (ann, "Withdraw", "Withdrawn")
    } else {
      (signed_in("admin"), "Decline", "Declined")
    }

    tab = closer.open_tab("/proposals/1")
    tab.click(verb)
    tab.type("Why", "It found a real bug.")
    tab.click("{verb} this proposal")
    expect tab.is_visible(outcome) and tab.is_visible("It found a real bug.")
    expect tab.texts(css(".terms")) == ["10 days pledged, 8 given back"]
  })
}

test "a maintainer who extended their block is shown the days back from both" with test_tabs {
  play(() => {
    (ann, mia, max) = (joined("ann"), maintainer("mia"), maintainer("max"))
    block(mia, 10, number: proposed(ann))
    block(max, 3)
    block(mia, 4)
    wait(25h)
    ann.send(withdrawing(ann))
    expect mia.open_tab("/proposals/1").texts(css(".terms"))
      == ["14 days pledged, 12 given back", "3 days pledged, 1 given back"]
  })
}

import test_tabs { css }
import server/scenarios { anonymous, checkpoint, kill, move_clock, start, wait }
import ./helpers {
  block, days_left, declining, invited, joined, maintainer, news_for, propose_by_form, proposed,
  reported, rewording, second_by, shown_to, signed_in, skip_days, switching_off, withdrawing,
}
import ./main { play }
import ./older_data { play_on }
import ./people
import ./repairs

with scenarios

test "people who take turns to propose and withdraw can't keep a test on for nothing"
    with test_tabs {
  play(() => {
    (lead, ann) = (signed_in("admin"), joined("ann"))
    friends = [maintainer("mia"), joined("bo"), joined("cy")]
    var number = proposed(friends[0])
    expect proposed(ann) fails e and e.message.contains("already open")
    tab = ann.open_tab("/proposals/{number}")
    tab.click("Second this proposal")
    tab.click("Yes, second it")
    tab.close()
    for turn in 0..4 {
      move_clock(167h)
      (proposer, next) = (friends[turn % 3], friends[(turn + 1) % 3])
      if proposer.post_call(withdrawing(proposer, number: number)).status() != 200 { break }
      number = proposed(next)
    }

    move_clock(1h)
    expect days_left(friends[0]) == 21
    expect lead.send(switching_off(lead, number: number)) succeeds
  })
}

test "a proposal is seconded once, while it's open, and not by its proposer or a visitor" {
  play(() => {
    (mia, omar, ann) = (maintainer("mia"), maintainer("omar"), joined("ann"))
    _ = proposed(mia)
    expect second_by(mia) fails e and e.message == "You can't second your own proposal."
    expect second_by(anonymous()) fails e and e.kind is :signed_out
    expect second_by(ann, number: 2) fails e and e.kind is :not_found
    second_by(ann)
    for again in [omar, copy ann] {
      expect second_by(again) fails e and e.message == "This proposal has already been seconded."
    }

    expect shown_to(mia).history.map(it => Text("{it.actor} {it.did}"))
      == ["mia proposed switching the test off", "ann seconded the proposal"]

    lead = signed_in("admin")
    lead.send(declining(lead, number: proposed(mia, "test_other")))
    expect second_by(ann, number: 2) fails e
      and e.message == "It's too late: this proposal has already been declined."
  })
}

test "a second moves no date, costs no days, and gives none of the proposer's powers" {
  play(() => {
    (ann, mia, omar) = (joined("ann"), maintainer("mia"), maintainer("omar"))
    _ = proposed(ann)
    move_clock(1h)
    block(mia, 10)
    clear_at = shown_to(ann).card.clear_at
    second_by(omar)
    expect shown_to(ann).card.clear_at == clear_at
    expect "{clear_at}".starts_with("2027-03-11T10:00:")
    expect (days_left(mia), days_left(omar)) == (11, 21)

    since = checkpoint()
    seen = reported(mia)
    expect news_for("omar", since).has("mia reported a repair.")
    for call in [
      Server.repairs.confirm(seen),
      Server.repairs.send_back(seen, "No."),
      withdrawing(omar),
    ] {
      expect omar.send(call) fails e and e.message.starts_with("Only the proposer")
    }

    expect omar.send(rewording(omar, "It's fine.")) fails e and e.kind is :forbidden
    move_clock(74h)  // to March 4 at 12:00
    ann.send(Server.repairs.confirm(seen))
    expect shown_to(ann).card.holds.map(it => it.returned) == [6] and days_left(mia) == 17
  })
}

test "a second outlasts its maker's account and a restart, but not its proposal" {
  play(() => {
    (lead, mia, omar) = (signed_in("admin"), maintainer("mia"), maintainer("omar"))
    (ann, ann_id) = invited("ann")
    second_by(ann, number: proposed(mia))
    lead.send(Server.people.set_disabled(ann_id, true))
    kill()
    start([])
    expect mia.send(withdrawing(mia)) fails e
      and e.message == "This proposal has been seconded, so it can't be withdrawn."
    lead.send(declining(lead))
    expect shown_to(mia).seconder == "ann" and shown_to(omar, proposed(omar)).seconder is none
    expect omar.send(withdrawing(omar, number: 2)) succeeds
  })
}

test "a proposal that was saved before there was seconding has no seconder" {
  play_on(:before_seconding, () => {
    ann = joined("ann")
    shown = shown_to(ann)
    expect (shown.card.test_name, shown.seconder, shown.history.size) == ("test_a", none, 1)
    second_by(ann)
    expect shown_to(ann).seconder == "ann" and shown_to(ann, 2).seconder is none
  })
}

// ## Through the page

test "someone who finds their test already proposed seconds it, and it runs its course"
    with test_tabs {
  play(() => {
    (lead, mia, ann) = (signed_in("admin"), maintainer("mia"), joined("ann"))
    _ = proposed(mia, "test_pool")
    at_nine = Clock.now() + 168h
    skip_days(1)
    (tab, since) = (ann.open_tab("/propose"), checkpoint())
    propose_by_form(tab, "TEST_POOL")
    tab.click("Go to proposal #1")
    tab.click("Second this proposal")
    tab.click("Yes, second it")
    expect news_for("mia", since) == ["ann seconded the proposal."]

    move_clock(at_nine - 1h - Clock.now())
    mias = mia.open_tab("/proposals/1")
    expect not mias.is_visible("Withdraw")
    expect mias.is_visible("You can't withdraw this proposal, since ann has seconded it.")
    expect mia.send(withdrawing(mia)) fails e and e.message.contains("has been seconded")

    move_clock(at_nine - 1m - Clock.now())
    expect lead.send(switching_off(lead)) fails e and e.message.contains("notice period")
    move_clock(1m)
    lead.send(switching_off(lead))
    expect news_for("ann", since) == ["Project lead switched the test off."]
  })
}

test "everyone gets a link to the open proposal, but only those who can second it are told to"
    with test_tabs {
  play(() => {
    (mia, ann) = (maintainer("mia"), joined("ann"))
    _ = (proposed(mia, "test_a"), proposed(mia, "test_b"))
    second_by(joined("bo"), number: 1)
    (reader, test_name, number, advice) = each(
      (copy ann, "test_b", 2, " You can second it, so that it runs its course."),
      (copy ann, "test_a", 1, ""),
      (copy mia, "test_b", 2, ""),
    )

    tab = reader.open_tab("/propose")
    propose_by_form(tab, test_name)
    expect tab.texts(css(".field-error"))
      == ["Proposal #{number} is already open for that test.{advice}"]
    expect tab.attribute("Go to proposal #{number}", "href") == "/proposals/{number}"

    // The link goes when the name changes, and another kind of refusal has none.
    tab.type("Test", "two  spaces")
    expect tab.count(css("form a")) == 0
    tab.click("Propose")
    expect tab.has_text(css(".field-error"), "double space") and tab.count(css("form a")) == 0
  })
}

test "a proposal's page names its seconder, and tells the proposer why they can't withdraw"
    with test_tabs {
  play(() => {
    (mia, ann) = (maintainer("mia"), joined("ann"))
    _ = proposed(mia, "test_other")
    (mias, anns) = (mia.open_tab("/proposals/{proposed(mia)}"), ann.open_tab("/proposals/2"))
    expect mias.is_visible("Withdraw") and mias.count(css(".seconder")) == 0
    anns.click("Second this proposal")
    expect shown_to(mia, 2).seconder is none
    anns.click("Yes, second it")
    wait(2s)
    expect not anns.is_visible("Yes, second it")
    for tab in [mias, anns] {
      expect tab.texts(css(".seconder")) == ["Seconded by ann"]
      expect tab.texts(css(".deed"))
        == ["mia proposed switching the test off", "ann seconded the proposal"]
    }

    expect not mias.is_visible("Withdraw")
    expect mias.texts(css(".actions p"))
      == ["You can't withdraw this proposal, since ann has seconded it."]
    expect anns.count(css(".actions *")) == 0 and shown_to(mia, 1).seconder is none
  })
}

test "a withdrawal that a second has overtaken is refused, and no days go back" with test_tabs {
  play(() => {
    (mia, omar, ann) = (maintainer("mia"), maintainer("omar"), joined("ann"))
    block(omar, 10, number: proposed(mia))
    tab = mia.open_tab("/proposals/1")
    tab.click("Withdraw")
    tab.type("Why", "It was my machine.")
    second_by(ann)
    wait(each(0s, 5s))  // The page may or may not have heard.
    tab.click("Withdraw this proposal")
    expect tab.is_visible("This proposal has been seconded, so it can't be withdrawn.")
    expect shown_to(mia).closed is none and days_left(omar) == 11
  })
}

test "a second that a withdrawal has overtaken is refused, and the test can be proposed at once"
    with test_tabs {
  play(() => {
    (mia, ann) = (maintainer("mia"), joined("ann"))
    _ = proposed(mia)
    skip_days(3)
    tab = ann.open_tab("/proposals/1")
    tab.click("Second this proposal")
    mia.send(withdrawing(mia))
    wait(each(0s, 5s))
    tab.click("Yes, second it")
    expect tab.is_visible("It's too late: this proposal has already been withdrawn.")
    expect shown_to(ann).seconder is none
    tab.click("Cancel")
    tab.visit("/proposals/{proposed(ann)}")
    expect tab.texts(css(".verdict")) == ["Notice ends Mar 11, 9:00 AM"]
  })
}

test "the question about seconding doesn't follow the reader to another proposal" with test_tabs {
  play(() => {
    (mia, ann) = (maintainer("mia"), joined("ann"))
    mia.send(withdrawing(mia, number: proposed(mia)))
    tab = ann.open_tab("/proposals/{proposed(joined("bo"))}")
    tab.click(css(".earlier a"))
    tab.back()
    tab.click("Second this proposal")
    tab.forward()
    expect tab.address() == "/proposals/1" and not tab.is_visible("Yes, second it")
  })
}

test "a second doesn't hold up a lead who has begun to switch the test off" with test_tabs {
  play(() => {
    omar = maintainer("omar")
    _ = proposed(joined("ann"))
    skip_days(7)
    tab = signed_in("admin").open_tab("/proposals/1")
    tab.click("Switch the test off")
    second_by(omar)
    wait(each(0s, 5s))
    tab.click("Switch it off")
    expect shown_to(omar).closed?.outcome == :switched_off
  })
}

import test_tabs { css }
import server/scenarios { checkpoint, kill, move_clock, start, wait }
import ./board
import ./helpers {
  block, days_left, declining, invited, joined, list_for, maintainer, news_for, off_rows, proposed,
  reported, shown_to, signed_in, skip_days, switched_off, switching_off, switching_on, withdrawing,
}
import ./main { play }
import ./older_data { play_on }
import ./repairs
import ./off

with scenarios

test "only a lead switches a test back on, once, and it can then be proposed afresh" {
  play(() => {
    (lead, ann, mia) = (signed_in("admin"), joined("ann"), maintainer("mia"))
    _ = (switched_off(ann), switched_off(ann, "test_b"))
    for other in [copy ann, mia] {
      expect other.send(switching_on(other)) fails e
        and e.message == "Only a project lead can switch a test back on."
    }

    lead.send(switching_on(lead))
    kill()
    start([])
    expect list_for(ann) == "test_b\n" and shown_to(ann).closed?.outcome == :switched_off
    expect lead.send(switching_on(lead)) fails e
      and e.message == "It's too late: this test has already been switched back on."

    card = shown_to(ann, proposed(ann, "test_a")).card
    expect card.number == 3 and card.stage is :notice and card.notice.days == 7
  })
}

test "a test that was never switched off can't be switched on" {
  play(() => {
    lead = signed_in("admin")
    _ = proposed(lead)
    expect lead.send(switching_on(lead)) fails e
      and e.message == "This test hasn't been switched off."
    lead.send(if each(true, false) { declining(lead) } else { withdrawing(lead) })
    expect lead.send(switching_on(lead)) fails e and e.message.contains("this proposal has already")
  })
}

test "in older data, one switch-on is enough for a test that was switched off twice"
    with test_tabs {
  play_on(:before_comebacks, () => {
    lead = signed_in("admin")
    for (number, latest) in [(1, 4), (2, 5), (3, 6)] {
      expect lead.send(switching_on(lead, number: number)) fails e
        and e.message == "It's too late: this test has been proposed again since, as #{latest}."
    }

    lead.send(switching_on(lead, number: 4))
    lead.send(declining(lead, number: 5))
    expect list_for(lead) == "" and proposed(lead, "test_a") == 7
    tab = lead.open_tab("/proposals/1")
    expect tab.texts(css(".since"))
      == ["A later proposal for this test has taken this one's place."]
    expect tab.count(css("main button")) == 0
  })
}

test "a lead gives a reason, and the page and the Closed screen say when the test came back on"
    with test_tabs {
  play(() => {
    ann = joined("ann")
    _ = switched_off(ann)
    skip_days(3)
    expect not ann.open_tab("/proposals/1").is_visible("Switch back on")
    tab = signed_in("admin").open_tab("/proposals/1")
    expect tab.texts(css(".since")) == ["The test is off, and on the list that CI reads."]
    tab.click("Switch back on")
    tab.type("Why", "  ")
    tab.click("Switch this test back on")
    expect tab.has_text(css(".field-error"), "Write something") and list_for(ann) == "test_a\n"
    tab.type("Why", "The runner was replaced.")
    tab.click("Switch this test back on")
    expect list_for(ann) == "" and tab.count(css("main button")) == 0
    expect tab.texts(css(".verdict")) == ["Closed by Project lead on Mar 9, 2027"]
    expect tab.texts(css(".since")) == ["On Mar 12, 2027, Project lead switched the test back on."]
    expect tab.texts(css(".deed")).last() == "Project lead switched the test back on"
    expect tab.is_visible("The runner was replaced.")

    tab.click("Closed")
    expect tab.texts(css(".stats dd")) == ["1", "0", "0", "0"]
    expect tab.texts(css("tbody :is(td, th)"))
      == ["test_a", "Switched off", "ann", "", "Mar 9, 2027", "Mar 12, 2027"]
  })
}

test "a form that's left open can't undo a later proposal's switch-off" with test_tabs {
  play(() => {
    (ann, (omar, _)) = (joined("ann"), invited("omar", :lead))
    _ = switched_off(ann)
    tab = signed_in("admin").open_tab("/proposals/1")
    tab.click("Switch back on")
    tab.type("Why", "It passes now.")
    omar.send(switching_on(omar))
    expect switched_off(ann) == 2
    wait(each(0s, 5s))  // The page may or may not have heard.
    tab.click("Switch this test back on")
    expect tab.is_visible("It's too late: this test has been proposed again since, as #2.")
    expect list_for(ann) == "test_a\n"
  })
}

// ## Reporting a repair

const titles = css(".report > strong")

test "anyone reports a repair of a test that's off, and can replace their report" with test_tabs {
  play(() => {
    (ann, bo) = (joined("ann"), joined("bo"))
    _ = reported(ann, number: switched_off(ann))
    tab = bo.open_tab("/proposals/1")
    tab.click("Report a repair")
    tab.type("What you changed", "A longer timeout.")
    tab.click("Ask a lead to confirm")
    tab.click("Replace my report")
    tab.type("What you changed", "Port 0.")
    tab.type("Link to the change (optional)", "https://git.example/pull/4")
    tab.click("Ask a lead to confirm")
    expect tab.texts(titles) == [
      "ann's repair is waiting for a lead to confirm it",
      "bo's repair is waiting for a lead to confirm it",
    ]
    expect tab.texts(css(".report p")) == ["The clock is faked.", "Port 0."]
    expect tab.texts(css(".report a")) == ["git.example/pull/4"]
    tab.click("Off")
    expect tab.texts(css(".waiting")) == ["ann: The clock is faked.", "bo: Port 0."]
    expect list_for(bo) == "test_a\n"
  })
}

test "twenty reports in a day leave one repair waiting, and the next is refused" {
  play(() => {
    bo = joined("bo")
    _ = switched_off(joined("ann"))
    for _ in 0..20 {
      _ = reported(bo)
      move_clock(2m)
    }

    expect reported(bo) fails e and e.message.contains("reported a repair 20 times in a day")
    expect bo.send(Server.off.list()).map(it => it.waiting.size) == [1]
    skip_days(1)
    expect reported(bo) succeeds
  })
}

test "a switch-off doesn't start the daily limit afresh" {
  play(() => {
    (lead, mia) = (signed_in("admin"), maintainer("mia"))
    block(mia, 1, number: proposed(lead))
    skip_days(8)
    for _ in 0..20 { _ = reported(mia) }
    lead.send(switching_off(lead))
    expect reported(mia) fails e and e.message.contains("20 times in a day")
  })
}

test "a stranger reports no repair of a proposal that's open, or whose test is on" {
  play(() => {
    (lead, ann, mia, bo) = (signed_in("admin"), joined("ann"), maintainer("mia"), joined("bo"))
    lead.send(switching_on(lead, number: switched_off(ann)))
    for test_name in ["test_b", "test_c", "test_d", "test_e"] { _ = proposed(ann, test_name) }
    block(mia, 1, number: 2)
    ann.send(Server.repairs.confirm(reported(mia, number: 2)))
    ann.send(withdrawing(ann, number: 3))
    lead.send(declining(lead, number: 4))
    for i, why in ["back on", "repaired", "withdrawn", "declined", "haven't promised a repair"] {
      expect reported(bo, number: i + 1) fails e and e.message.contains(why)
    }
  })
}

test "in older data, only the latest proposal for a test takes a repair" {
  play_on(:before_comebacks, () => {
    bo = joined("bo")
    for number in 1..=3 {
      expect reported(bo, number: number) fails e and e.message.contains("proposed again since")
    }

    expect reported(bo, number: 4) succeeds
  })
}

test "a switch-on with a reason credits nobody, and the lead has to have seen what's waiting"
    with test_tabs {
  play(() => {
    (lead, bo) = (signed_in("admin"), joined("bo"))
    _ = reported(lead, number: switched_off(joined("ann")))
    unaware = switching_on(lead)
    _ = reported(bo)
    expect lead.send(unaware) fails e and e.code == "changed_elsewhere"

    tab = lead.open_tab("/proposals/1")
    wait(20s)
    since = checkpoint()
    tab.click("Switch back on")
    expect tab.has_text(css("dialog"), "2 waiting repairs can then never be confirmed.")
    tab.type("Why", "The runner was replaced.")
    tab.click("Switch this test back on")
    expect tab.texts(titles)
      == ["Project lead's repair was never confirmed", "bo's repair was never confirmed"]
    expect shown_to(bo).comeback is some(it) and it.repairer is none
    expect news_for("bo", since) == ["Project lead switched the test back on."]
    expect off_rows(bo.open_tab("/off")) == []
  })
}

// ## Judging a repair

test "a lead sends a repair back, and then confirms it, which switches the test back on"
    with test_tabs {
  play(() => {
    (lead, ann, mia) = (signed_in("admin"), joined("ann"), maintainer("mia"))
    (omar, bo) = (maintainer("omar"), joined("bo"))
    _ = switched_off(ann)
    expect proposed(omar, "TEST_A") fails e and e.message.contains("#1")
    wait(20s)
    since = checkpoint()
    seen = reported(bo)
    for name in ["admin", "ann"] { expect news_for(name, since) == ["bo reported a repair."] }
    for other in [copy ann, mia] {
      expect other.open_tab("/proposals/1").texts(css("main button")) == ["Report a repair"]
      for call in [
        Server.repairs.confirm(seen),
        Server.repairs.send_back(seen, "No."),
        switching_on(other),
      ] {
        expect other.send(call) fails e and e.message.starts_with("Only a project lead")
      }
    }

    tab = lead.open_tab("/")
    tab.click(css(".errands a", showing: "Check bo's repair of a test that's off"))
    tab.click("Send back repair by bo")
    tab.type("Why", "It failed again.")
    tab.click("Send this repair back")
    expect news_for("bo", since) == ["Project lead sent back bo's repair."]
    expect list_for(ann) == "test_a\n" and tab.count(titles) == 0

    skip_days(1)
    _ = reported(bo)
    wait(5s)
    tab.click("Confirm repair by bo")
    expect list_for(ann) == "test_a\n" and tab.has_text(css("dialog"), "The test comes back on")
    tab.click("Yes, it's repaired")
    expect list_for(ann) == ""
      and tab.texts(titles) == ["bo's repair was confirmed by Project lead"]
    expect tab.texts(css(".since")) == ["On Mar 10, 2027, the test came back on by bo's repair."]
    expect tab.texts(css(".deed")) == [
      "ann proposed switching the test off",
      "Project lead switched the test off",
      "bo reported a repair",
      "Project lead sent back bo's repair",
      "bo reported a repair",
      "Project lead confirmed bo's repair, and switched the test back on",
    ]
    expect news_for("bo", since) == [
      "Project lead confirmed bo's repair, and switched the test back on.",
      "Project lead sent back bo's repair.",
    ]

    tab.click("Closed")
    expect tab.texts(css(".stats dd")) == ["1", "0", "0", "0"]
    expect tab.texts(css("tbody :is(td, th)"))
      == ["test_a", "Switched off", "ann", "bo", "Mar 9, 2027", "Mar 10, 2027"]

    card = shown_to(omar, proposed(omar, "TEST_A")).card
    expect card.number == 2 and card.holds.is_empty() and card.clear_at == card.notice.starts + 168h
  })
}

test "a repair that was waiting at the switch-off is the lead's to confirm, and no days come back" {
  play(() => {
    (lead, ann, mia) = (signed_in("admin"), joined("ann"), maintainer("mia"))
    _ = proposed(ann)
    move_clock(1h)
    block(mia, 10)
    skip_days(4)
    before_switch_off = reported(mia)
    move_clock(145h)  // to March 11 at 11:00
    lead.send(switching_off(lead))
    waiting = ann.send(Server.off.list())[0].waiting
    expect waiting.map(it => it.owner) == ["mia"] and days_left(mia) == 11

    confirming = Server.repairs.confirm(Seen.of(waiting[0].report))
    for call in [Server.repairs.confirm(before_switch_off), copy confirming] {
      expect ann.send(call) fails e and e.kind is :forbidden
    }

    skip_days(1)
    lead.send(confirming)
    expect list_for(ann) == ""
      and shown_to(ann).comeback?.repairer == "mia"
      and days_left(mia) == 11
  })
}

test "a lead who was asked as the proposer doesn't switch a test back on unawares" {
  play(() => {
    (lead, mia) = (signed_in("admin"), maintainer("mia"))
    block(mia, 1, number: proposed(lead))
    seen = reported(mia)
    skip_days(8)
    lead.send(switching_off(lead))
    expect lead.send(Server.repairs.confirm(seen)) fails e and e.code == "changed_elsewhere"
  })
}

test "a lead doesn't judge their own repair, and none is judged once the test is back on"
    with test_tabs {
  play(() => {
    (lead, bo, (omar, _)) = (signed_in("admin"), joined("bo"), invited("omar", :lead))
    _ = switched_off(joined("ann"))
    (leads, bos) = (reported(lead), reported(bo))
    for call in [Server.repairs.confirm(leads), Server.repairs.send_back(leads, "No.")] {
      expect lead.send(call) fails e and e.message == "You can't judge your own repair."
    }

    tab = lead.open_tab("/proposals/1")
    expect tab.is_visible("Confirm repair by bo")
    expect not tab.is_visible("Confirm repair by Project lead")

    is_confirmed = each(true, false)
    if is_confirmed {
      omar.send(Server.repairs.confirm(leads))
    } else {
      lead.send(switching_on(lead))
    }

    expect shown_to(bo).comeback?.repairer
      == if is_confirmed { some(Text("Project lead")) } else { none }
    for call in [Server.repairs.confirm(bos), Server.repairs.send_back(bos, "No.")] {
      expect lead.send(call) fails e and e.message.contains("already been switched back on")
    }

    expect lead.send(Server.board.open()).to_judge.is_empty()
  })
}

test "a report that's replaced while the lead is being asked has to be seen first" with test_tabs {
  play(() => {
    (lead, ann, bo) = (signed_in("admin"), joined("ann"), joined("bo"))
    lead.send(switching_on(lead, number: switched_off(ann)))
    _ = reported(bo, number: switched_off(ann))
    tab = lead.open_tab("/proposals/2")
    tab.click("Confirm repair by bo")
    bo.send(Server.repairs.report(2, "Something else.", none))
    wait(each(0s, 5s))  // The page may or may not have heard.
    tab.click("Yes, it's repaired")
    wait(5s)
    expect tab.screen().contains("has changed") and list_for(ann) == "test_a\n"
    expect tab.texts(css(".report p")) == ["Something else."]
    tab.click("Confirm repair by bo")
    tab.click("Yes, it's repaired")
    expect list_for(ann) == ""
  })
}

test "a lead's board shows others' repairs of tests that are off, and nobody else's does"
    with test_tabs {
  play(() => {
    (lead, ann, mia, bo) = (signed_in("admin"), joined("ann"), maintainer("mia"), joined("bo"))
    _ = (switched_off(ann), switched_off(ann, "test_b"))
    _ = (reported(lead), reported(bo), reported(mia, number: 2))
    if each(true, false) { _ = proposed(ann, "test_open") }
    for other in [ann, mia, bo] { expect other.open_tab("/").count(css(".errands")) == 0 }

    tab = lead.open_tab("/")
    expect tab.texts(css(".errands strong"))
      == ["Check bo's repair of a test that's off", "Check mia's repair of a test that's off"]
    tab.type("Search", each("test_b", "MIA"))
    expect tab.texts(css(".errands small")) == ["test_b"]
  })
}

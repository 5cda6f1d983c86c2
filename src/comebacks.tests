import calls { ExportCall }
import test_tabs { css }
import server/scenarios { TestClient, checkpoint, kill, move_clock, start, wait }
import ./account { joined, signed_in }
import ./blocks { block, maintainer, skip_days }
import ./closing { declining, switching_off, withdrawing }
import ./letters { news_for }
import ./main { play }
import ./off { list_for, off_rows, play_on_earlier_data, switched_off }
import ./people { invited }
import ./proposals { proposed, shown_to }
import ./repairs { reported }

with scenarios

// The call that a lead's page would send, going by what it shows now.
pub fn switching_on(lead: TestClient, number: Int = 1) -> ExportCall<()> {
  Server.comebacks.switch_on(Seen.of(shown_to(lead, number).situation), "It passes now.")
}

test "only a lead switches a test back on, once, and it can then be proposed afresh" {
  play(() => {
    (lead, ann, mia) = (signed_in("admin"), joined("ann"), maintainer("mia"))
    _ = (switched_off(ann), switched_off(ann, "test_b"))
    for other in [copy ann, mia] {
      expect other.send(switching_on(other)) fails e
        and e.message == "Only a project lead can switch a test back on."
    }

    lead.send(switching_on(lead))
    kill()
    start([])
    expect list_for(ann) == "test_b\n" and shown_to(ann).closed?.outcome == :switched_off
    expect lead.send(switching_on(lead)) fails e
      and e.message == "It's too late: this test has already been switched back on."

    card = shown_to(ann, proposed(ann, "test_a")).card
    expect card.number == 3 and card.stage is :notice and card.notice.days == 7
  })
}

test "a test that was never switched off can't be switched on" {
  play(() => {
    lead = signed_in("admin")
    _ = proposed(lead)
    expect lead.send(switching_on(lead)) fails e
      and e.message == "This test hasn't been switched off."
    lead.send(if each(true, false) { declining(lead) } else { withdrawing(lead) })
    expect lead.send(switching_on(lead)) fails e and e.message.contains("this proposal has already")
  })
}

test "in older data, one switch-on is enough for a test that was switched off twice"
    with test_tabs {
  play_on_earlier_data(() => {
    lead = signed_in("admin")
    for (number, latest) in [(1, 4), (2, 5), (3, 6)] {
      expect lead.send(switching_on(lead, number: number)) fails e
        and e.message == "It's too late: this test has been proposed again since, as #{latest}."
    }

    lead.send(switching_on(lead, number: 4))
    lead.send(declining(lead, number: 5))
    expect list_for(lead) == "" and proposed(lead, "test_a") == 7
    tab = lead.open_tab("/proposals/1")
    expect tab.texts(css(".since"))
      == ["A later proposal for this test has taken this one's place."]
    expect tab.count(css("main button")) == 0
  })
}

test "a lead gives a reason, and the page and the Closed screen say when the test came back on"
    with test_tabs {
  play(() => {
    ann = joined("ann")
    _ = switched_off(ann)
    skip_days(3)
    expect not ann.open_tab("/proposals/1").is_visible("Switch back on")
    tab = signed_in("admin").open_tab("/proposals/1")
    expect tab.texts(css(".since")) == ["The test is off, and on the list that CI reads."]
    tab.click("Switch back on")
    tab.type("Why", "  ")
    tab.click("Switch this test back on")
    expect tab.has_text(css(".field-error"), "Write something") and list_for(ann) == "test_a\n"
    tab.type("Why", "The runner was replaced.")
    tab.click("Switch this test back on")
    expect list_for(ann) == "" and tab.count(css("main button")) == 0
    expect tab.texts(css(".verdict")) == ["Closed by Project lead on Mar 9, 2027"]
    expect tab.texts(css(".since")) == ["On Mar 12, 2027, Project lead switched the test back on."]
    expect tab.texts(css(".deed")).last() == "Project lead switched the test back on"
    expect tab.is_visible("The runner was replaced.")

    tab.click("Closed")
    expect tab.texts(css(".stats dd")) == ["1", "0", "0", "0"]
    expect tab.texts(css("tbody :is(td, th)"))
      == ["test_a", "Switched off", "ann", "", "Mar 9, 2027", "Mar 12, 2027"]
  })
}

test "a form that's left open can't undo a later proposal's switch-off" with test_tabs {
  play(() => {
    (ann, (omar, _)) = (joined("ann"), invited("omar", :lead))
    _ = switched_off(ann)
    tab = signed_in("admin").open_tab("/proposals/1")
    tab.click("Switch back on")
    tab.type("Why", "It passes now.")
    omar.send(switching_on(omar))
    expect switched_off(ann) == 2
    wait(each(0s, 5s))  // The page may or may not have heard.
    tab.click("Switch this test back on")
    expect tab.is_visible("It's too late: this test has been proposed again since, as #2.")
    expect list_for(ann) == "test_a\n"
  })
}

// ## Reporting a repair

const titles = css(".report > strong")

test "anyone reports a repair of a test that's off, and can replace their report" with test_tabs {
  play(() => {
    (ann, bo) = (joined("ann"), joined("bo"))
    _ = reported(ann, number: switched_off(ann))
    tab = bo.open_tab("/proposals/1")
    tab.click("Report a repair")
    tab.type("What you changed", "A longer timeout.")
    tab.click("Ask a lead to confirm")
    tab.click("Replace my report")
    tab.type("What you changed", "Port 0.")
    tab.type("Link to the change (optional)", "https://git.example/pull/4")
    tab.click("Ask a lead to confirm")
    expect tab.texts(titles) == [
      "ann's repair is waiting for a lead to confirm it",
      "bo's repair is waiting for a lead to confirm it",
    ]
    expect tab.texts(css(".report p")) == ["The clock is faked.", "Port 0."]
    expect tab.texts(css(".report a")) == ["git.example/pull/4"]
    tab.click("Off")
    expect tab.texts(css(".waiting")) == ["ann: The clock is faked.", "bo: Port 0."]
    expect list_for(bo) == "test_a\n"
  })
}

test "twenty reports in a day leave one repair waiting, and the next is refused" {
  play(() => {
    bo = joined("bo")
    _ = switched_off(joined("ann"))
    for _ in 0..20 {
      _ = reported(bo)
      move_clock(2m)
    }

    expect reported(bo) fails e and e.message.contains("reported a repair 20 times in a day")
    expect bo.send(Server.off.list()).map(it => it.waiting.size) == [1]
    skip_days(1)
    expect reported(bo) succeeds
  })
}

test "a switch-off doesn't start the daily limit afresh" {
  play(() => {
    (lead, mia) = (signed_in("admin"), maintainer("mia"))
    block(mia, 1, number: proposed(lead))
    skip_days(8)
    for _ in 0..20 { _ = reported(mia) }
    lead.send(switching_off(lead))
    expect reported(mia) fails e and e.message.contains("20 times in a day")
  })
}

test "a stranger reports no repair of a proposal that's open, or whose test is on" {
  play(() => {
    (lead, ann, mia, bo) = (signed_in("admin"), joined("ann"), maintainer("mia"), joined("bo"))
    lead.send(switching_on(lead, number: switched_off(ann)))
    for test_name in ["test_b", "test_c", "test_d", "test_e"] { _ = proposed(ann, test_name) }
    block(mia, 1, number: 2)
    ann.send(Server.repairs.confirm(reported(mia, number: 2)))
    ann.send(withdrawing(ann, number: 3))
    lead.send(declining(lead, number: 4))
    for i, why in ["back on", "repaired", "withdrawn", "declined", "haven't promised a repair"] {
      expect reported(bo, number: i + 1) fails e and e.message.contains(why)
    }
  })
}

test "in older data, only the latest proposal for a test takes a repair" {
  play_on_earlier_data(() => {
    bo = joined("bo")
    for number in 1..=3 {
      expect reported(bo, number: number) fails e and e.message.contains("proposed again since")
    }

    expect reported(bo, number: 4) succeeds
  })
}

test "a switch-on with a reason credits nobody, and the lead has to have seen what's waiting"
    with test_tabs {
  play(() => {
    (lead, bo) = (signed_in("admin"), joined("bo"))
    _ = reported(lead, number: switched_off(joined("ann")))
    unaware = switching_on(lead)
    _ = reported(bo)
    expect lead.send(unaware) fails e and e.code == "changed_elsewhere"

    tab = lead.open_tab("/proposals/1")
    wait(20s)
    since = checkpoint()
    tab.click("Switch back on")
    expect tab.has_text(css("dialog"), "2 waiting repairs can then never be confirmed.")
    tab.type("Why", "The runner was replaced.")
    tab.click("Switch this test back on")
    expect tab.texts(titles)
      == ["Project lead's repair was never confirmed", "bo's repair was never confirmed"]
    expect shown_to(bo).back_on is some(back) and back.repairer is none
    expect news_for("bo", since) == ["Project lead switched the test back on."]
    expect off_rows(bo.open_tab("/off")) == []
  })
}

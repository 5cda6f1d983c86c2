import calls { ExportCall }
import test_tabs { css }
import server/scenarios { TestClient, kill, start, wait }
import ./account { joined, signed_in }
import ./blocks { maintainer, skip_days }
import ./closing { declining, withdrawing }
import ./main { play }
import ./off { list_for, play_on_earlier_data, switched_off }
import ./people { invited }
import ./proposals { proposed, shown_to }

with scenarios

// The call that a lead's page would send, going by what it shows now.
pub fn switching_on(lead: TestClient, number: Int = 1) -> ExportCall<()> {
  Server.comebacks.switch_on(Seen.of(shown_to(lead, number).situation), "It passes now.")
}

test "only a lead switches a test back on, once, and it can then be proposed afresh" {
  play(() => {
    (lead, ann, mia) = (signed_in("admin"), joined("ann"), maintainer("mia"))
    _ = (switched_off(ann), switched_off(ann, "test_b"))
    for other in [copy ann, mia] {
      expect other.send(switching_on(other)) fails e
        and e.message == "Only a project lead can switch a test back on."
    }

    lead.send(switching_on(lead))
    kill()
    start([])
    expect list_for(ann) == "test_b\n" and shown_to(ann).closed?.outcome == :switched_off
    expect lead.send(switching_on(lead)) fails e
      and e.message == "It's too late: this test has already been switched back on."

    card = shown_to(ann, proposed(ann, "test_a")).card
    expect card.number == 3 and card.stage is :notice and card.notice.days == 7
  })
}

test "a test that was never switched off can't be switched on" {
  play(() => {
    lead = signed_in("admin")
    _ = proposed(lead)
    expect lead.send(switching_on(lead)) fails e
      and e.message == "This test hasn't been switched off."
    lead.send(if each(true, false) { declining(lead) } else { withdrawing(lead) })
    expect lead.send(switching_on(lead)) fails e and e.message.contains("this proposal has already")
  })
}

test "in older data, one switch-on is enough for a test that was switched off twice"
    with test_tabs {
  play_on_earlier_data(() => {
    lead = signed_in("admin")
    for (number, latest) in [(1, 4), (2, 5), (3, 6)] {
      expect lead.send(switching_on(lead, number: number)) fails e
        and e.message == "It's too late: this test has been proposed again since, as #{latest}."
    }

    lead.send(switching_on(lead, number: 4))
    lead.send(declining(lead, number: 5))
    expect list_for(lead) == "" and proposed(lead, "test_a") == 7
    tab = lead.open_tab("/proposals/1")
    expect tab.texts(css(".since"))
      == ["A later proposal for this test has taken this one's place."]
    expect tab.count(css("main button")) == 0
  })
}

test "a lead gives a reason, and the page and the Closed screen say when the test came back on"
    with test_tabs {
  play(() => {
    ann = joined("ann")
    _ = switched_off(ann)
    skip_days(3)
    expect not ann.open_tab("/proposals/1").is_visible("Switch back on")
    tab = signed_in("admin").open_tab("/proposals/1")
    expect tab.texts(css(".since")) == ["The test is off, and on the list that CI reads."]
    tab.click("Switch back on")
    tab.type("Why", "  ")
    tab.click("Switch this test back on")
    expect tab.has_text(css(".field-error"), "Write something") and list_for(ann) == "test_a\n"
    tab.type("Why", "The runner was replaced.")
    tab.click("Switch this test back on")
    expect list_for(ann) == "" and tab.count(css("main button")) == 0
    expect tab.texts(css(".verdict")) == ["Closed by Project lead on Mar 9, 2027"]
    expect tab.texts(css(".since")) == ["On Mar 12, 2027, Project lead switched the test back on."]
    expect tab.texts(css(".deed")).last() == "Project lead switched the test back on"
    expect tab.is_visible("The runner was replaced.")

    tab.click("Closed")
    expect tab.texts(css(".stats dd")) == ["1", "0", "0", "0"]
    expect tab.texts(css("tbody :is(td, th)"))
      == ["test_a", "Switched off", "ann", "", "Mar 9, 2027", "Mar 12, 2027"]
  })
}

test "a form that's left open can't undo a later proposal's switch-off" with test_tabs {
  play(() => {
    (ann, (omar, _)) = (joined("ann"), invited("omar", :lead))
    _ = switched_off(ann)
    tab = signed_in("admin").open_tab("/proposals/1")
    tab.click("Switch back on")
    tab.type("Why", "It passes now.")
    omar.send(switching_on(omar))
    expect switched_off(ann) == 2
    wait(each(0s, 5s))  // The page may or may not have heard.
    tab.click("Switch this test back on")
    expect tab.is_visible("It's too late: this test has been proposed again since, as #2.")
    expect list_for(ann) == "test_a\n"
  })
}

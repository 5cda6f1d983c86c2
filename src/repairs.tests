import test_tabs { css }
import server/scenarios { wait }
import ./helpers {
  block, days_left, declining, invited, joined, maintainer, proposed, reported, signed_in,
  skip_days, switching_off,
}
import ./main { play }
import ./people

with scenarios

test "an early repair gives each maintainer their unused days back, once" {
  play(() => {
    (ann, mia, max) = (joined("ann"), maintainer("mia"), maintainer("max"))
    block(mia, 10, number: proposed(ann))
    block(mia, 4)
    block(max, 2)
    wait(60h)
    confirming = Server.repairs.confirm(reported(mia))
    ann.send(confirming)
    expect ann.send(confirming) fails e and e.message.contains("already been repaired")
    expect (days_left(mia), days_left(max)) == (21 - 3, 21 - 2)
  })
}

test "days go back to the quarter that paid for them, and don't add to the next" {
  play(() => {
    skip_days(29)
    (ann, mia) = (joined("ann"), maintainer("mia"))
    block(mia, 20, number: proposed(ann))
    skip_days(3)
    block(mia, 5, number: proposed(ann, "test_other"))
    ann.send(Server.repairs.confirm(reported(mia)))
    expect days_left(mia) == 16
  })
}

test "nobody but the proposer judges a repair" {
  play(() => {
    mia = maintainer("mia")
    block(mia, 10, number: proposed(joined("ann")))
    seen = reported(mia)
    for other in [mia, joined("bo"), signed_in("admin")] {
      expect other.send(Server.repairs.confirm(seen)) fails e and e.kind is :forbidden
      expect other.send(Server.repairs.send_back(seen, "No.")) fails e and e.kind is :forbidden
    }
  })
}

test "a maintainer can't confirm their own repair, even as the proposer" with test_tabs {
  play(() => {
    mia = maintainer("mia")
    block(mia, 10, number: proposed(mia))
    expect mia.send(Server.repairs.confirm(reported(mia))) fails e
      and e.message == "You can't judge your own repair."
    tab = mia.open_tab("/proposals/1")
    expect tab.is_visible("The clock is faked.") and not tab.is_visible("Confirm repair by mia")
    expect mia.open_tab("/").count(css(".errands")) == 0
  })
}

test "only someone who has blocked a proposal reports a repair" {
  play(() => {
    _ = proposed(joined("ann"))
    expect reported(maintainer("mia")) fails e and e.kind is :forbidden
  })
}

test "a demoted maintainer can still report the repair that they promised" with test_tabs {
  play(() => {
    (ann, (mia, mia_id)) = (joined("ann"), invited("mia", :maintainer))
    block(mia, 10, number: proposed(ann))
    signed_in("admin").send(Server.people.set_role(mia_id, :contributor))
    expect mia.open_tab("/proposals/1").is_visible("Report my repair")
    ann.send(Server.repairs.confirm(reported(mia)))
    expect days_left(mia) == 20
  })
}

test "a repair that was replaced or sent back isn't confirmed from a page that's behind" {
  play(() => {
    (ann, mia) = (joined("ann"), maintainer("mia"))
    block(mia, 10, number: proposed(ann))
    first = reported(mia)
    wait(1m)
    second = reported(mia)
    expect ann.send(Server.repairs.confirm(first)) fails e and e.code == "changed_elsewhere"
    ann.send(Server.repairs.send_back(second, "It failed again."))
    expect ann.send(Server.repairs.confirm(second)) fails e and e.message.contains("isn't waiting")
  })
}

test "a waiting repair doesn't stop a switch-off, but the lead has to have seen it" {
  play(() => {
    (lead, mia) = (signed_in("admin"), maintainer("mia"))
    block(mia, 8, number: proposed(joined("ann")))
    skip_days(9)
    unaware = switching_off(lead)
    _ = reported(mia)
    expect lead.send(unaware) fails e and e.code == "changed_elsewhere"
    aware = switching_off(lead)
    _ = reported(mia)
    lead.send(aware)
  })
}

test "a repair is reported, sent back, reported again and confirmed" with test_tabs {
  play(() => {
    (ann, mia) = (joined("ann"), maintainer("mia"))
    block(mia, 10, number: proposed(ann))
    wait(30h)
    (anns, mias) = (ann.open_tab("/proposals/1"), mia.open_tab("/proposals/1"))
    mias.click("Report my repair")
    mias.type("What you changed", "A longer timeout.")
    mias.click("Ask the proposer to confirm")
    wait(2s)
    anns.click("Send back repair by mia")
    anns.type("Why", "It failed twice more.")
    anns.click("Send this repair back")
    wait(2s)
    expect mias.is_visible("It failed twice more.") and mias.is_visible("Report my repair")

    _ = reported(mia)
    wait(2s)
    anns.click("Confirm repair by mia")
    anns.click("Yes, it's repaired")
    expect anns.is_visible("Repaired") and anns.is_visible("Repair confirmed by ann")
    expect anns.texts(css(".deed")) == [
      "ann proposed switching the test off",
      "mia blocked the proposal for 10 days",
      "mia reported a repair",
      "ann sent back mia's repair",
      "mia reported a repair",
      "ann confirmed mia's repair",
      "ann gave back 8 unused days",
    ]
  })
}

test "of two repairs, only the one that the proposer says yes to is confirmed" with test_tabs {
  play(() => {
    (ann, mia, max) = (joined("ann"), maintainer("mia"), maintainer("max"))
    _ = proposed(ann, "test_other")
    block(mia, 10, number: proposed(ann))
    block(max, 10, number: 2)
    _ = reported(mia, number: 2)
    maxs = max.open_tab("/proposals/2")
    maxs.click("Report my repair")
    maxs.type("What you changed", "Port 0.")
    maxs.type("Link to the change (optional)", "https://git.example/pull/4")
    maxs.click("Ask the proposer to confirm")

    (tab, titles) = (ann.open_tab("/proposals/2"), css(".report > strong"))
    expect tab.texts(css(".report a")) == ["git.example/pull/4"]
    tab.click("Confirm repair by mia")
    tab.click("Cancel")
    expect tab.texts(titles) == List.filled(2, Text("Repair waiting for ann to confirm"))
    tab.click("Confirm repair by max")
    tab.click("Yes, it's repaired")
    expect tab.texts(titles) == ["Repair never confirmed", "Repair confirmed by ann"]
  })
}

test "a declined proposal keeps a report under its promise, as never confirmed" with test_tabs {
  play(() => {
    (lena, ann, mia) = (signed_in("admin"), joined("ann"), maintainer("mia"))
    block(mia, 10, number: proposed(ann))
    _ = reported(mia)
    wait(25h)
    lena.send(declining(lena))
    tab = ann.open_tab("/proposals/1")
    expect tab.texts(css(".terms")) == ["10 days pledged, 8 given back"]
    expect tab.texts(css(".promise .report > *"))
      == ["Repair never confirmed", "The clock is faked."]
    expect not tab.is_visible("Reported repairs") and tab.count(css("main button")) == 0
  })
}

import test_tabs { BrowserTab, css }
import server/scenarios { checkpoint, kill, move_clock, start, wait }
import ./allowances
import ./helpers {
  block, days_left, giving, invited, joined, maintainer, proposed, removing, reported, setting,
  shown_to, signed_in, skip_days, standing, withdrawing,
}
import ./main { play }
import ./people
import ./repairs

with scenarios

test "a lead gives themselves an allowance, changes it and removes it" {
  play(() => {
    (lead, _) = (signed_in("admin"), maintainer("mia"))
    for days in [90, 1, 21] {
      lead.send(giving(lead, "Project lead", days))
      expect standing(lead, "Project lead") == "{days} of {days}, own"
      expect standing(lead, "mia") == "21 of 21"
    }

    lead.send(removing(lead, "Project lead"))
    expect standing(lead, "Project lead") == "21 of 21"
  })
}

test "the standard allowance leaves an own one alone, which lasts into the next quarter" {
  play(() => {
    (lena, mia, _) = (signed_in("admin"), maintainer("mia"), maintainer("omar"))
    lena.send(giving(lena, "mia", 40))
    block(mia, 30, number: proposed(joined("ann")))
    _ = lena.send(setting(allowance: 14))
    expect (standing(mia, "mia"), standing(mia, "omar")) == ("10 of 40, own", "14 of 14")
    skip_days(31)
    expect standing(signed_in("ann"), "mia") == "40 of 40, own"
  })
}

test "an own allowance that equals the standard one lasts through a demotion, or being disabled" {
  play(() => {
    (lena, _, (omar, id)) = (signed_in("admin"), maintainer("mia"), invited("omar", :maintainer))
    lena.send(giving(lena, "omar", 21))
    _ = lena.send(setting(allowance: 30))
    expect (standing(lena, "omar"), standing(lena, "mia")) == ("21 of 21, own", "30 of 30")
    lena.send(Server.people.set_role(id, :contributor))
    expect block(omar, 1, number: proposed(joined("ann"))) fails e and e.kind is :forbidden
    lena.send(Server.people.set_role(id, :maintainer))
    expect standing(lena, "omar") == "21 of 21, own"
    for is_disabled in [true, false] { lena.send(Server.people.set_disabled(id, is_disabled)) }
    expect standing(lena, "omar") == "21 of 21, own"
  })
}

test "an allowance isn't cut or removed if that would leave less than has been spent" {
  play(() => {
    (lena, mia) = (signed_in("admin"), maintainer("mia"))
    lena.send(giving(lena, "mia", 40))
    block(mia, 30, number: proposed(joined("ann")))
    refusal = "mia has already spent 30 days this quarter, so their allowance can't go down to"
    expect lena.send(giving(lena, "mia", 29)) fails e and e.message == "{refusal} 29."
    expect lena.send(removing(lena, "mia")) fails e and e.message == "{refusal} 21."
    lena.send(giving(lena, "mia", 30))
    expect standing(lena, "mia") == "0 of 30, own"

    skip_days(31)
    in_april = signed_in("admin")
    in_april.send(removing(in_april, "mia"))
    expect standing(in_april, "mia") == "21 of 21"
  })
}

test "days go back to last quarter, though it cost more than the allowance is now" {
  play(() => {
    (lena, mia, ann) = (signed_in("admin"), maintainer("mia"), joined("ann"))
    lena.send(giving(lena, "mia", 90))
    block(mia, 90, number: proposed(ann))
    skip_days(31)
    (lena_in_april, ann_in_april) = (signed_in("admin"), signed_in("ann"))
    lena_in_april.send(giving(lena_in_april, "mia", 1))
    ann_in_april.send(withdrawing(ann_in_april))
    expect ann_in_april.send(Server.allowances.ledger()).map(it => it.cost) == [32]
    expect standing(ann_in_april, "mia") == "1 of 1, own"
  })
}

test "what someone has spent holds up the standard allowance again once they're back on it" {
  play(() => {
    (lena, (mia, id)) = (signed_in("admin"), invited("mia", :maintainer))
    lena.send(giving(lena, "mia", 40))
    block(mia, 21, number: proposed(joined("ann")))
    lena.send(removing(lena, "mia"))
    lena.send(Server.people.set_role(id, each(:maintainer, :contributor)))
    expect lena.send(setting(allowance: 20)) fails e and e.message.contains("spent 21 days")
  })
}

test "a lead can't change the allowance of anyone who isn't listed" {
  play(() => {
    (lena, _, (_, max_id)) = (signed_in("admin"), joined("ann"), invited("max", :maintainer))
    lena.send(Server.people.set_disabled(max_id, true))
    lena.send(Server.people.invite("new", "new@example.com", :maintainer))
    ids = lena.send(Server.people.list()).filter(it => it.may_change).map(it => it.id)
    expect ids.size == 3
    for owner_id in ids + ["nobody", ""] {
      seen = Seen.of(Grant { owner_id, days: none, revision: none })
      for call in [Server.own_allowances.give(seen, 40), Server.own_allowances.remove(seen)] {
        expect lena.send(call) fails e and e.message.starts_with("Only someone who can block")
      }
    }
  })
}

test "a change from an old starting point is refused, even if the days are as they were" {
  play(() => {
    (lena, (omar, _), _) = (signed_in("admin"), invited("omar", :lead), maintainer("mia"))
    late = giving(lena, "mia", each(12, 30))
    omar.send(giving(omar, "mia", 30))
    expect lena.send(late) fails e and e.message.contains("is now 30 days")
    late_removing = removing(lena, "mia")
    omar.send(removing(omar, "mia"))
    expect lena.send(late) fails e and e.message.contains("is now 21 days")
    omar.send(giving(omar, "mia", 30))
    expect lena.send(late_removing) fails e and e.message.contains("is now 30 days")
    expect standing(lena, "mia") == "30 of 30, own"
  })
}

test "a pledge, a new standard or a change to someone else's doesn't put a lead's page out of date" {
  play(() => {
    (lena, mia, _) = (signed_in("admin"), maintainer("mia"), maintainer("omar"))
    change = giving(lena, "mia", 12)
    block(mia, 5, number: proposed(joined("ann")))
    _ = lena.send(setting(allowance: 30))
    lena.send(giving(lena, "omar", 10))
    lena.send(change)
    expect standing(lena, "mia") == "7 of 12, own"
  })
}

// ## Through the page

// Each card's days and its mark, in the order that their owners joined.
fn cards(tab: BrowserTab) -> List<Text> {
  List.filled_by(tab.count(css(".balances .card")), i => {
    tab.texts(css(".balances .card:nth-child({i + 1}) :is(p, .badge)")).join(", ")
  })
}

fn fill_in(tab: BrowserTab, name: Str, days: Str) {
  tab.click("Change {name}'s allowance")
  tab.type("Own allowance, in days", days)
}

test "a lead gives two allowances, which everyone sees, even after a restart, and nobody is mailed"
    with test_tabs {
  play(() => {
    (lena, _, _, ann) = (signed_in("admin"), maintainer("mia"), maintainer("omar"), joined("ann"))
    (office, since) = (lena.open_tab("/allowances"), checkpoint())
    for (name, days) in [("mia", "40"), ("omar", "10")] {
      fill_in(office, name, days)
      office.click("Save")
    }

    expected: List<Text> = [
      "21 of 21 days left",
      "40 of 40 days left, Own allowance",
      "10 of 10 days left, Own allowance",
    ]
    expect cards(ann.open_tab("/allowances")) == expected
    kill()
    start([])
    expect cards(ann.open_tab("/allowances")) == expected
    wait(20s)
    expect since.outgoing_calls("MAIL").is_empty()
  })
}

test "an own allowance that equals the standard one is marked, and stays when that's raised"
    with test_tabs {
  play(() => {
    (lena, _, _, ann) = (signed_in("admin"), maintainer("mia"), maintainer("omar"), joined("ann"))
    lena.send(giving(lena, "mia", 21))
    mias = "21 of 21 days left, Own allowance"
    expect cards(ann.open_tab("/allowances"))[1..] == [mias, "21 of 21 days left"]
    _ = lena.send(setting(allowance: 30))
    expect cards(ann.open_tab("/allowances"))[1..] == [mias, "30 of 30 days left"]
  })
}

test "an allowance is given and removed around a block, which doesn't move" with test_tabs {
  play(() => {
    (lena, omar, ann) = (signed_in("admin"), maintainer("omar"), joined("ann"))
    move_clock(1h)  // to March 1 at 10:00
    block(omar, 8, number: proposed(ann))
    (office, clear_at) = (lena.open_tab("/allowances"), shown_to(ann).card.clear_at)
    expect cards(office)[1] == "13 of 21 days left"
    fill_in(office, "omar", "10")
    expect office.is_visible(
      "They have the standard allowance of 21 days, and have spent 8 this quarter."
    )
    expect not office.is_visible("Remove it")
    office.click("Save")
    expect cards(office)[1] == "2 of 10 days left, Own allowance"
    expect shown_to(ann).card.clear_at == clear_at
    expect ann.open_tab("/proposals/1").is_visible("Blocked by omar until Mar 9, 10:00 AM")

    confirming = Server.repairs.confirm(reported(omar))
    move_clock(71h)  // to March 4 at 09:00
    ann.send(confirming)
    office.reload()
    expect cards(office)[1] == "7 of 10 days left, Own allowance"
    office.click("Change omar's allowance")
    expect office.value("Own allowance, in days") == "10"
    office.click("Remove it")
    expect cards(office) == ["21 of 21 days left", "18 of 21 days left"]
    expect not office.is_visible("Cancel")
  })
}

test "only a lead is offered a way to change an allowance, or let do it" with test_tabs {
  play(() => {
    (lena, mia, ann) = (signed_in("admin"), maintainer("mia"), joined("ann"))
    lena.send(giving(lena, "mia", 40))
    expect lena.open_tab("/allowances").count(css(".balances button")) == 2
    for other in [mia, ann] {
      expect other.open_tab("/allowances").count(css(".balances button")) == 0
      for call in [
        giving(other, "Project lead", 5),
        giving(other, "mia", 90),
        removing(other, "mia"),
      ] {
        expect other.send(call) fails e and e.kind is :forbidden
      }
    }

    expect (standing(lena, "Project lead"), standing(lena, "mia")) == ("21 of 21", "40 of 40, own")
  })
}

test "the form says why it refuses some days, and a blank doesn't remove an allowance"
    with test_tabs {
  play(() => {
    (lena, mia) = (signed_in("admin"), maintainer("mia"))
    lena.send(giving(lena, "mia", 40))
    block(mia, 30, number: proposed(lena))
    (typed, why) = each(
      ("0", "Choose from 1 to 90 days."),
      ("91", "Choose from 1 to 90 days."),
      ("", "This is required."),
      ("35.5", "Enter a whole number."),
      ("29", "mia has already spent 30 days this quarter, so their allowance can't go down to 29."),
    )
    office = lena.open_tab("/allowances")
    fill_in(office, "mia", typed)
    office.click("Save")
    expect office.is_visible(why)
    office.click("Remove it")
    expect office.has_text(css("dialog"), "so their allowance can't go down to 21.")
    expect standing(lena, "mia") == "10 of 40, own"
  })
}

test "what was typed for one person and cancelled doesn't turn up in another's form"
    with test_tabs {
  play(() => {
    (lena, _, _) = (signed_in("admin"), maintainer("mia"), maintainer("omar"))
    office = lena.open_tab("/allowances")
    fill_in(office, "mia", "40")
    if each(true, false) { office.click("Cancel") } else { office.reload() }
    office.click("Change omar's allowance")
    expect office.value("Own allowance, in days") == "" and standing(lena, "mia") == "21 of 21"
  })
}

test "the second of two leads is refused, sees the first one's change, and can then save"
    with test_tabs {
  play(() => {
    (lena, (omar, _), _) = (signed_in("admin"), invited("omar", :lead), maintainer("mia"))
    (lenas, omars) = (lena.open_tab("/allowances"), omar.open_tab("/allowances"))
    fill_in(lenas, "mia", "12")
    fill_in(omars, "mia", "30")

    // Her page stops the save if it has heard of his by then, and otherwise the server does.
    if each(true, false) {
      omars.click("Save")
      lenas.click("Save")
    } else {
      lenas.set_network(:late_request(5s))
      lenas.click("Save")
      omars.click("Save")
      wait(10s)
      lenas.set_network(:ok)
      expect lenas.has_text(
        css("dialog"),
        "mia's allowance has just been changed, and is now 30 days.",
      )
    }

    expect lenas.has_text(css("dialog"), "They have their own allowance of 30 days")
    expect standing(lena, "mia") == "30 of 30, own"
    lenas.click("Save")
    expect cards(lenas)[2] == "12 of 12 days left, Own allowance"
  })
}

test "the form for a pledge goes by the maintainer's own allowance" with test_tabs {
  play(() => {
    (lena, mia, omar, ann) =
      (signed_in("admin"), maintainer("mia"), maintainer("omar"), joined("ann"))
    lena.send(giving(lena, "mia", 40))
    block(mia, 30, number: proposed(ann))
    tab = mia.open_tab("/proposals/{proposed(ann, "test_other")}")
    tab.click("Block and promise a repair")
    expect tab.texts(css(".preview p")) == ["You can pledge up to 10 days."]
    tab.type("What you'll do to repair it", "Fake the clock.")
    tab.type("Days to pledge", "11")
    tab.click("Pledge")
    expect tab.is_visible("You have 10 days left this quarter.") and days_left(mia) == 10
    tab.type("Days to pledge", "10")
    tab.click("Pledge")
    expect tab.texts(css(".verdict")) == ["Blocked by mia until Mar 11, 9:00 AM"]

    listed = omar.open_tab("/allowances")
    expect cards(listed)
      == ["21 of 21 days left", "0 of 40 days left, Own allowance", "21 of 21 days left"]
    expect listed.count(css(".day-meter span")) == 82 and listed.count(css(".unspent")) == 42
  })
}

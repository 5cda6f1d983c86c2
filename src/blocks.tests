import test_tabs { css, role }
import server/scenarios
import ./helpers {
  block, days_left, first_pledge, invited, joined, maintainer, proposed, shown_to, signed_in,
  skip_days,
}
import ./main { play }
import ./people

with scenarios

test "a proposal is clear only when its notice and every block have ended" {
  play(() => {
    (ann, mia, max) = (joined("ann"), maintainer("mia"), maintainer("max"))
    _ = proposed(ann)
    block(mia, 10)
    block(max, 8)
    expect (days_left(mia), days_left(max)) == (11, 13)
    skip_days(9)
    expect shown_to(ann).card.stage is :blocked
    skip_days(1)
    expect shown_to(ann).card.stage is :clear and days_left(mia) == 11
  })
}

test "a maintainer can spend their whole allowance, over several proposals, and no more" {
  play(() => {
    (ann, mia) = (joined("ann"), maintainer("mia"))
    block(mia, 20, number: proposed(ann, "test_a"))
    second = proposed(ann, "test_b")
    expect block(mia, 2, number: second) fails e
      and e.message == "You have 1 day left this quarter."
    block(mia, 1, number: second)
    expect days_left(mia) == 0
  })
}

test "a block is paid for by the quarter in which it's pledged" {
  play(() => {
    (ann, mia) = (joined("ann"), maintainer("mia"))
    skip_days(29)
    block(mia, 21, number: proposed(ann))
    skip_days(2)  // It's April now, and her session has ended.
    in_april = signed_in("mia")
    expect days_left(in_april) == 21 and shown_to(in_april).card.stage is :blocked
  })
}

test "an extension starts when the running block ends, but a late one starts at once" {
  play(() => {
    (ann, mia) = (joined("ann"), maintainer("mia"))
    block(mia, 8, number: proposed(ann))
    first_end = shown_to(ann).card.clear_at
    skip_days(3)
    block(mia, 2)
    expect shown_to(ann).card.clear_at == first_end + 48h
    skip_days(12)
    block(mia, 1)
    expect (shown_to(ann).card.clear_at - first_end) / timing.day == 8
    expect days_left(mia) == 10
  })
}

test "a page that's behind doesn't pledge a second time" {
  play(() => {
    mia = maintainer("mia")
    _ = proposed(joined("ann"))
    mia.send(first_pledge(5))
    expect mia.send(first_pledge(5)) fails e and e.message.contains("You've just pledged")
    expect days_left(mia) == 16
  })
}

test "a contributor can't block, and a demoted maintainer's block stands" {
  play(() => {
    (ann, (mia, mia_id)) = (joined("ann"), invited("mia", :maintainer))
    block(mia, 5, number: proposed(ann))
    signed_in("admin").send(Server.people.set_role(mia_id, :contributor))
    for contributor in [copy ann, mia] {
      expect block(contributor, 1) fails e
        and e.message == "Only a maintainer can block a proposal."
    }

    expect shown_to(ann).card.stage is :blocked
  })
}

// ## Through the page

test "a maintainer sees what a pledge would buy, and makes it" with test_tabs {
  play(() => {
    ann = joined("ann")
    tab = maintainer("mia").open_tab("/proposals/{proposed(ann)}")
    tab.click("Block and promise a repair")
    tab.type("What you'll do to repair it", "Fake the clock.")
    tab.type("Days to pledge", "22")
    tab.click("Pledge")
    expect tab.is_visible("You have 21 days left this quarter.")
    tab.type("Days to pledge", "3")
    expect tab.has_text(css(".preview"), "That buys no time")
    tab.type("Days to pledge", "10")
    expect tab.texts(css(".preview p")) == ["Blocks until Mar 11, 9:00 AM, and leaves you 11 days."]
    expect tab.count(css(".day-meter .unspent")) == 11
    tab.click("Pledge")
    expect tab.texts(css(".verdict")) == ["Blocked by mia until Mar 11, 9:00 AM"]
    expect tab.is_visible("Extend my block")
    expect not ann.open_tab("/proposals/1").is_visible("Block and promise a repair")
  })
}

test "a proposal shows who blocks it and until when, in words and to scale" with test_tabs {
  play(() => {
    (ann, mia, max, kim) = (joined("ann"), maintainer("mia"), maintainer("max"), maintainer("kim"))
    block(kim, 2, number: proposed(ann))
    block(mia, 12)
    skip_days(4)
    block(mia, 6)
    block(max, 5)
    tab = ann.open_tab("/proposals/1")
    expect tab.texts(css(".verdict"))
      == ["Blocked by mia until Mar 19, 9:00 AM and max until Mar 10, 9:00 AM"]
    expect tab.texts(css(".countdown")) == ["Clear in 14d"]
    expect tab.texts(css(".terms")) == [
      "2 days pledged, ran out Mar 3, 9:00 AM",
      "18 days pledged, until Mar 19, 9:00 AM",
      "5 days pledged, until Mar 10, 9:00 AM",
    ]

    // The 18 days and a day's margin at each end make 5% a day.
    style = tab.attribute(role(:img, "max: 5 days, until Mar 10, 9:00 AM"), "style") else ""
    expect style.contains("left: 25%") and style.contains("width: 25%")
    expect (tab.attribute(role(:img, "mia: 6 days, until Mar 19, 9:00 AM"), "style")
      else "").contains("left: 65%")
    expect tab.texts(css(".bar.ended")) == ["kim"]
    expect tab.texts(css(".scale span")) == ["Mar 1", "Now", "Mar 9", "Mar 13", "Mar 17"]
  })
}

test "the preview of an extension counts from the end of the block, and others' blocks"
    with test_tabs {
  play(() => {
    (ann, mia, max) = (joined("ann"), maintainer("mia"), maintainer("max"))
    _ = proposed(ann, "test_other")
    block(mia, 8, number: proposed(ann))
    block(max, 12, number: 2)
    tab = mia.open_tab("/proposals/2")
    expect tab.texts(css(".verdict"))
      == ["Blocked by max until Mar 13, 9:00 AM and mia until Mar 9, 9:00 AM"]
    tab.click("Extend my block")
    preview = css(".preview p")
    tab.type("Days to pledge", "3")
    expect tab.texts(preview) == [
      "Blocks until Mar 12, 9:00 AM, and leaves you 10 days.",
      "That buys no time, since the test already stays on until Mar 13, 9:00 AM.",
    ]
    tab.type("Days to pledge", "14")
    expect tab.texts(preview) == ["You can pledge up to 13 days."]
    tab.type("Days to pledge", "13")
    expect tab.texts(preview) == ["Blocks until Mar 22, 9:00 AM, and leaves you 0 days."]
    tab.type("What you'll do to repair it", "Replace the pool.")
    tab.click("Pledge")
    expect tab.texts(css(".verdict"))
      == ["Blocked by mia until Mar 22, 9:00 AM and max until Mar 13, 9:00 AM"]
    expect tab.texts(css(".promise > .prose")) == ["Replace the pool.", "I'll fake the clock."]
  })
}

test "a maintainer whose block has run out can pledge their last day, or cancel" with test_tabs {
  play(() => {
    mia = maintainer("mia")
    block(mia, 20, number: proposed(joined("ann")))
    skip_days(21)
    tab = mia.open_tab("/proposals/1")
    expect tab.texts(css(".countdown")) == [""]
    tab.click("Block and promise a repair")
    tab.type("Days to pledge", "1")
    tab.type("What you'll do to repair it", "One more try.")
    is_sure = each(true, false)
    tab.click(if is_sure { "Pledge" } else { "Cancel" })
    expect days_left(mia) == if is_sure { 0 } else { 1 }
  })
}

test "a maintainer is warned before they block their own proposal" with test_tabs {
  play(() => {
    (mia, is_own) = (maintainer("mia"), each(true, false))
    number = proposed(if is_own { copy mia } else { joined("ann") })
    tab = mia.open_tab("/proposals/{number}")
    tab.click("Block and promise a repair")
    expect tab.is_visible("This is your own proposal, so nobody could confirm your repair.")
      == is_own
  })
}

import test_tabs { css, open_tab }
import server/scenarios { anonymous, kill, move_clock, start }
import ./helpers {
  block, declining, joined, list_for, maintainer, off_rows, propose_by_form, proposed, reported,
  shown_to, signed_in, skip_days, switched_off, switching_off,
}
import ./main { play }
import ./older_data { play_on }

with scenarios

test "a test that's off can't be proposed, and the refusal links to its proposal" with test_tabs {
  play(() => {
    ann = joined("ann")
    _ = (proposed(ann, "test_other"), switched_off(ann))
    tab = maintainer("omar").open_tab("/propose")
    propose_by_form(tab, each("TEST_A", " test_a "))
    expect tab.texts(css(".field-error")) == ["That test is already off, by proposal #2."]
    tab.click("Go to proposal #2")
    expect tab.address() == "/proposals/2" and proposed(ann, "test_ab") == 3
  })
}

test "in older data, a test is off just when its latest proposal switched it off" {
  play_on(:before_comebacks, () => {
    (ann, mia) = (joined("ann"), maintainer("mia"))
    expect list_for(ann) == "test_a\n"
    expect proposed(ann, "test_a") fails e and e.message.ends_with("off, by proposal #4.")
    expect proposed(ann, "test_b") fails e and e.message.starts_with("Proposal #5 is already open")
    block(mia, 3, number: 5)
    expect shown_to(ann, 5).card.stage is :blocked and proposed(ann, "test_c") == 7
  })
}

test "the list has the tests that are off, as their proposals spell them, in order of number" {
  play(() => {
    (lead, ann) = (signed_in("admin"), joined("ann"))
    for test_name in [" Net/Pool::test_b ", "test_a", "test_c"] { _ = proposed(ann, test_name) }
    move_clock(169h)  // to March 8 at 10:00
    expect shown_to(ann, 3).card.stage is :clear and list_for(ann) == ""
    lead.send(switching_off(lead, number: 2))
    expect list_for(ann) == "test_a\n"
    skip_days(2)
    lead.send(switching_off(lead, number: 1))
    expect list_for(ann) == "Net/Pool::test_b\ntest_a\n"
    kill()
    start([])
    expect list_for(ann) == "Net/Pool::test_b\ntest_a\n"
    lead.send(declining(lead, number: 3))
    expect list_for(ann) == "Net/Pool::test_b\ntest_a\n"
  })
}

test "the list is plain text that's never cached, with one line for a name however odd" {
  play(() => {
    ann = joined("ann")
    _ = switched_off(ann, "\u{a0}tést <b> \"a b\"\u{85}\u{2028}")
    reply = ann.get("/off.txt")
    expect reply.body == "tést <b> \"a b\"\n"
    expect reply.header("content-type") == "text/plain; charset=utf-8"
    expect reply.header("cache-control") == "no-store"
  })
}

test "a visitor gets no names, from the list or the screen" with test_tabs {
  play(() => {
    _ = switched_off(joined("ann"))
    reply = anonymous().get("/off.txt")
    expect reply.status() == 401 and not reply.contains("test_a")
    tab = open_tab("/off")
    expect tab.is_visible("Password") and not tab.screen().contains("test_a")
  })
}

// ## The screen

test "the screen lists the longest off first, with whole days and a link to each proposal"
    with test_tabs {
  play(() => {
    (lead, ann) = (signed_in("admin"), joined("ann"))
    for test_name in [" Net/Pool::test_b ", "test_a", "test_c"] { _ = proposed(ann, test_name) }
    move_clock(169h)  // to March 8 at 10:00
    lead.send(switching_off(lead, number: 2))
    skip_days(2)
    lead.send(switching_off(lead, number: 1))
    move_clock(71h)  // to March 13 at 09:00
    tab = ann.open_tab("/")
    tab.click("Off")
    expect off_rows(tab)
      == ["test_a | Mar 8, 2027 | 4 days | ", "Net/Pool::test_b | Mar 10, 2027 | 2 days | "]
    tab.click("test_a")
    expect tab.address() == "/proposals/2"
  })
}

test "the screen shows the repairs that were waiting at a switch-off" with test_tabs {
  play(() => {
    (lead, ann, mia) = (signed_in("admin"), joined("ann"), maintainer("mia"))
    for test_name in ["test_a", "test_b"] { block(mia, 1, number: proposed(ann, test_name)) }
    _ = reported(mia, number: 2)
    skip_days(8)
    for number in [1, 2] { lead.send(switching_off(lead, number: number)) }
    expect off_rows(ann.open_tab("/off")) == [
      "test_a | Mar 9, 2027 | 0 days | ",
      "test_b | Mar 9, 2027 | 0 days | mia: The clock is faked.",
    ]
  })
}

test "in older data, the screen links a test to the latest proposal that switched it off"
    with test_tabs {
  play_on(:before_comebacks, () => {
    tab = joined("ann").open_tab("/off")
    expect off_rows(tab) == ["test_a | Mar 15, 2027 | 1 day | Project lead: The clock is faked."]
    expect tab.attribute("test_a", "href") == "/proposals/4"
  })
}

test "with no test off, the screen says so, and still shows how to fetch the list" with test_tabs {
  play(() => {
    tab = joined("ann").open_tab("/off")
    expect tab.is_visible("No test is off.")
    expect tab.texts(css("pre code"))
      == [`curl -fsS -H "Authorization: Bearer $REPRIEVE_KEY" https://page.test/off.txt`]
    tab.click("make a key")
    expect tab.is_visible("Make a key")
  })
}

test "the question before a switch-off says that the test will join the list" with test_tabs {
  play(() => {
    _ = proposed(joined("ann"))
    skip_days(8)
    tab = signed_in("admin").open_tab("/proposals/1")
    tab.click("Switch the test off")
    expect tab.has_text(css("dialog"), "The test will join the list that CI reads")
  })
}

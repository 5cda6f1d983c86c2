import test_tabs { css }
import server/scenarios { anonymous, move_clock, stored_rows, wait }
import ./helpers { block, joined, maintainer, proposed, shown_to, skip_days }
import ./main { play }

test "a contributor proposes switching a test off, and it's clear a week later"
    with scenarios, test_tabs {
  play(() => {
    tab = joined("ann").open_tab("/")
    tab.click("New proposal")
    tab.type("Test", "test_retry")
    tab.type("What goes wrong", "Times out.")
    tab.click("Propose")
    expect tab.address() == "/proposals/1" and tab.is_visible("On notice")
    expect tab.texts(css(".verdict")) == ["Notice ends Mar 8, 9:00 AM"]
    skip_days(7)
    wait(1m)
    expect tab.is_visible("Free to switch off") and tab.is_visible("Clear since Mar 8, 9:00 AM")
  })
}

test "a test has one open proposal, however its name is typed" with scenarios {
  play(() => {
    (ann, bo) = (joined("ann"), joined("bo"))
    expect proposed(ann, "test_retry") == 1
    expect proposed(bo, " Test_Retry ") fails e
      and e.message
        == "Proposal #1 is already open for that test. You can second it, so that it runs its course."
    expect proposed(bo, "test_retry_twice") == 2
  })
}

test "a character that doesn't show can't get a second proposal round a block" with scenarios {
  play(() => {
    ann = joined("ann")
    block(maintainer("mia"), 21, number: proposed(ann, "pool reconnects"))
    twin: TestName = each(
      "pool\u{200b} reconnects",
      "pool\u{a0}reconnects",
      "pool  reconnects",
      "pool reconnects\u{2800}",
      "\u{202e}stcennocer loop",  // This is drawn from right to left.
    )
    expect proposed(ann, twin) fails e and e.field == "test_name"
  })
}

test "a character that's drawn as a blank can't get one round a block either" with scenarios {
  play(() => {
    (ann, blocked) = (joined("ann"), "net/pool_test.py::test_reconnect")
    block(maintainer("mia"), 21, number: proposed(ann, blocked))
    twins: List<TestName> = [
      "{blocked}\u{fffc}",
      "\u{fffc}{blocked}",
      "net/pool_test.py::\u{fffc}test_reconnect",
      "{blocked}\u{1d159}",
      "{blocked}\u{16fe4}",
      "{blocked}\u{13441}",
      "{blocked}\u{13442}",
    ]
    for twin in twins {
      expect proposed(ann, twin) fails e and e.message.contains("an invisible character")
    }

    expect proposed(ann, "test_größe") == 2 and proposed(ann, "テスト_再接続") == 3
  })
}

// The first and last character of each range that Unicode gives this property.
fn samples_of(property: Str) -> List<Char> {
  ranges = unicode.property_ranges(property) else panic("no such property")
  ranges.filter_map(code => Char.of(u32(code)))
}

// No property marks these, so they were found by searching Unicode's list of names.
table Blank                    | char: Char {
  combining_grapheme_joiner    | '\u{34f}'
  hangul_choseong_filler       | '\u{115f}'
  hangul_jungseong_filler      | '\u{1160}'
  braille_pattern_blank        | '\u{2800}'
  tifinagh_consonant_joiner    | '\u{2d7f}'
  ideographic_half_fill_space  | '\u{303f}'
  hangul_filler                | '\u{3164}'
  devanagari_gap_filler        | '\u{a8f9}'
  halfwidth_hangul_filler      | '\u{ffa0}'
  object_replacement_character | '\u{fffc}'
  manichaean_line_filler       | '\u{10af6}'
  brahmi_number_joiner         | '\u{1107f}'
  newa_gap_filler              | '\u{1144e}'
  dives_akuru_gap_filler       | '\u{11945}'
  bhaiksuki_gap_filler_1       | '\u{11c44}'
  bhaiksuki_gap_filler_2       | '\u{11c45}'
  kawi_space_filler            | '\u{11f48}'
  egyptian_full_blank          | '\u{13441}'
  egyptian_half_blank          | '\u{13442}'
  khitan_small_script_filler   | '\u{16fe4}'
  musical_null_notehead        | '\u{1d159}'
}

// Persian is here since its words can hold a joiner that changes nothing on the screen.
test "no two open proposals differ only in spacing, or in what isn't drawn" with scenarios {
  play(() => {
    (ann, (left, right)) = (joined("ann"), each(("pool ", "test"), ("\u{62f}\u{631}", "\u{648}")))
    _ = proposed(ann, "{left}{right}")
    unseen = ["Default_Ignorable_Code_Point", "Control", "Format"].flat_map(samples_of)
    spaces = if left.ends_with(" ") { samples_of("White_Space") } else { [] }
    for char in unseen + spaces + Blank.all.map(it => it.char) + ['\u{200c}', '\u{200d}'] {
      twins: List<Text> = [
        "{char}{left}{right}",
        "{left}{char}{right}",
        "{left.trim()}{char}{right}",
        "{left}{right}{char}",
      ]
      for twin in twins.filter_map(it => TestName.of(it)) {
        expect proposed(ann, twin) fails e and e.field == "test_name"
      }
    }
  })
}

test "a name can be in any script, with any punctuation" with scenarios {
  play(() => {
    ann = joined("ann")
    test_names: List<TestName> = [
      "net/pool_test.py::test_retry[<a href='x'>-50%]",
      "Pool \u{203a} reconnects after 5 \u{b5}s",
      "test_re\u{301}sume\u{301}",
      "test_\u{43f}\u{443}\u{43b}",
      "\u{63a5}\u{7d9a}\u{30c6}\u{30b9}\u{30c8}",
      "\u{92a}\u{930}\u{940}\u{915}\u{94d}\u{937}\u{923}",
      "\u{622}\u{632}\u{645}\u{648}\u{646} 1",
      "test_width[\u{1f600}]",
      "test_shows[\u{2423}\u{2422}\u{fffd}]",  // These stand for blanks, but are drawn.
    ]
    for test_name in test_names {
      expect shown_to(ann, proposed(ann, test_name)).card.test_name == test_name
    }
  })
}

test "the longest names are proposed and compared like any other" with scenarios {
  play(() => {
    // The first of these is the character that grows most when it's normalized.
    (ann, test_name) = (joined("ann"), each("\u{fdfa}", "\u{1f600}").repeat(200))
    expect proposed(ann, test_name) == 1
    expect proposed(ann, test_name) fails e and e.message.contains("already open")
  })
}

test "the form takes a name of 200 characters and a summary of 1,000, and no more"
    with scenarios, test_tabs {
  play(() => {
    ann = joined("ann")
    tab = ann.open_tab("/propose")
    tab.type("Test", "t".repeat(201))
    tab.type("What goes wrong", "é".repeat(1_001))
    tab.click("Propose")
    expect tab.texts(css(".field-error")) == [
      "Enter the test's name, on one line of up to 200 characters.",
      "Write something, in up to 1,000 characters.",
    ]
    expect stored_rows("proposals").is_empty()

    tab.type("Test", "t".repeat(200))
    tab.type("What goes wrong", "é".repeat(1_000))
    tab.click("Propose")
    expect tab.address() == "/proposals/1" and shown_to(ann).evidence.summary == "é".repeat(1_000)
  })
}

test "nobody makes more than 20 proposals in a day" with scenarios {
  play(() => {
    ann = joined("ann")
    for i in 0..20 { _ = proposed(ann, "test_{i}") }
    expect proposed(ann) fails e and e.message.contains("Try again tomorrow")
    expect proposed(joined("bo"), "test_other") == 21
    move_clock(23h + 59m)
    expect proposed(ann) fails e and e.message.contains("Try again tomorrow")
    move_clock(1m)
    expect proposed(ann) == 22

    // The limit holds on later days too.
    for i in 20..39 { _ = proposed(ann, "test_{i}") }
    expect proposed(ann, "test_39") fails e and e.message.contains("Try again tomorrow")
  })
}

test "a visitor can't propose" with scenarios {
  play(() => {
    expect proposed(anonymous()) fails e and e.kind is :signed_out
  })
}

test "only the proposer edits the evidence, and the history says so" with scenarios, test_tabs {
  play(() => {
    (ann, bo) = (joined("ann"), joined("bo"))
    _ = proposed(ann, "test_other")
    tab = ann.open_tab("/proposals/{proposed(ann)}")
    tab.click("Edit")
    tab.type("What goes wrong", "Hangs on ARM.")
    tab.type("Link to a failed run (optional)", "https://ci.example/7")
    tab.click("Save")
    expect tab.is_visible("Hangs on ARM.")
    expect tab.attribute("ci.example/7", "href") == "https://ci.example/7"
    expect tab.texts(css(".deed"))
      == ["ann proposed switching the test off", "ann edited the evidence"]

    expect not bo.open_tab("/proposals/2").is_visible("Edit")
    change = Edit.of(shown_to(bo, 2).evidence, Evidence { summary: "It's fine." })
    expect bo.send(Server.proposals.edit_evidence(2, change)) fails e and e.kind is :forbidden
  })
}

expect inputs.Link.of("javascript:alert(1)") is none
expect TestName.of("test_retry\r\nBcc: everyone") is none

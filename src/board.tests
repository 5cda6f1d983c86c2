import test_tabs { BrowserTab, css }
import server/scenarios { becomes_true, move_clock }
import ./helpers { block, joined, maintainer, proposed, skip_days }
import ./main { play }
import ./sample { Team, busy_project }

with scenarios, test_tabs

test "the board shows what's free, who blocks what until when, and what's on notice" {
  play(() => {
    tab = busy_project().ann.open_tab("/")
    expect tab.texts(css("h2")) == ["Free to switch off 1", "Blocked 2", "On notice 1"]
    expect tab.texts(css(".about a")) == [
      "cli/watch_test.py::test_debounce",
      "sync/merge_test.py::test_three_way",
      "net/pool_test.py::test_reconnect",
      "ui/render_test.py::test_emoji_width",
    ]
    expect tab.texts(css(".state")) == [
      "Clear since Mar 13, 9:00 AM",
      "Blocked by Omar Haddad until Mar 21, 9:00 AM",
      "Blocked by Mia Tanaka until Mar 23, 9:00 AM and Omar Haddad until Mar 18, 9:00 AM",
      "Notice ends Mar 20, 9:00 AM",
    ]
    expect tab.texts(css(".about small")) == [
      "#3 by Omar Haddad",
      "#5 by Mia Tanaka · Clear in 6d",
      "#4 by Ann Okafor · Clear in 8d · Repair reported",
      "#6 by Ann Okafor · Clear in 5d",
    ]
  })
}

test "the board gives the time of day at which each of two blocks ends" {
  play(() => {
    (ann, mia, omar) = (joined("ann"), maintainer("mia"), maintainer("omar"))
    move_clock(1h)
    block(mia, 19, number: proposed(ann))
    move_clock(5h + 30m)
    block(omar, 17)
    expect ann.open_tab("/").texts(css(".state"))
      == ["Blocked by mia until Mar 20, 10:00 AM and omar until Mar 18, 3:30 PM"]
  })
}

type Affordable = Int where 1 <= it <= 21
type Pledges = List<Affordable> where 1 <= it.size <= 4

test "every running block's end is given to the minute, on the board and its proposal's page" (
  pledges: Pledges,
) {
  set_time_limit(2m)
  play(() => {
    ann = joined("ann")
    _ = proposed(ann)
    var ends = List<Text>()
    for i, days in pledges {
      move_clock(61m)
      block(maintainer("m{i}"), days)
      ends.push("m{i} until Mar {1 + days}, {["10:01 AM", "11:02 AM", "12:03 PM", "1:04 PM"][i]}")
    }

    for (address, verdict) in [("/", ".state"), ("/proposals/1", ".verdict")] {
      tab = ann.open_tab(address)
      expect ends.filter(end => not tab.has_text(css(verdict), end)) == []
    }
  })
}

test "a card and an errand lead to their own proposal" {
  play(() => {
    tab = busy_project().ann.open_tab("/")
    tab.click(each(css(".about a", text: "net/pool_test.py::test_reconnect"), css(".errands a")))
    expect tab.address() == "/proposals/4"
    expect tab.is_visible("#4 · proposed by Ann Okafor on Mar 9, 2027")
    expect tab.has_text(css(".evidence"), "TimeoutError: no reply after 0.5s")
  })
}

test "the timeline runs from a week ago to the end of the last block" {
  play(() => {
    (ann, mia) = (joined("ann"), maintainer("mia"))
    block(mia, 11, number: proposed(ann))

    // The 18 days and a day's margin at each end make 5% a day.
    tab = ann.open_tab("/")
    bar = tab.attribute(css(".lane.blocked .bar"), "style") else ""
    expect bar.contains("left: 40%") and bar.contains("width: 55%")
    expect (tab.attribute(css(".past"), "style") else "").contains("width: 40%")
  })
}

test "an open board follows new blocks, and the clock" {
  play(() => {
    team = busy_project()
    tab = team.lena.open_tab("/")
    block(team.mia, 1, number: 3)
    expect becomes_true(
      3s,
      () => tab.texts(css("h2")) == ["Free to switch off 0", "Blocked 3", "On notice 1"],
    )
    skip_days(7)
    expect becomes_true(
      1m,
      () => tab.texts(css("h2")) == ["Free to switch off 3", "Blocked 1", "On notice 0"],
    )
  })
}

test "each person is shown what's waiting for them" {
  play(() => {
    Team { lena, mia, omar, ann } = busy_project()
    errands = css(".errands strong")
    expect ann.open_tab("/").texts(errands) == ["Check Omar Haddad's repair"]
    expect mia.open_tab("/").texts(errands) == ["Your repair is due Mar 23, 9:00 AM"]
    expect lena.open_tab("/").texts(errands) == ["Your repair was due Mar 13, 9:00 AM"]
    expect omar.open_tab("/").texts(errands) == ["Your repair is due Mar 21, 9:00 AM"]
  })
}

test "a search finds a test, a proposer or a blocker" {
  play(() => {
    tab = busy_project().ann.open_tab("/")
    for (search, count) in [("EMOJI", 1), ("mia", 2), ("nothing", 0)] {
      tab.type("Search", search)
      expect tab.count(css(".about")) == count
    }

    expect tab.is_visible("No open proposal matches that.")
  })
}

test "an empty board says so" {
  play(() => {
    expect joined("ann").open_tab("/").is_visible("No proposals are open")
  })
}

// ## The bars' labels, which are measured in Chromium

// The first bar that has this label.
fn bar_for(label: Str) -> Text { ".bar[aria-label^='{label}:']" }

// How many pixels of a label show on its bar.
fn label_width(tab: BrowserTab, label: Str) -> F64 {
  text = tab.bounding_boxes(css("{bar_for(label)} span"))[0]
  if text.overlaps(tab.bounding_boxes(css(bar_for(label)))[0]) { text.width } else { 0.0 }
}

test "a bar that's cut off at the left edge isn't labelled with one letter" {
  play(() => {
    ann = busy_project().ann
    whole = label_width(ann.open_tab("/proposals/3"), "Notice")
    expect whole > 0.0 and [0.0, whole].has(label_width(ann.open_tab("/"), "Notice"))
  })
}

test "a bar of any width shows its whole label, some ten letters of it, or none" {
  set_time_limit(2m)
  play(() => {
    (ann, names) = (joined("ann"), ["al", "christabel", "maximiliana.featherstonehaugh"])
    _ = proposed(ann)
    for name in names { block(maintainer(name), 7) }
    tab = ann.open_tab("/proposals/1")
    labels = (names[..] + ["Notice"]).map(it => (it, label_width(tab, it)))

    // The bars shrink as they slide off the board's left edge.
    tab.visit("/")
    for days in [0, 9, 1, 1, 1, 1, 1] {
      skip_days(days)
      tab.reload()
      for window_width in [320, 600, 1280] {
        tab.resize(window_width, 800)
        for (label, whole) in labels {
          room = tab.bounding_box(css(bar_for(label))).width - 4.0  // less its end mark
          (shown, readable) = (label_width(tab, label), min(whole, 80.0))
          expect shown == 0.0 or readable <= shown <= room + 1.0
          expect shown > 0.0 or room < min(whole, 90.0)
        }
      }
    }
  })
}

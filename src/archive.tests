import test_tabs { css }
import server/scenarios
import ./helpers { declining, joined, proposed, signed_in, switching_off }
import ./main { play }
import ./sample { busy_project }

with scenarios, test_tabs

test "closed proposals are counted, and listed with the newest first" {
  play(() => {
    team = busy_project()
    team.lena.send(switching_off(team.lena, number: 3))
    tab = team.ann.open_tab("/")
    tab.click("Closed")
    expect tab.texts(css(".stats dt")) == ["Switched off", "Repaired", "Withdrawn", "Declined"]
    expect tab.texts(css(".stats dd")) == ["2", "1", "0", "0"]
    expect tab.texts(css("tbody :is(td, th)")).chunks(6).map(row => row.join(" | ")) == [
      "cli/watch_test.py::test_debounce | Switched off | Omar Haddad |  | Mar 15, 2027 | ",
      "net/dns_test.py::test_ipv6_fallback | Switched off | Ann Okafor |  | Mar 9, 2027 | ",
      "store/lock_test.py::test_stale_lock | Repaired | Ann Okafor | Mia Tanaka | Mar 4, 2027 | ",
    ]
    tab.click("store/lock_test.py::test_stale_lock")
    expect tab.address() == "/proposals/2"
  })
}

test "a new proposal shows how earlier ones for its test ended" {
  play(() => {
    ann = busy_project().ann
    tab = ann.open_tab("/proposals/{proposed(ann, "store/lock_test.py::test_stale_lock")}")
    expect tab.texts(css(".earlier a")) == ["#2, repaired on Mar 4, 2027"]
    tab.click("#2, repaired on Mar 4, 2027")
    expect tab.count(css(".earlier")) == 0
  })
}

test "earlier proposals are found however the test was typed, and later ones aren't listed" {
  play(() => {
    lead = signed_in("admin")
    for test_name in ["test_retry", "TEST_RETRY ", "Test_Retry"] {
      lead.send(declining(lead, number: proposed(lead, test_name)))
    }

    expect lead.open_tab("/proposals/2").texts(css(".earlier a")) == ["#1, declined on Mar 1, 2027"]
  })
}

test "an empty archive says so" {
  play(() => {
    expect joined("ann").open_tab("/closed").is_visible("No proposal has closed yet.")
  })
}

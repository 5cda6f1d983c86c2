import test_tabs { css }
import server/scenarios
import ./helpers { block, invited, joined, maintainer, proposed, setting, signed_in, skip_days }
import ./main { play }
import ./older_data { play_on }
import ./people
import ./sample { busy_project }

with scenarios, test_tabs

test "everyone can see what each maintainer has left, and where the rest went" {
  play(() => {
    tab = busy_project().ann.open_tab("/")
    tab.click("Allowances")
    expect tab.texts(css(".balances strong")) == ["Lena Fischer", "Mia Tanaka", "Omar Haddad"]
    expect tab.texts(css(".balances p"))
      == ["9 of 21 days left", "3 of 21 days left", "8 of 21 days left"]
    expect tab.count(css(".unspent")) == 20 and tab.count(css("tbody tr")) == 5

    // Mia's repair was confirmed a moment after her fourth day began.
    expect tab.texts(css("tbody tr:last-child :is(td, th)"))
      == ["store/lock_test.py::test_stale_lock", "Mia Tanaka", "2027 Q1", "Mar 1", "9", "5", "4"]
  })
}

test "only those who can block now are listed, and a leaver's pledges stay in the ledger" {
  play(() => {
    (lead, ann, _) = (signed_in("admin"), joined("ann"), maintainer("mia"))
    ((max, max_id), (_, kim_id)) = (invited("max", :maintainer), invited("kim", :maintainer))
    block(max, 5, number: proposed(ann))
    lead.send(Server.people.set_disabled(max_id, true))
    lead.send(Server.people.set_role(kim_id, :contributor))
    lead.send(Server.people.invite("new", "new@example.com", :maintainer))
    tab = ann.open_tab("/allowances")
    expect tab.texts(css(".balances strong")) == ["Project lead", "mia"]
    expect tab.texts(css("tbody :is(td, th)"))
      == ["test_retry", "max", "2027 Q1", "Mar 1", "5", "0", "5"]
  })
}

test "a new quarter starts everyone afresh" {
  play(() => {
    _ = busy_project()
    skip_days(17)
    tab = joined("bo").open_tab("/allowances")
    expect tab.is_visible("Allowances for 2027 Q2")
    expect tab.texts(css(".balances b")) == ["21", "21", "21"]
  })
}

test "the ledger charges an extension to the quarter in which it was pledged" {
  play(() => {
    skip_days(29)
    (lead, mia) = (signed_in("admin"), maintainer("mia"))
    _ = lead.send(setting(allowance: 30))
    block(mia, 5, number: proposed(lead))
    block(mia, 3)
    tab = mia.open_tab("/allowances")
    expect tab.is_visible(
      "Days can be pledged until the end of Mar 31, in UTC. The standard allowance is 30 days."
    )
    expect tab.texts(css(".balances p")) == ["30 of 30 days left", "22 of 30 days left"]
    expect tab.count(css(".day-meter span")) == 60
    expect tab.texts(css("tbody tr:first-child :is(td, th)"))
      == ["test_retry", "mia", "2027 Q1", "Apr 4", "3", "0", "3"]
    tab.click(css("tbody tr:first-child a"))
    expect tab.address() == "/proposals/1"
  })
}

test "in older data, everyone has the days that they had, out of the standard allowance" {
  play_on(:before_own_allowances, () => {
    tab = joined("bo").open_tab("/allowances")
    expect tab.texts(css(".balances p"))
      == ["13 of 25 days left", "7 of 25 days left", "12 of 25 days left"]
    expect not tab.is_visible("Own allowance")
  })
}

import test_tabs { css }
import server/scenarios
import ./helpers {
  block, days_left, joined, maintainer, propose_by_form, proposed, setting, shown_to, signed_in,
  skip_days,
}
import ./main { play }

with scenarios

test "a shorter notice period doesn't hurry a proposal that's already open" {
  play(() => {
    ann = joined("ann")
    _ = proposed(ann, "test_old")
    _ = signed_in("admin").send(setting(notice_days: 2))
    _ = proposed(ann, "test_new")
    skip_days(3)
    expect shown_to(ann, 1).card.stage is :notice and shown_to(ann, 2).card.stage is :clear
  })
}

test "a maintainer can't raise the allowance" with test_tabs {
  play(() => {
    mia = maintainer("mia")
    expect mia.send(setting(allowance: 90)) fails e and e.kind is :forbidden
    expect not mia.open_tab("/settings").is_visible("Save")
    expect mia.open_tab("/").texts(css("nav a")) == ["Board", "Off", "Allowances", "Closed"]
  })
}

test "the lead sets the notice period, and a proposer is told it and gets it" with test_tabs {
  play(() => {
    (office, ann) = (signed_in("admin").open_tab("/settings"), joined("ann"))
    office.type("Notice period, in days", "3")
    office.click("Save")
    expect ann.send(Server.policy.current()) == Settings { notice_days: 3, allowance: 21 }

    _ = proposed(ann, "test_other")
    tab = ann.open_tab("/propose")
    expect tab.has_text(css("hgroup"), "Maintainers get 3 days of notice.")
    propose_by_form(tab, "test_retry")
    expect tab.address() == "/proposals/2" and tab.is_visible("Notice ends Mar 4, 9:00 AM")
  })
}

test "the lead can lower the allowance, but not below what someone has spent" with test_tabs {
  play(() => {
    mia = maintainer("mia")
    block(mia, 12, number: proposed(joined("ann")))
    tab = signed_in("admin").open_tab("/")
    tab.click("Settings")
    tab.type("Standard allowance, in days", "11")
    tab.click("Save")
    expect tab.is_visible("A maintainer has already spent 12 days this quarter.")
    tab.type("Standard allowance, in days", "12")
    tab.click("Save")
    expect days_left(mia) == 0
    expect mia.open_tab("/proposals/1")
      .is_visible("You have no days left to block with this quarter.")
  })
}

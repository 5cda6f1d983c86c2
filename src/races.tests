// What happens between people: calls that arrive together, lost replies and crashes.
import tasks
import test_tabs
import server/scenarios { anonymous, kill, start, wait }
import ./helpers {
  block, days_left, declining, first_pledge, giving, invitation, invited, joined, list_for,
  maintainer, proposed, removing, reported, setting, shown_to, signed_in, skip_days, standing,
  switched_off, switching_off, switching_on, withdrawing,
}
import ./main { play }
import ./people
import ./repairs
import ./reset
import ./seconding

with scenarios

test "of a block and a switch-off that arrive together, exactly one is saved" {
  play(() => {
    (lead, mia) = (signed_in("admin"), maintainer("mia"))
    _ = proposed(lead)
    skip_days(8)
    racers = [(copy mia, first_pledge(3)), (copy lead, switching_off(lead))]
    simulate(only: [], () => {
      saved = tasks.map_index(2, i => racers[i].0.post_call(racers[i].1).status() == 200)
      expect saved[0] != saved[1]
      expect (shown_to(mia).closed is none) == saved[0]
      expect days_left(mia) == if saved[0] { 18 } else { 21 }
    })
  })
}

test "of two seconds and a withdrawal that arrive together, exactly one is saved" {
  play(() => {
    (mia, omar, ann) = (maintainer("mia"), maintainer("omar"), joined("ann"))
    block(omar, 10, number: proposed(mia))
    wait(1s)
    second = Server.seconding.second(1)
    racers = [(copy mia, withdrawing(mia)), (ann, copy second), (copy omar, second)]
    simulate(only: [], () => {
      statuses = tasks.map_index(3, i => racers[i].0.post_call(racers[i].1).status())
      shown = shown_to(mia)
      if shown.closed is none {
        expect (statuses, shown.seconder) == ([403, 200, 403], "ann")
          or (statuses, shown.seconder) == ([403, 403, 200], "omar")
        expect days_left(omar) == 11
      } else {
        expect statuses == [200, 400, 400] and shown.seconder is none and days_left(omar) == 20
      }
    })
  })
}

test "three pledges at once can't overdraw an allowance" {
  play(() => {
    (ann, mia) = (joined("ann"), maintainer("mia"))
    for i in 0..3 { _ = proposed(ann, "test_{i}") }
    simulate(only: [], () => {
      replies = tasks.map_index(3, i => mia.post_call(first_pledge(10, number: i + 1)))
      expect replies.count(it => it.status() == 200) == 2 and days_left(mia) == 1
    })
  })
}

test "of a pledge and a cut in the allowance that don't both fit, exactly one is saved" {
  play(() => {
    (lead, mia) = (signed_in("admin"), maintainer("mia"))
    _ = proposed(lead)
    simulate(only: [], () => {
      statuses = tasks.map_index(2, i => {
        reply = if i == 0 {
          mia.post_call(first_pledge(15))
        } else {
          lead.post_call(setting(allowance: 10))
        }

        reply.status()
      })

      expect statuses.sorted() == [200, 400]
      expect days_left(mia) == if statuses[0] == 200 { 6 } else { 10 }
    })
  })
}

test "of a pledge and a change to an own allowance that don't both fit, exactly one is saved" {
  play(() => {
    (lead, mia, is_back_to_standard) = (signed_in("admin"), maintainer("mia"), each(true, false))
    _ = proposed(lead)
    lead.send(giving(lead, "mia", 40))
    change = if is_back_to_standard { removing(lead, "mia") } else { giving(lead, "mia", 10) }
    racers = [(copy mia, first_pledge(30)), (lead, change)]
    simulate(only: [], () => {
      statuses = tasks.map_index(2, i => racers[i].0.post_call(racers[i].1).status())
      expect statuses.sorted() == [200, 400]
      changed = if is_back_to_standard { "21 of 21" } else { "10 of 10, own" }
      expect standing(mia, "mia") == if statuses[0] == 200 { "10 of 40, own" } else { changed }
    })
  })
}

test "of a return to the standard allowance and a cut in it that clash, exactly one is saved" {
  play(() => {
    (lead, mia) = (signed_in("admin"), maintainer("mia"))
    lead.send(giving(lead, "mia", 40))
    block(mia, 20, number: proposed(lead))
    back_to_standard = removing(lead, "mia")
    simulate(only: [], () => {
      statuses = tasks.map_index(2, i => {
        reply = if i == 0 {
          lead.post_call(back_to_standard)
        } else {
          lead.post_call(setting(allowance: 14))
        }

        reply.status()
      })

      expect statuses.sorted() == [200, 400]
      expect standing(mia, "mia") == if statuses[0] == 200 { "1 of 21" } else { "20 of 40, own" }
    })
  })
}

test "of two leads' changes to one allowance that arrive together, exactly one is saved" {
  play(() => {
    (lena, (omar, _), mia) = (signed_in("admin"), invited("omar", :lead), maintainer("mia"))
    racers = [(copy lena, giving(lena, "mia", 12)), (copy omar, giving(omar, "mia", 30))]
    simulate(only: [], () => {
      saved = tasks.map_index(2, i => racers[i].0.post_call(racers[i].1).status() == 200)
      expect saved[0] != saved[1]
      expect standing(mia, "mia") == if saved[0] { "12 of 12, own" } else { "30 of 30, own" }
    })
  })
}

test "a confirmation and a refusal at once give the days back once" {
  play(() => {
    (lead, ann, mia) = (signed_in("admin"), joined("ann"), maintainer("mia"))
    block(mia, 10, number: proposed(ann))
    wait(1s)
    racers = [(ann, Server.repairs.confirm(reported(mia))), (copy lead, declining(lead))]
    simulate(only: [], () => {
      saved = tasks.map_index(2, i => racers[i].0.post_call(racers[i].1).status() == 200)
      expect saved[0] != saved[1] and days_left(mia) == 20
    })
  })
}

test "of two leads' confirmations and a switch-on that arrive together, exactly one is saved" {
  play(() => {
    (lead, (omar, _), ann, bo) =
      (signed_in("admin"), invited("omar", :lead), joined("ann"), joined("bo"))
    _ = switched_off(ann)
    racers = [
      (copy lead, Server.repairs.confirm(reported(ann))),
      (copy omar, Server.repairs.confirm(reported(bo))),
      (copy lead, switching_on(lead)),
    ]

    simulate(only: [], () => {
      statuses = tasks.map_index(3, i => racers[i].0.post_call(racers[i].1).status())
      expect statuses.sorted() == [200, 400, 400] and list_for(ann) == ""
      credited = shown_to(ann).comeback?.repairer else "nobody"
      expect ["ann", "bo", "nobody"].find(credited) == statuses.find(200)
    })
  })
}

test "of a confirmation and a new report that arrive together, exactly one is saved" {
  play(() => {
    (lead, bo) = (signed_in("admin"), joined("bo"))
    confirming = Server.repairs.confirm(reported(bo, number: switched_off(lead)))
    racers = [(lead, confirming), (copy bo, Server.repairs.report(1, "Something else.", none))]
    simulate(only: [], () => {
      saved = tasks.map_index(2, i => racers[i].0.post_call(racers[i].1).status() == 200)
      expect saved[0] != saved[1] and list_for(bo) == if saved[0] { "" } else { "test_a\n" }
    })
  })
}

test "an invitation that's sent as its lead is removed is refused or ended" {
  play(() => {
    (lena, (omar, omar_id)) = (signed_in("admin"), invited("omar", :lead))
    unseating_omar =
      each(Server.people.set_disabled(omar_id, true), Server.people.set_role(omar_id, :maintainer))
    racers = [
      (copy lena, unseating_omar),
      (omar, Server.people.invite("Spare", "spare@example.com", :lead)),
    ]
    simulate(only: [], () => {
      statuses = tasks.map_index(2, i => racers[i].0.post_call(racers[i].1).status())
      expect statuses[0] == 200 and statuses[1] is 200 | 401 | 403
      expect lena.send(Server.people.list()).map(it => it.name) == ["Project lead", "omar"]
    })
  })
}

test "an invitation that's accepted as its lead is removed makes a whole account or none" {
  play(() => {
    (lena, (omar, omar_id)) = (signed_in("admin"), invited("omar", :lead))
    racers = [
      (copy lena, Server.people.set_disabled(omar_id, true)),
      (anonymous(), Server.reset.set_password(invitation(omar, "cy"), "a-password")),
    ]

    simulate(only: [], () => {
      saved = tasks.map_index(2, i => racers[i].0.post_call(racers[i].1).status() == 200)
      cy = lena.send(Server.people.list()).filter(it => it.email == "cy@example.com")
      expect saved[0] and cy.size == if saved[1] { 1 } else { 0 }
      expect cy.all(it => it.name == "cy" and not it.is_invited)
    })
  })
}

test "a pledge is charged once and stops the switch-off, even if the server crashes" {
  set_time_limit(3m)
  play(() => {
    (lead, mia) = (signed_in("admin"), maintainer("mia"))
    _ = proposed(lead)
    same_call = mia.with_header("idempotency-key", "pledge")
    _ = simulate(() => same_call.post_call(first_pledge(15)))
    same_call.send(first_pledge(15))
    kill()
    start([])
    skip_days(8)
    expect days_left(mia) == 6
    expect lead.send(switching_off(lead)) fails e and e.message.contains("mia has blocked")
  })
}

test "a pledge is charged once, whatever the network does" with test_tabs {
  play(() => {
    mia = maintainer("mia")
    tab = mia.open_tab("/proposals/{proposed(joined("ann"))}")
    tab.click("Block and promise a repair")
    tab.type("Days to pledge", "9")
    tab.type("What you'll do to repair it", "Fake the clock.")
    tab.set_network(each(:lost_request(1), :lost_reply(1), :repeat(5s)))
    tab.click("Pledge")
    wait(45s)
    expect days_left(mia) == 12 and not tab.is_visible("Pledge")
  })
}

test "a second is saved once and isn't refused as its own repeat, whatever the network does"
    with test_tabs {
  play(() => {
    ann = joined("ann")
    tab = ann.open_tab("/proposals/{proposed(joined("bo"))}")
    tab.click("Second this proposal")
    tab.set_network(each(:lost_request(1), :lost_reply(1), :repeat(5s)))
    tab.click("Yes, second it")
    wait(45s)
    expect shown_to(ann).history.size == 2 and not tab.is_visible("Yes, second it")
  })
}

test "an allowance is saved and isn't refused as its own repeat, whatever the network does"
    with test_tabs {
  play(() => {
    (lead, mia) = (signed_in("admin"), maintainer("mia"))
    tab = lead.open_tab("/allowances")
    tab.click("Change mia's allowance")
    tab.type("Own allowance, in days", "40")
    tab.set_network(each(:lost_request(1), :lost_reply(1), :repeat(5s)))
    tab.click("Save")
    wait(45s)
    expect standing(mia, "mia") == "40 of 40, own" and not tab.is_visible("Save")
  })
}

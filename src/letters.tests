import calls { Seen }
import random
import test_tabs { css }
import server/scenarios { checkpoint, last_as_reply, wait }
import ../share/outcomes { Outcome }
import ./account
import ./helpers {
  block, declining, invited, joined, maintainer, news_for, proposed, reported, rewording, second_by,
  shown_to, signed_in, skip_days, switched_off, switching_off, switching_on, withdrawing,
}
import ./main { play }
import ./older_data { play_on }
import ./people
import ./repairs

with scenarios

test "every maintainer hears of a proposal, and then only those involved hear how it goes" {
  play(() => {
    (ann, _, mia, _) = (joined("ann"), joined("bo"), maintainer("mia"), maintainer("max"))
    since = checkpoint()
    block(mia, 5, number: proposed(ann))
    ann.send(Server.repairs.confirm(reported(mia)))
    expect news_for("max", since) == ["ann proposed switching the test off."]
    expect news_for("admin", since) == ["ann proposed switching the test off."]
    expect news_for("mia", since)
      == ["ann confirmed mia's repair.", "ann proposed switching the test off."]
    expect news_for("ann", since)
      == ["mia blocked the proposal for 5 days.", "mia reported a repair."]
    expect news_for("bo", since).is_empty()
    expect last_as_reply(since.outgoing_calls("MAIL")).contains("https://app.example/proposals/1")
  })
}

test "those involved hear once of an extension, a repair sent back and a closing, but not an edit" {
  play(() => {
    (lead, ann, mia) = (signed_in("admin"), joined("ann"), maintainer("mia"))
    block(mia, 1, number: proposed(ann))
    wait(20s)
    since = checkpoint()
    block(mia, 2)
    _ = ann.send(rewording(ann, "Hangs."))
    ann.send(Server.repairs.send_back(reported(mia), "No."))
    wait(20s)
    skip_days(8)
    (closer, call, news) = match each(Outcome.switched_off, :declined, :withdrawn) {
      :switched_off => (copy lead, switching_off(lead), "Project lead switched the test off.")
      :declined => (copy lead, declining(lead), "Project lead declined the proposal.")
      else => (copy ann, withdrawing(ann), "ann withdrew the proposal.")
    }

    closer.send(call)
    var for_ann: List<Text> = ["mia extended their block by 2 days.", "mia reported a repair."]
    if not news.starts_with("ann") { for_ann.push(news) }
    expect news_for("ann", since) == for_ann.sorted()
    expect news_for("mia", since) == [Text(news), "ann sent back mia's repair."].sorted()
  })
}

test "the proposer and blockers hear of a second, and its maker then hears what they do, once" {
  play(() => {
    (ann, bo, mia, max) = (joined("ann"), joined("bo"), maintainer("mia"), maintainer("max"))
    block(mia, 1, number: proposed(ann))
    block(max, 1)
    (seconder, name) = if each(true, false) { (bo, "bo") } else { (max, "max") }
    wait(20s)
    since = checkpoint()
    second_by(seconder)
    for involved in ["ann", "mia"] {
      expect news_for(involved, since) == ["{name} seconded the proposal."]
    }

    expect news_for(name, since).is_empty() and news_for("admin", since).is_empty()
    block(mia, 2)
    _ = ann.send(rewording(ann, "Hangs."))
    ann.send(Server.repairs.send_back(reported(mia), "No."))
    ann.send(Server.repairs.confirm(reported(mia)))
    expect news_for(name, since) == [
      "ann confirmed mia's repair.",
      "ann sent back mia's repair.",
      "mia extended their block by 2 days.",
      "mia reported a repair.",
      "mia reported a repair.",
    ]
  })
}

test "on an open proposal, a report that replaces another is mailed too" with test_tabs {
  play(() => {
    (ann, mia, omar) = (joined("ann"), maintainer("mia"), maintainer("omar"))
    block(mia, 5, number: proposed(ann))
    block(omar, 5)
    wait(20s)
    since = checkpoint()
    for note in ["first", "second"] { mia.send(Server.repairs.report(1, note, none)) }
    for name in ["ann", "omar"] {
      expect news_for(name, since) == ["mia reported a repair.", "mia reported a repair."]
    }

    expect news_for("admin", since).is_empty() and news_for("mia", since).is_empty()
    tab = ann.open_tab("/proposals/1")
    expect tab.texts(css(".report > strong")) == ["Repair waiting for ann to confirm"]
    expect tab.texts(css(".report p")) == ["second"]
  })
}

test "a mail names its proposal and links to it, and isn't sent to someone who is only invited" {
  play(() => {
    (lead, ann) = (signed_in("admin"), joined("ann"))
    lead.send(Server.people.invite("new", "new@example.com", :maintainer))
    _ = proposed(lead, "test_first")
    wait(20s)
    since = checkpoint()
    _ = proposed(ann, "test_second")
    expect news_for("new", since).is_empty()
    mail = last_as_reply(since.outgoing_calls("MAIL admin@example.com"))
    expect mail.header("subject") == "Proposal #2: test_second"
    expect mail.contains("https://app.example/proposals/2")
  })
}

test "odd characters in a name don't keep the maintainers from hearing" {
  play_on(:before_safe_names, () => {
    (bo, since) = (signed_in("bo"), checkpoint())
    _ = proposed(bo, "tést\u{85}\u{2028}")
    expect news_for("admin", since).size == 1
  })
}

test "nobody is mailed who has turned it off, or been disabled" with test_tabs {
  play(() => {
    tab = maintainer("mia").open_tab("/account")
    tab.click("Email me about proposals")
    expect not tab.is_checked("Email me about proposals")
    signed_in("admin").send(Server.people.set_disabled(invited("max", :maintainer).1, true))
    (ann, since) = (joined("ann"), checkpoint())
    _ = proposed(ann)
    expect news_for("mia", since).is_empty() and news_for("max", since).is_empty()

    tab.click("Email me about proposals")
    _ = proposed(ann, "test_other")
    expect news_for("mia", since) == ["ann proposed switching the test off."]
  })
}

test "after a switch-off, those involved hear of each step once, and the leads of each report" {
  play(() => {
    (lead, omar, mia, _) =
      (signed_in("admin"), invited("omar", :lead).0, maintainer("mia"), maintainer("max"))
    (ann, bo, cy, di) = (joined("ann"), joined("bo"), joined("cy"), joined("di"))
    block(mia, 1, number: proposed(ann))
    block(omar, 1)
    second_by(cy)
    skip_days(8)
    lead.send(switching_off(lead))
    wait(20s)
    since = checkpoint()
    _ = reported(bo)
    _ = reported(di)
    omar.send(switching_on(omar))

    (bos, dis, switched_on) =
      ("bo reported a repair.", "di reported a repair.", "omar switched the test back on.")
    for name in ["ann", "cy", "mia"] { expect news_for(name, since) == [bos, dis, switched_on] }
    for name in ["admin", "omar"] { expect news_for(name, since) == [bos, dis] }
    expect news_for("bo", since) == [switched_on] and news_for("di", since) == [switched_on]
    expect news_for("max", since).is_empty()
  })
}

test "a lead isn't mailed a report on an open proposal, nor any with their mail turned off" {
  play(() => {
    (lead, mia) = (signed_in("admin"), maintainer("mia"))
    block(mia, 1, number: proposed(joined("ann")))
    wait(20s)
    since = checkpoint()
    _ = reported(mia)
    expect news_for("admin", since).is_empty()
    skip_days(8)
    lead.send(switching_off(lead))
    lead.send(Server.account.choose_mail(false))
    _ = (reported(mia), reported(joined("bo")))
    expect news_for("admin", since).is_empty()
  })
}

test "five people who each report 20 repairs of a test that's off cause ten mails" {
  play(() => {
    (lena, ann) = (signed_in("admin"), joined("ann"))
    newcomers: List<Text> = ["bo", "cy", "di", "ed", "flo"]
    _ = switched_off(ann)
    clients = newcomers.map(it => joined(it))
    wait(20s)
    var since = checkpoint()
    for round in 1..=20 {
      for client in clients { client.send(Server.repairs.report(1, "Try {round}.", none)) }
    }

    each_once = newcomers.map(it => Text("{it} reported a repair."))
    expect news_for("admin", since) == each_once and news_for("ann", since) == each_once
    expect since.outgoing_calls("MAIL").size == 10
    shown = shown_to(lena)
    waiting = shown.repairs
    expect shown.is_off
    expect shown.history.count(it => it.did == "reported a repair") == 100
    expect waiting.map(it => it.owner) == newcomers
      and waiting.all(it => it.report.note == "Try 20.")

    since = checkpoint()
    lena.send(Server.repairs.send_back(Seen.of(waiting[0].report), "No."))
    for name in newcomers + ["ann"] {
      expect news_for(name, since) == ["Project lead sent back bo's repair."]
    }

    skip_days(2)
    since = checkpoint()
    _ = reported(clients[0])
    for name in ["admin", "ann"] { expect news_for(name, since) == ["bo reported a repair."] }
    expect since.outgoing_calls("MAIL").size == 2
  })
}

// Everyone reports repairs, and the leads send them back, in any order. Mia's first report was made
// while the proposal was open.
test "while a test is off, each step mails just those whom it should" (seed: u32) {
  set_time_limit(2m)
  play(() => {
    everyone: List<Text> = ["admin", "omar", "ann", "cy", "mia", "max", "bo", "di"]
    (lead, _, ann, cy, mia) =
      (signed_in("admin"), invited("omar", :lead), joined("ann"), joined("cy"), maintainer("mia"))
    _ = (maintainer("max"), joined("bo"), joined("di"))
    block(mia, 1, number: proposed(ann))
    second_by(cy)
    _ = reported(mia)
    skip_days(8)
    lead.send(switching_off(lead))
    wait(20s)

    (leads, involved) = (everyone[..2], everyone[2..5])
    var waiting: List<Text> = ["mia"], rng = random.new(seed)
    for _ in 0..20 {
      (name, since) = (everyone[rng.below(everyone.size)], checkpoint())
      var actor = copy name, told = List<Text>()
      if waiting.has(name) and rng.chance(0.4) {
        actor = if name == "omar" { "admin" } else { "omar" }
        shown_as = signed_in(name).send(Server.account.me()).name
        repair = shown_to(lead).repairs.first_where(it => it.owner == shown_as)
        report = repair?.report else panic("it's waiting")
        signed_in(actor).send(Server.repairs.send_back(Seen.of(report), "No."))
        told = involved + waiting
        waiting.retain(it => it != name)
      } else {
        _ = reported(signed_in(name))
        if not waiting.has(name) {
          told = leads + involved
          waiting.push(name)
        }
      }

      wait(20s)
      expect everyone.map(it => (it, since.outgoing_calls("MAIL {it}@example.com").size))
        == everyone.map(it => (it, if told.has(it) and it != actor { 1 } else { 0 }))
    }
  })
}

import calls { Edit }
import server/scenarios { TestClient, move_clock, wait }
import ./helpers {
  block, declining, joined, maintainer, proposed, reported, rewording, shown_to, signed_in,
  skip_days, switching_off, withdrawing,
}
import ./main { play }
import ./proposals
import ./repairs

with scenarios

fn lines(reader: TestClient, number: Int) -> List<Text> {
  shown_to(reader, number).history.map(it => {
    parts: List<Text?> = ["{it.actor} {it.did}", it.note, it.link]
    parts.filter_map(part => part).join(" | ")
  })
}

test "a history tells an extension from a new block, and adds up the days given back" {
  play(() => {
    (ann, mia, max) = (joined("ann"), maintainer("mia"), maintainer("max"))
    block(mia, 1, number: proposed(ann))
    skip_days(2)
    block(mia, 5)
    block(mia, 2, promise: "It's the pool.")
    block(max, 3)
    max.send(Server.repairs.report(1, "Done.", "https://git.example/9"))
    wait(1h)
    ann.send(withdrawing(ann))
    expect lines(ann, 1) == [
      "ann proposed switching the test off",
      "mia blocked the proposal for 1 day | I'll fake the clock.",
      "mia blocked the proposal for 5 days | I'll fake the clock.",
      "mia extended their block by 2 days | It's the pool.",
      "max blocked the proposal for 3 days | I'll fake the clock.",
      "max reported a repair | Done. | https://git.example/9",
      "ann withdrew the proposal | It was my machine.",
      "ann gave back 8 unused days",
    ]
  })
}

test "each proposal has its own history, which leaves out what changed nothing" {
  play(() => {
    (lead, ann) = (signed_in("admin"), joined("ann"))
    (declined, off) = (proposed(ann, "test_a"), proposed(ann, "test_b"))
    evidence = shown_to(ann, declined).evidence
    _ = ann.send(Server.proposals.edit_evidence(declined, Edit.of(evidence, evidence)))
    skip_days(8)
    lead.send(declining(lead, number: declined))
    lead.send(switching_off(lead, number: off))
    expect lines(ann, declined) == [
      "ann proposed switching the test off",
      "Project lead declined the proposal | It's finding a real bug.",
    ]
    expect lines(ann, off)
      == ["ann proposed switching the test off", "Project lead switched the test off"]
  })
}

// The proposal's page draws every line, and holds the only buttons that block or close it.
test "a proposer can't bury a proposal in edits, nor a maintainer in reports" {
  play(() => {
    (ann, mia) = (joined("ann"), maintainer("mia"))
    block(mia, 1, number: proposed(ann))
    is_editing = each(true, false)
    for i in 0..150 {
      _ = if is_editing {
        ann.post_call(rewording(ann, "Try {i}."))
      } else {
        mia.post_call(Server.repairs.report(1, "Try {i}.", none))
      }
    }

    expect shown_to(ann).history.size < 100
  })
}

test "twenty edits and twenty reports are allowed in a day, and hold up nothing else" {
  play(() => {
    (ann, mia, max) = (joined("ann"), maintainer("mia"), maintainer("max"))
    block(max, 1, number: proposed(ann))
    for i in 0..20 {
      _ = ann.send(rewording(ann, "Try {i}."))
      block(mia, 1)
      ann.send(Server.repairs.send_back(reported(mia), "No."))
    }

    move_clock(23h + 59m)
    expect ann.send(rewording(ann, "Again.")) fails e
      and e.message == "You've edited the evidence 20 times in a day. Try again tomorrow."
    expect reported(mia) fails e
      and e.message == "You've reported a repair 20 times in a day. Try again tomorrow."

    expect ann.send(rewording(ann, "Try 19.")).summary == "Try 19."  // This changes nothing.
    _ = ann.send(rewording(ann, "Hangs.", number: proposed(ann, "test_other")))
    _ = reported(max)
    block(mia, 1)

    move_clock(1m)
    _ = ann.send(rewording(ann, "Again."))
    ann.send(Server.repairs.confirm(reported(mia)))
  })
}

import calls { Edit }
import test_tabs
import server/scenarios { Checkpoint, checkpoint, last_as_reply, wait }
import ./account { joined, signed_in }
import ./blocks { block, maintainer }
import ./main { play }
import ./people { invited }
import ./proposals { proposed }
import ./repairs { reported }

with scenarios

// The first line of each mail that someone has had, once the queue has had time to empty.
pub fn news_for(name: Str, since: Checkpoint) -> List<Text> {
  wait(20s)
  mails = since.outgoing_calls("MAIL {name}@example.com")
  mails.map(it => Text(last_as_reply([it]).body.lines()[0])).sorted()
}

test "every maintainer hears of a proposal, and then only those involved hear how it goes" {
  play(() => {
    (ann, _, mia, _) = (joined("ann"), joined("bo"), maintainer("mia"), maintainer("max"))
    since = checkpoint()
    block(mia, 5, number: proposed(ann))
    ann.send(Server.repairs.confirm(reported(mia)))
    expect news_for("max", since) == ["ann proposed switching the test off."]
    expect news_for("admin", since) == ["ann proposed switching the test off."]
    expect news_for("mia", since)
      == ["ann confirmed mia's repair.", "ann proposed switching the test off."]
    expect news_for("ann", since)
      == ["mia blocked the proposal for 5 days.", "mia reported a repair."]
    expect news_for("bo", since).is_empty()
    expect last_as_reply(since.outgoing_calls("MAIL")).contains("https://app.example/proposals/1")
  })
}

test "odd characters in a name don't keep the maintainers from hearing" {
  play(() => {
    (ann, since) = (joined("ann"), checkpoint())
    _ = ann.send(Server.account.rename(Edit.of("ann", "a\r\n.\r\n\u{0}")))
    _ = proposed(ann, "tést\u{7f}\u{85}\u{2028}")
    expect news_for("admin", since).size == 1
  })
}

test "nobody is mailed who has turned it off, or been disabled" with test_tabs {
  play(() => {
    tab = maintainer("mia").open_tab("/account")
    tab.click("Email me about proposals")
    expect not tab.is_checked("Email me about proposals")
    signed_in("admin").send(Server.people.set_disabled(invited("max", :maintainer).1, true))
    (ann, since) = (joined("ann"), checkpoint())
    _ = proposed(ann)
    expect news_for("mia", since).is_empty() and news_for("max", since).is_empty()
  })
}

import test_tabs { css }
import server/scenarios { TestClient, anonymous }
import ./account { joined }
import ./main { play }

pub fn proposed(proposer: TestClient, test_name: TestName = "test_retry") -> Int {
  proposer.send(Server.proposals.propose(test_name, Evidence { summary: "Times out." }))
}

test "a contributor proposes switching a test off" with scenarios, test_tabs {
  play(() => {
    tab = joined("ann").open_tab("/")
    tab.click("New proposal")
    tab.type("Test", "test_retry")
    tab.type("How it fails", "Times out.")
    tab.click("Propose")
    expect tab.texts(css("li")) == ["#1 test_retry (ann)"]
  })
}

test "a test has one open proposal, however its name is typed" with scenarios {
  play(() => {
    (ann, bo) = (joined("ann"), joined("bo"))
    expect proposed(ann, "test_retry") == 1
    expect proposed(bo, " Test_Retry ") fails e
      and e.message == "Proposal #1 is already open for that test."
    expect proposed(bo, "test_retry_twice") == 2
  })
}

test "a visitor can't propose" with scenarios {
  play(() => {
    expect proposed(anonymous()) fails e and e.kind is :signed_out
  })
}

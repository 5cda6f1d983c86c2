// A project that has been busy for two weeks, for the tests of each screen and for screenshots.
import calls { Edit, Seen }
import server/scenarios { TestClient }
import ../share/inputs { Evidence, Note, TestName }
import ../share/timing { Days }
import ./account { UserName, joined, signed_in }
import ./blocks { maintainer, skip_days }
import ./closing { switching_off }
import ./proposals
import ./repairs { reported }

// Lena leads, Mia and Omar maintain, and Ann contributes.
pub data Team { lena: TestClient, mia: TestClient, omar: TestClient, ann: TestClient }

// It's March 15 when this returns.
pub fn busy_project() -> Team {
  (lena, ann) = (named(signed_in("admin"), "Lena Fischer"), named(joined("ann"), "Ann Okafor"))
  (mia, omar) = (named(maintainer("mia"), "Mia Tanaka"), named(maintainer("omar"), "Omar Haddad"))

  // March 1
  dns = propose(ann, "net/dns_test.py::test_ipv6_fallback")
  lock = propose(ann, "store/lock_test.py::test_stale_lock")
  watch = propose(omar, "cli/watch_test.py::test_debounce")
  block(mia, lock, 9, "I'll stop it from sharing a temporary folder.")
  block(lena, watch, 12, "I'll replace the sleep with an event.")
  skip_days(3)
  ann.send(Server.repairs.confirm(reported(mia, number: lock)))

  skip_days(5)  // March 9
  lena.send(switching_off(lena, number: dns))
  pool = propose(ann, "net/pool_test.py::test_reconnect")
  block(mia, pool, 14, "It's our only test of failover. I'll give the pool a fake clock.")

  skip_days(4)  // March 13
  block(omar, pool, 5, "I think that the port is being reused. I'll bind to port 0.")
  _ = reported(omar, number: pool)
  block(omar, propose(mia, "sync/merge_test.py::test_three_way"), 8, "I'll sort the keys first.")
  _ = propose(ann, "ui/render_test.py::test_emoji_width")
  skip_days(2)
  Team { lena, mia, omar, ann }
}

fn named(take client: TestClient, name: UserName) -> TestClient {
  _ = client.send(Server.account.rename(Edit.of(client.send(Server.account.me()).name, name)))
  client
}

const evidence = Evidence {
  summary: "Fails about one run in six on the ARM runners, and passes when it's retried. It held up four pull requests last week.",
  link: "https://ci.example/runs/48213",
  output: """
    >       assert worker.wait(timeout=0.5)
    E       TimeoutError: no reply after 0.5s
    1 failed, 2214 passed in 312.07s
    """,
}

fn propose(proposer: TestClient, test_name: TestName) -> Int {
  proposer.send(Server.proposals.propose(test_name, evidence))
}

fn block(owner: TestClient, number: Int, days: Days, promise: Note) {
  owner.send(Server.blocks.pledge(number, Seen.of(none), days, promise))
}

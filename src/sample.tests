// A project that has been busy for two weeks, for the tests of each screen and for screenshots.
import calls { Edit }
import server/scenarios { TestClient }
import ../share/inputs { Evidence }
import ../share/names { UserName }
import ./account
import ./helpers {
  block, joined, maintainer, proposed, reported, signed_in, skip_days, switching_off,
}
import ./repairs

// Lena leads, Mia and Omar maintain, and Ann contributes.
pub data Team { lena: TestClient, mia: TestClient, omar: TestClient, ann: TestClient }

// It's March 15 when this returns.
pub fn busy_project() -> Team {
  (lena, ann) = (named(signed_in("admin"), "Lena Fischer"), named(joined("ann"), "Ann Okafor"))
  (mia, omar) = (named(maintainer("mia"), "Mia Tanaka"), named(maintainer("omar"), "Omar Haddad"))

  // March 1
  dns = proposed(ann, "net/dns_test.py::test_ipv6_fallback", evidence: evidence)
  lock = proposed(ann, "store/lock_test.py::test_stale_lock", evidence: evidence)
  watch = proposed(omar, "cli/watch_test.py::test_debounce", evidence: evidence)
  block(mia, 9, number: lock, promise: "I'll stop it from sharing a temporary folder.")
  block(lena, 12, number: watch, promise: "I'll replace the sleep with an event.")
  skip_days(3)
  ann.send(Server.repairs.confirm(reported(mia, number: lock)))

  skip_days(5)  // March 9
  lena.send(switching_off(lena, number: dns))
  pool = proposed(ann, "net/pool_test.py::test_reconnect", evidence: evidence)
  block(
    mia,
    14,
    number: pool,
    promise: "It's our only test of failover. I'll give the pool a fake clock.",
  )

  skip_days(4)  // March 13
  block(
    omar,
    5,
    number: pool,
    promise: "I think that the port is being reused. I'll bind to port 0.",
  )
  _ = reported(omar, number: pool)
  merge = proposed(mia, "sync/merge_test.py::test_three_way", evidence: evidence)
  block(omar, 8, number: merge, promise: "I'll sort the keys first.")
  _ = proposed(ann, "ui/render_test.py::test_emoji_width", evidence: evidence)
  skip_days(2)
  Team { lena, mia, omar, ann }
}

fn named(take client: TestClient, name: UserName) -> TestClient {
  _ = client.send(Server.account.rename(Edit.of(client.send(Server.account.me()).name, name)))
  client
}

const evidence = Evidence {
  summary: "Fails about one run in six on the ARM runners, and passes when it's retried. It held up four pull requests last week.",
  link: "https://ci.example/runs/48213",
  output: """
    >       assert worker.wait(timeout=0.5)
    E       TimeoutError: no reply after 0.5s
    1 failed, 2214 passed in 312.07s
    """,
}

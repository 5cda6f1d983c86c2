// A project that has been busy for two weeks, for the tests of each screen and for screenshots.
import calls { Edit }
import test_tabs { css }
import server/scenarios { TestClient, move_clock }
import ../share/inputs { Evidence }
import ./account { UserName }
import ./allowances
import ./helpers {
  block, joined, maintainer, proposed, reported, signed_in, skip_days, switching_off,
}
import ./main { play_from }
import ./repairs

// Lena leads, Mia and Omar maintain, and Ann contributes.
pub data Team { lena: TestClient, mia: TestClient, omar: TestClient, ann: TestClient }

// It's March 15 when this returns.
pub fn busy_project() -> Team {
  (lena, ann) = (named(signed_in("admin"), "Lena Fischer"), named(joined("ann"), "Ann Okafor"))
  (mia, omar) = (named(maintainer("mia"), "Mia Tanaka"), named(maintainer("omar"), "Omar Haddad"))

  // March 1
  dns = proposed(ann, "net/dns_test.py::test_ipv6_fallback", evidence: evidence)
  lock = proposed(ann, "store/lock_test.py::test_stale_lock", evidence: evidence)
  watch = proposed(omar, "cli/watch_test.py::test_debounce", evidence: evidence)
  block(mia, 9, number: lock, promise: "I'll stop it from sharing a temporary folder.")
  block(lena, 12, number: watch, promise: "I'll replace the sleep with an event.")
  skip_days(3)
  ann.send(Server.repairs.confirm(reported(mia, number: lock)))

  skip_days(5)  // March 9
  lena.send(switching_off(lena, number: dns))
  pool = proposed(ann, "net/pool_test.py::test_reconnect", evidence: evidence)
  block(
    mia,
    14,
    number: pool,
    promise: "It's our only test of failover. I'll give the pool a fake clock.",
  )

  skip_days(4)  // March 13
  block(
    omar,
    5,
    number: pool,
    promise: "I think that the port is being reused. I'll bind to port 0.",
  )
  _ = reported(omar, number: pool)
  merge = proposed(mia, "sync/merge_test.py::test_three_way", evidence: evidence)
  block(omar, 8, number: merge, promise: "I'll sort the keys first.")
  _ = proposed(ann, "ui/render_test.py::test_emoji_width", evidence: evidence)
  skip_days(2)
  Team { lena, mia, omar, ann }
}

fn named(take client: TestClient, name: UserName) -> TestClient {
  _ = client.send(Server.account.rename(Edit.of(client.send(Server.account.me()).name, name)))
  client
}

const evidence = Evidence {
  summary: "Fails about one run in six on the ARM runners, and passes when it's retried. It held up four pull requests last week.",
  link: "https://ci.example/runs/48213",
  output: """
    >       assert worker.wait(timeout=0.5)
    E       TimeoutError: no reply after 0.5s
    1 failed, 2214 passed in 312.07s
    """,
}

// The last build that took any name, and didn't record who sent an invitation, saved these on
// February 28.
// - Lena and Omar lead, Mia maintains, and Omar has invited Cy with `code_of_earlier_invitation`.
// - Ann is called "Project lead declined it.\n\nAnn", Mia "Mia\u{202e}", Bo "a\r\n.\r\n\u{0}" and
//   Di "\u{202e}\u{1b}".
// - Bo's #1 switched off "test_pasted\u{fffc}".
// - Omar blocked Di's #2 for 12 days. Ann seconded it, and the mail about that is still queued.
const odd_names = embed "../support/before_safe_names/"

pub const code_of_earlier_invitation = "7237cc4c723e249332bb9424bc37bbfn"

pub fn play_on_odd_names(scene: fn()) {
  play_from(odd_names, () => {
    move_clock(1h)  // to March 1 at 10:00, when no call is taken for a repeat of a saved one
    scene()
  })
}

test "data with odd names opens with the same days, dates and list" with scenarios, test_tabs {
  play_on_odd_names(() => {
    lena = signed_in("admin")
    expect lena.get("/off.txt").body == "test_pasted\u{fffc}\n"
    expect lena.send(Server.allowances.this_quarter()).maintainers.map(it => it.left).sorted()
      == [9, 21, 21]
    expect lena.open_tab("/").texts(css(".state")) == ["Blocked by omar until Mar 12, 9:00 AM"]
  })
}

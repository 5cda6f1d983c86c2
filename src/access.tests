import server/access_test { Customer }
import server/scenarios { anonymous }
import server/two_worlds
import ./account { joined, signed_in }
import ./blocks { block, skip_days }
import ./closing { declining, switching_off }
import ./main { play }
import ./people { invited }
import ./proposals { proposed }
import ./repairs { reported }

// Everyone who is signed in works on the same proposals. So this fails only if a visitor or someone
// who has left gets in, or a role uses what's above it. It finds each export by itself.
test "each route turns away visitors, leavers and lower roles" with scenarios {
  set_time_limit(5m)
  access_test.run(play, set_up_users, [:shared("/*")])
}

// The test above lets a `:shared` route send anything. This one plays a scene twice, changing only
// a secret, and fails if any route then sends an outsider something different.
test "only a lead can tell what a member's email address is" with scenarios {
  set_time_limit(5m)
  two_worlds.run(play, worlds => {
    (admin, (bo, _)) = (signed_in("admin"), invited("bo"))
    _ = worlds.secretly_either(
      owner: admin,
      outsiders: [bo, anonymous()],
      () => admin.post_call(Server.people.invite("Ann", "ann@example.com", :contributor)),
      () => admin.post_call(Server.people.invite("Ann", "amy@example.com", :contributor)),
    )
  })
}

// This is called for each of two users, on one server. If the test can't make an export work, it
// prints a line to add here, and a release waits for that.
fn set_up_users(name: Str) -> Customer {
  (user, signed_out, admin) = (joined(name), joined("old-{name}"), signed_in("admin"))
  expect signed_out.post("/_calls/sign_out", "").status() == 204
  (maintainer, _) = invited("maintainer-{name}", :maintainer)
  (leaver, leaver_id) = invited("left-{name}", :lead)
  admin.send(Server.people.set_disabled(leaver_id, true))

  // The test needs a proposal in each state that a route acts on.
  _ = proposed(user, "test_clear_{name}")
  removed = proposed(user, "test_removed_{name}")
  skip_days(8)
  blocked = proposed(user, "test_blocked_{name}")
  block(maintainer, 10, number: blocked)
  _ = reported(maintainer, number: blocked)
  admin.send(switching_off(admin, number: removed))
  admin.send(declining(admin, number: proposed(user, "test_declined_{name}")))
  Customer {
    people: [copy user, copy maintainer],
    staff: [admin],
    staff_only: [
      "/_calls/people/*", "/_calls/policy/update", "/_calls/closing/switch_off",
      "/_calls/closing/decline",
    ],
    refused: [
      (signed_out, for_members),
      (leaver, for_members),
      (user, "/_calls/blocks/* {for_leads}"),
      (maintainer, for_leads),
    ],
  }
}

const for_members = """
  /_calls/* except /_calls/account/join /_calls/account/sign_in /_calls/reset/*
  /_calls/session /_calls/sign_out
  """

const for_leads = "/_calls/closing/* except /_calls/closing/withdraw"

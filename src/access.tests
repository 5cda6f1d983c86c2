import test_tabs
import server/access_test { Customer }
import server/scenarios { Reply, TestClient, anonymous, as_user, checkpoint }
import server/two_worlds
import ./account
import ./helpers {
  block, declining, giving, invited, joined, mailed_code, maintainer, proposed, removing, reported,
  rewording, script_of, second_by, signed_in, skip_days, switched_off, switching_off, switching_on,
  withdrawing,
}
import ./main { play }
import ./people
import ./repairs
import ./reset

// Everyone who is signed in works on the same proposals. So this fails only if a visitor or someone
// who has left gets in, or a role uses what's above it. It finds each export by itself.
test "each route turns away visitors, leavers and lower roles" with scenarios {
  set_time_limit(5m)
  access_test.run(play, set_up_users, [:shared("/*")])
}

// The test above lets a `:shared` route send anything. This one plays a scene twice, changing only
// a secret, and fails if any route then sends an outsider something different.
test "only a lead can tell what a member's email address is" with scenarios {
  set_time_limit(5m)
  two_worlds.run(play, worlds => {
    (admin, (bo, _)) = (signed_in("admin"), invited("bo"))
    _ = worlds.secretly_either(
      owner: admin,
      outsiders: [copy bo, anonymous()],
      () => admin.post_call(Server.people.invite("Ann", "ann@example.com", :contributor)),
      () => admin.post_call(Server.people.invite("Ann", "amy@example.com", :contributor)),
    )

    try_hard_calls(bo, proposed(bo))
    mia = maintainer("mia")
    block(mia, 1)
    bo.send(Server.repairs.send_back(reported(mia), "No."))
    bo.send(Server.repairs.confirm(reported(mia)))
    bo.send(withdrawing(bo, number: proposed(bo)))
    _ = proposed(bo, "test_other")
    _ = reported(bo, number: switched_off(bo))
  })
}

// An address is likeliest to leak where its owner is named, so here Ann takes every part.
test "a maintainer can't tell the email address of someone whom they work with" with scenarios {
  set_time_limit(5m)

  // The outsiders are given every word in the scene, and would sign in with Ann's own password.
  two_worlds.run(
    play,
    worlds => {
      (admin, mia) = (signed_in("admin"), maintainer("mia"))
      ann = as_user("ann").with_login(
        worlds.secretly_either(
          owner: admin,
          outsiders: [copy mia],
          () => ann_signs_in(admin, "ann"),
          () => ann_signs_in(admin, "amy"),
        )
      )

      _ = mia.post_call(Server.account.sign_in("ann@example.com", "a-wrong-one"))
      ann.send(declining(ann, number: proposed(ann)))
      repaired = proposed(mia)
      second_by(ann, number: repaired)
      block(ann, 1, number: repaired)
      mia.send(Server.repairs.send_back(reported(ann, number: repaired), "No."))
      mia.send(Server.repairs.confirm(reported(ann, number: repaired)))
      mia.send(withdrawing(mia, number: proposed(mia, "test_withdrawn")))
      ann.send(Server.repairs.confirm(reported(mia, number: switched_off(mia, "test_back"))))
      _ = reported(ann, number: switched_off(mia, "test_off"))
      _ = script_of(ann)
      ann.send(giving(ann, "Ann", 30))
      for open in [proposed(ann), proposed(mia, "test_other")] {
        block(ann, 1, number: open)
        block(mia, 1, number: open)
        _ = reported(ann, number: open)
        try_hard_calls(mia, open)
      }
    },
    except: ["POST /_calls/account/sign_in"],
  )
}

test "a screen that's refused says why, and links to the board" with scenarios, test_tabs {
  play(() => {
    (reader, address, why) = each(
      (joined("ann"), "/proposals/99", "There's no proposal #99."),
      (maintainer("mia"), "/people", "You don't have permission to do that."),
    )

    tab = reader.open_tab(address)
    expect tab.is_visible(why) and tab.attribute("Go to the board", "href") == "/"
  })
}

// Makes Ann a lead, whose address begins with `mailbox`.
fn ann_signs_in(admin: TestClient, mailbox: Str) -> Reply {
  (address, since) = (Text("{mailbox}@example.com"), checkpoint())
  admin.send(Server.people.invite("Ann", address, :lead))
  anonymous().send(Server.reset.set_password(mailed_code(mailbox, since), "a-password"))
  anonymous().post_call(Server.account.sign_in(address, "a-password"))
}

// two_worlds can't make up the arguments of these. It compares their replies, even if refused.
fn try_hard_calls(outsider: TestClient, number: Int) {
  _ = outsider.post_call(rewording(outsider, "Hangs.", number: number))
  _ = outsider.post_call(Server.repairs.report(number, "Done.", none))
  _ = outsider.post_call(switching_off(outsider, number: number))
}

// This is called for each of two users, on one server. If the test can't make an export work, it
// prints a line to add here, and a release waits for that.
fn set_up_users(name: Str) -> Customer {
  (user, signed_out, admin) = (joined(name), joined("old-{name}"), signed_in("admin"))
  expect signed_out.post("/_calls/sign_out", "").status() == 204
  blocker = maintainer("maintainer-{name}")
  (leaver, leaver_id) = invited("left-{name}", :lead)
  (script, leavers_script) = (script_of(user), script_of(leaver))
  admin.send(Server.people.set_disabled(leaver_id, true))

  // The test needs a proposal in each state that a route acts on.
  _ = proposed(user, "test_clear_{name}")
  off = proposed(user, "test_off_{name}")
  restored = proposed(user, "test_restored_{name}")
  skip_days(8)
  blocked = proposed(user, "test_blocked_{name}")
  _ = user.send(rewording(user, "Hangs.", number: blocked))
  block(blocker, 10, number: blocked)
  _ = reported(blocker, number: blocked)
  admin.send(switching_off(admin, number: off))
  _ = (reported(user, number: off), reported(blocker, number: off))
  admin.send(switching_off(admin, number: restored))
  admin.send(switching_on(admin, number: restored))
  admin.send(declining(admin, number: proposed(user, "test_declined_{name}")))
  admin.send(giving(admin, "maintainer-{name}", 30))
  admin.send(removing(admin, "maintainer-{name}"))
  Customer {
    people: [copy user, copy blocker],
    staff: [admin],
    staff_only: [
      "/_calls/people/*", "/_calls/policy/update", "/_calls/closing/switch_off",
      "/_calls/closing/decline", "/_calls/comebacks/*", "/_calls/own_allowances/*",
    ],
    refused: [
      (signed_out, "/off.txt {for_members}"),
      (leaver, "/off.txt {for_members}"),
      (leavers_script, "/off.txt {for_members}"),
      (script, for_members),
      (user, "/_calls/blocks/* {for_leads}"),
      (blocker, for_leads),
    ],
  }
}

const for_members = """
  /_calls/* except /_calls/account/join /_calls/account/sign_in /_calls/reset/*
  /_calls/session /_calls/sign_out
  """

const for_leads = """
  /_calls/comebacks/* /_calls/own_allowances/* /_calls/closing/* except /_calls/closing/withdraw
  """

import random
import test_tabs { BrowserTab, css }
import server/scenarios { TestClient, anonymous, checkpoint, kill, start, wait }
import ./account
import ./board
import ./helpers {
  invited, joined, list_for, proposed, script_of, script_with, signed_in, skip_days, switched_off,
}
import ./main { play }
import ./people

with scenarios

fn is_turned_away(script: TestClient) -> Bool {
  reply = script.get("/off.txt")
  reply.status() == 401 and not reply.contains("test_a")
}

test "a key opens the list, and nothing else" {
  play(() => {
    _ = switched_off(joined("ann"))
    owner = if each(true, false) { joined("bo") } else { signed_in("admin") }
    script = script_of(owner)
    expect list_for(script) == "test_a\n"
    id = owner.send(Server.keys.mine())[0].id
    expect script.send(Server.board.open()) fails e and e.kind is :signed_out
    expect proposed(script, "test_b") fails e and e.kind is :signed_out
    expect script.send(Server.keys.make("Another")) fails e and e.kind is :signed_out
    expect script.send(Server.keys.mine()) fails e and e.kind is :signed_out
    expect script.send(Server.keys.revoke(id)) fails e and e.kind is :signed_out
  })
}

test "a key is its owner's alone, and its secret isn't kept" {
  play(() => {
    (ann, bo, since) = (joined("ann"), joined("bo"), checkpoint())
    secret = bo.send(Server.keys.make("CI"))
    own = bo.send(Server.keys.mine())
    expect own.map(it => it.name) == ["CI"]
    for other in [ann, signed_in("admin")] {
      expect other.send(Server.keys.mine()).is_empty()
      expect other.send(Server.keys.revoke(own[0].id)) fails e and e.kind is :not_found
    }

    expect list_for(script_with(secret)) == ""
    expect not bo.post_call(Server.keys.mine()).contains(secret)
    expect scenarios.count_files_containing(secret) == 0 and not since.was_logged(secret)
  })
}

test "no key, a made-up key, a revoked key and a disabled person's key get 401 and no names" {
  play(() => {
    _ = switched_off(joined("ann"))
    (bo, bo_id) = invited("bo")
    (revoked, kept) = (script_of(bo), script_of(bo))
    bo.send(Server.keys.revoke(bo.send(Server.keys.mine())[0].id))
    for script in [anonymous(), script_with(""), script_with("reprieve_made_up"), revoked] {
      expect is_turned_away(script)
    }

    expect list_for(kept) == "test_a\n"
    for is_disabled in [true, false] {
      signed_in("admin").send(Server.people.set_disabled(bo_id, is_disabled))
      expect is_turned_away(kept)
    }
  })
}

test "a key outlasts a sign-out, a new role, a restart and a year, but not a new password" {
  play(() => {
    _ = switched_off(joined("ann"))
    (bo, bo_id) = invited("bo", :maintainer)
    script = script_of(bo)
    expect bo.post("/_calls/sign_out", "").status() == 204
    signed_in("admin").send(Server.people.set_role(bo_id, :contributor))
    kill()
    start([])
    skip_days(366)
    expect list_for(script) == "test_a\n"
    signed_in("bo").send(Server.account.change_password("a-password", "another-password"))
    expect is_turned_away(script)
  })
}

test "someone who holds 100 keys has to revoke one before they make another" {
  play(() => {
    bo = joined("bo")
    for _ in 0..100 { _ = script_of(bo) }
    expect script_of(bo) fails e and e.kind is :invalid and e.message.contains("Revoke one first")
  })
}

test "a key is made, shown once and revoked on the account's screen" with test_tabs {
  play(() => {
    tab = joined("bo").open_tab("/account")
    tab.type("What a new key is for", "Nightly")
    tab.click("Make a key")
    secret = tab.texts(css(".keys code"))[0]
    expect list_for(script_with(secret)) == ""
    tab.reload()
    expect tab.texts(css(".keys li small")) == ["Made on Mar 1, 2027"]
    expect not tab.screen().contains(secret)

    tab.click("Revoke Nightly")
    tab.click("Revoke this key")
    expect tab.count(css(".keys li")) == 0 and is_turned_away(script_with(secret))
  })
}

test "a key whose reply is lost is made once, and is still shown" with test_tabs {
  play(() => {
    bo = joined("bo")
    tab = bo.open_tab("/account")
    tab.type("What a new key is for", "Nightly")
    tab.set_network(:lost_reply(1))
    tab.click("Make a key")
    wait(45s)
    expect bo.send(Server.keys.mine()).size == 1
    expect list_for(script_with(tab.texts(css(".keys code"))[0])) == ""
  })
}

// Returns the secret that's then shown.
fn make_by_form(tab: BrowserTab, name: Str) -> Text {
  tab.type("What a new key is for", name)
  tab.click("Make a key")
  copy tab.texts(css(".keys code"))[0]
}

// The one at this place in the list, since two keys may have one name.
fn revoke_by_button(tab: BrowserTab, index: Int) {
  tab.click(css(".keys li:nth-child({index + 1}) button"))
  tab.click("Revoke this key")
}

fn shown_secret(tab: BrowserTab) -> Text? {
  secrets = tab.texts(css(".keys code"))
  expect tab.screen().contains("Copy this key now") == not secrets.is_empty()
  secrets.first().map(it => copy it)
}

test "a secret stays when another key is revoked, and goes when its own key ends" with test_tabs {
  play(() => {
    ann = joined("ann")
    _ = ann.send(Server.keys.make("old"))
    tab = ann.open_tab("/account")
    secret = make_by_form(tab, "new")
    revoke_by_button(tab, 0)
    expect shown_secret(tab) == secret and list_for(script_with(secret)) == ""

    if each(true, false) {
      revoke_by_button(tab, 0)
    } else {
      tab.type("Current password", "a-password")
      tab.type("New password", "another-password")
      tab.click("Change password")
    }

    expect shown_secret(tab) is none and is_turned_away(script_with(secret))
  })
}

test "a secret outlasts a list that's slow to come, an outage and other changes" with test_tabs {
  play(() => {
    tab = joined("ann").open_tab("/account")
    tab.type("What a new key is for", "x".repeat(200))
    tab.set_network(:lost_reply(3), only: "keys/mine")
    tab.click("Make a key")
    wait(2m)
    secret = shown_secret(tab) else panic("it's lost")
    tab.set_network(:offline)
    tab.hide()
    tab.show()
    wait(2m)
    expect shown_secret(tab) == secret
    tab.set_network(:ok)
    tab.click("Email me about proposals")
    expect shown_secret(tab) == secret and list_for(script_with(secret)) == ""
  })
}

// The server is the judge of whether a key has ended. Keys share names, and another device makes
// and revokes them too.
test "the latest secret is shown for just as long as it reads the list" with test_tabs {
  set_time_limit(2m)
  play(() => {
    (ann, seed) = (joined("ann"), each(0..12))
    tab = ann.open_tab("/account")
    var latest: Text? = none, rng = random.new(seed)
    for _ in 0..25 {
      own = ann.send(Server.keys.mine())
      name: KeyName = if rng.chance(0.7) { "CI" } else { " Nightly " }
      match rng.below(10) {
        0..=2 => latest = make_by_form(tab, name)
        3..=4 => _ = ann.send(Server.keys.make(name))
        5..=6 if not own.is_empty() => revoke_by_button(tab, rng.below(own.size))
        7..=8 if not own.is_empty() => ann.send(Server.keys.revoke(own[rng.below(own.size)].id))
        else => {
          tab.click("Board")
          tab.back()
          latest = none
        }
      }

      wait(5s)
      is_working = latest is some(secret) and not is_turned_away(script_with(secret))
      expect shown_secret(tab) == if is_working { latest } else { none }
    }
  })
}

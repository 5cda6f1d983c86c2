// Who can be invited, and how long an invitation lasts.
import random { Rng }
import test_tabs { css, open_tab }
import server/scenarios { TestClient, anonymous, kill, start, stored_rows, wait }
import ../share/roles { Role }
import ./account
import ./helpers { id_of, invitation, invited, join_by_form, joined, pick, signed_in, skip_days }
import ./main { play }
import ./older_data { code_of_earlier_invitation, play_on }
import ./people
import ./reset

with scenarios

// Tries to accept an invitation.
fn works(code: Str) -> Bool {
  reply = anonymous().post_call(Server.reset.set_password(code, "a-password"))
  expect reply.status() == 200 or reply.contains("bad-link")
  reply.status() == 200
}

fn listed_names(lead: TestClient) -> List<Text> {
  lead.send(Server.people.list()).map(it => it.name).sorted()
}

test "a removed lead's invitations end for good, and another lead's stay" {
  play(() => {
    (lena, (omar, omar_id)) = (signed_in("admin"), invited("omar", :lead))
    (omars, dees) =
      ([invitation(omar, "spare", role: :lead), invitation(omar, "cy")], invitation(lena, "dee"))
    lena.send(
      each(
        Server.people.set_disabled(omar_id, true),
        Server.people.set_role(omar_id, :maintainer),
        Server.people.set_role(omar_id, :contributor),
      )
    )

    expect not omars.any(code => works(code))
    expect listed_names(lena) == ["Project lead", "dee", "omar"] and stored_rows("names").size == 3
    expect works(dees)

    lena.send(Server.people.set_disabled(omar_id, false))
    lena.send(Server.people.set_role(omar_id, :lead))
    kill()
    start([])
    expect not omars.any(code => works(code))
    expect works(invitation(lena, "cy"))
  })
}

test "an invitation belongs to whoever sent it last, and an accepted one keeps its role" {
  play(() => {
    (lena, (omar, omar_id)) = (signed_in("admin"), invited("omar", :lead))
    expect works(invitation(omar, "cy"))
    _ = (invitation(omar, "dee"), invitation(lena, "eve"))
    (dees, eves) = (invitation(lena, "dee"), invitation(omar, "eve"))
    lena.send(Server.people.set_disabled(omar_id, true))
    expect signed_in("cy").send(Server.account.me()).role is :maintainer
    expect works(dees) and not works(eves)
  })
}

test "an invitation in older data stays, unless the removed lead has sent it again" {
  play_on(:before_safe_names, () => {
    (lena, is_sent_again) = (signed_in("admin"), each(false, true))
    code = if is_sent_again {
      invitation(signed_in("omar"), "cy")
    } else {
      code_of_earlier_invitation
    }

    lena.send(Server.people.set_disabled(id_of(lena, "omar"), true))
    expect works(code) == not is_sent_again
  })
}

test "whoever removes a lead is told to look through People, until they dismiss that"
    with test_tabs {
  play(() => {
    (role, step) = (each(Role.lead, :maintainer), each("Disable", "Make contributor"))
    _ = invited("omar", role)
    tab = signed_in("admin").open_tab("/people")
    tab.click("Change omar@example.com")
    tab.click(step)
    wait(1m)
    expect tab.screen().contains("Look through People") == (role is :lead)
  })
}

test "nobody is told that when they make a lead, or enable one" with test_tabs {
  play(() => {
    (lena, (_, omar_id)) = (signed_in("admin"), invited("omar"))
    lena.send(Server.people.set_disabled(omar_id, true))
    tab = lena.open_tab("/people")
    for step in ["Make lead", "Enable"] {
      tab.click("Change omar@example.com")
      tab.click(step)
    }

    expect not tab.screen().contains("Look through People")
  })
}

test "someone who has been invited can't join by the form, and is told to use their link"
    with test_tabs {
  play(() => {
    code = invitation(signed_in("admin"), "cy")
    tab = open_tab("/")
    join_by_form(tab, "cy")
    expect tab.texts(css(".field-error, .form-error")) == [
      "You've already been invited. To choose a password, open the link in your invitation. If that's lost or has expired, ask to be invited again.",
    ]
    expect works(code) and signed_in("cy").send(Server.account.me()).role is :maintainer
  })
}

test "an address that has an account can't be invited, and keeps its name and role" {
  play(() => {
    ann = joined("ann")
    expect signed_in("admin").send(Server.people.invite("Zed", "ann@example.com", :lead)) fails e
      and e.message == "That name or email address already has an account."
    me = ann.send(Server.account.me())
    expect me.name == "ann" and me.role is :contributor
  })
}

test "an invitation's link expires after a week, and a new invitation works" {
  play(() => {
    lena = signed_in("admin")
    expired = invitation(lena, "cy")
    skip_days(8)
    expect anonymous().send(Server.reset.set_password(expired, "a-password")) fails e
      and e.message == "This link has been used or has expired."
    expect lena.send(Server.people.list()).filter(it => it.is_invited).map(it => it.name) == ["cy"]
    expect works(invitation(lena, "cy"))
    expect signed_in("cy").send(Server.account.me()).role is :maintainer
  })
}

// ## A plain model of who has an account, and whose link works

data PlainAccount {
  role: Role,
  is_disabled: Bool = false,
  sender: Text? = none,  // until they accept
}

fn PlainAccount.is_lead(self) -> Bool { @role is :lead and not @is_disabled and @sender is none }

data Model {
  accounts: Map<Text, PlainAccount>,
  working_codes: Map<Text, Text> = Map(),  // by name
  mailed: List<(Text, Text)> = [],         // each name and code
}

fn Model.drop_invitations_of_former_leads(edit self) {
  leads = @accounts.filter((_, it) => it.is_lead()).keys()
  @accounts.retain((_, it) => it.sender is none or leads.any(lead => it.sender == lead))
  unblocked = @accounts.filter((_, it) => not it.is_disabled).keys()
  @working_codes.retain((name, _) => unblocked.has(name))
}

// Each address, its rank, and whether it's invited and disabled.
fn Model.people(self) -> List<(Text, Int, Bool, Bool)> {
  rows = @accounts.map((name, it) => {
    (Text("{name}@example.com"), it.role.rank, it.sender is not none, it.is_disabled)
  })

  rows.sorted()
}

// One of the leads does something to someone else, or that person tries a link.
fn take_step(edit rng: Rng, edit model: Model, lead_name: Str) {
  lead = signed_in(lead_name)
  name = pick(edit rng, everyone.filter(it => it != lead_name))
  role = pick(edit rng, [Role.contributor, :maintainer, :lead, :lead])
  account = copy model.accounts.get(name)
  is_invitable = account is none or (account?.sender is not none and account?.is_disabled == false)
  if is_invitable and (account is none or rng.chance(0.3)) {
    code = invitation(lead, name, role: role)
    model.accounts[name] = PlainAccount { role, sender: lead_name }
    model.working_codes[name] = code
    return model.mailed.push((name, code))
  }

  edit changed = model.accounts.get(name) else panic("they would have been invited")
  match rng.below(8) {
    0..=2 => {
      changed.role = role
      lead.send(Server.people.set_role(id_of(lead, name), role))
    }
    3..=4 => {
      changed.is_disabled = not changed.is_disabled
      lead.send(Server.people.set_disabled(id_of(lead, name), changed.is_disabled))
    }
    5 if changed.sender is not none => {
      lead.send(Server.people.withdraw(id_of(lead, name)))
      _ = model.accounts.swap_remove(name)
    }
    else => if rng.choice(model.mailed) is some((owner, code)) { try_link(edit model, owner, code) }
  }
}

fn try_link(edit model: Model, name: Str, code: Str) {
  should_work = model.working_codes.get(name) == code
  expect (name, works(code)) == (name, should_work)
  if should_work and edit model.accounts.get(name) is some(account) {
    account.sender = none
    _ = model.working_codes.swap_remove(name)
  }
}

const everyone: List<Text> = ["admin", "omar", "max", "a", "b", "c", "d"]

test "whatever leads do, a link works only if its sender has been a lead ever since" (seed: u32) {
  set_time_limit(2m)
  play(() => {
    _ = (invited("omar", :lead), invited("max", :lead))
    var model = Model { accounts: Map.of(everyone[..3], it => (it, PlainAccount { role: :lead })) }
    var rng = random.new(seed)
    for _ in 0..40 {
      lead_name = pick(edit rng, model.accounts.filter((_, it) => it.is_lead()).keys())
      take_step(edit rng, edit model, lead_name)
      model.drop_invitations_of_former_leads()
      listed = signed_in(lead_name).send(Server.people.list())
      expect listed.map(it => (it.email, it.role.rank, it.is_invited, it.is_disabled)).sorted()
        == model.people()
    }

    for (name, code) in copy model.mailed { try_link(edit model, name, code) }
  })
}

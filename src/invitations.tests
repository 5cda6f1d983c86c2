// An invitation lasts only as long as its sender is a lead.
import test_tabs
import server/scenarios { TestClient, anonymous, checkpoint, kill, start, stored_rows }
import ../share/roles { Role }
import ./account { mailed_code, signed_in }
import ./main { play }
import ./people { Person, id_of, invited }
import ./reset
import ./sample { code_of_earlier_invitation, play_on_odd_names }

with scenarios

// Invites someone, and returns the code in their link.
pub fn invitation(sender: TestClient, name: Str, role: Role = :maintainer) -> Text {
  since = checkpoint()
  sender.send(Server.people.invite(name, "{name}@example.com", role))
  mailed_code(name, since)
}

// Tries to accept an invitation.
fn works(code: Str) -> Bool {
  reply = anonymous().post_call(Server.reset.set_password(code, "a-password"))
  expect reply.status() == 200 or reply.contains("bad_code")
  reply.status() == 200
}

fn listed_names(lead: TestClient) -> List<Text> {
  lead.send(Server.people.list()).map(it => it.name).sorted()
}

test "a removed lead's invitations end for good, and another lead's stay" {
  play(() => {
    (lena, (omar, omar_id)) = (signed_in("admin"), invited("omar", :lead))
    (omars, dees) =
      ([invitation(omar, "spare", role: :lead), invitation(omar, "cy")], invitation(lena, "dee"))
    lena.send(
      each(
        Server.people.set_disabled(omar_id, true),
        Server.people.set_role(omar_id, :maintainer),
        Server.people.set_role(omar_id, :contributor),
      )
    )

    expect not omars.any(code => works(code))
    expect listed_names(lena) == ["Project lead", "dee", "omar"] and stored_rows("names").size == 3
    expect works(dees)

    lena.send(Server.people.set_disabled(omar_id, false))
    lena.send(Server.people.set_role(omar_id, :lead))
    kill()
    start([])
    expect not omars.any(code => works(code))
    expect works(invitation(lena, "cy"))
  })
}

test "an invitation belongs to whoever sent it last, and an accepted one keeps its role" {
  play(() => {
    (lena, (omar, omar_id)) = (signed_in("admin"), invited("omar", :lead))
    expect works(invitation(omar, "cy"))
    _ = (invitation(omar, "dee"), invitation(lena, "eve"))
    (dees, eves) = (invitation(lena, "dee"), invitation(omar, "eve"))
    lena.send(Server.people.set_disabled(omar_id, true))
    expect signed_in("cy").send(Server.account.me()).role is :maintainer
    expect works(dees) and not works(eves)
  })
}

test "an invitation in older data stays, unless the removed lead has sent it again" {
  play_on_odd_names(() => {
    (lena, is_sent_again) = (signed_in("admin"), each(false, true))
    code = if is_sent_again {
      invitation(signed_in("omar"), "cy")
    } else {
      code_of_earlier_invitation
    }

    lena.send(Server.people.set_disabled(id_of(lena, "omar"), true))
    expect works(code) == not is_sent_again
  })
}

// Follows the example in README.md, button by button.
import test_tabs { css, open_tab }
import server/scenarios { checkpoint, wait }
import ./helpers { list_for, mailed_code, script_with, sign_in_by_form, skip_days }
import ./main { play }

test "README's example takes a proposal to the list for CI" with scenarios, test_tabs {
  play(() => {
    (lead, since) = (open_tab("/"), checkpoint())
    sign_in_by_form(lead, "admin", "a-password")
    lead.click("Settings")
    lead.type("Notice period, in days", "1")
    lead.click("Save")

    lead.click("People")
    lead.type("Their name", "Mia")
    lead.type("Their email", "mia@example.com")
    lead.type("Their role", "Maintainer")
    lead.click("Invite")
    mia = open_tab("/reset#{mailed_code("mia", since)}", browser: "private")
    mia.type("Password", "mias-password")
    mia.click("Set password")
    mia.click("Sign in with it")
    sign_in_by_form(mia, "mia", "mias-password")

    lead.click("Board")
    lead.click("New proposal")
    lead.type("Test", "test_reconnect")
    lead.type("What goes wrong", "Times out.")
    lead.click("Propose")

    wait(5s)
    mia.click("test_reconnect")
    mia.click("Block and promise a repair")
    mia.type("Days to pledge", "1")
    mia.type("What you'll do to repair it", "Fake the clock.")
    mia.click("Pledge")
    expect mia.texts(css(".verdict")) == ["Blocked by Mia until Mar 2, 9:00 AM"]

    skip_days(1)
    lead.reload()
    lead.click("Switch the test off")
    lead.click("Switch it off")

    lead.click("Your account")
    lead.type("What a new key is for", "CI")
    lead.click("Make a key")
    expect list_for(script_with(lead.texts(css(".keys code"))[0])) == "test_reconnect\n"
  })
}

// A button in a form submits it unless it says otherwise. FormDialog's Cancel does, but each form
// still closes itself after a save, and some have a Cancel of their own. So each needs a row here.
import test_tabs { role }
import server/scenarios { StoredRow, checkpoint, stored_rows, wait }
import ./helpers { block, maintainer, proposed, reported, script_of, signed_in, switched_off }
import ./main { play }

// The lead made proposal 1, which has a repair waiting. Proposal 2 is Mia's, and the lead's block
// on it has run out. Proposal 3 has switched its test off, and Mia has reported a repair.
table Question  | address: Str   | opener: Str                  | submitter: Str {
  propose       | "/"            | "New proposal"               | "Propose"
  edit_evidence | "/proposals/1" | "Edit"                       | "Save"
  withdraw      | "/proposals/1" | "Withdraw"                   | "Withdraw this proposal"
  send_back     | "/proposals/1" | "Send back repair by mia"    | "Send this repair back"
  confirm       | "/proposals/1" | "Confirm repair by mia"      | "Yes, it's repaired"
  second        | "/proposals/2" | "Second this proposal"       | "Yes, second it"
  pledge        | "/proposals/2" | "Block and promise a repair" | "Pledge"
  report        | "/proposals/2" | "Report my repair"           | "Ask the proposer to confirm"
  decline       | "/proposals/2" | "Decline"                    | "Decline this proposal"
  switch_off    | "/proposals/2" | "Switch the test off"        | "Switch it off"
  switch_on     | "/proposals/3" | "Switch back on"             | "Switch this test back on"
  offer         | "/proposals/3" | "Report a repair"            | "Ask a lead to confirm"
  send_back_off | "/proposals/3" | "Send back repair by mia"    | "Send this repair back"
  confirm_off   | "/proposals/3" | "Confirm repair by mia"      | "Yes, it's repaired"
  revoke_key    | "/account"     | "Revoke CI"                  | "Revoke this key"
  own_allowance | "/allowances"  | "Change mia's allowance"     | "Save"
}

const answers: List<(Text, Text)> = [
  ("Test", "test_pool"),
  ("What goes wrong", "Hangs on ARM."),
  ("Link to a failed run (optional)", "https://ci.example/7"),
  ("Output (optional)", "Timed out."),
  ("Why", "I'm not sure."),
  ("Days to pledge", "3"),
  ("What you'll do to repair it", "Fake the clock."),
  ("What you changed", "A longer timeout."),
  ("Link to the change (optional)", "https://git.example/pull/4"),
  ("Own allowance, in days", "40"),
]

// The tables that begin with kit_ are Stet's own, and hold such things as sessions.
fn saved_rows() -> List<StoredRow> {
  stored_rows()
    .filter(it => not it.table.starts_with("kit_") or it.table.starts_with("kit_api_keys"))
}

// Each form is also submitted, to show that what was typed in it would have been saved.
test "Cancel closes a form that's filled in, saves nothing and mails nobody"
    with scenarios, test_tabs {
  play(() => {
    (lead, mia) = (signed_in("admin"), maintainer("mia"))
    block(mia, 1, number: proposed(lead))
    _ = reported(mia)
    block(lead, 1, number: proposed(mia, "test_other"))
    _ = script_of(lead)
    _ = reported(mia, number: switched_off(mia))
    wait(20s)

    (question, before, since) = (each(Question.all), saved_rows(), checkpoint())
    tab = lead.open_tab(question.address)
    tab.click(question.opener)
    for (label, text) in answers {
      // The ledger's heading "Test" is a button, and not a field.
      if tab.is_visible(label) and not tab.is_visible(role(:button, label)) {
        tab.type(label, text)
      }
    }

    is_cancelled = each(true, false)
    tab.click(if is_cancelled { "Cancel" } else { question.submitter })
    wait(20s)
    expect not tab.is_visible("Cancel")
    expect (saved_rows() == before) == is_cancelled
    if is_cancelled { expect since.outgoing_calls("MAIL").is_empty() }
  })
}

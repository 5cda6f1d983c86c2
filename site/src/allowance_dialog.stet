// Where a lead gives someone an allowance of their own, changes it or removes it.
import calls
import widgets/toasts
import ../../src/allowances { Balance }
import ../../src/own_allowances
import ./dialogs { FormDialog }
import ./layout { Field }
import ./parts { days }

pub view AllowanceButton(balance: Balance, standard: Int) {
  var is_open = false

  <button
    class="small end"
    aria-label="Change {balance.name}'s allowance"
    on.click={@is_open = true}
  >
    "Change"
  </button>
  if @is_open {
    <AllowanceDialog balance={balance} standard={standard} on.close={@is_open = false}/>
  }
}

view AllowanceDialog(balance: Balance, standard: Int, on.close) {
  live decision = calls.deciding_on(balance.grant)
  live kind = if balance.grant.days is none {
    "the standard allowance"
  } else {
    "their own allowance"
  }

  <FormDialog
    title="{balance.name}'s allowance"
    submitter="Save"
    on.submit={
      await Server.own_allowances.give(@decision.seen, form)
      toasts.show("The allowance is saved.", kind: :success)
      await on.close()
    }
    on.close={on.close()}
  >
    <p role="status">
      "They have {@kind} of {days(balance.allowance)}, and have spent {balance.allowance - balance.left} this quarter."
    </p>
    <Field
      label="Own allowance, in days"
      name="days"
      type="number"
      value={balance.grant.days}
      required
      autofocus
    />
    <p class="muted">
      "It applies at once, and lasts until a lead changes or removes it."
      if balance.grant.days is not none { " Without it, they get the standard {days(standard)}." }
    </p>
    view other_buttons() {
      if balance.grant.days is not none {
        <button
          type="button"
          class="ghost end"
          on.click={
            await Server.own_allowances.remove(@decision.seen)
            toasts.show("They're back on the standard allowance.", kind: :success)
            await on.close()
          }
        >
          "Remove it"
        </button>
      }
    }
  </FormDialog>
}

// Reporting a repair, and the proposer's answer to it.
import calls
import icons { Icon }
import widgets/dialog
import ../../src/repairs { Report }
import ./dialogs { FormDialog, ReasonDialog }
import ./layout { Field }
import ./parts { TextField }

pub view ReportButton(number: Int) {
  var is_open = false

  <button class="primary" on.click={@is_open = true}>
    <Icon name={icons.wrench}/>"Report my repair"
  </button>
  if @is_open {
    <FormDialog title="Report your repair" on.close={@is_open = false}>
      <p>"Your days keep running until the proposer confirms that it works."</p>
      <form
        on.submit={
          await Server.repairs.report(number, form)
          @is_open = false
        }
      >
        <TextField label="What you changed" name="note" required autofocus/>
        <Field label="Link to the change (optional)" name="link" type="url"/>
        <footer>
          <button class="primary">"Ask the proposer to confirm"</button>
          <button type="button" on.click={@is_open = false}>"Cancel"</button>
        </footer>
      </form>
    </FormDialog>
  }
}

pub view JudgeButtons(report: Report, owner: Str) {
  live decision = calls.deciding_on(report)
  var is_sending_back = false

  <button
    class="primary"
    aria-label="Confirm repair by {owner}"
    on.click={
      detail = "The test stays on, the proposal closes, and the unused days go back."
      if await dialog.confirm(
        "Is the test reliable now?",
        detail: detail,
        accept: "Yes, it's repaired",
      ) {
        await Server.repairs.confirm(@decision.seen)
      }
    }
  >
    <Icon name={icons.check}/>
    "Confirm repair"
  </button>
  <button aria-label="Send back repair by {owner}" on.click={@is_sending_back = true}>
    "Send back"
  </button>
  if @is_sending_back {
    <ReasonDialog
      title="Send this repair back"
      on.accept={await Server.repairs.send_back(@decision.seen, value.reason)}
      on.close={@is_sending_back = false}
    >
      "The proposal stays open, and {owner} can try again."
    </ReasonDialog>
  }
}

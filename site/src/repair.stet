// Reporting a repair, showing it, and its judge's answer.
import calls
import icons { Icon }
import widgets/dialog
import ../../src/detail { Detail }
import ../../src/repairs { ListedRepair, Report }
import ./dialogs { FormDialog, ReasonDialog }
import ./layout { Field }
import ./parts { OutsideLink, TextField }

// What's being reported: the repair that a block promised, or one of a test that's off.
pub table Reporting | opener: Str         | hint: Str                                      | submitter: Str {
  promised          | "Report my repair"  | "Your days keep running until the proposer confirms that it works." | "Ask the proposer to confirm"
  offered           | "Report a repair"   | "The test stays off until a lead confirms that it works." | "Ask a lead to confirm"
  replacement       | "Replace my report" | "This takes the place of your waiting report." | "Ask a lead to confirm"
}

pub view ReportButton(number: Int, kind: Reporting) {
  var is_open = false

  <button class="primary" on.click={@is_open = true}>
    <Icon name={icons.wrench}/>{kind.opener}
  </button>
  if @is_open {
    <FormDialog
      title="Report your repair"
      submitter={kind.submitter}
      on.submit={
        await Server.repairs.report(number, form)
        @is_open = false
      }
      on.close={@is_open = false}
    >
      view intro() { <p>{kind.hint}</p> }
      <TextField label="What you changed" name="note" required autofocus/>
      <Field label="Link to the change (optional)" name="link" type="url"/>
    </FormDialog>
  }
}

pub view ReportedRepairs(shown: Detail) {
  <section class="stack">
    <h2>"Reported repairs"</h2>
    if shown.repairs.is_empty() { <p class="muted">"Nobody has reported a repair."</p> }
    for repair in shown.repairs { <RepairBox shown={shown} repair={repair}/> }
  </section>
}

pub view RepairBox(shown: Detail, repair: ListedRepair) {
  <div class="stack report">
    <strong>{heading(shown, repair)}</strong>
    <p class="prose">{repair.report.note}</p>
    if repair.report.link is some(link) { <OutsideLink address={link}/> }
    if shown.allowed.has(:judge_repair) and not repair.is_mine {
      <div class="row"><JudgeButtons report={repair.report} owner={repair.owner}/></div>
    }
  </div>
}

// Until a switch-off, the box is inside its owner's promise, and so needn't name them.
fn heading(shown: Detail, repair: ListedRepair) -> Text {
  match (shown.was_switched_off, repair.fate) {
    (false, :waiting) => "Repair waiting for {shown.card.proposer} to confirm"
    (false, :confirmed(judge)) => "Repair confirmed by {judge}"
    (false, :never_confirmed) => "Repair never confirmed"
    (true, :waiting) => "{repair.owner}'s repair is waiting for a lead to confirm it"
    (true, :confirmed(judge)) => "{repair.owner}'s repair was confirmed by {judge}"
    (true, :never_confirmed) => "{repair.owner}'s repair was never confirmed"
  }
}

view JudgeButtons(report: Report, owner: Str) {
  live decision = calls.deciding_on(report)
  var is_sending_back = false

  <button
    class="primary"
    aria-label="Confirm repair by {owner}"
    on.click={
      detail: Text = if report.is_off {
        "The test comes back on and leaves the list that CI reads, and {owner} is credited."
      } else {
        "The test stays on, the proposal closes, and the unused days go back."
      }

      if await dialog.confirm(
        "Is the test reliable now?",
        detail: detail,
        accept: "Yes, it's repaired",
      ) {
        await Server.repairs.confirm(@decision.seen)
      }
    }
  >
    <Icon name={icons.check}/>
    "Confirm repair"
  </button>
  <button aria-label="Send back repair by {owner}" on.click={@is_sending_back = true}>
    "Send back"
  </button>
  if @is_sending_back {
    <ReasonDialog
      title="Send this repair back"
      detail="{if report.is_off { "The test stays off" } else { "The proposal stays open" }}, and {owner} can try again."
      on.accept={await Server.repairs.send_back(@decision.seen, value.reason)}
      on.close={@is_sending_back = false}
    />
  }
}

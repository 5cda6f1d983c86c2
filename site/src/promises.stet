// What each maintainer has promised for a proposal.
import avatar { Avatar }
import ../../src/board { Hold }
import ../../src/detail { Detail }
import ./parts { days, deadline }
import ./repair { JudgeButtons, ReportBox, ReportButton }

pub view Promises(shown: Detail) {
  <section class="stack">
    <h2>"Promised repairs"</h2>
    if shown.card.holds.is_empty() { <p class="muted">"No maintainer has promised a repair."</p> }
    for hold in shown.card.holds { <Promise shown={shown} hold={hold}/> }
  </section>
}

view Promise(shown: Detail, hold: Hold) {
  <article class="card stack promise">
    <div class="row">
      <strong class="person"><Avatar name={hold.owner}/>{hold.owner}</strong>
      <small class="muted end terms">{terms(hold, is_open: shown.closed is none)}</small>
    </div>
    <p class="prose">{hold.promise}</p>

    // After a switch-off, the repairs have a list of their own.
    if shown.repairs is not none { return }

    if hold.report is some(report) {
      <ReportBox title={report_title(shown, hold)} report={report}>
        if shown.allowed.has(:judge_repair) and not hold.is_mine {
          <div class="row"><JudgeButtons report={report} owner={hold.owner}/></div>
        }
      </ReportBox>
    } else if hold.is_mine and shown.allowed.has(:report_repair) {
      <div class="row"><ReportButton number={shown.card.number} kind={:promised}/></div>
    }
  </article>
}

fn report_title(shown: Detail, hold: Hold) -> Text {
  closed = shown.closed else return "Repair waiting for {shown.card.proposer} to confirm"
  if closed.repairer_id == hold.owner_id {
    "Repair confirmed by {closed.by}"
  } else {
    "Repair never confirmed"
  }
}

fn terms(hold: Hold, is_open: Bool) -> Text {
  pledged = "{days(hold.periods.sum(it => it.days))} pledged"
  if not is_open { return "{pledged}, {hold.returned} given back" }
  "{pledged}, {if hold.is_running { "until" } else { "ran out" }} {deadline(hold.until)}"
}

// What each maintainer has promised for a proposal.
import avatar { Avatar }
import ../../src/board { Hold }
import ../../src/detail { Detail }
import ./parts { days, deadline }
import ./repair { RepairBox, ReportButton }

pub view Promises(shown: Detail) {
  <section class="stack">
    <h2>"Promised repairs"</h2>
    if shown.card.holds.is_empty() { <p class="muted">"No maintainer has promised a repair."</p> }
    for hold in shown.card.holds { <Promise shown={shown} hold={hold}/> }
  </section>
}

view Promise(shown: Detail, hold: Hold) {
  <article class="card stack promise">
    <div class="row">
      <strong class="person"><Avatar name={hold.owner}/>{hold.owner}</strong>
      <small class="muted end terms">{terms(hold, is_open: shown.closed is none)}</small>
    </div>
    <p class="prose">{hold.promise}</p>
    // After a switch-off anyone can report a repair, so they're all under "Reported repairs".
    if not shown.was_switched_off { <PromisedRepair shown={shown} hold={hold}/> }
  </article>
}

view PromisedRepair(shown: Detail, hold: Hold) {
  if shown.repairs.first_where(it => it.owner_id == hold.owner_id) is some(repair) {
    <RepairBox shown={shown} repair={repair}/>
  } else if hold.is_mine and shown.allowed.has(:report_repair) {
    <div class="row"><ReportButton number={shown.card.number} kind={:promised}/></div>
  }
}

fn terms(hold: Hold, is_open: Bool) -> Text {
  pledged = "{days(hold.periods.sum(it => it.days))} pledged"
  if not is_open { return "{pledged}, {hold.returned} given back" }
  "{pledged}, {if hold.is_running { "until" } else { "ran out" }} {deadline(hold.until)}"
}

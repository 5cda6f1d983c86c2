// What each maintainer has promised for a proposal.
import avatar { Avatar }
import ../../src/board { Hold }
import ../../src/detail { Detail }
import ./parts { days, deadline }

pub view Promises(shown: Detail) {
  <section class="stack">
    <h2>"Promised repairs"</h2>
    if shown.card.holds.is_empty() { <p class="muted">"No maintainer has promised a repair."</p> }
    for hold in shown.card.holds { <Promise shown={shown} hold={hold}/> }
  </section>
}

view Promise(shown: Detail, hold: Hold) {
  <article class="card stack promise">
    <div class="row">
      <strong class="person"><Avatar name={hold.owner}/>{hold.owner}</strong>
      <small class="muted end terms">{terms(hold, is_open: shown.closed is none)}</small>
    </div>
    <p class="prose">{hold.promise}</p>
  </article>
}

fn terms(hold: Hold, is_open: Bool) -> Text {
  pledged = "{days(hold.periods.sum(it => it.days))} pledged"
  if not is_open { return "{pledged}, {hold.returned} given back" }
  "{pledged}, {if hold.is_running { "until" } else { "ran out" }} {deadline(hold.until)}"
}

// The panel at the top of a proposal, which says where it stands.
import ../../src/detail { Detail }
import ./parts { StageBadge, deadline }

pub view Standing(shown: Detail) {
  live card = shown.card

  <div class="card stack standing {@card.stage.name}">
    <div class="row">
      <StageBadge stage={@card.stage}/>
      <p class="verdict">
        if @card.stage is :clear {
          "Clear since {deadline(@card.clear_at)}"
        } else {
          "Stays on until at least {deadline(@card.clear_at)}"
        }
      </p>
    </div>
  </div>
}

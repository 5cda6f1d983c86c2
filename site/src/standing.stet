// The panel at the top of a proposal, which says where it stands and offers what the reader may do.
import ../../src/detail { Detail }
import ./block_dialog { BlockButton }
import ./parts { StageBadge, time_left, verdict }
import ./timeline { Axis, Lanes, Scale }

pub view Standing(shown: Detail) {
  live card = shown.card
  live axis = Axis(@card.notice.starts, @card.clear_at, shown.now)

  <div class="card stack standing {@card.stage.name}">
    <div class="row">
      <StageBadge stage={@card.stage}/>
      <p class="verdict">{verdict(@card)}</p>
      <p class="muted end countdown">{time_left(@card, shown.now)}</p>
    </div>
    <div><Scale axis={@axis}/><Lanes axis={@axis} card={@card}/></div>
    <div class="row actions">
      if shown.allowed.has(:block) { <BlockButton shown={shown}/> }
    </div>
  </div>
}

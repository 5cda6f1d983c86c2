// The panel at the top of a proposal, which says where it stands and offers what the reader may do.
import icons { Icon }
import locale
import ../../src/detail { Closed, Detail }
import ./block_dialog { BlockButton }
import ./closing_buttons { ClosingButtons }
import ./comeback_panel { ComebackPanel }
import ./parts { OutcomeBadge, StageBadge, time_left, verdict }
import ./second_dialog { SecondDialog }
import ./timeline { Axis, Lanes, Scale }

pub view Standing(shown: Detail) {
  var is_seconding = false

  if shown.closed is some(closed) {
    <ClosedPanel shown={shown} closed={closed}/>
  } else {
    <OpenPanel shown={shown} on.second={@is_seconding = true}/>
  }

  // This outlasts its button, so that someone who is overtaken is told that it's too late.
  if @is_seconding {
    <SecondDialog card={shown.card} on.close={@is_seconding = false}/>
  }
}

view OpenPanel(shown: Detail, on.second) {
  live card = shown.card
  live axis = Axis(@card.notice.starts, @card.clear_at, shown.now)

  <div class="card stack standing {@card.stage.name}">
    <div class="row">
      <StageBadge stage={@card.stage}/>
      <p class="verdict">{verdict(@card)}</p>
      <p class="muted end countdown">{time_left(@card, shown.now)}</p>
    </div>
    <div><Scale axis={@axis}/><Lanes axis={@axis} card={@card}/></div>
    <div class="row actions">
      if shown.allowed.has(:block) { <BlockButton shown={shown}/> }
      if shown.allowed.has(:second) {
        <button on.click={on.second()}><Icon name={icons.thumbs_up}/>"Second this proposal"</button>
      }
      <ClosingButtons shown={shown}/>
    </div>
  </div>
}

view ClosedPanel(shown: Detail, closed: Closed) {
  live axis = Axis(shown.card.notice.starts, shown.card.clear_at, closed.at)

  <div class="card stack standing closed {closed.outcome.name}">
    <div class="row">
      <OutcomeBadge outcome={closed.outcome}/>
      <p class="verdict">"Closed by {closed.by} on {locale.moment_date(closed.at)}"</p>
    </div>
    <div class="cut-short">
      <Scale axis={@axis} now_label="Closed"/><Lanes axis={@axis} card={shown.card}/>
    </div>
    if closed.outcome is :switched_off { <ComebackPanel shown={shown}/> }
  </div>
}

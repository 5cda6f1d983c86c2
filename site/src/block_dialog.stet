// Where a maintainer pledges days, and sees what they would buy before they do.
import calls
import icons { Icon }
import widgets/toasts
import ../../share/timing { Days, Period }
import ../../src/blocks
import ../../src/detail { Detail }
import ./dialogs { FormDialog }
import ./layout { Field }
import ./parts { DayMeter, TextField, days, deadline }

pub view BlockButton(shown: Detail) {
  live is_holding = shown.held_until is some(until) and until > shown.now
  live title = if @is_holding { "Extend my block" } else { "Block and promise a repair" }
  var is_open = false

  if shown.days_left > 0 {
    <button on.click={@is_open = true}><Icon name={icons.hand}/>{@title}</button>
  } else {
    <p class="muted">"You have no days left to block with this quarter."</p>
  }
  if @is_open {
    <PledgeDialog title={@title} shown={shown} on.close={@is_open = false}/>
  }
}

view PledgeDialog(title: Str, shown: Detail, on.close) {
  live decision = calls.deciding_on(shown.held_until)
  var pledged: Days? = none

  <FormDialog
    title={title}
    submitter="Pledge"
    on.submit={
      await Server.blocks.pledge(shown.card.number, @decision.seen, form)
      toasts.show("Your block is saved.", kind: :success)
      await on.close()
    }
    on.close={on.close()}
  >
    <Field
      label="Days to pledge"
      name="days"
      type="number"
      min="1"
      value={edit @pledged}
      required
      autofocus
    />
    <PledgePreview shown={shown} pledged={@pledged}/>
    <TextField label="What you'll do to repair it" name="promise" required/>
    <p class="muted">
      "A pledge can't be taken back. If your repair is confirmed early, the unused days return to you."
    </p>
    if shown.card.is_mine {
      <p class="warning">"This is your own proposal, so nobody could confirm your repair."</p>
    }
  </FormDialog>
}

view PledgePreview(shown: Detail, pledged: Days?) {
  <div class="stack preview" role="status">
    <DayMeter total={shown.days_left} left={shown.days_left - (pledged else 0)}/>
    if pledged is some(count) and count <= shown.days_left {
      ends = Period.following(shown.held_until, shown.now, count).ends()
      <p>"Blocks until {deadline(ends)}, and leaves you {days(shown.days_left - count)}."</p>
      if ends <= shown.card.clear_at {
        <p class="warning">
          "That buys no time, since the test already stays on until {deadline(shown.card.clear_at)}."
        </p>
      }
    } else {
      <p>"You can pledge up to {days(shown.days_left)}."</p>
    }
  </div>
}

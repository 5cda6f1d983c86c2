// The buttons that close a proposal. That can't be undone, so each asks first.
import calls
import icons { Icon }
import ../../share/inputs { Link }
import ../../src/closing
import ../../src/detail { Detail }
import ./dialogs { FormDialog, ReasonDialog }
import ./layout { Field }
import ./parts { verdict }

type Question = switch_off | decline | withdraw

pub view ClosingButtons(shown: Detail) {
  live decision = calls.deciding_on(shown.situation)
  var asking: Question? = none

  if shown.allowed.has(:switch_off) and shown.card.stage is :clear {
    <button class="primary" on.click={@asking = :switch_off}>
      <Icon name={icons.power_off}/>"Switch the test off"
    </button>
  }
  if shown.allowed.has(:withdraw) {
    <button on.click={@asking = :withdraw}>"Withdraw"</button>
  } else if shown.card.is_mine and shown.seconder is some(seconder) {
    <p class="muted">"You can't withdraw this proposal, since {seconder} has seconded it."</p>
  }
  if shown.allowed.has(:decline) {
    <button on.click={@asking = :decline}>"Decline"</button>
  }

  question = @asking else return

  match question {
    :switch_off => <SwitchOffDialog
      shown={shown}
      on.accept={await Server.closing.switch_off(@decision.seen, value.link)}
      on.close={@asking = none}
    />
    :decline => <ReasonDialog
      title="Decline this proposal"
      detail={stays_on}
      on.accept={await Server.closing.decline(@decision.seen, value.reason)}
      on.close={@asking = none}
    />
    :withdraw => <ReasonDialog
      title="Withdraw this proposal"
      detail={stays_on}
      on.accept={await Server.closing.withdraw(@decision.seen, value.reason)}
      on.close={@asking = none}
    />
  }
}

const stays_on =
  "The test stays on. Anyone else who has blocked the proposal gets their unused days back."

data SwitchOffAnswer { link: Link? }

view SwitchOffDialog(shown: Detail, on.accept: SwitchOffAnswer, on.close) {
  <FormDialog
    title="Switch this test off?"
    submitter="Switch it off"
    is_destructive={true}
    on.submit={
      await on.accept(form)
      await on.close()
    }
    on.close={on.close()}
  >
    view intro() {
      <p><code>{shown.card.test_name}</code></p>
      if shown.card.stage is :clear {
        <p>"Do this before you merge the change. Until then, a maintainer can still block it."</p>
        <p>"The test will join the list that CI reads, until a lead switches it back on."</p>
      } else {
        <p class="alert danger">{verdict(shown.card)}</p>
      }
      if shown.situation.waiting_repairs > 0 {
        <p class="alert warning">"A repair is waiting for {shown.card.proposer} to confirm it."</p>
      }
    }
    <Field label="Link to the change (optional)" name="link" type="url"/>
  </FormDialog>
}

// Where someone seconds a proposal. That can't be taken back, so it asks first.
import ../../src/board { Card }
import ../../src/seconding
import ./dialogs { FormDialog }

pub view SecondDialog(card: Card, on.close) {
  <FormDialog title="Second this proposal?" on.close={on.close()}>
    <p>
      "{card.proposer} will no longer be able to withdraw it. A second costs no days, and can't be taken back."
    </p>
    <form
      on.submit={
        await Server.seconding.second(card.number)
        await on.close()
      }
    >
      <footer>
        <button class="primary">"Yes, second it"</button>
        <button type="button" autofocus on.click={on.close()}>"Cancel"</button>
      </footer>
    </form>
  </FormDialog>
}

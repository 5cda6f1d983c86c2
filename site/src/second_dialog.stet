// Where someone seconds a proposal. That can't be taken back, so it asks first.
import ../../src/board { Card }
import ../../src/seconding
import ./dialogs { FormDialog }

pub view SecondDialog(card: Card, on.close) {
  <FormDialog
    title="Second this proposal?"
    submitter="Yes, second it"
    starts_on_cancel={true}
    on.submit={
      await Server.seconding.second(card.number)
      await on.close()
    }
    on.close={on.close()}
  >
    view intro() {
      <p>
        "{card.proposer} will no longer be able to withdraw it. A second costs no days, and can't be taken back."
      </p>
    }
  </FormDialog>
}

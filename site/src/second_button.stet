// Where someone seconds a proposal. That can't be taken back, so it asks first.
import icons { Icon }
import widgets/dialog
import ../../src/board { Card }
import ../../src/seconding

pub view SecondButton(card: Card) {
  <button
    on.click={
      if await dialog.confirm(
        "Second this proposal?",
        detail: "{card.proposer} will no longer be able to withdraw it. A second costs no days, and can't be taken back.",
        accept: "Yes, second it",
      ) {
        await Server.seconding.second(card.number)
      }
    }
  >
    <Icon name={icons.thumbs_up}/>"Second this proposal"
  </button>
}

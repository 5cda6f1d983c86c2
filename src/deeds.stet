// How a deed is put into words, in a proposal's history, in mail and in a refusal.
import ./account
import ./rows { Deed }
import ./state { State }

// This follows the name of whoever did it, to make a sentence.
pub fn describe(db: State, deed: Deed) -> Text {
  match deed {
    :proposed => "proposed switching the test off"
    :edited => "edited the evidence"
    :seconded => "seconded the proposal"
    :blocked(days) => "blocked the proposal for {days.with_noun("day", "days")}"
    :extended(days) => "extended their block by {days.with_noun("day", "days")}"
    :reported => "reported a repair"
    :sent_back(owner_id) => "sent back {account.name_of(db, owner_id)}'s repair"
    :confirmed(owner_id) => "confirmed {account.name_of(db, owner_id)}'s repair"
    :switched_off => "switched the test off"
    :switched_on(none) => "switched the test back on"
    :switched_on(some(owner_id)) =>
      "confirmed {account.name_of(db, owner_id)}'s repair, and switched the test back on"
    :withdrew => "withdrew the proposal"
    :declined => "declined the proposal"
    :returned(days) => "gave back {days.with_noun("unused day", "unused days")}"
  }
}

// The ways that a proposal can close. Only the first turns the test off.
pub table Outcome | title: Str {
  switched_off    | "Switched off"
  repaired        | "Repaired"
  withdrawn       | "Withdrawn"
  declined        | "Declined"
}

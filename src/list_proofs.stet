// What the rules are for, said of the list that CI reads. `State.rules` uses `list_is_guarded` for
// every change.
part of state

// The numbers only rise, and a proposal that's open is its test's latest.
pub spec fn State.is_in_order(self) -> Bool {
  every number: Int {
    if @proposals.row(number) is some(proposal) {
      number <= @proposals.size() and (proposal.ending is not none or @is_latest(number))
    }
  }
}

pub proof fn new_state_is_in_order() { claim State {}.is_in_order() }

proof fn list_is_guarded(before: State, after: State, rank: Int, now: Moment) {
  require changes_rows_fairly(before, after, rank, now)

  // Nothing but a lead's switch-on takes a test off the list.
  claim every number: Int {
    if before.keeps_test_off(number) and not after.keeps_test_off(number) {
      rank >= Role.lead.rank and after.comebacks.row(number) is not none
    }
  }

  // Nothing but a lead's switch-off of a clear proposal adds one.
  claim every number: Int {
    if after.keeps_test_off(number) and not before.keeps_test_off(number) {
      rank >= Role.lead.rank and before.is_open(number) and before.is_clear(number, now)
    }
  }

  // So none that's on the list has an open proposal, as `access.off_numbers` goes on to show.
  claim if before.is_in_order() { after.is_in_order() }

  prove every number: Int {
    if before.proposals.row(number) is not none { after.test_of(number) == before.test_of(number) }
  }

  prove every number: Int {
    every other: Int {
      if before.proposals.row(number) is none and before.keeps_test_off(other) {
        after.test_of(number) != before.test_of(other)
      }
    }
  }

  prove every number: Int {
    if before.keeps_test_off(number) { after.is_latest(number) }
  }

  prove every number: Int {
    if before.proposals.row(number) is not none and after.is_latest(number) {
      before.is_latest(number)
    }
  }

  prove if before.is_in_order() {
    every number: Int {
      every other: Int {
        if before.proposals.row(number) is none and before.is_open(other) {
          after.test_of(number) != before.test_of(other)
        }
      }
    }
  }
}

// What that proof needs of each change. The rules say as much, but only of the rows that they're
// shown, so a proof can't start from them.
spec fn changes_rows_fairly(before: State, after: State, rank: Int, now: Moment) -> Bool {
  size = before.proposals.size()
  is_lead = rank >= Role.lead.rank
  after.proposals.size() >= size
    and every number: Int {
      after.comebacks.row(number) == before.comebacks.row(number)
        or (is_lead and before.comebacks.row(number) is none)
    }
    and every number: Int {
      match (before.proposals.row(number), after.proposals.row(number)) {
        (none, none) => true
        (some(_), none) => false
        (none, some(added)) => added.ending is none
          and number == size + 1
          and number <= after.proposals.size()
          and unicode.name_key(added.test_name) returns _
          and before.latest_for(unicode.name_key(added.test_name)) returns _
          and if before.latest_for(unicode.name_key(added.test_name)) is some(latest) {
            before.is_off(latest) returns _
              and not before.is_off(latest)
              and not before.is_open(latest)
          }
        (some(was), some(kept)) => kept.test_name == was.test_name
          and (was.ending is none or kept.ending == was.ending)
          and if was.ending is none and kept.ending?.outcome == :switched_off {
            is_lead and before.is_clear(number, now)
          }
      }
    }
}

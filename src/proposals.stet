// Proposing that a test be switched off.
import calls { Edit }
import unicode
import server/backend { Tx }
import ../share/in_the_way
import ../share/inputs { Evidence }
import ../share/timing { Period }
import ./access
import ./history
import ./rows { Proposal }
import ./state { State }
import ./test_names { TestName, shows_as_typed }

// Returns the new proposal's number.
export mutation propose(
  edit db: State,
  edit tx: Tx,
  test_name: TestName,
  evidence: Evidence,
) -> Int {
  claim succeeds
    == (shows_as_typed(test_name)
      and is_free_for(old db, tx.user_id, unicode.name_key(test_name), tx.now)
      and not has_met_daily_limit(old db, tx.user_id, tx.now))
  claim if succeeds {
    (old db).proposals.row(result) is none
      and db.proposals.row(result) is some(saved)
      and (saved.test_name, saved.evidence) == (test_name, evidence)
  }

  if not shows_as_typed(test_name) {
    fail calls.invalid(
      "That name has a double space or an invisible character. Type it again without.",
      field: "test_name",
    )
  }

  check_test_is_free(db, tx, unicode.name_key(test_name))
  if has_met_daily_limit(db, tx.user_id, tx.now) {
    fail calls.invalid("You've made {daily_limit} proposals in a day. Try again tomorrow.")
  }

  number = db.proposals.size() + 1
  notice = Period { starts: tx.now, days: db.policy.notice_days }
  db.proposals.insert(number, Proposal { test_name, proposer_id: tx.user_id, evidence, notice })
  history.record(edit db, edit tx, number, :proposed)
  number
}

// Anyone can join, and each proposal is mailed to every maintainer.
const daily_limit = 20

fn has_met_daily_limit(db: State, proposer_id: Str, now: Moment) -> Bool {
  latest = db.proposals.all_with_key(it => it.proposer, proposer_id).reversed().limit(daily_limit)
  latest.values().count(it => now < it.notice.starts + timing.day) == daily_limit
}

// Whether the test is on, and has no open proposal, and none that this person withdrew in the last
// week.
spec fn is_free_for(db: State, proposer_id: Str, test_key: Str, now: Moment) -> Bool {
  every number: Int {
    if db.proposals.row(number) is some(it) and unicode.name_key(it.test_name) == test_key {
      it.ending is some(ending)
        and not db.is_off(number)
        and not (ending.outcome is :withdrawn
          and ending.by_id == proposer_id
          and now < ending.at + 168h)
    }
  }
}

fn check_test_is_free(db: State, tx: Tx, test_key: Text) {
  claim succeeds == is_free_for(db, tx.user_id, test_key, tx.now)

  if db.proposals.find(it => it.open_test, test_key) is some((number, open)) {
    var message: Text = "Proposal #{number} is already open for that test."
    if access.may_second(db, tx, number, open) {
      message += " You can second it, so that it runs its course."
    }

    fail calls.invalid(message, field: "test_name").with_code(in_the_way.already_open(number))
  }

  if db.latest_for(test_key) is some(number) and db.is_off(number) {
    fail calls.invalid("That test is already off, by proposal #{number}.", field: "test_name")
      .with_code(in_the_way.already_off(number))
  }

  // Otherwise someone could protect a test for nothing, by holding its one open proposal and
  // replacing that just before each notice period ends.
  earlier = db.proposals.all_with_key(it => it.closed_test, test_key).values()
  has_just_withdrawn = earlier.any(it => {
    it.ending is some(ending)
      and ending.outcome is :withdrawn
      and ending.by_id == tx.user_id
      and tx.now < ending.at + timing.day * 7
  })

  if has_just_withdrawn {
    fail calls.invalid(
      "You withdrew a proposal for that test less than a week ago.",
      field: "test_name",
    )
  }
}

export mutation edit_evidence(
  edit db: State,
  edit tx: Tx,
  number: Int,
  change: Edit<Evidence>,
) -> Evidence {
  saved = access.proposal_to(:edit_evidence, db, tx, number)
  evidence = change.over(saved.evidence)
  if evidence != saved.evidence {
    history.check_not_flooding(db, tx, number, :edited)
    db.proposals.put(number, Proposal { ..saved, evidence })
    history.record(edit db, edit tx, number, :edited)
  }

  evidence
}

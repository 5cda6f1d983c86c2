// Who may do what. Queries and mutations get their proposals from here, and don't test the user
// themselves.
import calls
import unicode
import server/backend { Tx, User }
import server/members { Member }
import ../share/outcomes { Outcome }
import ../share/roles { Role }
import ./rows { Proposal }
import ./state { State }

pub type Actor { pub readonly id: Text, role: Role }

pub fn Actor.reading(user: User) -> Actor {
  Actor { id: user.id, role: roles.with_rank(user.role) }
}

// A mutation goes by its Tx, since that's who the rules see.
fn Actor.changing(tx: Tx) -> Actor { Actor { id: tx.user_id, role: roles.with_rank(tx.role) } }

pub type Action =
  | edit_evidence
  | withdraw
  | second
  | block
  | report_repair
  | judge_repair
  | switch_off
  | decline
  | switch_on

// Gives the reason why not, or none if it's allowed. The first row that matches wins.
table refusal(
  action: Action,
  role: Role,
  is_proposer: Bool,
  is_seconded: Bool,
  was_switched_off: Bool,
) -> Str? {
  :edit_evidence | _                           | false | _    | _     => "Only the proposer can edit the evidence."
  :withdraw      | _                           | false | _    | _     => "Only the proposer can withdraw a proposal."
  :withdraw      | _                           | _     | true | _     => "This proposal has been seconded, so it can't be withdrawn."
  :second        | _                           | true  | _    | _     => "You can't second your own proposal."
  :second        | _                           | _     | true | _     => "This proposal has already been seconded."
  :switch_off    | :contributor or :maintainer | _     | _    | _     => "Only a project lead can switch a test off."
  :decline       | :contributor or :maintainer | _     | _    | _     => "Only a project lead can decline a proposal."
  :switch_on     | :contributor or :maintainer | _     | _    | _     => "Only a project lead can switch a test back on."
  :judge_repair  | :contributor or :maintainer | _     | _    | true  => "Only a project lead can judge a repair after a switch-off."
  :judge_repair  | _                           | false | _    | false => "Only the proposer can say whether a repair works."
  :block         | :contributor                | _     | _    | _     => "Only a maintainer can block a proposal."
  _              | _                           | _     | _    | _     => none
}

fn refusal_for(actor: Actor, action: Action, saved: Proposal) -> Text? {
  (is_proposer, is_seconded) = (saved.proposer_id == actor.id, saved.seconder_id is not none)
  refusal(action, actor.role, is_proposer, is_seconded, saved.ending?.outcome == :switched_off)
}

// Whether it's neither too soon nor too late to do this to a proposal.
fn is_timely(action: Action, db: State, number: Int) -> Bool {
  match action {
    :switch_on => db.is_off(number)
    :report_repair | :judge_repair => db.is_open(number) or db.is_off(number)
    else => db.is_open(number)
  }
}

// The page offers just these.
pub fn allowed(db: State, actor: Actor, number: Int, saved: Proposal) -> List<Action> {
  Action.all.filter(it => is_timely(it, db, number) and refusal_for(actor, it, saved) is none)
}

pub fn may_second(db: State, tx: Tx, number: Int, saved: Proposal) -> Bool {
  allowed(db, Actor.changing(tx), number, saved).has(:second)
}

// These are the people whom Allowances lists, and whose allowance a lead can change.
pub fn can_block(member: Member) -> Bool {
  member.role >= Role.maintainer.rank and not member.disabled and not member.invited
}

// Everyone who is signed in may read every proposal.
pub fn proposal(db: State, _actor: Actor, number: Int) -> Proposal {
  db.proposals.get(number) else fail calls.not_found("There's no proposal #{number}.")
}

pub fn open_proposals(db: State, _actor: Actor) -> Map<Int, Proposal> {
  db.proposals.all_by(it => it.open_test).to_map()
}

pub fn closed_proposals(db: State, _actor: Actor) -> Map<Int, Proposal> {
  db.proposals.all_by(it => it.closed_test).to_map()
}

pub fn closed_proposals_for(db: State, _actor: Actor, test_name: Str) -> Map<Int, Proposal> {
  db.proposals.all_with_key(it => it.closed_test, unicode.name_key(test_name)).to_map()
}

// The numbers of the proposals whose tests are off, in order. A script that has a key may read
// their names too, so this takes no Actor.
pub fn off_numbers(db: State) -> List<Int> {
  claim every number: Int { result.has(number) == db.keeps_test_off(number) }
  claim every i in 0..result.size {
    every j in 0..i { result[j] < result[i] }
  }

  // No test is named twice, and none has an open proposal.
  claim every a in result {
    every b in result { a == b or db.test_of(a) != db.test_of(b) }
  }

  claim if db.is_in_order() {
    every number in result {
      every other: Int {
        if db.is_open(other) { db.test_of(other) != db.test_of(number) }
      }
    }
  }

  switched_off = db.proposals.all_with_key(it => it.outcome, Outcome.switched_off.name).keys()
  prove every number: Int {
    if db.outcome_of(number) == :switched_off { switched_off.has(number) }
  }

  prove every i in 0..switched_off.size {
    every j in 0..i { switched_off[j] < switched_off[i] }
  }

  switched_off.filter(number => db.is_off(number))
}

// Those of them whose repairs the reader judges.
pub fn off_numbers_judged_by(db: State, actor: Actor) -> List<Int> {
  if actor.role is :lead { off_numbers(db) } else { [] }
}

// Returns the proposal if the caller may do `action` to it now.
pub fn proposal_to(action: Action, db: State, tx: Tx, number: Int) -> Proposal {
  actor = Actor.changing(tx)
  saved = proposal(db, actor, number)
  if refusal_for(actor, action, saved) is some(reason) { fail calls.forbidden(reason) }
  if not is_timely(action, db, number) { fail calls.invalid(why_untimely(db, number, saved)) }
  saved
}

fn why_untimely(db: State, number: Int, saved: Proposal) -> Text {
  ending = saved.ending else return "This test hasn't been switched off."
  if ending.outcome is not :switched_off or db.is_off(number) {
    return "It's too late: {too_late(ending.outcome)}."
  }

  latest = db.latest_for(unicode.name_key(saved.test_name)) else panic("it has this proposal")
  if latest == number {
    return "It's too late: this test has already been switched back on."
  }

  "It's too late: this test has been proposed again since, as #{latest}."
}

// This goes by who has pledged, and not by role, so a demoted maintainer can still keep a promise.
// A test that's off is anyone's to repair.
pub fn check_may_report(db: State, tx: Tx, number: Int) {
  _ = proposal_to(:report_repair, db, tx, number)
  if db.is_open(number) and not db.blocks_on(number).any(block => block.owner_id == tx.user_id) {
    fail calls.forbidden("You haven't promised a repair for this proposal.")
  }
}

pub fn check_may_judge(db: State, tx: Tx, number: Int, repairer_id: Str) {
  if repairer_id == tx.user_id { fail calls.forbidden("You can't judge your own repair.") }
  _ = proposal_to(:judge_repair, db, tx, number)
}

table too_late(outcome: Outcome) -> Str {
  :switched_off => "this test has already been switched off"
  :repaired     => "this test has already been repaired"
  :withdrawn    => "this proposal has already been withdrawn"
  :declined     => "this proposal has already been declined"
}

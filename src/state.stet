// What the server saves, and the rules that it follows. Rows are held in memory, and each change is
// synced to a log on disk before the reply is sent.
part rules

import server/members
import server/saved_state { Tx }
import server/store
import ../share/roles { Role }
import ../share/timing { Period }
import ./rows { Event, Policy, Proposal, ProposalIndexes }

// A form shows the message that follows each `where`.
pub type UserName = Text
  where not it.is_blank() and it.char_count() <= 100, "Enter a name of up to 100 characters."

// Everyone who is signed in may see all of these rows. Email addresses are kept with the accounts.
pub type State {
  pub policy: Policy = Policy {},
  pub names: store.Table<Text, UserName> = store.Table(),  // by user id
  pub proposals: store.Table<Int, Proposal, store.InMemory, ProposalIndexes> = store.Table(),
  pub history: store.Table<(Int, Text), Event> = store.Table(),  // by proposal and id
}

pub State is store.Tables

pub const database = saved_state.Database<State>.new()

// Users sign in with an email address that they've shown is theirs. Their session is in a cookie.
pub const store_options: saved_state.Options = saved_state.Options {
  members: members.Options {
    token_transport: :cookie,
    names: :confirmed_emails,
    top_role: Role.lead.rank,  // so that a lead who leaves can be removed by another
  },
}

pub State is saved_state.Stored {
  keeps_members = true
  keeps_jobs = true

  // Maintainers aren't staff, or one could disable the proposer whom they disagree with.
  staff_role = Role.lead.rank

  // This runs after every change, whichever mutation, job or sign-up made it. If a rule is broken,
  // nothing is saved. state.tests breaks each one on purpose.
  fn rules(before: State, after: State, edit tx: Tx) {
    // A new table won't compile until it's listed here, as a reminder to give it a rule.
    State { policy: _, names: _, proposals: _, history: _ } = after

    tx.guard_rule("only a lead can set someone else's name", names_are_own(before, after, tx))
    tx.guard_rule(
      "a proposal starts in its proposer's name, with full notice",
      proposals_start_fairly(before, after, tx),
    )
    tx.guard_rule(
      "only a proposal's evidence is edited, by its proposer",
      proposals_keep_their_terms(before, after, tx),
    )
    tx.guard_rule("the history is never rewritten", history_only_grows(before, after, tx))
  }
}

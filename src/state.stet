// What the server saves, and the rules that it follows. Rows are held in memory, and each change is
// synced to a log on disk before the reply is sent.
import unicode
import server/members
import server/saved_state
import server/store
import ../share/inputs { Evidence, TestName }
import ../share/roles { Role }

// A form shows the message that follows each `where`.
pub type UserName = Text
  where not it.is_blank() and it.char_count() <= 100, "Enter a name of up to 100 characters."

pub data Proposal {
  test_name: TestName,
  proposer_id: Text,
  evidence: Evidence,
  proposed_at: Moment,
}

pub data ProposalIndexes { open_test: store.Index<Text> }

pub ProposalIndexes is store.Indexes<Int, Proposal> {
  fn add_keys(edit self, _number: Int, proposal: Proposal) {
    @open_test.add_unique(unicode.name_key(proposal.test_name))
  }
}

// Everyone who is signed in may see all of these rows. Email addresses are kept with the accounts.
pub type State {
  pub names: store.Table<Text, UserName> = store.Table(),  // by user id
  pub proposals: store.Table<Int, Proposal, store.InMemory, ProposalIndexes> = store.Table(),
}

pub State is store.Tables

pub const database = saved_state.Database<State>.new()

// Users sign in with an email address that they've shown is theirs. Their session is in a cookie.
pub const store_options: saved_state.Options = saved_state.Options {
  members: members.Options {
    token_transport: :cookie,
    names: :confirmed_emails,
    top_role: Role.lead.rank,  // so that a lead who leaves can be removed by another
  },
}

pub State is saved_state.Stored {
  keeps_members = true
  keeps_jobs = true

  // Maintainers aren't staff, or one could disable the proposer whom they disagree with.
  staff_role = Role.lead.rank

  // This runs after every change, whichever mutation, job or sign-up made it. If a rule is broken,
  // nothing is saved. To add a rule, copy one of these, and test it in state.tests.
  fn rules(before: State, after: State, edit tx: saved_state.Tx) {
    // A new table won't compile until it's listed here. Give it a rule, or write `name: _`.
    State { names, proposals } = after

    only_own_name = names.all_changes(before.names, (member_id, _, _) => member_id == tx.user_id)
    tx.guard_rule(
      "only a lead can set someone else's name",
      only_own_name or tx.role >= Role.lead.rank,
    )

    in_own_name =
      proposals.all_new_values(before.proposals, it => it.proposer_id, id => id == tx.user_id)
    tx.guard_rule("nobody proposes in someone else's name", in_own_name)
  }
}

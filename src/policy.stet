// The notice period and the standard allowance, which everyone can read and a lead can change.
import calls { Edit }
import server/backend { Staff, Tx, User }
import ../share/timing { Days, Quarter }
import ./rows { Policy }
import ./state { State }

pub data Settings { notice_days: Days, allowance: Days }

fn Settings.of(policy: Policy) -> Settings {
  Settings { notice_days: policy.notice_days, allowance: policy.allowance }
}

export query current(_user: User, db: State) -> Settings { Settings.of(db.policy) }

export mutation update(
  _lead: Staff,
  edit db: State,
  edit tx: Tx,
  change: Edit<Settings>,
) -> Settings {
  // The standard allowance is only for those who have none of their own.
  claim every id: Text {
    if (old db).own_days(id) is some(own) { db.limit_for(id) == own }
  }

  Settings { notice_days, allowance } = change.over(Settings.of(db.policy))
  most_spent = db.most_spent_of_standard(Quarter.at(tx.now))
  if allowance < most_spent {
    fail calls.invalid(
      "A maintainer has already spent {most_spent} days this quarter.",
      field: "allowance",
    )
  }

  db.policy = Policy { notice_days, allowance }
  Settings.of(db.policy)
}

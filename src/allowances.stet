// What each maintainer has left this quarter, and where everyone's days have gone.
import fields
import time
import server/backend { Now, User }
import ../share/timing { Quarter }
import ./access { Actor }
import ./account
import ./own_allowances { Grant }
import ./state { State, database }

pub data Balance { key id: Text, name: Text, left: Int, allowance: Int, grant: Grant }
pub data Balances { quarter: Text, last_day: time.Date, standard: Int, maintainers: List<Balance> }

export query this_quarter(_user: User, now: Now) -> Balances {
  (db, quarter) = (database.state(), Quarter.at(now))
  can_block = database.members().list().items.filter(access.can_block)
  maintainers = can_block.map(it => Balance {
    id: it.id,
    name: account.name_of(db, it.id),
    left: db.days_left(quarter, it.id),
    allowance: db.allowance_of(it.id),
    grant: own_allowances.grant_to(db, it.id),
  })

  Balances {
    quarter: quarter.label(),
    last_day: quarter.last_day(),
    standard: db.policy.allowance,
    maintainers,
  }
}

pub data Pledge {
  id: Text,
  number: Int,
  test_name: Text,
  maintainer: Text,
  quarter: Text,
  starts: Moment,
  pledged: Int,
  returned: Int,
  cost: Int,
}

pub Pledge is fields.Fields

export query ledger(user: User, db: State) -> List<Pledge> {
  var pledges = List<Pledge>()
  for row in db.blocks.all() {
    ((number, id), block) = (row.key(), row.value())
    pledges.push(Pledge {
      id,
      number,
      test_name: access.proposal(db, Actor.reading(user), number).test_name,
      maintainer: account.name_of(db, block.owner_id),
      quarter: block.quarter.label(),
      starts: block.period.starts,
      pledged: block.period.days,
      returned: block.returned,
      cost: block.cost(),
    })
  }

  pledges
}

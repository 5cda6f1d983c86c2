// Each account has one role, which is saved as its rank. A role may do all that a lower one may.

// The gap leaves room for another role, since a saved rank can't change its meaning.
pub table Role | rank: Int | title: Str {
  contributor  | 0         | "Contributor"
  maintainer   | 1         | "Maintainer"
  lead         | 5         | "Project lead"
}

pub fn with_rank(rank: Int) -> Role {
  if rank >= Role.lead.rank { return :lead }
  if rank >= Role.maintainer.rank { :maintainer } else { :contributor }
}

// Each account has one role, which is saved as its rank (`user.role`). The gaps are for roles that
// are added later, since a saved rank can't change its meaning.
pub table Role | rank: Int | title: Str {
  member       | 0         | "Crew member"
  leader       | 2         | "Team leader"
  officer      | 5         | "Safety officer"
}

pub fn with_rank(rank: Int) -> Role {
  Role.all.filter(role => role.rank <= rank).max_by(role => role.rank) else :member
}

// Each account has one role, which is saved as its rank (`user.role`). A higher role doesn't
// include a lower one, so access.stet says what each may do. Only a foreman counts as `Staff`.

// Everyone who joins waits for the foreman to give them another role.
pub type Role = waiting | crew | inspector | foreman

// The gap is for later roles, since a saved rank can't change its meaning.
pub table Role.rank(self) -> Int {
  :waiting   => 0
  :crew      => 1
  :inspector => 2
  :foreman   => 5
}

pub table with_rank(rank: Int) -> Role {
  1    => :crew
  2    => :inspector
  5    => :foreman
  else => :waiting
}

claim every role: Role { with_rank(role.rank()) == role }

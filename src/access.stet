// Who may see and do what. Queries and mutations get their rows from these functions, and don't
// test the caller themselves.
part of state

// A caller who has been let in. Only `member` makes one, so a query can't skip the check.
pub check Member { pub readonly id: Text, role: Role }

pub fn member(user: User) -> Member {
  claim succeeds == (roles.with_rank(user.role) != :waiting)

  role = roles.with_rank(user.role)
  if role is :waiting { fail calls.forbidden("The foreman hasn't let you in yet.") }
  Member { id: user.id, role }
}

pub fn Member.may_plan(self) -> Bool { @role is :foreman }

pub fn planner(user: User) -> Member {
  caller = member(user)
  if not caller.may_plan() {
    fail calls.forbidden("Only the foreman can change the list of jobs.")
  }

  caller
}

// In the order of their numbers.
pub fn State.all_jobs(self, _member: Member) -> Map<JobId, Job> { @jobs.all().to_map() }

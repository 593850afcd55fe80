// The search that keeps a line from running in a loop, and what its proof needs.
part of state

// Whether the feeders lead from `start` back to the supply. A walk that takes more steps than there
// are jobs is going round a loop.
fn State.reaches_supply(self, start: JobId?, avoiding: JobId? = none) -> Bool {
  spec saved = @saved_jobs()
  spec size = @jobs.size()
  claim result == leads_to_supply(saved, start, avoiding, size)

  var next = start
  for taken in 0..@jobs.size() {
    invariant leads_to_supply(saved, start, avoiding, size)
      == leads_to_supply(saved, next, avoiding, size - taken)

    id = next else return true
    if id == avoiding { return false }
    next = (@jobs.get(id) else return false).plan.feeder
  }

  next is none
}

// Whether the feeders reach the supply by way of at most `steps` saved jobs.
spec fn leads_to_supply(saved: SavedJobs, start: JobId?, avoiding: JobId?, steps: Int) -> Bool {
  decreases max(steps, 0)

  id = start else return true
  found = saved.get(id) else return false
  steps > 0 and id != avoiding and leads_to_supply(saved, found.plan.feeder, avoiding, steps - 1)
}

// Saving a job doesn't change a way to the supply that avoids it.
proof fn keeps_way(
  before: SavedJobs,
  after: SavedJobs,
  start: JobId?,
  changed: JobId,
  steps: Int,
  more_steps: Int,
) {
  require every id: JobId { id == changed or after.get(id) == before.get(id) }
  require steps <= more_steps and leads_to_supply(before, start, changed, steps)
  claim leads_to_supply(after, start, none, more_steps)
  decreases max(steps, 0)

  if start is some(id) {
    keeps_way(before, after, before.get(id)?.plan.feeder, changed, steps - 1, more_steps - 1)
  }
}

// The brief's rule about readiness, in terms of the jobs as they're saved. It's all for proofs, and
// it shares no code with the network, so that one slip can't change both.
import ../share/plans { JobId }
import ../share/status { Status }
import ./job { Job }

pub type SavedJobs = SpecMap<JobId, Job>

// Whether `job` is on the way from `end` back to the supply, which includes `end` itself.
pub spec fn feeds(saved: SavedJobs, job: JobId, end: JobId) -> Bool {
  any steps: Size { feeds_within(saved, job, end, steps) }
}

pub spec fn feeds_within(saved: SavedJobs, job: JobId, end: JobId, steps: Int) -> Bool {
  decreases max(steps, 0)

  job == end
    or (steps > 0
      and saved.get(end)?.plan.feeder is some(feeder)
      and feeds_within(saved, job, feeder, steps - 1))
}

pub spec fn has_passed(saved: SavedJobs, id: JobId) -> Bool {
  saved.get(id)?.stage is some(:passed(_, _))
}

pub spec fn is_live(saved: SavedJobs, end: JobId) -> Bool {
  every job: JobId {
    if feeds(saved, job, end) { has_passed(saved, job) }
  }
}

pub spec fn is_home(saved: SavedJobs, id: JobId) -> Bool { saved.get(id)?.plan.kind is some(:home) }

pub spec fn is_ready(saved: SavedJobs, id: JobId) -> Bool {
  is_home(saved, id) and is_live(saved, id)
}

// Whether a job with this status has the Ready, Cut off or Connected mark just if it should.
pub spec fn is_marked_truly(saved: SavedJobs, id: JobId, status: Status) -> Bool {
  (status is :ready) == is_ready(saved, id)
    and (status is :cut_off)
      == (is_home(saved, id) and has_passed(saved, id) and not is_live(saved, id))
    and (status is :connected) == (not is_home(saved, id) and is_live(saved, id))
}

// Whether readiness has gone from exactly the homes that a job feeds, and has come to none.
pub spec fn darkens_just(before: SavedJobs, after: SavedJobs, job: JobId) -> Bool {
  every home: JobId {
    is_ready(after, home) == (is_ready(before, home) and not feeds(before, job, home))
  }
}

pub spec fn has_same_homes_ready(before: SavedJobs, after: SavedJobs) -> Bool {
  every home: JobId { is_ready(after, home) == is_ready(before, home) }
}

// ## The proof

// Whether each job that has passed in both has the same feeder and kind in both.
pub spec fn keeps_passed_work(a: SavedJobs, b: SavedJobs) -> Bool {
  every id: JobId {
    if has_passed(a, id) and has_passed(b, id) {
      a.get(id)?.plan.feeder == b.get(id)?.plan.feeder and is_home(a, id) == is_home(b, id)
    }
  }
}

// A ready home's route has only passed jobs, and those don't move. So whatever else has changed,
// it's still ready just if they're all still passed.
pub proof fn readiness_follows_passes(before: SavedJobs, after: SavedJobs) {
  require keeps_passed_work(before, after)
  claim if every id: JobId { has_passed(after, id) == has_passed(before, id) } {
    has_same_homes_ready(before, after)
  }

  claim every job: JobId {
    if every id: JobId {
      has_passed(after, id) == (has_passed(before, id) and id != job)
    } {
      darkens_just(before, after, job)
    }
  }

  prove every home: JobId {
    stays_live(before, after, home) and stays_live(after, before, home)
  } by {
    passes_keep_it_live(before, after, home)
    passes_keep_it_live(after, before, home)
  }
}

// If a job is live in `a`, it's live in `b` just if all of its route in `a` has passed in `b`.
spec fn stays_live(a: SavedJobs, b: SavedJobs, end: JobId) -> Bool {
  is_still_passed = every job: JobId {
    if feeds(a, job, end) { has_passed(b, job) }
  }

  not is_live(a, end) or (has_passed(a, end) and is_live(b, end) == is_still_passed)
}

proof fn passes_keep_it_live(a: SavedJobs, b: SavedJobs, end: JobId) {
  require keeps_passed_work(a, b)
  claim stays_live(a, b, end)

  prove feeds_within(a, end, end, 0) and feeds(a, end, end)
  prove every steps: Size { stays_live_within(a, b, end, steps) } by {
    walks_agree(a, b, end, steps)
  }
}

// This is `stays_live` for the first steps of the route, so that it can be proved a step at a time.
spec fn stays_live_within(a: SavedJobs, b: SavedJobs, end: JobId, steps: Int) -> Bool {
  not has_passed_within(a, a, end, steps)
    or has_passed_within(b, b, end, steps) == has_passed_within(a, b, end, steps)
}

spec fn has_passed_within(routes: SavedJobs, passes: SavedJobs, end: JobId, steps: Int) -> Bool {
  every job: JobId {
    if feeds_within(routes, job, end, steps) { has_passed(passes, job) }
  }
}

proof fn walks_agree(a: SavedJobs, b: SavedJobs, end: JobId, steps: Size) {
  require keeps_passed_work(a, b)
  claim stays_live_within(a, b, end, steps)
  decreases steps

  prove feeds_within(a, end, end, steps) and feeds_within(b, end, end, steps)

  if steps > 0 and a.get(end)?.plan.feeder is some(feeder) { walks_agree(a, b, feeder, steps - 1) }
}

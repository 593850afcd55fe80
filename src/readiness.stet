// The brief's rule about readiness, in terms of the jobs as they're saved. It's all for proofs, and
// it shares no code with the network, so that one slip can't change both.
import ../share/plans { JobId }
import ../share/status { Status }
import ./job { Job }

pub type SavedJobs = SpecMap<JobId, Job>

// Whether `job` is on the way from `end` back to the supply, which includes `end` itself.
pub spec fn feeds(saved: SavedJobs, job: JobId, end: JobId) -> Bool {
  any steps: Size { feeds_within(saved, job, end, steps) }
}

pub spec fn feeds_within(saved: SavedJobs, job: JobId, end: JobId, steps: Int) -> Bool {
  decreases max(steps, 0)

  job == end
    or (steps > 0
      and saved.get(end)?.plan.feeder is some(feeder)
      and feeds_within(saved, job, feeder, steps - 1))
}

pub spec fn has_passed(saved: SavedJobs, id: JobId) -> Bool {
  saved.get(id)?.stage is some(:passed(_, _))
}

pub spec fn is_live(saved: SavedJobs, end: JobId) -> Bool {
  every job: JobId {
    if feeds(saved, job, end) { has_passed(saved, job) }
  }
}

pub spec fn is_home(saved: SavedJobs, id: JobId) -> Bool { saved.get(id)?.plan.kind is some(:home) }

pub spec fn is_ready(saved: SavedJobs, id: JobId) -> Bool {
  is_home(saved, id) and is_live(saved, id)
}

// Whether a job with this status has the Ready, Cut off or Connected mark just if it should.
pub spec fn is_marked_truly(saved: SavedJobs, id: JobId, status: Status) -> Bool {
  (status is :ready) == is_ready(saved, id)
    and (status is :cut_off)
      == (is_home(saved, id) and has_passed(saved, id) and not is_live(saved, id))
    and (status is :connected) == (not is_home(saved, id) and is_live(saved, id))
}

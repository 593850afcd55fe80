// A job as it's saved, and the steps that take it from open to passed. access.stet says who may
// take each step.
import ../share/history { Happening }
import ../share/plans { JobId, Plan }

// Each person is a user id.
pub type Stage =
  | open
  | claimed(worker: Text)
  | finished(worker: Text)
  | passed(worker: Text, inspector: Text)

pub data Job {
  plan: Plan,
  stage: Stage = :open,
  workers: List<Text> = [],  // Everyone who has ever claimed it or helped on it.
  fault: Text = "",          // Why it was last sent back or reopened, until it passes.
  revision: Int = 0,         // The number of its latest event, apart from those about helping.
  helpers: List<Text> = [],  // In the order that they started.
} where fits_workers(stage, workers) and fits_helpers(stage, workers, helpers)

// Whoever holds a job is among its workers, and whoever passed it never is.
fn fits_workers(stage: Stage, workers: [Text]) -> Bool {
  match stage {
    :open => true
    :claimed(worker) | :finished(worker) => workers.has(worker)
    :passed(worker, inspector) => workers.has(worker) and not workers.has(inspector)
  }
}

// Helpers are among its workers, so none of them can pass it. They help whoever holds it, so an
// open job has none.
fn fits_helpers(stage: Stage, workers: [Text], helpers: [Text]) -> Bool {
  helpers.all(helper => workers.has(helper)) and match stage {
    :open => helpers.is_empty()
    :claimed(worker) | :finished(worker) | :passed(worker, _) => not helpers.has(worker)
  }
}

pub fn Job.worker(self) -> Text? {
  match @stage {
    :open => none
    :claimed(worker) | :finished(worker) | :passed(worker, _) => worker
  }
}

pub fn Job.is_passed(self) -> Bool { @stage is :passed(_, _) }

// Whether the crew has nothing left to do on it.
pub fn Job.is_built(self) -> Bool { @stage is :finished(_) | :passed(_, _) }

// To `resume` is to take back having finished.
pub type Step =
  | claim_job
  | hand_back
  | finish
  | resume
  | pass
  | send_back
  | reopen
  | help
  | stop_helping

pub table Stage.allows(self, step: Step) -> Bool {
  :open         | :claim_job                     => true
  :claimed(_)   | :hand_back or :finish          => true
  :claimed(_)   | :help or :stop_helping         => true
  :finished(_)  | :resume or :pass or :send_back => true
  :passed(_, _) | :reopen                        => true
  _             | _                              => false
}

// Returns the job once `person` has taken a step. `fault` is their reason to send it back or reopen
// it.
pub fn Job.after(self, step: Step, person: Text, fault: Text) -> Job {
  require @stage.allows(step) and not (step is :pass and @workers.has(person))
  require not (step is :help and @worker() == person)
  claim result.plan == @plan and result.is_passed() == (step is :pass)
  claim result.fault == match step {
    :send_back | :reopen => fault
    :pass => ""
    else => @fault
  }

  match (step, @stage) {
    (:claim_job, _) => Job { ..self, stage: :claimed(person), workers: @workers_with(person) }
    (:hand_back, _) => Job { ..self, stage: :open, helpers: [] }
    (:finish, :claimed(worker)) => Job { ..self, stage: :finished(worker) }
    (:resume, :finished(worker)) => Job { ..self, stage: :claimed(worker) }
    (:pass, :finished(worker)) => Job { ..self, stage: :passed(worker, person), fault: "" }
    (:send_back, :finished(worker)) => Job { ..self, stage: :claimed(worker), fault }
    (:reopen, _) => Job { ..self, stage: :open, fault, helpers: [] }
    (:help, _) => Job { ..self, helpers: @helpers + [person], workers: @workers_with(person) }
    (:stop_helping, _) => Job { ..self, helpers: @helpers.filter(helper => helper != person) }
    else => never
  }
}

fn Job.workers_with(self, person: Text) -> List<Text> {
  if @workers.has(person) { copy @workers } else { @workers + [person] }
}

// A line of the history. It keeps the job's name and its maker's, so that it says the same after
// the job is removed, or either is renamed.
pub data Event {
  job_id: JobId,
  job_name: Text,
  what: Happening,
  by: Text,
  by_name: Text? = none,  // The first release didn't save this.
  at: Moment,
  fault: Text = "",
}

pub table Step.happening(self) -> Happening {
  :claim_job    => :claimed
  :hand_back    => :handed_back
  :finish       => :finished
  :resume       => :resumed
  :pass         => :passed
  :send_back    => :sent_back
  :reopen       => :reopened
  :help         => :began_helping
  :stop_helping => :stopped_helping
}

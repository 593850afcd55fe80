// The jobs, as a member is shown them.
import fields
import server/backend { User }
import ../share/plans { Hours, JobId, JobVersion, Kind }
import ../share/status { Status }
import ./account
import ./job { Step }
import ./state { Member, State }
import ./village { Village }

// `steps` are those that this member may take, and `worker` is "" if nobody holds the job.
pub data JobRow {
  key id: JobId,
  version: JobVersion,
  kind: Kind,
  name: Text,
  hours: Hours,
  feeder: JobId?,
  feeder_name: Text,
  note: Text,
  status: Status,
  fault: Text,
  worker: Text,
  homes_fed: Int,
  steps: List<Step>,
}

pub JobRow is fields.Fields

pub fn rows_at(db: State, caller: Member, whole: Village, places: [Size]) -> List<JobRow> {
  places.map(place => row_at(db, caller, whole, place))
}

pub fn all_rows(db: State, caller: Member, whole: Village) -> List<JobRow> {
  List.filled_by(whole.ids.size, place => row_at(db, caller, whole, place))
}

pub fn row_at(db: State, caller: Member, whole: Village, place: Size) -> JobRow {
  (id, saved) = (whole.ids[place], whole.jobs[place])
  plan = saved.plan
  JobRow {
    id,
    version: JobVersion { id, revision: saved.revision },
    kind: plan.kind,
    name: plan.name,
    hours: plan.hours,
    feeder: plan.feeder,
    feeder_name: whole.feeder_name(place),
    note: plan.note,
    status: whole.status(place),
    fault: saved.fault,
    worker: saved.worker().map(worker => account.name_of(db, worker)) else "",
    homes_fed: whole.lines.homes_fed_by(place).size,
    steps: Step.all.filter(step => caller.refusal(saved, step) is none),
  }
}

pub data JobList { rows: List<JobRow>, may_plan: Bool }

export query list(user: User, db: State) -> JobList {
  caller = state.member(user)
  JobList { rows: all_rows(db, caller, Village(db.all_jobs(caller))), may_plan: caller.may_plan() }
}

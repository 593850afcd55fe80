// The jobs, as a member is shown them.
import fields
import server/backend { User }
import ../share/plans { Hours, JobId, JobVersion, Kind }
import ../share/status { Status }
import ./account
import ./job { Step }
import ./readiness
import ./roles
import ./state { Member, State }
import ./village { Village }

// `steps` are those that this member may take, and `worker` is "" if nobody holds the job.
pub data JobRow {
  key id: JobId,
  version: JobVersion,
  kind: Kind,
  name: Text,
  hours: Hours,
  feeder: JobId?,
  feeder_name: Text,
  note: Text,
  status: Status,
  fault: Text,
  worker: Text,
  homes_fed: Int,
  steps: List<Step>,
}

pub JobRow is fields.Fields

pub spec fn JobRow.is_marked_truly(self, db: State) -> Bool {
  db.saved_jobs().get(@id)?.plan.kind == @kind
    and readiness.is_marked_truly(db.saved_jobs(), @id, @status)
}

pub spec fn lists(rows: [JobRow], id: JobId) -> Bool {
  any row in rows { row.id == id }
}

// Whether there's one row for each saved job, and no others.
pub spec fn lists_each_job(db: State, rows: [JobRow]) -> Bool {
  rows.all_distinct(row => row.id)
    and every id: JobId { db.saved_jobs().has(id) == lists(rows, id) }
}

pub fn rows_at(db: State, caller: Member, whole: Village, places: [Size]) -> List<JobRow> {
  proved require whole.is_of(db.saved_jobs())
  claim every row in result { row.is_marked_truly(db) }
  claim every id: JobId {
    lists(result, id) == any place in places { whole.ids[place] == id }
  }

  places.map(place => row_at(db, caller, whole, place))
}

pub fn all_rows(db: State, caller: Member, whole: Village) -> List<JobRow> {
  proved require whole.is_of(db.saved_jobs())
  claim result.size == whole.ids.size
  claim every place, row in result { row.id == whole.ids[place] and row.is_marked_truly(db) }
  claim lists_each_job(db, result)

  // privacy.stet's proof can follow `db` through a `map`, but not through a `filled_by`.
  places = List.filled_by(whole.ids.size, place => place)
  places.map(place => row_at(db, caller, whole, place))
}

pub fn row_at(db: State, caller: Member, whole: Village, place: Size) -> JobRow {
  // Every row that a screen gets is made here, so none can be marked from other jobs than these.
  proved require whole.is_of(db.saved_jobs())
  require place < whole.ids.size
  claim result.id == whole.ids[place] and result.is_marked_truly(db)

  proof whole.has_saved_routes(db.saved_jobs(), place)
  (id, saved) = (whole.ids[place], whole.jobs[place])
  plan = saved.plan
  JobRow {
    id,
    version: JobVersion { id, revision: saved.revision },
    kind: plan.kind,
    name: plan.name,
    hours: plan.hours,
    feeder: plan.feeder,
    feeder_name: whole.feeder_name(place),
    note: plan.note,
    status: whole.status(place),
    fault: saved.fault,
    worker: saved.worker().map(worker => account.name_of(db, worker)) else "",
    homes_fed: whole.lines.homes_fed_by(place).size,
    steps: Step.all.filter(step => caller.refusal(saved, step) is none),
  }
}

pub data JobList { rows: List<JobRow>, may_plan: Bool }

export query list(user: User, db: State) -> JobList {
  claim succeeds == (roles.with_rank(user.role) != :waiting)
  claim if succeeds {
    lists_each_job(db, result.rows) and every row in result.rows { row.is_marked_truly(db) }
  }

  caller = state.member(user)
  JobList { rows: all_rows(db, caller, Village(db.all_jobs(caller))), may_plan: caller.may_plan() }
}

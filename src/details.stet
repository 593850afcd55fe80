// One job, with its place in the network and its history.
import server/backend { User }
import ../share/plans { JobId, Phone, Plan }
import ./activity { EventRow }
import ./jobs { JobRow }
import ./state { State }
import ./village { Village }

pub data Details {
  row: JobRow,
  plan: Plan,
  phone: Phone?,
  route: List<JobRow>,  // From the supply to this job.
  homes: List<JobRow>,  // Those that it feeds. A house feeds itself.
  events: List<EventRow>,
  may_plan: Bool,
  may_remove: Bool,
  is_built: Bool,
}

export query of_job(user: User, db: State, id: JobId) -> Details {
  caller = state.member(user)
  saved = db.job(caller, id)
  whole = Village(db.all_jobs(caller))
  place = whole.ids.find(id) else panic("the village has every job")
  Details {
    row: jobs.row_at(db, caller, whole, place),
    plan: saved.plan,
    phone: db.phone_of(caller, id),
    route: jobs.rows_at(db, caller, whole, whole.lines.route_to(place)),
    homes: jobs.rows_at(db, caller, whole, whole.lines.homes_fed_by(place)),
    events: activity.shown(db, db.history_of(caller, id)),
    may_plan: caller.may_plan(),
    may_remove: db.may_remove(caller, id),
    is_built: saved.is_built(),
  }
}

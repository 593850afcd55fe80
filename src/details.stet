// One job, with its place in the network and its history.
import server/backend { User }
import ../share/plans { JobId, Phone, Plan }
import ./activity { EventRow }
import ./jobs { JobRow }
import ./readiness { feeds, is_home }
import ./roles
import ./state { State }
import ./village { Village }

pub data Details {
  row: JobRow,
  plan: Plan,
  phone: Phone?,
  route: List<JobRow>,  // From the supply to this job.
  homes: List<JobRow>,  // Those that it feeds. A house feeds itself.
  events: List<EventRow>,
  may_plan: Bool,
  may_remove: Bool,
  is_built: Bool,
}

export query of_job(user: User, db: State, id: JobId) -> Details {
  spec jobs_now = db.saved_jobs()
  claim succeeds == (roles.with_rank(user.role) != :waiting and jobs_now.has(id))
  claim if succeeds { result.row.id == id and result.row.is_marked_truly(db) }
  claim if succeeds {
    every row in result.route + result.homes { row.is_marked_truly(db) }
  }

  // The Reopen button names those of these homes that are ready.
  claim if succeeds {
    every home: JobId {
      jobs.lists(result.homes, home) == (is_home(jobs_now, home) and feeds(jobs_now, id, home))
    }
  }

  caller = state.member(user)
  saved = db.job(caller, id)
  whole = Village(db.all_jobs(caller))
  place = whole.ids.find(id) else panic("the village has every job")
  proof whole.feeds_as_saved(jobs_now, place)
  Details {
    row: jobs.row_at(db, caller, whole, place),
    plan: saved.plan,
    phone: db.phone_of(caller, id),
    route: jobs.rows_at(db, caller, whole, whole.lines.route_to(place)),
    homes: jobs.rows_at(db, caller, whole, whole.lines.homes_fed_by(place)),
    events: activity.shown(db, db.history_of(caller, id)),
    may_plan: caller.may_plan(),
    may_remove: db.may_remove(caller, id),
    is_built: saved.is_built(),
  }
}

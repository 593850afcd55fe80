// One job, with its place in the network.
import server/backend { User }
import ../share/plans { JobId, Phone, Plan }
import ./account
import ./jobs { JobRow }
import ./readiness { feeds, is_home }
import ./roles
import ./state { Member, State }
import ./village { Village }

pub data Details {
  row: JobRow,
  plan: Plan,
  phone: Phone?,
  helpers: List<Text>,  // Their names, in the order that they started.
  route: List<JobRow>,  // From the supply to this job.
  homes: List<JobRow>,  // Those that it feeds. A house feeds itself.
  may_plan: Bool,
  may_remove: Bool,
  is_built: Bool,
}

export query of_job(user: User, db: State, id: JobId) -> Details {
  claim succeeds == (roles.with_rank(user.role) != :waiting and db.saved_jobs().has(id))
  claim if succeeds { result.row.id == id and result.row.is_marked_truly(db) }
  claim if succeeds {
    every row in result.route { row.is_marked_truly(db) }
  }

  // The Reopen button names those of these homes that are ready.
  claim if succeeds { lists_homes_fed(db, id, result.homes) }

  caller = state.member(user)
  saved = db.job(caller, id)
  whole = Village(db.all_jobs(caller))
  place = whole.ids.find(id) else panic("the village has every job")
  Details {
    row: jobs.row_at(db, caller, whole, place),
    plan: saved.plan,
    phone: db.phone_of(caller, id),
    helpers: account.names_of(db, saved.helpers),
    route: jobs.rows_at(db, caller, whole, whole.lines.route_to(place)),
    homes: homes_fed_by(db, caller, whole, place),
    may_plan: caller.may_plan(),
    may_remove: db.may_remove(caller, id),
    is_built: saved.is_built(),
  }
}

fn homes_fed_by(db: State, caller: Member, whole: Village, place: Size) -> List<JobRow> {
  proved require whole.is_of(db.saved_jobs()) and place < whole.ids.size
  claim lists_homes_fed(db, whole.ids[place], result)

  proof whole.feeds_as_saved(db.saved_jobs(), place)
  jobs.rows_at(db, caller, whole, whole.lines.homes_fed_by(place))
}

spec fn lists_homes_fed(db: State, id: JobId, rows: [JobRow]) -> Bool {
  saved = db.saved_jobs()
  rows.all(row => row.is_marked_truly(db)) and every home: JobId {
    jobs.lists(rows, home) == (is_home(saved, home) and feeds(saved, id, home))
  }
}

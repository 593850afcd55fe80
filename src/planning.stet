// The foreman's list of jobs.
import calls { Edit, Seen }
import server/backend { Now, User }
import ../share/plans { JobId, JobVersion, Plan }
import ./jobs { JobRow }
import ./roles
import ./state { State }
import ./village { Village }

// The poles and spans that could feed a job, or a new one if `id` is none.
export query feeders(user: User, db: State, id: JobId?) -> List<JobRow> {
  claim succeeds == (roles.with_rank(user.role) is :foreman)

  caller = state.member(user)
  caller.check_may_plan()
  whole = Village(db.all_jobs(caller))
  rows = jobs.all_rows(db, caller, whole)
  beyond = if id is some(own) { whole.ids_fed_by(own) } else { [] }
  rows.filter(row => row.kind != :home and not beyond.has(row.id))
}

export mutation add(user: User, now: Now, edit db: State, plan: Plan) -> JobId {
  db.add_job(state.member(user).as_planner(), now, plan)
}

export mutation update(
  user: User,
  now: Now,
  edit db: State,
  id: JobId,
  change: Edit<Plan>,
) -> Plan {
  caller = state.member(user)
  planner = caller.as_planner()
  plan = change.over(db.job(caller, id).plan)
  db.replan_job(planner, now, id, plan)
  plan
}

export mutation remove(user: User, now: Now, edit db: State, seen: Seen<JobVersion>) {
  (caller, id) = (state.member(user), seen.value.id)
  planner = caller.as_planner()
  seen.check_unchanged(JobVersion { id, revision: db.job(caller, id).revision })
  db.remove_job(planner, now, id)
}

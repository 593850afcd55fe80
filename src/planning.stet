// The foreman's list of jobs.
import server/backend { User }
import ../share/plans { JobId, Plan }
import ./state { State }

export mutation add(user: User, edit db: State, plan: Plan) -> JobId {
  _ = state.planner(user)
  db.add_job(plan)
}

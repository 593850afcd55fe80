// The first screen's view of the whole village.
import server/backend { User }
import ../share/plans { Hours }
import ./jobs { JobRow }
import ./state { State }
import ./village { Village }

pub data Totals {
  homes: Int,
  ready: Int,
  cut_off: Int,
  to_inspect: Int,
  to_build: Int,
  hours_left: Hours,
}

// In `rows`, each job is followed by all that it feeds.
pub data Board { totals: Totals, rows: List<JobRow>, may_plan: Bool }

export query overview(user: User, db: State) -> Board {
  caller = state.member(user)
  whole = Village(db.all_jobs(caller))
  rows = jobs.all_rows(db, caller, whole)
  totals = Totals {
    homes: rows.count(row => row.kind is :home),
    ready: whole.lines.ready_homes().size,
    cut_off: rows.count(row => row.status is :cut_off),
    to_inspect: rows.count(row => row.status is :finished),
    to_build: whole.jobs.count(saved => not saved.is_built()),
    hours_left: whole.hours_left(),
  }

  Board { totals, rows, may_plan: caller.may_plan() }
}

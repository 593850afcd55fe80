// The first screen's view of the whole village.
import server/backend { User }
import ../share/plans { Hours, JobId }
import ./jobs { JobRow }
import ./paths { PathRow }
import ./progress { Progress }
import ./ranking
import ./roles
import ./state { State }
import ./village { Village }

pub data Totals {
  homes: Int,
  ready: Int,
  cut_off: Int,
  to_inspect: Int,
  to_build: Int,
  hours_left: Hours,
}

// A path, with its jobs that haven't passed and the homes that it gains.
pub data Marked { path: PathRow, jobs: List<JobRow>, homes: List<JobRow> }

// In `rows`, each job is followed by all that it feeds.
pub data Board {
  totals: Totals,
  rows: List<JobRow>,
  best: List<PathRow>,
  marked: Marked?,
  order: Progress?,
  may_plan: Bool,
}

const best_count = 5

// This marks the path that ends at `chosen`, or the best one if there's no such path any more.
export query overview(user: User, db: State, chosen: JobId?) -> Board {
  claim succeeds == (roles.with_rank(user.role) != :waiting)
  claim if succeeds {
    jobs.lists_each_job(db, result.rows)
      and (every row in result.rows { row.is_marked_truly(db) })
      and result.totals.ready == result.rows.count(row => row.status is :ready)
      and result.totals.cut_off == result.rows.count(row => row.status is :cut_off)
  }

  // Its marks and the order's count go by the same rule, so they agree on which homes are ready.
  claim if succeeds { progress.is_current(result.order, db) }

  // It recommends a path until every home is ready, and no other path beats that one.
  claim if succeeds {
    result.best.is_empty() == every row in result.rows {
      if row.kind is :home { row.status is :ready }
    }
  }

  claim if succeeds and result.best.first() is some(first) {
    first.is_best(db) and (chosen is not none or result.marked?.path == first)
  }

  caller = state.member(user)
  whole = Village(db.all_jobs(caller))
  rows = jobs.all_rows(db, caller, whole)
  prove every place, row in rows {
    (row.kind is :home) == whole.lines.nodes[place].is_home
      and (row.status is :ready) == whole.lines.is_ready(place)
  } by {
    whole.has_saved_routes(db.saved_jobs(), place)
  }

  ranked = ranking.ranked(whole.lines)
  listed = paths.shown(whole, ranked)
  at = listed.find_where(path => path.end == chosen) else 0
  marked = ranked.get(at).map(path => Marked {
    path: listed[at],
    jobs: path.jobs.map(place => rows[place]),
    homes: path.homes.map(place => rows[place]),
  })

  Board {
    totals: totals_of(whole, rows),
    rows,
    best: listed[..min(listed.size, best_count)],
    marked,
    order: progress.of_order(db, caller, whole),
    may_plan: caller.may_plan(),
  }
}

fn totals_of(whole: Village, rows: [JobRow]) -> Totals {
  Totals {
    homes: rows.count(row => row.kind is :home),
    ready: rows.count(row => row.status is :ready),
    cut_off: rows.count(row => row.status is :cut_off),
    to_inspect: rows.count(row => row.status is :finished),
    to_build: whole.jobs.count(saved => not saved.is_built()),
    hours_left: whole.hours_left(),
  }
}

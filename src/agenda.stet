// What one member has to do, and what they could take on next.
import server/backend { User }
import ../share/plans { JobId }
import ./job { Step }
import ./jobs { JobRow }
import ./progress
import ./ranking
import ./roles
import ./state { State }
import ./village { Village }

// `rank` is that of the best path that the job is on. It's none if the job leads to no home.
pub data Suggestion { row: JobRow, rank: Int?, is_in_order: Bool }

// `lights` is how many homes become ready if this job alone passes.
pub data Inspection { row: JobRow, lights: Int, is_in_order: Bool }

pub data Wiring {
  in_hand: List<JobRow>,
  helping: List<JobRow>,
  finished: List<JobRow>,
  suggested: List<Suggestion>,
}

// An inspector may still be helping on a job from when they were in the crew.
pub type Agenda = wiring(Wiring) | inspecting(queue: List<Inspection>, helping: List<JobRow>)

const suggestion_count = 8

export query mine(user: User, db: State) -> Agenda {
  claim succeeds == (roles.with_rank(user.role) != :waiting)

  caller = state.member(user)
  whole = Village(db.all_jobs(caller))
  rows = jobs.all_rows(db, caller, whole)
  order_jobs = Set.of(progress.of_order(db, caller, whole)?.jobs else [])
  helping = offering(rows, :stop_helping)
  if caller.inspects() {
    return :inspecting(inspections(whole, rows, order_jobs), helping)
  }

  :wiring(Wiring {
    in_hand: offering(rows, :finish),
    helping,
    finished: offering(rows, :resume),
    suggested: suggestions(whole, rows, order_jobs),
  })
}

fn offering(rows: [JobRow], step: Step) -> List<JobRow> { rows.filter(row => row.steps.has(step)) }

fn suggestions(whole: Village, rows: [JobRow], order_jobs: Set<JobId>) -> List<Suggestion> {
  var best_ranks = Map<Size, Int>()
  for i, path in ranking.ranked(whole.lines) {
    for place in path.jobs { _ = best_ranks.get_or_insert(place, i + 1) }
  }

  var found = List<Suggestion>()
  for place, row in rows {
    if not row.steps.has(:claim_job) { continue }
    found.push(Suggestion { row, rank: best_ranks.get(place), is_in_order: order_jobs.has(row.id) })
  }

  // Ranks start at 1, so the work order's jobs come first, and stay in the drawing's order.
  found.sort_by(it => if it.is_in_order { 0 } else { it.rank else Int.max_value() })
  found.truncate(suggestion_count)
  found
}

// Of two that light as many homes, the one that has gone longer without a change comes first.
fn inspections(whole: Village, rows: [JobRow], order_jobs: Set<JobId>) -> List<Inspection> {
  ready = whole.lines.ready_homes().size
  var found = List<Inspection>()
  for place, row in rows {
    if row.status != :finished { continue }
    found.push(Inspection {
      row,
      lights: whole.lines.with_passed([place]).ready_homes().size - ready,
      is_in_order: order_jobs.has(row.id),
    })
  }

  found.sort_by(it => (not it.is_in_order, -it.lights, it.row.version.revision))
  found
}

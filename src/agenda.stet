// What one member has to do, and what they could take on next.
import server/backend { User }
import ./job { Step }
import ./jobs { JobRow }
import ./ranking
import ./roles
import ./state { State }
import ./village { Village }

// `rank` is that of the best path that the job is on. It's none if the job leads to no home.
pub data Suggestion { row: JobRow, rank: Int? }

// `lights` is how many homes become ready if this job alone passes.
pub data Inspection { row: JobRow, lights: Int }

pub data Wiring { in_hand: List<JobRow>, finished: List<JobRow>, suggested: List<Suggestion> }
pub type Agenda = wiring(Wiring) | inspecting(List<Inspection>)

const suggestion_count = 8

export query mine(user: User, db: State) -> Agenda {
  claim succeeds == (roles.with_rank(user.role) != :waiting)

  caller = state.member(user)
  whole = Village(db.all_jobs(caller))
  rows = jobs.all_rows(db, caller, whole)
  if caller.inspects() { return :inspecting(inspections(whole, rows)) }

  :wiring(Wiring {
    in_hand: offering(rows, :finish),
    finished: offering(rows, :resume),
    suggested: suggestions(whole, rows),
  })
}

fn offering(rows: [JobRow], step: Step) -> List<JobRow> { rows.filter(row => row.steps.has(step)) }

fn suggestions(whole: Village, rows: [JobRow]) -> List<Suggestion> {
  var best_ranks = Map<Size, Int>()
  for i, path in ranking.ranked(whole.lines) {
    for place in path.jobs { _ = best_ranks.get_or_insert(place, i + 1) }
  }

  var found = List<Suggestion>()
  for place, row in rows {
    if row.steps.has(:claim_job) { found.push(Suggestion { row, rank: best_ranks.get(place) }) }
  }

  found.sort_by(it => it.rank else Int.max_value())
  found.truncate(suggestion_count)
  found
}

// Of two that light as many homes, the one that has gone longer without a change comes first.
fn inspections(whole: Village, rows: [JobRow]) -> List<Inspection> {
  ready = whole.lines.ready_homes().size
  var found = List<Inspection>()
  for place, row in rows {
    if row.status != :finished { continue }
    found.push(Inspection {
      row,
      lights: whole.lines.with_passed([place]).ready_homes().size - ready,
    })
  }

  found.sort_by(it => (-it.lights, it.row.version.revision))
  found
}

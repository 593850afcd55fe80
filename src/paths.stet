// The ranked paths, as a member is shown them.
import fields
import server/backend { User }
import ../share/plans { Hours, JobId }
import ./ranking { Path }
import ./roles
import ./state { State }
import ./village { Village }

pub type Rate = Decimal(2)

// A path is known by its last job. `rate` is homes for each hour, or none if there are no hours
// left.
pub data PathRow {
  key end: JobId,
  rank: Int,
  title: Text,
  jobs: Int,
  homes: Int,
  hours: Hours,
  rate: Rate?,
}

pub PathRow is fields.Fields

pub spec fn PathRow.shows(self, whole: Village, path: Path) -> Bool {
  whole.ids.get(path.end) == @end
    and @jobs == path.jobs.size
    and @homes == path.homes.size
    and @hours.units == path.effort
}

// Whether this has the figures of a path that no other beats, among the jobs that are saved.
pub spec fn PathRow.is_best(self, db: State) -> Bool {
  any whole: Village, path: Path {
    whole.is_of(db.saved_jobs()) and ranking.is_best(whole.lines, path) and @shows(whole, path)
  }
}

pub fn shown(whole: Village, ranked: [Path]) -> List<PathRow> {
  claim result.size == ranked.size
  claim every i, row in result { row.rank == i + 1 and row.shows(whole, ranked[i]) }

  List.filled_by(ranked.size, i => {
    path = ranked[i]
    PathRow {
      end: whole.ids[path.end],
      rank: i + 1,
      title: title_of(whole, path),
      jobs: path.jobs.size,
      homes: path.homes.size,
      hours: Hours.units(path.effort),
      rate: if path.effort == 0 {
        none
      } else {
        Rate.from_ratio(path.homes.size * 10, path.effort, :half_up)
      },
    }
  })
}

fn title_of(whole: Village, path: Path) -> Text {
  last = whole.jobs[path.end].plan.name
  if path.jobs.size == 1 { last } else { "{whole.jobs[path.jobs[0]].plan.name} → {last}" }
}

// A path in the suggested order, with the hours spent and the homes ready once it has passed.
pub data Turn { path: PathRow, total_hours: Hours, total_ready: Int }

pub data Outlook { ranked: List<PathRow>, turns: List<Turn>, homes: Int }

const turn_count = 10

export query outlook(user: User, db: State) -> Outlook {
  claim succeeds == (roles.with_rank(user.role) != :waiting)
  claim if succeeds and result.ranked.first() is some(first) { first.is_best(db) }

  whole = Village(db.all_jobs(state.member(user)))
  ready = whole.lines.ready_homes().size
  var turns = List<Turn>(), total_hours: Hours = 0.0, total_ready: Int = ready
  for path in shown(whole, ranking.in_turn(whole.lines, turn_count)) {
    total_hours += path.hours
    total_ready += path.homes
    turns.push(Turn { path, total_hours, total_ready })
  }

  homes = whole.lines.nodes.count(node => node.is_home)
  Outlook { ranked: shown(whole, ranking.ranked(whole.lines)), turns, homes }
}

// The ranked paths, as a member is shown them.
import fields
import ../share/plans { Hours, JobId }
import ./ranking { Path }
import ./village { Village }

pub type Rate = Decimal(2)

// A path is known by its last job. `rate` is homes for each hour, or none if there are no hours
// left.
pub data PathRow {
  key end: JobId,
  rank: Int,
  title: Text,
  jobs: Int,
  homes: Int,
  hours: Hours,
  rate: Rate?,
}

pub PathRow is fields.Fields

pub fn shown(whole: Village, ranked: [Path]) -> List<PathRow> {
  List.filled_by(ranked.size, i => {
    path = ranked[i]
    PathRow {
      end: whole.ids[path.end],
      rank: i + 1,
      title: title_of(whole, path),
      jobs: path.jobs.size,
      homes: path.homes.size,
      hours: Hours.units(path.effort),
      rate: if path.effort == 0 {
        none
      } else {
        Rate.from_ratio(path.homes.size * 10, path.effort, :half_up)
      },
    }
  })
}

fn title_of(whole: Village, path: Path) -> Text {
  last = whole.jobs[path.end].plan.name
  if path.jobs.size == 1 { last } else { "{whole.jobs[path.jobs[0]].plan.name} → {last}" }
}

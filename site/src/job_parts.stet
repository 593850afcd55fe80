// The small pieces that show a job, wherever it's listed.
import icons { Icon }
import ../../share/plans { Hours, Kind }
import ../../share/status { Status }
import ../../src/jobs { JobRow }

// Gives "4 h" or "2.5 h".
pub fn in_hours(hours: Hours) -> Text {
  if hours.units % 10 == 0 { "{hours.units / 10} h" } else { "{hours} h" }
}

pub fn in_homes(count: Int) -> Text { count.with_noun("home", "homes") }

// Gives "School span (no. 5)", since two jobs may have the same name.
pub fn named(row: JobRow) -> Text { "{row.name} (no. {row.id})" }

pub view StatusBadge(status: Status) { <span class="badge {status.tone}">{status.label}</span> }

pub view KindIcon(kind: Kind) {
  match kind {
    :pole => <Icon name={icons.utility_pole}/>
    :span => <Icon name={icons.cable}/>
    :home => <Icon name={icons.house}/>
  }
}

// The small pieces that show a job, wherever it's listed.
import icons { Icon }
import ../../share/plans { Hours, Kind }
import ../../share/status { Status }

// Gives "4 h" or "2.5 h".
pub fn in_hours(hours: Hours) -> Text {
  if hours.units % 10 == 0 { "{hours.units / 10} h" } else { "{hours} h" }
}

pub fn in_homes(count: Int) -> Text { count.with_noun("home", "homes") }

pub view StatusBadge(status: Status) { <span class="badge {status.tone}">{status.label}</span> }

pub view KindIcon(kind: Kind) {
  match kind {
    :pole => <Icon name={icons.utility_pole}/>
    :span => <Icon name={icons.cable}/>
    :home => <Icon name={icons.house}/>
  }
}

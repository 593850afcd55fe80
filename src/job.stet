// A job as it's saved.
import ../share/plans { Plan }

pub data Job { plan: Plan }

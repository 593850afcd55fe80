// The history, as a member is shown it.
import ../share/history { Happening }
import ../share/plans { JobId }
import ./account
import ./job { Event }
import ./state { State }

pub data EventRow {
  key number: Int,
  job_id: JobId,
  job_name: Text,
  what: Happening,
  person: Text,
  at: Moment,
  fault: Text,
}

pub fn shown(db: State, events: [(Int, Event)]) -> List<EventRow> {
  events.map(((number, event)) => EventRow {
    number,
    job_id: event.job_id,
    job_name: event.job_name,
    what: event.what,
    person: account.name_of(db, event.by),
    at: event.at,
    fault: event.fault,
  })
}

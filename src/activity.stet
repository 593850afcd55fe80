// The history, as a member is shown it.
import server/backend { User }
import ../share/history { Happening }
import ../share/plans { JobId }
import ./account
import ./job { Event }
import ./roles
import ./state { State }

pub data EventRow {
  key number: Int,
  job_id: JobId,
  job_name: Text,
  what: Happening,
  person: Text,
  at: Moment,
  fault: Text,
}

pub fn shown(db: State, events: [(Int, Event)]) -> List<EventRow> {
  events.map(((number, event)) => EventRow {
    number,
    job_id: event.job_id,
    job_name: event.job_name,
    what: event.what,
    person: account.name_of(db, event.by),
    at: event.at,
    fault: event.fault,
  })
}

// `older` is what to pass as `before` for the next page, if there is one.
pub data EventPage { events: List<EventRow>, older: Int? }

const page_size = 10

export query recent(user: User, db: State, before: Int?) -> EventPage {
  claim succeeds == (roles.with_rank(user.role) != :waiting)

  events = shown(db, db.history_before(state.member(user), before else Int.max_value(), page_size))
  oldest = events.last()?.number else 1
  EventPage { events, older: if oldest > 1 { oldest } else { none } }
}

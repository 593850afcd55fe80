// The history, as a member is shown it.
import server/backend { User }
import ../share/history { Happening }
import ../share/names
import ../share/plans { JobId }
import ./account
import ./job { Event }
import ./roles
import ./state { State }

// `person` is what its maker was called at the time. `new_name` is what they're called now, if
// that's different.
pub data EventRow {
  key number: Int,
  job_id: JobId,
  job_name: Text,
  what: Happening,
  person: Text,
  new_name: Text?,
  at: Moment,
  fault: Text,
}

const page_size = 10

fn shown(db: State, events: [(Int, Event)]) -> List<EventRow> {
  // Any of the crew can make the history as long as they like, so no reply may grow with it.
  proved require events.size <= page_size

  events.map(((number, event)) => row_for(number, event, account.name_of(db, event.by)))
}

fn row_for(number: Int, event: Event, name_now: Text) -> EventRow {
  claim if event.by_name is some(name_then) { result.person == name_then }
  claim (result.new_name else result.person) == name_now

  person = event.by_name else name_now
  EventRow {
    number,
    job_id: event.job_id,
    job_name: event.job_name,
    what: event.what,
    person,
    new_name: names.if_changed(person, name_now),
    at: event.at,
    fault: event.fault,
  }
}

// `older` is what to pass as `before` for the next page, if there is one.
pub data EventPage { events: List<EventRow>, older: Int? }

// With no `job_id`, this is the whole village's history.
export query recent(user: User, db: State, job_id: JobId?, before: Int?) -> EventPage {
  claim succeeds == (roles.with_rank(user.role) != :waiting)

  // One more line shows whether there's another page.
  found = db.history_of(state.member(user), job_id, before, page_size + 1)
  EventPage {
    events: shown(db, found[..min(found.size, page_size)]),
    older: if found.size > page_size { found[page_size - 1].0 } else { none },
  }
}

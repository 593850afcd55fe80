// How far the work order has come. Only its homes are saved, and the rest is worked out from the
// village each time, so it follows every step, edit and move.
import ../share/plans { Hours, JobId }
import ./drafting { Work }
import ./readiness { SavedJobs, feeds, has_passed, is_home, is_ready }
import ./state { Member, Order, State }
import ./village { Village }

// `homes` are those that are on the list as houses, and `jobs` are those left. Both are in the
// drawing's order.
pub data Progress {
  homes: List<JobId>,
  ready: Int,
  is_done: Bool,
  jobs: List<JobId>,
  hours_left: Hours,
  hours_given: Hours,
}

pub spec fn Progress.is_true_of(self, order: Order, saved: SavedJobs) -> Bool {
  @homes.all_distinct(id => id)
    and (every id: JobId {
      @homes.has(id) == (order.homes.has(id) and is_home(saved, id))
    })
    and @ready == @homes.count(id => is_ready(saved, id))
    and @is_done == (every id in @homes { is_ready(saved, id) })
    and @jobs.all_distinct(id => id)
    and (every id: JobId { @jobs.has(id) == is_awaited(saved, @homes, id) })
    and @hours_left.units == @jobs.sum(id => tenths_left(saved, id))
    and @hours_given == order.hours
}

spec fn is_awaited(saved: SavedJobs, homes: [JobId], job: JobId) -> Bool {
  not has_passed(saved, job) and any home in homes { feeds(saved, job, home) }
}

spec fn tenths_left(saved: SavedJobs, id: JobId) -> Int {
  if saved.get(id) is some(found) and found.stage is :open | :claimed(_) {
    found.plan.hours.units
  } else {
    0
  }
}

// Whether this is the progress of the order that's saved, or none if there's no order.
pub spec fn is_current(shown: Progress?, db: State) -> Bool {
  order = db.saved_order() else return shown is none
  shown is some(so_far) and so_far.is_true_of(order, db.saved_jobs())
}

// Returns none if the village has no order.
pub fn of_order(db: State, caller: Member, whole: Village) -> Progress? {
  proved require whole.is_of(db.saved_jobs())
  claim is_current(result, db)

  (_, order) = try db.order(caller)
  homes = houses_among(whole, order.homes)
  ready = homes.count(place => whole.status(place) is :ready)
  left = drafting.work_for(whole.lines, homes)
  proof is_as_saved(whole, db.saved_jobs(), left)
  Progress {
    homes: whole.ids_at(homes),
    ready,
    is_done: ready == homes.size,
    jobs: whole.ids_at(left.jobs),
    hours_left: Hours.units(left.effort),
    hours_given: order.hours,
  }
}

fn houses_among(whole: Village, ids: [JobId]) -> List<Size> {
  claim whole.lines.has_each_once(result)
  claim every place, id in whole.ids {
    result.has(place) == (ids.has(id) and whole.lines.nodes[place].is_home)
  }

  is_among = List.filled_by(whole.ids.size, place => ids.has(whole.ids[place]))
  whole.lines.homes_among(is_among)
}

// What the network says of these homes and their jobs is what the saved jobs say.
proof fn is_as_saved(whole: Village, saved: SavedJobs, work: Work) {
  spec homes = work.homes.map(place => whole.ids[place])
  spec jobs = work.jobs.map(place => whole.ids[place])

  require whole.is_of(saved)
    and whole.lines.has_each_once(work.homes)
    and work.is_accurate(whole.lines)

  claim every place in work.homes {
    is_ready(saved, whole.ids[place]) == whole.lines.is_ready(place)
  } by {
    whole.has_saved_routes(saved, place)
  }

  claim every id: JobId { jobs.has(id) == is_awaited(saved, homes, id) }
  claim work.effort == jobs.sum(id => tenths_left(saved, id))

  prove every place in work.homes {
    every id: JobId {
      feeds(saved, id, whole.ids[place]) == whole.is_on_route(id, place)
    }
  } by {
    whole.has_saved_routes(saved, place)
  }
}

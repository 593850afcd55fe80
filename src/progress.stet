// How far the work order has come. Only its homes are saved, and the rest is worked out from the
// village each time, so it follows every step, edit and move.
import ../share/plans { Hours, JobId }
import ./drafting
import ./readiness { SavedJobs, feeds, has_passed, is_home, is_ready }
import ./state { Member, Order, State }
import ./village { Village }

// `homes` are those that are on the list as houses, and `jobs` are those left. Both are in the
// drawing's order.
pub data Progress {
  homes: List<JobId>,
  ready: Int,
  is_done: Bool,
  jobs: List<JobId>,
  hours_left: Hours,
  hours_given: Hours,
}

pub spec fn Progress.is_true_of(self, order: Order, saved: SavedJobs) -> Bool {
  @homes.all_distinct(id => id)
    and (every id: JobId {
      @homes.has(id) == (order.homes.has(id) and is_home(saved, id))
    })
    and @ready == @homes.count(id => is_ready(saved, id))
    and @is_done == (every id in @homes { is_ready(saved, id) })
    and @jobs.all_distinct(id => id)
    and (every id: JobId { @jobs.has(id) == is_awaited(saved, @homes, id) })
    and @hours_left.units == @jobs.sum(id => tenths_left(saved, id))
    and @hours_given == order.hours
}

spec fn is_awaited(saved: SavedJobs, homes: [JobId], job: JobId) -> Bool {
  not has_passed(saved, job) and any home in homes { feeds(saved, job, home) }
}

spec fn tenths_left(saved: SavedJobs, id: JobId) -> Int {
  if saved.get(id) is some(found) and found.stage is :open | :claimed(_) {
    found.plan.hours.units
  } else {
    0
  }
}

pub fn of(order: Order, whole: Village) -> Progress {
  homes = whole.places_of(order.homes).filter(place => whole.lines.nodes[place].is_home)
  ready = homes.count(place => whole.status(place) is :ready)
  left = drafting.work_for(whole.lines, homes)
  Progress {
    homes: whole.ids_at(homes),
    ready,
    is_done: ready == homes.size,
    jobs: whole.ids_at(left.jobs),
    hours_left: Hours.units(left.effort),
    hours_given: order.hours,
  }
}

// Returns none if the village has no order.
pub fn of_order(db: State, caller: Member, whole: Village) -> Progress? {
  (_, order) = try db.order(caller)
  of(order, whole)
}

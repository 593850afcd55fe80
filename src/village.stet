// The saved jobs, arranged as a network. Readiness is never saved, but worked out from this each
// time, so it can't go stale.
import ../share/plans { Hours, JobId }
import ../share/status { Status }
import ./job { Job }
import ./network { Network, Node }
import ./readiness { SavedJobs, feeds, feeds_within }

// The lists are in the same order as the network's nodes: each job is followed by all that it
// feeds.
pub type Village {
  pub readonly ids: List<JobId>,
  pub readonly jobs: List<Job>,
  pub readonly lines: Network,
  is_live: List<Bool>,
}
  claim @ids.size == @lines.nodes.size and @jobs.size == @ids.size and @is_live.size == @ids.size
  claim @ids.all_distinct(id => id)
  claim every place, node in @lines.nodes { stands_for(node, @jobs[place], @ids) }
  claim every place in 0..@is_live.size { @is_live[place] == @lines.is_live(place) }

// Whether a node says of a job just what was saved. `ids` has the job at each place.
pub spec fn stands_for(node: Node, saved: Job, ids: [JobId]) -> Bool {
  is_fed_alike = match node.feeder {
    none => saved.plan.feeder is none
    some(feeder) => feeder < ids.size and saved.plan.feeder == ids[feeder]
  }

  is_fed_alike
    and node.is_home == (saved.plan.kind is :home)
    and node.is_passed == (saved.stage is :passed(_, _))
    and node.effort_left
      == if saved.stage is :open | :claimed(_) { saved.plan.hours.units } else { 0 }
}

// Whether it has all of these jobs, and no others.
pub spec fn Village.is_of(self, saved: SavedJobs) -> Bool {
  (every place, id in @ids { saved.get(id) == @jobs[place] }) and every id: JobId {
    if saved.has(id) { @ids.has(id) }
  }
}

pub fn Village.new(saved: Map<JobId, Job>) -> Village {
  claim result.is_of(SpecMap.of(saved))

  ids = in_branch_order(saved)
  if ids.size != saved.size { panic("every job leads back to the supply") }
  var lines = Network(), places = Map<JobId, Size>(), jobs = List<Job>()
  for place, id in ids {
    invariant lines.nodes.size == place and jobs.size == place
    invariant every placed, at in places { at < place and ids[at] == placed }
    invariant every at in 0..place {
      places.get(ids[at]) == at
        and saved.get(ids[at]) == jobs[at]
        and stands_for(lines.nodes[at], jobs[at], ids)
    }

    if places.has(id) { panic("the order has each job once") }
    found = saved.get(id) else panic("the order has only saved jobs")
    feeder = found.plan.feeder.map(it => places.get(it) else panic("a feeder comes first"))
    lines.add(node_for(found, feeder))
    places[id] = place
    jobs.push(found)
  }

  // There are as many different ids as saved jobs, so none was left out.
  proof pigeonhole(ids, id => id, saved.keys())
  Village { ids, jobs, is_live: lines.live_jobs(), lines }
}

// This order is only tested. Village.new checks that it has each job once, after its feeder.
fn in_branch_order(saved: Map<JobId, Job>) -> List<JobId> {
  var fed_by = Map<JobId?, List<JobId>>()
  for id, found in saved { fed_by.get_or_insert(found.plan.feeder, []).push(id) }

  var order = List<JobId>(), to_visit = fed_by.get_or_insert(none, []).reversed()
  while to_visit.pop() is some(id) {
    order.push(id)
    if fed_by.get(id) is some(fed) { to_visit.append(fed.reversed()) }
  }

  order
}

fn node_for(saved: Job, feeder: Size?) -> Node {
  Node {
    feeder,
    is_home: saved.plan.kind is :home,
    is_passed: saved.is_passed(),
    effort_left: if saved.is_built() { 0 } else { saved.plan.hours.units },
  }
}

pub fn Village.status(self, place: Size) -> Status {
  require place < @ids.size
  spec node = @lines.nodes[place]
  claim (result is :ready) == @lines.is_ready(place)
  claim (result is :cut_off) == (node.is_home and node.is_passed and not @lines.is_live(place))
  claim (result is :connected) == (not node.is_home and @lines.is_live(place))

  saved = @jobs[place]
  match saved.stage {
    :open | :claimed(_) if not saved.fault.is_empty() => :redo
    :open => :open
    :claimed(_) => :claimed
    :finished(_) => :finished
    :passed(_, _) => once_passed(is_home: saved.plan.kind is :home, is_live: @is_live[place])
  }
}

table once_passed(is_home: Bool, is_live: Bool) -> Status {
  true  | true  => :ready
  true  | false => :cut_off
  false | true  => :connected
  false | false => :passed
}

pub fn Village.hours_left(self) -> Hours { Hours.units(@lines.nodes.sum(node => node.effort_left)) }

pub fn Village.ids_at(self, places: [Size]) -> List<JobId> { places.map(place => @ids[place]) }

// In the drawing's order. A number that isn't on the list has no place.
pub fn Village.places_of(self, ids: [JobId]) -> List<Size> {
  claim @lines.has_each_once(result)
  claim every place, id in @ids { result.has(place) == ids.has(id) }

  wanted = Set.of(ids)
  var places = List<Size>()
  for place, id in @ids {
    if wanted.has(id) { places.push(place) }
  }

  places
}

pub fn Village.feeder_name(self, place: Size) -> Text {
  if @lines.nodes[place].feeder is some(feeder) { @jobs[feeder].plan.name } else { "Supply" }
}

// This includes the job itself.
pub fn Village.ids_fed_by(self, id: JobId) -> List<JobId> {
  var fed = List<JobId>()
  for place, is_fed in @lines.jobs_fed_by(@ids.find(id) else return []) {
    if is_fed { fed.push(@ids[place]) }
  }

  fed
}

// ## From places in the network to saved jobs

// The network's routes are those that the saved feeders give.
pub proof fn Village.has_saved_routes(self, saved: SavedJobs, end: Size) {
  require @is_of(saved) and end < @ids.size
  claim every id: JobId { feeds(saved, id, @ids[end]) == @is_on_route(id, end) }
  claim readiness.is_live(saved, @ids[end]) == @lines.is_live(end)

  prove every id: JobId { feeds(saved, id, @ids[end]) == @is_on_route(id, end) } by {
    @walks_agree(saved, id, end, end)
    prove every steps: Size {
      if feeds_within(saved, id, @ids[end], steps) { @is_on_route(id, end) }
    } by {
      @walks_agree(saved, id, end, steps)
    }
  }
}

pub proof fn Village.feeds_as_saved(self, saved: SavedJobs, job: Size) {
  require @is_of(saved) and job < @ids.size
  claim every home in 0..@ids.size {
    feeds(saved, @ids[job], @ids[home]) == @lines.is_on_route(job, home)
  } by {
    @has_saved_routes(saved, home)
  }
}

pub spec fn Village.is_on_route(self, id: JobId, end: Size) -> Bool {
  any place in 0..@ids.size { @ids[place] == id and @lines.is_on_route(place, end) }
}

// A feeder comes before the jobs that it feeds, so `end` steps are enough to reach the supply.
proof fn Village.walks_agree(self, saved: SavedJobs, id: JobId, end: Size, steps: Int) {
  require @is_of(saved) and end < @ids.size
  claim if feeds_within(saved, id, @ids[end], steps) { @is_on_route(id, end) }
  claim if steps >= end and @is_on_route(id, end) { feeds_within(saved, id, @ids[end], steps) }
  decreases end

  if @lines.nodes[end].feeder is some(feeder) { @walks_agree(saved, id, feeder, steps - 1) }
}

// The saved jobs, arranged as a network. Readiness is never saved, but worked out from this each
// time, so it can't go stale.
import ../share/plans { Hours, JobId }
import ../share/status { Status }
import ./job { Job }
import ./network { Network, Node }

// The lists are in the same order as the network's nodes: each job is followed by all that it
// feeds.
pub type Village {
  pub readonly ids: List<JobId>,
  pub readonly jobs: List<Job>,
  pub readonly lines: Network,
  is_live: List<Bool>,
}

pub fn Village.new(saved: Map<JobId, Job>) -> Village {
  ids = in_branch_order(saved)
  var lines = Network(), places = Map<JobId, Size>(), jobs = List<Job>()
  for place, id in ids {
    found = saved.get(id) else panic("the order has only saved jobs")
    feeder = found.plan.feeder.map(it => places.get(it) else panic("a feeder comes first"))
    lines.add(node_for(found, feeder))
    places[id] = place
    jobs.push(found)
  }

  Village { ids, jobs, is_live: lines.live_jobs(), lines }
}

fn in_branch_order(saved: Map<JobId, Job>) -> List<JobId> {
  var fed_by = Map<JobId?, List<JobId>>()
  for id, found in saved { fed_by.get_or_insert(found.plan.feeder, []).push(id) }

  var order = List<JobId>(), to_visit = fed_by.get_or_insert(none, []).reversed()
  while to_visit.pop() is some(id) {
    order.push(id)
    if fed_by.get(id) is some(fed) { to_visit.append(fed.reversed()) }
  }

  if order.size != saved.size { panic("every job leads back to the supply") }
  order
}

fn node_for(saved: Job, feeder: Size?) -> Node {
  Node {
    feeder,
    is_home: saved.plan.kind is :home,
    is_passed: saved.is_passed(),
    effort_left: if saved.is_built() { 0 } else { saved.plan.hours.units },
  }
}

pub fn Village.status(self, place: Size) -> Status {
  saved = @jobs[place]
  match saved.stage {
    :open | :claimed(_) if not saved.fault.is_empty() => :redo
    :open => :open
    :claimed(_) => :claimed
    :finished(_) => :finished
    :passed(_, _) => once_passed(is_home: saved.plan.kind is :home, is_live: @is_live[place])
  }
}

table once_passed(is_home: Bool, is_live: Bool) -> Status {
  true  | true  => :ready
  true  | false => :cut_off
  false | true  => :connected
  false | false => :passed
}

pub fn Village.hours_left(self) -> Hours { Hours.units(@lines.nodes.sum(node => node.effort_left)) }

pub fn Village.ids_at(self, places: [Size]) -> List<JobId> { places.map(place => @ids[place]) }

pub fn Village.feeder_name(self, place: Size) -> Text {
  if @lines.nodes[place].feeder is some(feeder) { @jobs[feeder].plan.name } else { "Supply" }
}

// This includes the job itself.
pub fn Village.ids_fed_by(self, id: JobId) -> List<JobId> {
  var fed = List<JobId>()
  for place, is_fed in @lines.jobs_fed_by(@ids.find(id) else return []) {
    if is_fed { fed.push(@ids[place]) }
  }

  fed
}

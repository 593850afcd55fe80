// The branching lines, and which homes they reach. A job is known here by its place in a list,
// where it comes after the job that feeds it.

// Tenths of an hour.
pub type Effort = Int where 0 <= it <= 9_990

pub data Node { feeder: Size?, is_home: Bool, is_passed: Bool, effort_left: Effort }

pub type Network { pub readonly nodes: List<Node> = [] }
  claim every place, node in @nodes {
    if node.feeder is some(feeder) { feeder < place }
  }

pub fn Network.new() -> Network { Network {} }

pub fn Network.add(edit self, node: Node) {
  require if node.feeder is some(feeder) { feeder < @nodes.size } else { true }

  @nodes.push(node)
}

// Whether `job` is on the way from `end` back to the supply, which includes `end` itself.
pub spec fn Network.is_on_route(self, job: Int, end: Int) -> Bool {
  claim if result { 0 <= job <= end < @nodes.size }
  decreases max(end, 0)

  0 <= end < @nodes.size
    and (job == end or (@nodes[end].feeder is some(feeder) and @is_on_route(job, feeder)))
}

// This is the brief's rule: a home's own wiring, and every job back to the supply, have passed.
pub spec fn Network.is_ready(self, home: Int) -> Bool {
  0 <= home < @nodes.size and @nodes[home].is_home and @is_live(home)
}

pub spec fn Network.is_live(self, end: Int) -> Bool {
  every job in 0..@nodes.size {
    if @is_on_route(job, end) { @nodes[job].is_passed }
  }
}

// Whether these are places in the network, in order, so that none can be counted twice.
pub spec fn Network.has_each_once(self, places: [Size]) -> Bool {
  every i, place in places {
    place < @nodes.size and every j in 0..i { places[j] < place }
  }
}

// Says of each job whether it has passed, along with every job back to the supply.
pub fn Network.live_jobs(self) -> List<Bool> {
  claim result.size == @nodes.size
  claim every job in 0..@nodes.size { result[job] == @is_live(job) }

  var is_live = List<Bool>()
  for node in @nodes {
    is_fed = if node.feeder is some(feeder) { is_live[feeder] } else { true }
    is_live.push(is_fed and node.is_passed)
  }

  is_live
}

pub fn Network.ready_homes(self) -> List<Size> {
  claim every home in 0..@nodes.size { result.has(home) == @is_ready(home) }

  @homes_among(@live_jobs())
}

// A house's own wiring counts as feeding it.
pub fn Network.homes_fed_by(self, job: Size) -> List<Size> {
  claim every home in 0..@nodes.size {
    result.has(home) == (@nodes[home].is_home and @is_on_route(job, home))
  }

  @homes_among(@jobs_fed_by(job))
}

pub fn Network.jobs_fed_by(self, job: Size) -> List<Bool> {
  claim result.size == @nodes.size
  claim every other, is_fed in result { is_fed == @is_on_route(job, other) }

  var fed = List<Bool>()
  for place, node in @nodes {
    fed.push(place == job or (node.feeder is some(feeder) and fed[feeder]))
  }

  fed
}

pub fn Network.homes_among(self, is_chosen: [Bool]) -> List<Size> {
  require is_chosen.size == @nodes.size
  claim every home in 0..@nodes.size {
    result.has(home) == (@nodes[home].is_home and is_chosen[home])
  }

  claim @has_each_once(result)

  var homes = List<Size>()
  for place, node in @nodes {
    if node.is_home and is_chosen[place] { homes.push(place) }
  }

  homes
}

// The jobs from the supply to `end`.
pub fn Network.route_to(self, end: Size) -> List<Size> {
  require end < @nodes.size
  claim every job in 0..@nodes.size { result.has(job) == @is_on_route(job, end) }
  claim @has_each_once(result)

  var route: List<Size> = [end], nearest = end
  while @nodes[nearest].feeder is some(feeder) {
    invariant nearest < @nodes.size and route.has(nearest)
    invariant every job in 0..@nodes.size {
      @is_on_route(job, end) == (route.has(job) or @is_on_route(job, nearest))
    }

    invariant every i, job in route {
      nearest <= job <= end and every j in 0..i { route[j] > job }
    }

    route.push(feeder)
    nearest = feeder
  }

  route.reversed()
}

// Says of each job whether it's on the way from the supply to any of `ends`.
pub fn Network.jobs_leading_to(self, ends: [Size]) -> List<Bool> {
  require every end in ends { end < @nodes.size }
  claim result.size == @nodes.size
  claim every job, leads in result {
    leads == any end in ends { @is_on_route(job, end) }
  }

  var leads = List.filled(@nodes.size, false)
  for end in ends {
    for job in @route_to(end) { leads[job] = true }
  }

  leads
}

// The place just after a job and all that it feeds. In a village those are next to each other, but
// since its order is only tested, this checks that they are.
pub fn Network.branch_end(self, job: Size) -> Size {
  require job < @nodes.size
  claim job < result <= @nodes.size
  claim every other in 0..@nodes.size { @is_on_route(job, other) == (job <= other < result) }

  is_fed = @jobs_fed_by(job)
  var end = job + 1
  while end < is_fed.size and is_fed[end] { end += 1 }
  if is_fed[end..].has(true) { panic("each job is followed by all that it feeds") }
  end
}

// The same lines, as they would be once these jobs had passed.
pub fn Network.with_passed(self, jobs: [Size]) -> Network {
  require every job in jobs { job < @nodes.size }
  claim has_same_lines(self, result)
  claim every job in 0..@nodes.size {
    result.nodes[job].is_passed == (@nodes[job].is_passed or jobs.has(job))
      and result.nodes[job].effort_left == if jobs.has(job) { 0 } else { @nodes[job].effort_left }
  }

  var nodes = copy @nodes
  for job in jobs {
    nodes[job].is_passed = true
    nodes[job].effort_left = 0
  }

  Network { nodes }
}

pub spec fn has_same_lines(a: Network, b: Network) -> Bool {
  a.nodes.size == b.nodes.size and every job in 0..a.nodes.size {
    a.nodes[job].feeder == b.nodes[job].feeder and a.nodes[job].is_home == b.nodes[job].is_home
  }
}

pub proof fn same_routes(a: Network, b: Network, end: Size) {
  require has_same_lines(a, b)
  claim every job: Int { a.is_on_route(job, end) == b.is_on_route(job, end) }
  decreases end

  if a.nodes.get(end)?.feeder is some(feeder) { same_routes(a, b, feeder) }
}

pub proof fn routes_join(lines: Network, job: Int, via: Int, end: Size) {
  claim if lines.is_on_route(job, via) and lines.is_on_route(via, end) {
    lines.is_on_route(job, end)
  }

  decreases end

  if lines.nodes.get(end)?.feeder is some(feeder) { routes_join(lines, job, via, feeder) }
}

// A sum over some of the places is a sum over all of them, with 0 for the others.
pub proof fn sums_alike(
  places: [Size],
  size: Size,
  amount: fn(Size) -> Int,
  padded: fn(Int) -> Int,
) {
  require every i, place in places {
    place < size and every j in 0..i { places[j] < place }
  }

  require every place in 0..size {
    padded(place) == if places.has(place) { amount(place) } else { 0 }
  }

  claim places.sum(amount) == range_list(0, size).sum(padded)
  decreases size

  if size > 0 {
    rest = if places.last() == size - 1 { places[..places.size - 1] } else { places }
    sums_alike(rest, size - 1, amount, padded)
  }
}

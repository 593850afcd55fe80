// Ranks the unfinished paths from the supply by homes gained for each hour of work left.
part ranking_lemmas

import ./network { Network }

// `jobs` are those from the supply to `end` that haven't passed, and `effort` is what's left of
// them, in tenths of an hour.
pub data Path { end: Size, jobs: List<Size>, effort: Size, homes: List<Size> }

// Whether a home that isn't ready would be, if every job from the supply to `end` passed.
spec fn gains(lines: Network, end: Int, home: Int) -> Bool {
  0 <= home < lines.nodes.size
    and lines.nodes[home].is_home
    and not lines.is_live(home)
    and every job in 0..lines.nodes.size {
      if lines.is_on_route(job, home) { lines.nodes[job].is_passed or lines.is_on_route(job, end) }
    }
}

pub fn path_to(lines: Network, end: Size) -> Path {
  require end < lines.nodes.size
  claim result.end == end and is_accurate(lines, result)

  jobs = lines.route_to(end).filter(job => not lines.nodes[job].is_passed)
  finished = lines.with_passed(jobs)

  // Passing a job moves no line, so every home keeps its route.
  prove every home in 0..lines.nodes.size {
    every job: Int {
      lines.is_on_route(job, home) == finished.is_on_route(job, home)
    }
  } by {
    network.same_routes(lines, finished, home)
  }

  (live_now, live_then) = (lines.live_jobs(), finished.live_jobs())
  is_gained = List.filled_by(lines.nodes.size, job => live_then[job] and not live_now[job])
  Path {
    end,
    jobs,
    effort: jobs.sum(job => lines.nodes[job].effort_left),
    homes: lines.homes_among(is_gained),
  }
}

spec fn is_accurate(lines: Network, path: Path) -> Bool {
  lines.has_each_once(path.homes)
    and lines.has_each_once(path.jobs)
    and path.effort == path.jobs.sum(job => lines.nodes.get(job)?.effort_left else 0)
    and every job in 0..lines.nodes.size {
      path.homes.has(job) == gains(lines, path.end, job)
        and path.jobs.has(job)
          == (lines.is_on_route(job, path.end) and not lines.nodes[job].is_passed)
    }
}

// The rates are cross-multiplied, so that nothing is rounded, and a path with no hours left beats
// any that has some.
spec fn is_at_least_as_good(a: Path, b: Path) -> Bool {
  a.homes.size * b.effort >= b.homes.size * a.effort
}

// A tie goes to the path with more homes, and then to the one that's first in the drawing.
spec fn outranks(a: Path, b: Path) -> Bool {
  if not is_at_least_as_good(b, a) { return true }
  is_at_least_as_good(a, b)
    and (a.homes.size > b.homes.size or (a.homes.size == b.homes.size and a.end < b.end))
}

spec fn homes_gained(lines: Network, end: Int) -> Int {
  range_list(0, lines.nodes.size).sum(home => Int(gains(lines, end, home)))
}

spec fn effort_to(lines: Network, end: Int) -> Int {
  range_list(0, lines.nodes.size).sum(job => effort_on_route(lines, end, job))
}

spec fn effort_on_route(lines: Network, end: Int, job: Int) -> Int {
  if lines.is_on_route(job, end) and not lines.nodes[job].is_passed {
    lines.nodes[job].effort_left
  } else {
    0
  }
}

// Whether no path from the supply, listed or not, gains more homes for each hour.
pub spec fn is_best(lines: Network, path: Path) -> Bool {
  is_accurate(lines, path) and not path.homes.is_empty() and every end in 0..lines.nodes.size {
    path.homes.size * effort_to(lines, end) >= homes_gained(lines, end) * path.effort
  }
}

pub spec fn is_all_lit(lines: Network) -> Bool {
  every home, node in lines.nodes {
    if node.is_home { lines.is_ready(home) }
  }
}

fn goes_before(a: Path, b: Path) -> Bool {
  (i128(a.homes.size) * i128(b.effort), a.homes.size)
    > (i128(b.homes.size) * i128(a.effort), b.homes.size)
}

// Returns the best path first. One whose last job gains no home is left out, since stopping short
// of that job gains as much.
pub fn ranked(lines: Network) -> List<Path> {
  claim every path in result { is_accurate(lines, path) and not path.homes.is_empty() }
  claim every i in 1..result.size { outranks(result[i - 1], result[i]) }
  claim result.all_distinct(path => path.end)
  claim lists_those_worth_reaching(lines, result)

  // The first is the board's recommendation.
  claim if result.first() is some(first) { is_best(lines, first) }
  claim result.is_empty() == is_all_lit(lines)

  var paths = List<Path>()
  for end, node in lines.nodes {
    if node.is_passed { continue }
    (path, is_fed) = (path_to(lines, end), lines.jobs_fed_by(end))
    if path.homes.any(home => is_fed[home]) {
      paths.insert(paths.find_where(other => goes_before(path, other)) else paths.size, path)
    }
  }

  proof first_is_best(lines, paths)
  paths
}

spec fn lists_those_worth_reaching(lines: Network, paths: [Path]) -> Bool {
  (every path in paths { is_worth_reaching(lines, path.end) })
    and every end in 0..lines.nodes.size {
      if is_worth_reaching(lines, end) {
        any path in paths { path.end == end }
      }
    }
}

spec fn is_worth_reaching(lines: Network, end: Int) -> Bool {
  lines.nodes.get(end)?.is_passed == false
    and any home in 0..lines.nodes.size { gains(lines, end, home) and lines.is_on_route(end, home) }
}

// Returns the best path, then the best once that has passed, and so on. So no job or home is
// counted twice.
pub fn in_turn(lines: Network, limit: Size) -> List<Path> {
  claim result.size <= limit
  claim every turn in 0..result.size { is_best_after(lines, result[..turn], result[turn]) }
  claim every turn, path in result { counts_nothing_again(lines, result[..turn], path) }

  // It stops early only once every home is lit.
  claim if result.size < limit {
    every home, node in lines.nodes {
      if node.is_home { is_lit_by(lines, result, home) }
    }
  }

  var imagined = copy lines, paths = List<Path>()
  while paths.size < limit {
    invariant paths.size <= limit and is_after(lines, paths, imagined)
    invariant every home, node in lines.nodes {
      if node.is_home { imagined.is_live(home) == is_lit_by(lines, paths, home) }
    }

    invariant every turn in 0..paths.size { is_best_after(lines, paths[..turn], paths[turn]) }
    invariant every turn, path in paths { counts_nothing_again(lines, paths[..turn], path) }

    best = copy (ranked(imagined).first() else break)
    spec earlier = imagined
    imagined = imagined.with_passed(best.jobs)
    proof lights_its_homes(earlier, best, imagined)
    paths.push(best)
  }

  paths
}

// Whether `imagined` is what the lines would be once these paths had passed.
spec fn is_after(lines: Network, done: [Path], imagined: Network) -> Bool {
  network.has_same_lines(lines, imagined) and every job, node in imagined.nodes {
    node.is_passed == is_passed_by(lines, done, job)
      and (node.is_passed or node.effort_left == lines.nodes[job].effort_left)
  }
}

spec fn is_passed_by(lines: Network, done: [Path], job: Int) -> Bool {
  lines.nodes.get(job)?.is_passed == true or any path in done { path.jobs.has(job) }
}

spec fn is_lit_by(lines: Network, done: [Path], home: Int) -> Bool {
  lines.is_ready(home) or any path in done { path.homes.has(home) }
}

spec fn is_best_after(lines: Network, done: [Path], path: Path) -> Bool {
  any imagined: Network { is_after(lines, done, imagined) and is_best(imagined, path) }
}

spec fn counts_nothing_again(lines: Network, done: [Path], path: Path) -> Bool {
  (every job in path.jobs { not is_passed_by(lines, done, job) })
    and every home in path.homes { not is_lit_by(lines, done, home) }
}

// Why the first of the ranked paths is the best of all, though most paths are never listed.
part of ranking

proof fn first_is_best(lines: Network, paths: [Path]) {
  require every path in paths { is_accurate(lines, path) and not path.homes.is_empty() }
  require every i in 1..paths.size { is_at_least_as_good(paths[i - 1], paths[i]) }
  require lists_those_worth_reaching(lines, paths)
  claim if paths.first() is some(first) { is_best(lines, first) }
  claim paths.is_empty() == is_all_lit(lines)

  if paths.first() is some(first) {
    prove every i, path in paths { matches_or_beats(lines, first, path.end) } by {
      first_leads(paths, i)
      has_true_totals(lines, path)
    }

    prove every end in 0..lines.nodes.size { matches_or_beats(lines, first, end) } by {
      beats_the_unlisted(lines, first, end)
    }
  } else {
    prove every home in 0..lines.nodes.size {
      if lines.nodes[home].is_home { lines.is_live(home) }
    } by {
      if not lines.is_live(home) { has_a_way_in(lines, home, home) }
    }
  }
}

spec fn matches_or_beats(lines: Network, path: Path, end: Int) -> Bool {
  path.homes.size * effort_to(lines, end) >= homes_gained(lines, end) * path.effort
}

proof fn first_leads(paths: [Path], i: Size) {
  require i < paths.size and every path in paths { not path.homes.is_empty() }
  require every j in 1..paths.size { is_at_least_as_good(paths[j - 1], paths[j]) }
  claim is_at_least_as_good(paths[0], paths[i])
  decreases i

  if i > 0 {
    first_leads(paths, i - 1)
    is_transitive(paths[0], paths[i - 1], paths[i])
  }
}

proof fn is_transitive(a: Path, b: Path, c: Path) {
  require is_at_least_as_good(a, b) and is_at_least_as_good(b, c) and not b.homes.is_empty()
  claim is_at_least_as_good(a, c)
}

// If a path isn't worth reaching, stopping one job short gains as much, and costs no more.
proof fn beats_the_unlisted(lines: Network, best: Path, end: Size) {
  require end < lines.nodes.size
  require every other in 0..lines.nodes.size {
    if is_worth_reaching(lines, other) { matches_or_beats(lines, best, other) }
  }

  claim matches_or_beats(lines, best, end)
  decreases end

  if is_worth_reaching(lines, end) { return }
  places = range_list(0, lines.nodes.size)
  if lines.nodes[end].feeder is some(feeder) {
    beats_the_unlisted(lines, best, feeder)
    sum_le(places, home => Int(gains(lines, end, home)), home => Int(gains(lines, feeder, home)))
    sum_le(
      places,
      job => effort_on_route(lines, feeder, job),
      job => effort_on_route(lines, end, job),
    )
  } else {
    prove every home in places { not gains(lines, end, home) }
    prove homes_gained(lines, end) == 0
    prove effort_to(lines, end) >= 0
  }
}

proof fn has_a_way_in(lines: Network, home: Size, end: Size) {
  require gains(lines, end, home) and lines.is_on_route(end, home)
  claim any other in 0..lines.nodes.size { is_worth_reaching(lines, other) }
  decreases end

  if lines.nodes[end].is_passed and lines.nodes[end].feeder is some(feeder) {
    network.routes_join(lines, feeder, end, home)
    has_a_way_in(lines, home, feeder)
  }
}

proof fn has_true_totals(lines: Network, path: Path) {
  require is_accurate(lines, path)
  claim path.homes.size == homes_gained(lines, path.end)
  claim path.effort == effort_to(lines, path.end)

  network.sums_alike(
    path.homes,
    lines.nodes.size,
    _ => 1,
    home => Int(gains(lines, path.end, home)),
  )
  network.sums_alike(
    path.jobs,
    lines.nodes.size,
    job => lines.nodes.get(job)?.effort_left else 0,
    job => effort_on_route(lines, path.end, job),
  )
}

proof fn lights_its_homes(before: Network, path: Path, after: Network) {
  require is_accurate(before, path) and network.has_same_lines(before, after)
  require every job, node in after.nodes {
    node.is_passed == (before.nodes[job].is_passed or path.jobs.has(job))
  }

  claim every home, node in before.nodes {
    if node.is_home {
      after.is_live(home) == (before.is_live(home) or path.homes.has(home))
    }
  } by {
    network.same_routes(before, after, home)
  }
}

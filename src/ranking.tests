import ./network { Seed, grown_from, house, line, network_of, wired_house, with_passes }

// Each path's end, number of homes and effort.
fn figures(paths: [Path]) -> List<(Size, Size, Size)> {
  paths.map(path => (path.end, path.homes.size, path.effort))
}

expect ranked(Network()) == [] and in_turn(Network(), 5) == []
expect ranked(network_of([line(none, 10), line(0, 10)])) == []

test "a long span to three wired homes beats a quick job that gains one" {
  lines = network_of([
    house(none, 20), line(none, 50), wired_house(1), wired_house(1), wired_house(1), house(1, 40),
  ])
  expect figures(ranked(lines)) == [(1, 3, 50), (0, 1, 20), (5, 4, 90)]
  expect figures(in_turn(lines, 9)) == [(1, 3, 50), (0, 1, 20), (5, 1, 40)]
  expect in_turn(lines, 2).size == 2
}

test "a path that only needs inspecting is first, and a tie goes to more homes and then to the earlier" {
  lines = network_of([
    house(none, 10), house(none, 10), line(none, 20), wired_house(2), wired_house(2),
    house(none, 0),
  ])
  expect figures(ranked(lines)) == [(5, 1, 0), (2, 2, 20), (0, 1, 10), (1, 1, 10)]
}

// Passes a path's jobs one at a time, and counts what that gains and costs.
fn try_path(lines: Network, end: Size) -> (Int, Int) {
  var tried = copy lines, effort = 0, next: Size? = end
  while next is some(job) {
    effort += lines.nodes[job].effort_left
    tried = with_passes(tried, [job], true)
    next = lines.nodes[job].feeder
  }

  (tried.ready_homes().size - lines.ready_homes().size, effort)
}

test "each path delivers what it promises, and none at all beats the first" (seeds: List<Seed>) {
  lines = grown_from(seeds[..min(seeds.size, 40)])
  paths = ranked(lines)
  for path in paths {
    expect try_path(lines, path.end) == (path.homes.size, path.effort)
  }

  for end in 0..lines.nodes.size {
    (homes, effort) = try_path(lines, end)
    expect homes == 0 or paths[0].homes.size * effort >= homes * paths[0].effort
  }
}

test "following the ranking in turn lights every home exactly once" (seeds: List<Seed>) {
  lines = grown_from(seeds[..min(seeds.size, 40)])
  lit = lines.ready_homes() + in_turn(lines, 40).flat_map(path => path.homes)
  expect lit.sorted() == lines.homes_among(List.filled(lines.nodes.size, true))
}

// ## Networks that are built by hand

pub fn network_of(nodes: [Node]) -> Network {
  var lines = Network()
  for node in nodes { lines.add(node) }
  lines
}

// A pole or a span.
pub fn line(feeder: Size?, effort: Int) -> Node {
  Node { feeder, is_home: false, is_passed: false, effort_left: effort }
}

pub fn house(feeder: Size?, effort: Int) -> Node { Node { ..line(feeder, effort), is_home: true } }
pub fn passed_line(feeder: Size?) -> Node { Node { ..line(feeder, 0), is_passed: true } }
pub fn wired_house(feeder: Size) -> Node { Node { ..house(feeder, 0), is_passed: true } }

// ## Networks that are generated

// What a generated job is made from. `pick` chooses its feeder.
pub data Seed { pick: u8, is_home: Bool, progress: u8, effort: u8 }

// Half of the jobs have passed, and a few more only wait for inspection. Efforts are small, to make
// ties.
pub fn grown_from(seeds: [Seed]) -> Network {
  var grown = Network(), feeders: List<Size?> = [none]
  for place, seed in seeds {
    grown.add(Node {
      feeder: feeders[Int(seed.pick) % feeders.size],
      is_home: seed.is_home,
      is_passed: seed.progress % 2 == 0,
      effort_left: if seed.progress % 2 == 0 or seed.progress % 8 == 3 {
        0
      } else {
        Int(seed.effort) % 6 + 1
      },
    })

    if not seed.is_home { feeders.push(place) }
  }

  grown
}

pub fn with_passes(original: Network, jobs: [Size], is_passed: Bool) -> Network {
  var changed = Network()
  for place, node in original.nodes {
    changed.add(if jobs.has(place) { Node { ..node, is_passed, effort_left: 0 } } else { node })
  }

  changed
}

// ## Tests

test "reopening one arm of a fork leaves the other arm ready" {
  fork =
    network_of([passed_line(none), passed_line(0), wired_house(1), passed_line(0), wired_house(3)])
  expect fork.ready_homes() == [2, 4] and fork.route_to(4) == [0, 3, 4]
  expect fork.homes_fed_by(0) == [2, 4] and fork.homes_fed_by(1) == [2]
  expect with_passes(fork, [1], false).ready_homes() == [4]
  expect with_passes(fork, [4], false).ready_homes() == [2]
  expect with_passes(fork, [0], false).ready_homes() == []
}

expect Network().ready_homes() == []

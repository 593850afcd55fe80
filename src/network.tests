// What a generated job is made from. `pick` chooses its feeder.
pub data Seed { pick: u8, is_home: Bool, progress: u8, effort: u8 }

// Half of the jobs have passed, and a few more only wait for inspection. Efforts are small, to make
// ties.
pub fn grown_from(seeds: [Seed]) -> Network {
  var grown = Network(), feeders: List<Size?> = [none]
  for place, seed in seeds {
    grown.add(Node {
      feeder: feeders[Int(seed.pick) % feeders.size],
      is_home: seed.is_home,
      is_passed: seed.progress % 2 == 0,
      effort_left: if seed.progress % 2 == 0 or seed.progress % 8 == 3 {
        0
      } else {
        Int(seed.effort) % 6 + 1
      },
    })

    if not seed.is_home { feeders.push(place) }
  }

  grown
}

pub fn with_passes(original: Network, jobs: [Size], is_passed: Bool) -> Network {
  var changed = Network()
  for place, node in original.nodes {
    changed.add(if jobs.has(place) { Node { ..node, is_passed, effort_left: 0 } } else { node })
  }

  changed
}

fn passed(feeder: Size?, is_home: Bool = false) -> Node {
  Node { feeder, is_home, is_passed: true, effort_left: 0 }
}

test "reopening one arm of a fork leaves the other arm ready" {
  var fork = Network()
  for node in [
    passed(none),
    passed(0),
    passed(1, is_home: true),
    passed(0),
    passed(3, is_home: true),
  ] {
    fork.add(node)
  }

  expect fork.ready_homes() == [2, 4] and fork.route_to(4) == [0, 3, 4]
  expect fork.homes_fed_by(0) == [2, 4] and fork.homes_fed_by(1) == [2]
  expect with_passes(fork, [1], false).ready_homes() == [4]
  expect with_passes(fork, [4], false).ready_homes() == [2]
  expect with_passes(fork, [0], false).ready_homes() == []
}

expect Network().ready_homes() == []

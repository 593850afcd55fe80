// Why the knapsack's best picks are the best draft. Its picks give homes that the terms allow, and
// any homes that the terms allow give picks that it could have made.
part of drafting

spec fn Terms.can_keep(self, lines: Network, promised: Work) -> Bool {
  @promise(lines, promised)
    and promised.effort == effort_for(lines, promised.homes)
    and promised.effort <= @budget
    and every job in @left_out { not needs(lines, promised.homes, job) }
}

spec fn has_branches(lines: Network, items: [Item]) -> Bool {
  items.size == lines.nodes.size and every job, item in items {
    job < item.branch_end <= items.size
      and item.is_home == is_unlit(lines, job)
      and every other in 0..items.size {
        lines.is_on_route(job, other) == (job <= other < item.branch_end)
      }
  }
}

spec fn has_prices(lines: Network, terms: Terms, promised: Work, items: [Item]) -> Bool {
  items.size == lines.nodes.size and every job, item in items {
    item.cost
      == if lines.nodes[job].is_passed or needs(lines, promised.homes, job) {
        0
      } else if terms.left_out.has(job) {
        terms.budget + 1
      } else {
        lines.nodes[job].effort_left
      }
  }
}

proof fn has_true_effort(lines: Network, work: Work) {
  require work.is_accurate(lines)
  claim work.effort == effort_for(lines, work.homes)

  network.sums_alike(
    work.jobs,
    lines.nodes.size,
    job => lines.nodes.get(job)?.effort_left else 0,
    job => effort_at(lines, work.homes, job),
  )
}

proof fn nests(lines: Network, items: [Item]) {
  require has_branches(lines, items)
  claim knapsack.is_nested(items)

  prove every job, item in items {
    every fed in job..item.branch_end { items[fed].branch_end <= item.branch_end }
  } by {
    network.routes_join(lines, job, fed, items[fed].branch_end - 1)
  }
}

proof fn best_picks_give_best_homes(
  lines: Network,
  terms: Terms,
  promised: Work,
  items: [Item],
  picks: [Bool],
  homes: [Size],
) {
  require terms.can_keep(lines, promised)
  require has_branches(lines, items) and has_prices(lines, terms, promised, items)
  require knapsack.are_best(items, terms.budget - promised.effort, picks)
  require lines.has_each_once(homes) and every job, item in items {
    homes.has(job) == ((picks[job] and item.is_home) or promised.homes.has(job))
  }

  claim terms.allow(lines, homes) and terms.prefer(lines, homes)

  places = range_list(0, items.size)
  prove every job in 0..items.size {
    if needs(lines, homes, job) { picks[job] or needs(lines, promised.homes, job) }
  }

  prove every job in 0..items.size { cost_at(items, picks, job) <= terms.budget } by {
    sum_differs_at(
      places,
      job,
      it => cost_at(items, picks, it),
      it => if it == job { 0 } else { cost_at(items, picks, it) },
    )
  }

  sum_le(
    places,
    job => effort_at(lines, homes, job),
    job => effort_at(lines, promised.homes, job) + cost_at(items, picks, job),
  )
  prove effort_for(lines, homes) <= promised.effort + cost_of(items, picks, 0)

  network.sums_alike(homes, items.size, _ => 1, job => Int(homes.has(job)))
  sum_le(places, job => homes_at(items, picks, job), job => Int(homes.has(job)))
  prove homes.size >= homes_of(items, picks, 0)

  prove every other: [Size] {
    if terms.allow(lines, other) {
      other.size < homes.size
        or (other.size == homes.size and effort_for(lines, other) >= effort_for(lines, homes))
    }
  } by {
    could_be_picked(lines, terms, promised, items, other, picks_for(lines, other))
  }
}

spec fn picks_for(lines: Network, homes: [Size]) -> [Bool] {
  range_list(0, lines.nodes.size).map(job => any home in homes { lines.is_on_route(job, home) })
}

proof fn could_be_picked(
  lines: Network,
  terms: Terms,
  promised: Work,
  items: [Item],
  homes: [Size],
  picks: [Bool],
) {
  require terms.can_keep(lines, promised) and terms.allow(lines, homes)
  require has_branches(lines, items) and has_prices(lines, terms, promised, items)
  require picks == picks_for(lines, homes)
  claim is_joined(items, picks)
  claim promised.effort + cost_of(items, picks, 0) == effort_for(lines, homes)
  claim homes_of(items, picks, 0) >= homes.size

  places = range_list(0, items.size)
  prove every home in homes {
    every job, item in items {
      every fed in job..item.branch_end {
        if lines.is_on_route(fed, home) { lines.is_on_route(job, home) }
      }
    }
  } by {
    network.routes_join(lines, job, fed, home)
  }

  sum_same(
    places,
    job => effort_at(lines, homes, job),
    job => effort_at(lines, promised.homes, job) + cost_at(items, picks, job),
  )
  network.sums_alike(homes, items.size, _ => 1, job => Int(homes.has(job)))
  sum_le(places, job => Int(homes.has(job)), job => homes_at(items, picks, job))
}

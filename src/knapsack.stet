// Picks the jobs that light the most homes within a budget. This is a knapsack problem in which an
// item can only be taken along with the one that feeds it, and its time and memory grow with the
// number of items times the number of homes, whatever the budget.

// Tenths of an hour.
pub type Budget = Int where 0 <= it <= 99_990

// An item is followed by all that it feeds, which stop just before the place `branch_end`.
pub data Item { branch_end: Size, cost: Size, is_home: Bool }

pub spec fn is_nested(items: [Item]) -> Bool {
  every place, item in items {
    place < item.branch_end <= items.size
      and every fed in place..item.branch_end { items[fed].branch_end <= item.branch_end }
  }
}

// Whether nothing is picked without the items that feed it.
pub spec fn is_joined(items: [Item], picks: [Bool]) -> Bool {
  picks.size == items.size and every place, item in items {
    picks[place] or every fed in place..item.branch_end { picks.get(fed) != true }
  }
}

pub spec fn cost_of(items: [Item], picks: [Bool], from: Int) -> Int {
  range_list(from, items.size).sum(place => cost_at(items, picks, place))
}

pub spec fn homes_of(items: [Item], picks: [Bool], from: Int) -> Int {
  range_list(from, items.size).sum(place => homes_at(items, picks, place))
}

pub spec fn cost_at(items: [Item], picks: [Bool], place: Int) -> Int {
  if picks.get(place) == true { items.get(place)?.cost else 0 } else { 0 }
}

pub spec fn homes_at(items: [Item], picks: [Bool], place: Int) -> Int {
  Int(picks.get(place) == true and items.get(place)?.is_home == true)
}

// Whether no other choice within the budget has more homes, or as many for less.
pub spec fn are_best(items: [Item], budget: Int, picks: [Bool]) -> Bool {
  is_joined(items, picks) and cost_of(items, picks, 0) <= budget and every other: [Bool] {
    if is_joined(items, other) and cost_of(items, other, 0) <= budget {
      (homes_of(items, picks, 0), -cost_of(items, picks, 0))
        >= (homes_of(items, other, 0), -cost_of(items, other, 0))
    }
  }
}

// Of the choices with the most homes, this gives the cheapest, and of those the one with the first
// home that only one of them has. It may also pick items that are free and lead to no picked home.
pub fn best_picks(items: [Item], budget: Budget) -> List<Bool> {
  proved require is_nested(items)
  claim are_best(items, budget, result)

  costs = costs_for(items, budget)
  var wanted = costs.rows[0].size - 1
  proof costs.no_homes_cost_nothing(items, 0)
  while costs.least(0, wanted) > budget {
    invariant wanted >= 0
    invariant every more: Int {
      if more > wanted { costs.least(0, more) > budget }
    }

    wanted -= 1
  }

  spec most = wanted
  var picks = List<Bool>()
  while picks.size < items.size {
    invariant picks.size <= items.size
    invariant cost_of(items, picks, 0) + costs.least(picks.size, wanted) == costs.least(0, most)
    invariant homes_of(items, picks, 0) + wanted == most
    invariant every at, is_picked in picks {
      is_picked
        or (items[at].branch_end <= picks.size
          and every fed in at..items[at].branch_end { not picks[fed] })
    }

    spec earlier = picks
    (place, item) = (picks.size, items[picks.size])

    // Taking an item whenever that's as cheap as leaving it gives a tie to the earlier home.
    if costs.least_with(item, place, wanted) == costs.least(place, wanted) {
      picks.push(true)
      wanted -= Int(item.is_home)
    } else {
      picks.grow_by(item.branch_end - place, false)
    }

    proof adds_just_one(items, earlier, picks)
  }

  prove every other: [Bool] {
    if is_joined(items, other) {
      costs.least(0, homes_of(items, other, 0)) <= cost_of(items, other, 0)
    }
  } by {
    costs.no_choice_is_cheaper(items, other, 0)
  }

  picks
}

// `rows[place][homes]` is the least cost of just so many homes, among the items from that place on.
// `too_dear` stands for any cost that's over the budget, and for homes that can't be had at all.
type Costs { rows: List<List<u32>>, too_dear: u32 }

fn Costs.least(self, place: Size, homes: Int) -> Int { @rows[place].get(homes) else @too_dear }

// The least cost if the item at this place is taken.
fn Costs.least_with(self, item: Item, place: Size, homes: Int) -> Int {
  item.cost + @least(place + 1, homes - Int(item.is_home))
}

// An item is either taken, or left along with all that it feeds.
fn Costs.least_either_way(self, item: Item, place: Size, homes: Int) -> Int {
  min(@least_with(item, place, homes), @least(item.branch_end, homes))
}

fn costs_for(items: [Item], budget: Budget) -> Costs {
  proved require is_nested(items)
  claim result.too_dear == budget + 1 and result.are_filled(items, 0)

  var costs = Costs { rows: List.filled(items.size + 1, [0]), too_dear: u32(budget + 1) }
  for place, item in reverse items {
    invariant costs.too_dear == budget + 1 and costs.are_filled(items, place)

    size = costs.rows[place + 1].size + Int(item.is_home)
    row = List.filled_by(size, homes => u32(costs.least_either_way(item, place, homes)))
    costs.rows[place] = row
  }

  costs
}

// ## The proof

spec fn Costs.are_filled(self, items: [Item], from: Int) -> Bool {
  @rows.size == items.size + 1
    and from >= 0
    and @rows[items.size] == [0]
    and every place in from..items.size {
      @rows[place].size == @rows[place + 1].size + Int(items[place].is_home)
        and place < items[place].branch_end <= items.size
        and (every later in place..@rows.size { @rows[later].size <= @rows[place].size })
        and (every cost in @rows[place] { cost <= @too_dear })
        and every homes in 0..@rows[place].size {
          @rows[place][homes] == @least_either_way(items[place], place, homes)
        }
    }
}

proof fn Costs.no_homes_cost_nothing(self, items: [Item], from: Size) {
  require @are_filled(items, 0) and from <= items.size
  claim @rows[from].size > 0 and @least(from, 0) == 0
  decreases items.size - from

  if from < items.size { @no_homes_cost_nothing(items, items[from].branch_end) }
}

proof fn Costs.no_choice_is_cheaper(self, items: [Item], other: [Bool], from: Size) {
  require @are_filled(items, 0) and is_joined(items, other) and from <= items.size
  claim 0 <= homes_of(items, other, from) < @rows[from].size
  claim @least(from, homes_of(items, other, from)) <= cost_of(items, other, from)
  decreases items.size - from

  if from == items.size { return }
  next = if other[from] { from + 1 } else { items[from].branch_end }
  @no_choice_is_cheaper(items, other, next)
  skips_to(items, other, from, next)
}

proof fn skips_to(items: [Item], picks: [Bool], from: Size, next: Size) {
  require from < next <= items.size and every place in from + 1..next { picks.get(place) != true }
  claim cost_of(items, picks, from) == cost_at(items, picks, from) + cost_of(items, picks, next)
  claim homes_of(items, picks, from) == homes_at(items, picks, from) + homes_of(items, picks, next)
  decreases next

  if next > from + 1 { skips_to(items, picks, from, next - 1) }
}

proof fn adds_just_one(items: [Item], earlier: [Bool], picks: [Bool]) {
  require earlier.size < items.size
  require every place in 0..items.size {
    place == earlier.size or (picks.get(place) == true) == (earlier.get(place) == true)
  }

  claim cost_of(items, picks, 0) == cost_of(items, earlier, 0) + cost_at(items, picks, earlier.size)
  claim homes_of(items, picks, 0)
    == homes_of(items, earlier, 0) + homes_at(items, picks, earlier.size)

  places = range_list(0, items.size)
  sum_differs_at(
    places,
    earlier.size,
    place => cost_at(items, picks, place),
    place => cost_at(items, earlier, place),
  )
  sum_differs_at(
    places,
    earlier.size,
    place => homes_at(items, picks, place),
    place => homes_at(items, earlier, place),
  )
}

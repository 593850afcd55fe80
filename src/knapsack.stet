// Picks the jobs that light the most homes within a budget. This is a knapsack problem in which an
// item can only be taken along with the one that feeds it, and its time and memory grow with the
// number of items times the number of homes, whatever the budget.

// Tenths of an hour.
pub type Budget = Int where 0 <= it <= 99_990

// An item is followed by all that it feeds, which stop just before the place `branch_end`.
pub data Item { branch_end: Size, cost: Size, is_home: Bool }

pub spec fn is_nested(items: [Item]) -> Bool {
  every place, item in items {
    place < item.branch_end <= items.size
      and every fed in place..item.branch_end { items[fed].branch_end <= item.branch_end }
  }
}

// Whether nothing is picked without the items that feed it.
pub spec fn is_joined(items: [Item], picks: [Bool]) -> Bool {
  picks.size == items.size and every place, item in items {
    picks[place] or every fed in place..item.branch_end { picks.get(fed) != true }
  }
}

pub spec fn cost_of(items: [Item], picks: [Bool], from: Int) -> Int {
  range_list(from, items.size).sum(place => cost_at(items, picks, place))
}

pub spec fn homes_of(items: [Item], picks: [Bool], from: Int) -> Int {
  range_list(from, items.size).sum(place => homes_at(items, picks, place))
}

pub spec fn cost_at(items: [Item], picks: [Bool], place: Int) -> Int {
  if picks.get(place) == true { items.get(place)?.cost else 0 } else { 0 }
}

pub spec fn homes_at(items: [Item], picks: [Bool], place: Int) -> Int {
  Int(picks.get(place) == true and items.get(place)?.is_home == true)
}

// Of the choices with the most homes, this gives the cheapest, and of those the one with the first
// home that only one of them has. It may also pick items that are free and lead to no picked home.
pub fn best_picks(items: [Item], budget: Budget) -> List<Bool> {
  proved require is_nested(items)
  claim is_joined(items, result) and cost_of(items, result, 0) <= budget
  claim every other: [Bool] {
    if is_joined(items, other) and cost_of(items, other, 0) <= budget {
      (homes_of(items, result, 0), -cost_of(items, result, 0))
        >= (homes_of(items, other, 0), -cost_of(items, other, 0))
    }
  }

  costs = costs_for(items, budget)
  var wanted = costs.rows[0].size - 1
  while costs.least(0, wanted) > budget { wanted -= 1 }

  var picks = List<Bool>()
  while picks.size < items.size {
    (place, item) = (picks.size, items[picks.size])

    // Taking an item whenever that's as cheap as leaving it gives a tie to the earlier home.
    if costs.least_with(item, place, wanted) == costs.least(place, wanted) {
      picks.push(true)
      wanted -= Int(item.is_home)
    } else {
      picks.grow_by(item.branch_end - place, false)
    }
  }

  picks
}

// `rows[place][homes]` is the least cost of just so many homes, among the items from that place on.
// `too_dear` stands for any cost that's over the budget, and for homes that can't be had at all.
type Costs { rows: List<List<u32>>, too_dear: u32 }

fn Costs.least(self, place: Size, homes: Int) -> Int { @rows[place].get(homes) else @too_dear }

// The least cost if the item at this place is taken.
fn Costs.least_with(self, item: Item, place: Size, homes: Int) -> Int {
  item.cost + @least(place + 1, homes - Int(item.is_home))
}

// An item is either taken, or left along with all that it feeds.
fn Costs.least_either_way(self, item: Item, place: Size, homes: Int) -> Int {
  min(@least_with(item, place, homes), @least(item.branch_end, homes))
}

fn costs_for(items: [Item], budget: Budget) -> Costs {
  var costs = Costs { rows: List.filled(items.size + 1, [0]), too_dear: u32(budget + 1) }
  for place, item in reverse items {
    size = costs.rows[place + 1].size + Int(item.is_home)
    row = List.filled_by(size, homes => u32(costs.least_either_way(item, place, homes)))
    costs.rows[place] = row
  }

  costs
}

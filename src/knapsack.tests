fn line(branch_end: Size, cost: Size) -> Item { Item { branch_end, cost, is_home: false } }
fn house(place: Size, cost: Size) -> Item { Item { branch_end: place + 1, cost, is_home: true } }

// Two houses at the supply, and then a span that feeds three more.
const items: List<Item> = [
  house(0, 3), house(1, 3), line(6, 4), house(3, 1), house(4, 1), house(5, 1),
]

fn picked(budget: Budget) -> List<Int> {
  picks = best_picks(items, budget)
  List.filled_by(picks.size, place => place).filter(place => picks[place])
}

test picked {
  2      => []
  5      => [0]
  6      => [0, 1]
  7      => [2, 3, 4, 5]
  12     => [0, 2, 3, 4, 5]
  99_990 => [0, 1, 2, 3, 4, 5]
}

expect best_picks([], 5) == []

test "a line that leads to no home isn't paid for" {
  expect best_picks([line(2, 1), line(2, 1), house(2, 1)], 9) == [false, false, true]
}

fn lot(size: Size, repeats: Size) -> Lot { Lot { size, cost: cost.of_question(:easy, repeats) } }

test "only counts that whole lots add up to can be supplied" {
  knapsack = Knapsack([[lot(4, 0)], [lot(3, 0)]], 8)
  for count in 0..=8 {
    expect (knapsack.least(0, count) is not none) == (count is 0 | 3 | 4 | 7)
    expect (knapsack.least(1, count) is not none) == (count is 0 | 3)
    expect (knapsack.least(2, count) is not none) == (count == 0)
  }
}

test "a stage supplies at most one lot, and the cheapest way is found" {
  knapsack = Knapsack([[lot(1, 1), lot(1, 2)], [lot(2, 9)], [lot(1, 5)]], 5)
  expect knapsack.least(0, 1) == lot(1, 1).cost
  expect knapsack.least(0, 2) == lot(1, 1).cost.plus(lot(1, 5).cost)
  expect knapsack.least(1, 2) == lot(2, 9).cost
  expect knapsack.least(0, 5) is none
}

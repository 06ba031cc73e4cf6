type Repeats = Int where 0 <= it <= values.max_group_size
type Picks = List<(Difficulty, Difficulty, Repeats)> where it.size <= values.max_test_size

test "a score counts repeats first, and then questions of an unwanted difficulty" (picks: Picks) {
  var total = zero, wanted = [0; 3], picked = [0; 3], all_repeats = 0
  for (wish, difficulty, repeats) in picks {
    total = total.plus(of_question(difficulty, repeats))
    wanted[Int(wish)] += 1
    picked[Int(difficulty)] += 1
    all_repeats += repeats
  }

  excess = [0, 1, 2].sum(at => max(picked[at] - wanted[at], 0))
  expect excess < repeat_weight
  expect total.minus(of_spread(wanted)).score() == all_repeats * repeat_weight + excess
  expect repeats_in(total.minus(of_spread(wanted)).score()) == all_repeats
}

// How the search compares selections. Fewer repeats is always better, and after that, fewer
// questions beyond what was wanted of each difficulty.
//
// That excess isn't a sum over the questions, so it can't be minimized a topic at a time. But it is
// the largest of seven sums, one for each set of difficulties short of all three: the questions in
// the set, less the number wanted in it. So a Cost keeps all seven, and its score is the largest.
import ./values { Difficulty, Spread }

const set_count = 7  // Bit d of a set's number says whether it has difficulty d.
const repeat_weight = values.max_test_size + 1

pub data Cost { sums: [i32; set_count] }

pub const zero = Cost { sums: [0; set_count] }

fn has(set: Int, difficulty: Difficulty) -> Bool { ((set >> Int(difficulty)) & 1) == 1 }

// `repeats` is the number of students who have seen the question.
pub fn of_question(difficulty: Difficulty, repeats: Size) -> Cost {
  var cost = zero
  for set in 0..set_count {
    cost.sums[set] = i32(repeats * repeat_weight + if has(set, difficulty) { 1 } else { 0 })
  }

  cost
}

// Returns the cost of a selection that has exactly this spread, and no repeats.
pub fn of_spread(spread: Spread) -> Cost {
  var cost = zero
  for set in 0..set_count {
    for difficulty in Difficulty.all {
      if has(set, difficulty) { cost.sums[set] += i32(spread[Int(difficulty)]) }
    }
  }

  cost
}

pub fn Cost.plus(self, other: Cost) -> Cost { @combine(other, (a, b) => a + b) }
pub fn Cost.minus(self, other: Cost) -> Cost { @combine(other, (a, b) => a - b) }

// Each sum is the lower of the two, so the result may be less than either cost.
pub fn Cost.lowest(self, other: Cost) -> Cost { @combine(other, (a, b) => min(a, b)) }

fn Cost.combine(self, other: Cost, combine_sums: fn(i32, i32) -> i32) -> Cost {
  var cost = zero
  for set in 0..set_count { cost.sums[set] = combine_sums(@sums[set], other.sums[set]) }

  cost
}

// Lower is better. Subtract the wanted spread's cost first.
pub fn Cost.score(self) -> Int { @sums.max() else panic("there are seven sums") }

pub fn repeats_in(score: Int) -> Int { score / repeat_weight }

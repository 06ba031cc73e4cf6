// What the teacher wants a test to be made of.
import ./values { Difficulty, Name, Spread }

pub type Count = Int where 0 <= it <= values.max_test_size

// The topics are in the order in which the paper has them. The spread has the same total.
pub data Mix { topics: Map<Name, Count>, spread: Spread }

// Divides a total into thirds, as evenly as it goes and with as many easy questions as hard ones.
pub fn even_spread(total: Count) -> Spread {
  claim result[0] + result[1] + result[2] == total
  claim result[0] == result[2] and -1 <= result[1] - result[0] <= 1

  third = (total + 1) / 3
  [third, total - 2 * third, third]
}

// These two are written as a DRAFT request has them.
pub fn Mix.topics_text(self) -> Text { @topics.map((topic, count) => "{topic}={count}").join(",") }

pub fn spread_text(spread: Spread) -> Text {
  Difficulty.all.map(difficulty => "{difficulty.name}={spread[Int(difficulty)]}").join(",")
}

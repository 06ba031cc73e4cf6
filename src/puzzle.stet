// What the search is asked, with topics and units as numbers, and no names or text.
import ./cost { Cost }
import ./values { Spread }

// A unit's questions in one topic.
pub data Share { topic: Size, size: Size, cost: Cost }

// A unit is taken whole or not at all. It's a passage's questions, or one that has no passage.
pub data Unit {
  shares: List<Share> = [],  // These are in the order of their topics.
  rivals: List<Size> = [],   // The units that it can't be taken with. Each of them lists it too.
  has_repeats: Bool = false,
}

// The counts have to be met exactly, and the spread as nearly as possible. Their totals are equal.
pub data Puzzle { units: List<Unit>, counts: List<Size>, spread: Spread }

pub fn Unit.add_question(edit self, topic: Size, difficulty: values.Difficulty, repeats: Size) {
  claim every other: Size {
    size_in(@shares, other) == size_in(old @shares, other) + if other == topic { 1 } else { 0 }
  }

  at = @shares.partition_point(share => share.topic < topic)
  if @shares.get(at)?.topic != topic {
    @shares.insert(at, Share { topic, size: 0, cost: cost.zero })
  }

  edit share = @shares[at]
  share.size += 1
  share.cost = share.cost.plus(cost.of_question(difficulty, repeats))
  if repeats > 0 { @has_repeats = true }
}

pub fn Unit.topics(self) -> List<Size> { @shares.map(share => share.topic) }

// ## What an answer has to be, for the claims

// The units are different ones, and they meet every count exactly.
pub spec fn Puzzle.is_solved_by(self, chosen: [Size]) -> Bool {
  chosen.all_distinct(unit => unit)
    and (every unit in chosen { unit < @units.size })
    and every topic, count in @counts { @supply(chosen, topic) == count }
}

pub spec fn Puzzle.supply(self, chosen: [Size], topic: Int) -> Int {
  chosen.sum(at => if @units.get(at) is some(unit) { size_in(unit.shares, topic) } else { 0 })
}

pub spec fn size_in(shares: [Share], topic: Int) -> Int {
  shares.sum(share => if share.topic == topic { share.size } else { 0 })
}

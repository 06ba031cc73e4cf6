// A table of the least that it can cost to get an exact number of questions. They come from a list
// of stages, each of which supplies one of its lots or nothing.
import ./cost { Cost }

pub data Lot { size: Size, cost: Cost }

// There's a row for each stage, which covers the stages from there on, and a last row for none.
pub type Knapsack { width: Size, cells: List<Cost?> }

pub fn Knapsack.new(stages: [List<Lot>], max_count: Size) -> Knapsack {
  width = max_count + 1
  var cells = List<Cost?>.filled((stages.size + 1) * width, none)
  cells[stages.size * width] = cost.zero
  for stage, lots in reverse stages {
    later = (stage + 1) * width
    for count in 0..width {
      var least = cells[later + count]
      for lot in lots {
        if lot.size > count { continue }
        total = (cells[later + count - lot.size] else continue).plus(lot.cost)
        least = if least is some(so_far) { so_far.lowest(total) } else { total }
      }

      cells[stage * width + count] = least
    }
  }

  Knapsack { width, cells }
}

// Returns none if the stages from `stage` on can't supply exactly `count` questions. Otherwise, no
// way of supplying them has a sum lower than the result's.
pub fn Knapsack.least(self, stage: Size, count: Size) -> Cost? {
  require count < @width

  @cells[stage * @width + count]
}

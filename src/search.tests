import ./values { Difficulty, Spread }

// A puzzle in plain terms, which these tests judge without the search's costs or tables.
data Item { topic: Size, difficulty: Difficulty, repeats: Size }

data Sketch {
  units: List<List<Item>> = [],
  rivals: List<(Size, Size)> = [],
  counts: List<Size>,
  spread: Spread = [0; 3],
}

fn Sketch.solve(self, seed: Int, steps: Int = usual_steps_per_round) -> Outcome {
  var units = List.filled(@units.size, Unit {})
  for at, items in @units {
    for item in items {
      units[at].add_question(item.topic, item.difficulty, item.repeats)
    }
  }

  for (first, second) in @rivals {
    units[first].rivals.push_unique(second)
    units[second].rivals.push_unique(first)
  }

  solve(Puzzle { units, counts: @counts, spread: @spread }, seed, steps)
}

// Returns the repeats and the questions of an unwanted difficulty, or none if a rule is broken.
fn Sketch.judge(self, chosen: [Size]) -> (Int, Int)? {
  if Set.of(chosen).size != chosen.size { return none }
  if @rivals.any(((first, second)) => chosen.has(first) and chosen.has(second)) { return none }
  items = chosen.flat_map(unit => copy @units[unit])
  for topic, count in @counts {
    if items.count(item => item.topic == topic) != count { return none }
  }

  excess = Difficulty.all.sum(difficulty => {
    max(items.count(item => item.difficulty == difficulty) - @spread[Int(difficulty)], 0)
  })

  (items.sum(item => item.repeats), excess)
}

fn Sketch.add_unit(edit self, edit rng: random.Rng, size: Size, is_mixed: Bool, seen_percent: Int) {
  topic = rng.below(@counts.size)
  repeats = if rng.below(100) < seen_percent { 1 + rng.below(3) } else { 0 }
  var items = List<Item>()
  for _ in 0..size {
    items.push(Item {
      topic: if is_mixed { rng.below(@counts.size) } else { topic },
      difficulty: Difficulty.all[rng.below(3)],
      repeats,
    })
  }

  @units.push(items)
}

// Adds rivals at random, but never two of the first `spared` units.
fn Sketch.add_rivals(edit self, edit rng: random.Rng, tries: Int, spared: Size) {
  for _ in 0..tries {
    first = rng.below(@units.size)
    second = rng.below(@units.size)
    if first != second and max(first, second) >= spared { @rivals.push((first, second)) }
  }
}

// Asks for just what the first units have, so that they're a perfect answer.
fn Sketch.ask_for_first(edit self, count: Size) {
  for item in @units[..count].flat_map(items => copy items) {
    @counts[item.topic] += 1
    @spread[Int(item.difficulty)] += 1
  }
}

// Returns a small puzzle, and how the best of all its selections is judged.
fn small_sketch(seed: Int) -> (Sketch, (Int, Int)?) {
  var rng = random.new(seed), sketch = Sketch { counts: [0, 0, 0] }
  for _ in 0..10 {
    sketch.add_unit(edit rng, max(rng.below(6) - 2, 1), rng.below(2) == 0, 40)
  }

  sketch.add_rivals(edit rng, rng.below(12), 0)
  for _ in 0..rng.below(9) {
    sketch.counts[rng.below(3)] += 1
    sketch.spread[rng.below(3)] += 1
  }

  units = List.filled_by(10, unit => Size(unit))
  best = List
    .filled_by(1 << 10, bits => units.filter(unit => ((bits >> unit) & 1) == 1))
    .filter_map(chosen => sketch.judge(chosen))
    .min()
  (sketch, best)
}

test "in a small bank, the search does as well as trying every selection" (seed: Int) {
  (sketch, best) = small_sketch(seed)
  match sketch.solve(seed) {
    :found(chosen, warns) => expect best is not none and sketch.judge(chosen) == best and not warns
    :impossible => expect best is none
    :gave_up => panic("the search gave up")
  }
}

test "wherever the search is cut short, it has the fewest repeats or else says that it may not" (
  seed: Int,
) {
  (sketch, best) = small_sketch(seed)
  for steps in 0..80 {
    match sketch.solve(seed, steps) {
      :found(chosen, warns) => {
        (repeats, _) = sketch.judge(chosen) else panic("a rule is broken")
        expect if warns { repeats > 0 } else { repeats == best?.0 }
      }
      :impossible => expect best is none
      :gave_up => {}
    }
  }
}

test "a search that runs out of steps doesn't warn if it has ruled out fewer repeats" {
  // Every question has been seen once. Each passage has two of one difficulty, so the odd spread
  // can't be met, but the tables don't show that.
  var sketch = Sketch { counts: [40], spread: [13, 14, 13] }
  for at in 0..90 {
    item = Item { topic: 0, difficulty: Difficulty.all[at % 3], repeats: 1 }
    sketch.units.push([item, item])
  }

  expect sketch.solve(1) is :found(chosen, false) and sketch.judge(chosen) == (40, 1)
}

test "pairs of giveaways are seen through at once, however many there are" {
  var rng = random.new(1), sketch = Sketch { counts: [60], spread: [20, 20, 20] }
  for _ in 0..120 { sketch.add_unit(edit rng, 1, false, 0) }

  for pair in 0..60 { sketch.rivals.push((2 * pair, 2 * pair + 1)) }

  expect sketch.solve(1) is :found(chosen, false) and sketch.judge(chosen) == (0, 0)
  sketch.counts[0] += 1
  sketch.spread[0] += 1
  expect sketch.solve(1) is :impossible
}

// The sizes of a bank that has a perfect answer hidden among other units.
table Hideout    | answer: Size | fresh: Size | seen: Size | rivals: Size | passage_percent: Int {
  few_left       | 46           | 5           | 200        | 60           | 0
  many_giveaways | 46           | 30          | 200        | 400          | 0
  some_passages  | 25           | 10          | 200        | 60           | 40
  only_passages  | 9            | 100         | 40         | 10           | 100
}

test "in a bank of a real size, a perfect answer is found" {
  hideout = each(Hideout.all)
  is_mixed = each(false, true)
  seed = each(0..5)
  var rng = random.new(seed), sketch = Sketch { counts: [0, 0, 0, 0] }
  for at in 0..hideout.answer + hideout.fresh + hideout.seen {
    size = if rng.below(100) < hideout.passage_percent { 3 + rng.below(4) } else { 1 }
    sketch.add_unit(
      edit rng,
      size,
      is_mixed,
      if at < hideout.answer + hideout.fresh { 0 } else { 100 },
    )
  }

  sketch.ask_for_first(hideout.answer)
  sketch.add_rivals(edit rng, hideout.rivals, hideout.answer)
  expect sketch.solve(seed) is :found(chosen, false) and sketch.judge(chosen) == (0, 0)
}

test "a search that runs out of steps doesn't call the puzzle impossible" {
  // Passages of five can't make 41, but no one topic's table shows that.
  var rng = random.new(1), sketch = Sketch { counts: [10, 10, 10, 11], spread: [13, 15, 13] }
  for _ in 0..60 { sketch.add_unit(edit rng, 5, true, 0) }

  expect sketch.solve(1) is :gave_up
}

// Chooses units that meet a puzzle's counts exactly, by branch and bound.
//
// The units are put in stages, and the search takes one unit or none from each stage in turn. A
// Knapsack for each topic tells it the least that the remaining stages can cost. Those tables don't
// know of rivals in different stages, or that a unit with several topics has to be taken in all of
// them, so the search may have to backtrack. If that takes too long, it starts again in a new
// order.
import random
import ./cost { Cost }
import ./knapsack { Knapsack, Lot }
import ./puzzle { Puzzle, Unit, size_in }

const max_rounds = 12
const usual_steps_per_round = 200_000

pub type Outcome = found(units: List<Size>, may_have_extra_repeats: Bool) | impossible | gave_up

// The seed decides among equally good selections. If the steps run out, the result is the best that
// was found, and says whether one with fewer repeats may have been missed.
pub fn solve(puzzle: Puzzle, seed: Int, steps_per_round: Int = usual_steps_per_round) -> Outcome {
  claim if result is :found(units, _) { puzzle.is_solved_by(units) }

  var rng = random.new(seed), stages = group_rivals(puzzle.units), best: Selection? = none
  var is_complete = false
  var least_repeats = 0  // Any selection that's better than `best` has at least this many.
  for _ in 0..max_rounds {
    invariant are_disjoint(stages)
    invariant if best is some(selection) { puzzle.is_solved_by(selection.units) }

    rng.shuffle(edit stages)
    for edit stage in stages { rng.shuffle(edit stage.units) }

    stages.sort_by(stage => (-stage.setbacks, stage.topics.size == 1, stage.has_repeats))
    var round = Round(puzzle, stages, best)
    untried_floor = round.run(puzzle, stages, steps_per_round)
    best = round.best
    is_complete = untried_floor is none
    least_repeats = max(least_repeats, cost.repeats_in(untried_floor else break))

    for at, has_setback in round.setbacks {
      if has_setback { stages[at].setbacks += 1 }
    }
  }

  if best is some(selection) {
    return :found(
      selection.units,
      not is_complete and cost.repeats_in(selection.score) > least_repeats,
    )
  }

  if is_complete { :impossible } else { :gave_up }
}

data Selection { units: List<Size>, score: Int }

// A stage's units are all rivals of each other, and all have the same topics.
data Stage {
  units: List<Size>,
  topics: List<Size>,
  has_repeats: Bool,
  setbacks: Size = 0,  // The rounds in which it was needed, but an earlier choice ruled it out.
}

spec fn stages_with(stages: [Stage], unit: Size) -> Int {
  stages.count(stage => stage.units.has(unit))
}

spec fn are_disjoint(stages: [Stage]) -> Bool {
  every unit: Size { stages_with(stages, unit) <= 1 }
}

fn group_rivals(units: [Unit]) -> List<Stage> {
  claim are_disjoint(result)

  var stages = List<Stage>(), is_placed = List.filled(units.size, false)
  for first, unit in units {
    invariant every other: Size {
      stages_with(stages, other) <= Int(is_placed.get(other) == true)
    }

    if is_placed[first] { continue }
    var stage = Stage { units: [first], topics: unit.topics(), has_repeats: unit.has_repeats }
    is_placed[first] = true
    for rival in unit.rivals {
      invariant every other: Size {
        stages_with(stages, other) + Int(stage.units.has(other))
          <= Int(is_placed.get(other) == true)
      }

      if is_placed[rival] or units[rival].topics() != stage.topics { continue }
      if not stage.units[1..].all(member => units[member].rivals.has(rival)) { continue }
      stage.units.push(rival)
      is_placed[rival] = true
    }

    stages.push(stage)
  }

  stages
}

// A way to go on, after the stages before `stage` have been decided.
data Branch {
  stage: Size,
  kept: Size,   // How many of the chosen units it keeps.
  adds: Size?,  // The unit that it takes from the previous stage.
  floor: Cost,  // The least that a selection down this branch can cost.
}

// One search, through the stages in one order.
type Round {
  knapsacks: List<Knapsack>,  // One for each topic.
  rows: List<List<Size>>,     // Each stage's row in the knapsack of each of its topics.
  needed: List<Size>,         // What each topic still lacks.
  chosen: List<Size> = [],
  chosen_rivals: List<Size>,  // For each unit, how many of its rivals have been chosen.
  setbacks: List<Bool>,
  steps: Int = 0,
  best: Selection?,
}

fn Round.new(puzzle: Puzzle, stages: [Stage], take best: Selection?) -> Round {
  claim result.chosen.is_empty() and result.needed == puzzle.counts and result.best == best

  var lots = List.filled(puzzle.counts.size, List<List<Lot>>()), rows = List<List<Size>>()
  for stage in stages {
    rows.push(stage.topics.map(topic => lots[topic].size))
    for at, topic in stage.topics {
      lots[topic].push(stage.units.map(unit => {
        share = puzzle.units[unit].shares[at]
        Lot { size: share.size, cost: share.cost }
      }))
    }
  }

  Round {
    knapsacks: List.filled_by(lots.size, topic => Knapsack(lots[topic], puzzle.counts[topic])),
    rows,
    needed: puzzle.counts,
    chosen_rivals: List.filled(puzzle.units.size, Size(0)),
    setbacks: List.filled(stages.size, false),
    best,
  }
}

// What's chosen and what's needed add up to the counts.
spec fn Round.adds_up(self, puzzle: Puzzle) -> Bool {
  @needed.size == puzzle.counts.size
    and @chosen.all_distinct(unit => unit)
    and (every unit in @chosen { unit < puzzle.units.size })
    and every topic, count in puzzle.counts {
      puzzle.supply(@chosen, topic) + @needed[topic] == count
    }
}

// A branch keeps only units of earlier stages than the one that it adds, so none is taken twice.
spec fn Branch.goes_forward(self, stages: [Stage], chosen: [Size]) -> Bool {
  @kept <= chosen.size
    and @stage <= stages.size
    and (every at in 0..@kept {
      @stage > 0 and stages_with(stages[..@stage - 1], chosen[at]) > 0
    })
    and if @adds is some(unit) { @stage > 0 and stages[@stage - 1].units.has(unit) }
}

// Returns none if it has ruled out anything better than `best`. If its steps ran out, it returns
// the lowest score that a selection that it didn't try could have.
fn Round.run(edit self, puzzle: Puzzle, stages: [Stage], max_steps: Int) -> Int? {
  proved require are_disjoint(stages) and @adds_up(puzzle)
  claim @best == old @best or (@best is some(found) and puzzle.is_solved_by(found.units))

  var floor = cost.zero.minus(cost.of_spread(puzzle.spread))
  for topic, count in puzzle.counts { floor = floor.plus(try @knapsacks[topic].least(0, count)) }

  var branches: List<Branch> = [Branch { stage: 0, kept: 0, adds: none, floor }]
  while branches.pop() is some(branch) {
    invariant @adds_up(puzzle)
    invariant every waiting in branches { waiting.goes_forward(stages, @chosen) }

    // This is why going back to one branch never puts back a unit that a waiting one keeps.
    invariant every later in 0..branches.size {
      every earlier in 0..later { branches[earlier].kept <= branches[later].kept }
    }

    score = branch.floor.score()
    if @best is some(best) and best.score <= score { continue }
    if @steps >= max_steps {
      return min(score, branches.map(waiting => waiting.floor.score()).min() else score)
    }

    spec earlier = self
    while @chosen.size > branch.kept {
      invariant @adds_up(puzzle) and @best == earlier.best
      invariant branch.kept <= @chosen.size <= earlier.chosen.size
        and @chosen == earlier.chosen[..@chosen.size]

      @put_back(puzzle)
    }

    prove every unit in @chosen {
      branch.stage > 0 and stages_with(stages[..branch.stage - 1], unit) > 0
    }

    if branch.adds is some(unit) {
      proof is_in_one_stage(stages, branch.stage - 1, unit)
      @choose(puzzle, unit)
    }

    prove every unit in @chosen { stages_with(stages[..branch.stage], unit) > 0 }
    if @needed.all(count => count == 0) {
      @best = Selection { units: @chosen, score }
    } else {
      branches.append(@branches_after(puzzle, stages[branch.stage], branch))
    }
  }

  none
}

proof fn is_in_one_stage(stages: [Stage], at: Int, unit: Size) {
  require are_disjoint(stages), 0 <= at < stages.size, stages[at].units.has(unit)
  claim stages_with(stages[..at], unit) == 0
}

// Returns the ways to decide a stage, with the most promising last.
fn Round.branches_after(edit self, puzzle: Puzzle, stage: Stage, parent: Branch) -> List<Branch> {
  claim every branch in result {
    branch.stage == parent.stage + 1
      and branch.kept == @chosen.size
      and if branch.adds is some(unit) { stage.units.has(unit) }
  }

  var options: List<Size?> = [none], branches = List<Branch>()
  for unit in stage.units {
    if @chosen_rivals[unit] == 0 { options.push(unit) }
  }

  for adds in options {
    floor = @floor_after(puzzle, stage, parent, adds) else continue
    branches.push(Branch { stage: parent.stage + 1, kept: @chosen.size, adds, floor })
  }

  @steps += stage.units.size + stage.topics.size
  if branches.all(branch => branch.floor.score() > parent.floor.score()) {
    @setbacks[parent.stage] = true
  }

  branches.sort_by(branch => -branch.floor.score())
  branches
}

// Returns none if the counts can't be met after this decision.
fn Round.floor_after(self, puzzle: Puzzle, stage: Stage, parent: Branch, adds: Size?) -> Cost? {
  var floor = parent.floor
  for at, topic in stage.topics {
    knapsack = @knapsacks[topic]
    row = @rows[parent.stage][at]
    var needed = @needed[topic]
    floor = floor.minus(knapsack.least(row, needed) else panic("the parent has a floor"))
    if adds is some(unit) {
      share = puzzle.units[unit].shares[at]
      needed = try Size.of(needed - share.size)
      floor = floor.plus(share.cost)
    }

    floor = floor.plus(try knapsack.least(row + 1, needed))
  }

  floor
}

fn Round.choose(edit self, puzzle: Puzzle, unit: Size) {
  claim @chosen == old @chosen + [unit]
  claim if (old self).adds_up(puzzle) and not (old @chosen).has(unit) { @adds_up(puzzle) }

  @chosen.push(unit)
  shares = puzzle.units[unit].shares
  for at, share in shares {
    invariant every topic, count in old @needed {
      @needed[topic] == count - size_in(shares[..at], topic)
    }

    @needed[share.topic] -= share.size
  }

  for rival in puzzle.units[unit].rivals { @chosen_rivals[rival] += 1 }

  @steps += puzzle.units[unit].rivals.size
}

fn Round.put_back(edit self, puzzle: Puzzle) {
  claim @chosen == (old @chosen)[..(old @chosen).size - 1]
  claim if (old self).adds_up(puzzle) { @adds_up(puzzle) }

  unit = @chosen.pop() else panic("nothing has been chosen")
  shares = puzzle.units[unit].shares
  for at, share in shares {
    invariant every topic, count in old @needed {
      @needed[topic] == count + size_in(shares[..at], topic)
    }

    @needed[share.topic] += share.size
  }

  for rival in puzzle.units[unit].rivals { @chosen_rivals[rival] -= 1 }
}

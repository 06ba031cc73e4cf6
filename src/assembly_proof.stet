// Why an answer to the puzzle gives a list of questions with the right counts and order.
part of assembly

// A group has different questions of one block, with their topics as the bank has them.
spec fn is_block(bank: Bank, group: [Candidate], block: Block) -> Bool {
  group.size > 0 and group.all_distinct(it => it.name) and every it in group {
    topic_of(bank, it.name) == it.topic and block_of(bank, it.name) == block
  }
}

spec fn first_block(bank: Bank, group: [Candidate]) -> Block? {
  block_of(bank, (try group.first()).name)
}

// Each group is a different block.
spec fn are_blocks(bank: Bank, groups: [Group]) -> Bool {
  groups.all_distinct(group => first_block(bank, group)) and every group in groups {
    first_block(bank, group) is some(block) and is_block(bank, group, block)
  }
}

spec fn flattened(groups: [Group], order: [Size]) -> [Name] {
  last = order.last() else return []
  group = groups.get(last) else return []
  flattened(groups, order[..order.size - 1]) + group.map(it => it.name)
}

proof fn names_are_arranged(bank: Bank, groups: [Group], order: [Size]) {
  require are_blocks(bank, groups), order.all_distinct(unit => unit)
  require every unit in order { unit < groups.size }
  claim every name in flattened(groups, order) {
    any unit in order {
      any it in groups[unit] { it.name == name }
    }
  }

  claim flattened(groups, order).all_distinct(name => name)
  claim arrangement.has_no_split(bank, flattened(groups, order))

  if order.last() is some(last) {
    earlier = order[..order.size - 1]
    names_are_arranged(bank, groups, earlier)
    arrangement.join_blocks(bank, flattened(groups, earlier), groups[last].map(it => it.name))
  }
}

// A topic has as many questions as the search counted for it, which knew it by its position.
proof fn names_have_supply(
  bank: Bank,
  groups: [Group],
  puzzle: Puzzle,
  order: [Size],
  at: Int,
  topic: Name,
) {
  require puzzle.units.size == groups.size, every unit in order { unit < groups.size }
  require every unit, group in groups {
    size_in(puzzle.units[unit].shares, at) == group.count(it => it.topic == topic)
  }

  require every group in groups {
    every it in group { topic_of(bank, it.name) == it.topic }
  }

  claim count_in(bank, flattened(groups, order), topic) == puzzle.supply(order, at)

  if order.last() is some(last) {
    names_have_supply(bank, groups, puzzle, order[..order.size - 1], at, topic)
  }
}

spec fn has_sizes_of(unit: Unit, group: [Candidate], topics: [Name]) -> Bool {
  every at, topic in topics {
    size_in(unit.shares, at) == group.count(it => it.topic == topic)
  }
}

// What a list of questions has to be. COMMIT asks this of a draft, and a draft is proved to have
// its counts and its order from the moment that it's opened, unless SWAP upsets them.
import ./bank { Bank }
import ./mix { Count }
import ./values { Name }

pub spec fn is_arranged(bank: Bank, names: [Name], counts: Map<Name, Count>) -> Bool {
  are_distinct_bank_questions(bank, names)
    and has_counts(bank, names, counts)
    and has_no_split(bank, names)
}

pub spec fn are_distinct_bank_questions(bank: Bank, names: [Name]) -> Bool {
  names.all_distinct(name => name) and every name in names { bank.entries.row(name) is not none }
}

pub spec fn topic_of(bank: Bank, name: Name) -> Name? { bank.entries.row(name)?.question.topic }

pub spec fn count_in(bank: Bank, names: [Name], topic: Name) -> Int {
  names.count(name => topic_of(bank, name) == topic)
}

pub spec fn has_counts(bank: Bank, names: [Name], counts: Map<Name, Count>) -> Bool {
  every topic: Name { count_in(bank, names, topic) == (counts.get(topic) else 0) }
}

spec fn passage_of(bank: Bank, name: Name) -> Name? { bank.entries.row(name)?.question.passage }

// Whatever comes between two questions of a passage is of that passage too.
pub spec fn has_no_split(bank: Bank, names: [Name]) -> Bool {
  every last in 0..names.size {
    every first in 0..last {
      passage = passage_of(bank, names[first])
      if passage is not none and passage_of(bank, names[last]) == passage {
        every between in first..last { passage_of(bank, names[between]) == passage }
      }
    }
  }
}

// ## Blocks, which keep a list arranged as it's joined and cut

// A block is a passage's questions, or one question that has no passage.
pub type Block = passage(Name) | single(Name)

pub spec fn block_of(bank: Bank, name: Name) -> Block {
  if passage_of(bank, name) is some(passage) { :passage(passage) } else { :single(name) }
}

pub spec fn share_no_block(bank: Bank, some_names: [Name], others: [Name]) -> Bool {
  every name in some_names {
    every other in others { block_of(bank, name) != block_of(bank, other) }
  }
}

pub proof fn join_blocks(bank: Bank, front: [Name], back: [Name]) {
  require has_no_split(bank, front), has_no_split(bank, back), share_no_block(bank, front, back)
  claim has_no_split(bank, front + back)
  claim if front.all_distinct(name => name) and back.all_distinct(name => name) {
    (front + back).all_distinct(name => name)
  }
}

// Putting whole blocks between two blocks splits no passage.
pub proof fn insert_blocks(bank: Bank, names: [Name], at: Int, added: [Name]) {
  require 0 <= at <= names.size, share_no_block(bank, names[..at], names[at..])
  require has_no_split(bank, names), has_no_split(bank, added), share_no_block(bank, added, names)
  claim has_no_split(bank, names[..at] + added + names[at..])
}

// Taking out the block that begins at `at` leaves a gap between two blocks.
proof fn remove_block(bank: Bank, names: [Name], block: Block, at: Int, kept: [Name]) {
  require names.all_distinct(name => name), has_no_split(bank, names)
  require kept == names.filter(name => block_of(bank, name) != block)
  require 0 <= at < names.size, block_of(bank, names[at]) == block
  require every name in names[..at] { block_of(bank, name) != block }
  claim at <= kept.size and share_no_block(bank, kept[..at], kept[at..])
  claim has_no_split(bank, kept)

  end = at + (names[at..].find_where(name => block_of(bank, name) != block) else names.size - at)
  prove every name in names[end..] { block_of(bank, name) != block }

  // The filter keeps the part before the block and the part after it, and nothing in between.
  prove names[..at].filter(name => block_of(bank, name) != block) == names[..at]
  prove names[at..end].filter(name => block_of(bank, name) != block).size == 0
  prove names[end..].filter(name => block_of(bank, name) != block) == names[end..]

  prove kept == names[..at] + names[end..]

  // Those two parts have no block in common.
  prove share_no_block(bank, names[..at], names[end..])
}

// A block can be replaced by other blocks that have as many questions in each topic.
pub proof fn replace_block(
  bank: Bank,
  names: [Name],
  counts: Map<Name, Count>,
  block: Block,
  at: Int,
  kept: [Name],
  added: [Name],
  added_counts: Map<Name, Count>,
) {
  require is_arranged(bank, names, counts), is_arranged(bank, added, added_counts)
  require kept == names.filter(name => block_of(bank, name) != block),
    share_no_block(bank, added, kept)
  require 0 <= at < names.size, block_of(bank, names[at]) == block
  require every name in names[..at] { block_of(bank, name) != block }
  require every topic: Name {
    (added_counts.get(topic) else 0)
      == count_in(bank, names.filter(name => block_of(bank, name) == block), topic)
  }

  claim at <= kept.size and is_arranged(bank, kept[..at] + added + kept[at..], counts)

  remove_block(bank, names, block, at, kept)
  insert_blocks(bank, kept, at, added)
  prove kept.all_distinct(name => name)
  prove (kept[..at] + added + kept[at..]).all_distinct(name => name)
  prove every topic: Name {
    count_in(bank, kept[..at] + added + kept[at..], topic)
      == count_in(bank, kept, topic) + count_in(bank, added, topic)
  }

  prove every topic: Name {
    count_in(bank, names, topic)
      == count_in(bank, kept, topic)
        + count_in(bank, names.filter(name => block_of(bank, name) == block), topic)
  }
}

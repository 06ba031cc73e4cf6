// What a list of questions has to be, for the claims that a draft has its counts and its order from
// the moment that it's opened.
import ./bank { Bank }
import ./mix { Count }
import ./values { Name }

pub spec fn is_arranged(bank: Bank, names: [Name], counts: Map<Name, Count>) -> Bool {
  names.all_distinct(name => name)
    and (every name in names { bank.entries.row(name) is not none })
    and (every topic: Name { count_in(bank, names, topic) == (counts.get(topic) else 0) })
    and are_together(bank, names)
}

pub spec fn topic_of(bank: Bank, name: Name) -> Name? { bank.entries.row(name)?.question.topic }

pub spec fn count_in(bank: Bank, names: [Name], topic: Name) -> Int {
  names.count(name => topic_of(bank, name) == topic)
}

// A block is a passage's questions, or one question that has no passage.
pub type Block = passage(Name) | single(Name)

pub spec fn block_of(bank: Bank, name: Name) -> Block {
  if bank.entries.row(name)?.question.passage is some(passage) {
    :passage(passage)
  } else {
    :single(name)
  }
}

pub spec fn are_together(bank: Bank, names: [Name]) -> Bool {
  every last in 0..names.size {
    every first in 0..last {
      if block_of(bank, names[first]) == block_of(bank, names[last]) {
        every between in first..last {
          block_of(bank, names[between]) == block_of(bank, names[last])
        }
      }
    }
  }
}

pub spec fn share_no_block(bank: Bank, some_names: [Name], others: [Name]) -> Bool {
  every name in some_names {
    every other in others { block_of(bank, name) != block_of(bank, other) }
  }
}

pub proof fn join_blocks(bank: Bank, front: [Name], back: [Name]) {
  require are_together(bank, front), are_together(bank, back), share_no_block(bank, front, back)
  claim are_together(bank, front + back)
  claim if front.all_distinct(name => name) and back.all_distinct(name => name) {
    (front + back).all_distinct(name => name)
  }
}

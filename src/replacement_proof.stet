// Why a draft keeps its counts and its order when an offer fills the gap that its target leaves.
part of replacement

// Those of these questions that are in one block with this one.
spec fn block_with(bank: Bank, names: [Name], question: Name) -> [Name] {
  names.filter(name => block_of(bank, name) == block_of(bank, question))
}

// The gap keeps all but the outgoing questions, and wants as many in each topic as those have.
spec fn is_left_by(bank: Bank, gap: Gap, names: [Name], target: Target) -> Bool {
  gap.kept == names.filter(name => not target.outgoing.has(name))
    and arrangement.has_counts(bank, target.outgoing, gap.topics)
}

spec fn fills(bank: Bank, incoming: [Name], gap: Gap) -> Bool {
  is_arranged(bank, incoming, gap.topics) and arrangement.share_no_block(bank, incoming, gap.kept)
}

proof fn stays_distinct(
  bank: Bank,
  names: [Name],
  target: Target,
  gap: Gap,
  at: Size,
  incoming: [Name],
) {
  require is_left_by(bank, gap, names, target), fills(bank, incoming, gap)
  claim if names.all_distinct(name => name) and at <= gap.kept.size {
    (gap.kept[..at] + incoming + gap.kept[at..]).all_distinct(name => name)
  }
}

proof fn stays_arranged(
  bank: Bank,
  draft: Draft,
  target: Target,
  gap: Gap,
  at: Size,
  incoming: [Name],
) {
  require is_left_by(bank, gap, draft.questions, target), fills(bank, incoming, gap)
  require draft.questions.find_where(name => target.outgoing.has(name)) == at
  require if draft.questions.all_distinct(name => name) {
    is_permutation(block_with(bank, draft.questions, target.question), target.outgoing)
  }

  claim if is_arranged(bank, draft.questions, draft.mix.topics) {
    at <= gap.kept.size
      and is_arranged(bank, gap.kept[..at] + incoming + gap.kept[at..], draft.mix.topics)
  }

  if is_arranged(bank, draft.questions, draft.mix.topics) {
    block = block_of(bank, target.question)
    leaving = block_with(bank, draft.questions, target.question)
    prove every name in draft.questions { target.outgoing.has(name) == leaving.has(name) }
    prove every name in draft.questions {
      target.outgoing.has(name) == (block_of(bank, name) == block)
    }

    // The order of the outgoing questions makes no difference to their topics' counts.
    prove every topic: Name {
      count_in(bank, leaving, topic) == count_in(bank, target.outgoing, topic)
    }

    arrangement.replace_block(
      bank, draft.questions, draft.mix.topics, block, at, gap.kept, incoming, gap.topics,
    )
  }
}

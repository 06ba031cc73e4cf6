// Picks a draft's questions, by turning the bank into a puzzle for the search.
part assembly_proof

import ./arrangement { Block, block_of, count_in, topic_of }
import ./bank { Bank }
import ./history { History }
import ./mix { Count }
import ./puzzle { Puzzle, Unit, size_in }
import ./rejection { Rejection }
import ./search
import ./values { Difficulty, Name, Spread }

// A part of a draft that has to be filled, and the questions that stay around it. The spread is
// below zero for a difficulty that those already have too much of.
pub data Gap {
  students: List<Name>,
  kept: List<Name> = [],
  topics: Map<Name, Count>,
  spread: Spread,
}

// The questions for a gap, in the paper's order.
pub data Filling { questions: List<Name>, may_have_extra_repeats: Bool }

// Returns the lines that end the reply that first shows these questions.
pub fn Filling.warnings(self) -> List<Text> {
  if @may_have_extra_repeats { ["warning fewer repeats may be possible"] } else { [] }
}

pub fn fill(
  bank: Bank,
  history: History,
  gap: Gap,
  seed: Int,
  is_allowed: fn(Name) -> Bool,
) -> Filling {
  claim if succeeds { arrangement.is_arranged(bank, result.questions, gap.topics) }
  claim if succeeds { arrangement.share_no_block(bank, result.questions, gap.kept) }

  topics = gap.topics.keys()
  clashing = Set.of(gap.kept + gap.kept.flat_map(name => bank.giveaways_of(name)))
  groups = active_groups(bank, except: bank.passages_of(gap.kept)).filter(group => {
    group.all(it => gap.topics.has(it.topic) and is_allowed(it.name) and not clashing.has(it.name))
      and not has_giveaway(bank, group)
  })

  puzzle = Puzzle {
    units: units_of(bank, groups, topics, history.count_sightings(gap.students)),
    counts: gap.topics.values().map(count => Size(count)),
    spread: gap.spread,
  }

  // Any of these groups fits the gap, so all that's left for the search to get right is the counts.
  prove are_blocks(bank, groups)
  prove every group in groups {
    every it in group { gap.topics.has(it.topic) and not gap.kept.has(it.name) }
  }

  prove every group in groups {
    every it in group {
      every other in gap.kept { block_of(bank, it.name) != block_of(bank, other) }
    }
  }

  match search.solve(puzzle, seed) {
    :found(units, may_have_extra_repeats) => {
      order = units.sorted_by(unit => puzzle.units[unit].shares[0].topic)
      prove puzzle.is_solved_by(order)
      names = names_in(groups, order)
      proof names_are_arranged(bank, groups, order)
      prove every at, topic in topics { count_in(bank, names, topic) == puzzle.counts[at] } by {
        names_have_supply(bank, groups, puzzle, order, at, topic)
      }

      prove every name in names {
        topic_of(bank, name) is some(topic) and gap.topics.has(topic)
      }

      Filling { questions: names, may_have_extra_repeats }
    }
    :impossible => fail Rejection(:short, explain_shortage(puzzle, topics))
    :gave_up => fail Rejection(:gave_up, "no way to meet the counts was found in time")
  }
}

data Candidate { name: Name, topic: Name, difficulty: Difficulty, position: Size }

// The questions that have to be taken together, in the order in which they're asked.
type Group = List<Candidate>

fn names_in(groups: [Group], order: [Size]) -> List<Name> {
  claim result == flattened(groups, order)

  var names = List<Name>()
  for unit in order { names.append(groups[unit].map(candidate => candidate.name)) }

  names
}

// Groups the questions that aren't retired, apart from those of some passages.
fn active_groups(bank: Bank, except: Set<Name>) -> List<Group> {
  claim are_blocks(bank, result)
  claim every group in result {
    if first_block(bank, group) is some(:passage(passage)) { not except.has(passage) }
  }

  var groups = List<Group>(), passages = Map<Name, Group>()
  for row in bank.entries.all() {
    invariant every group in groups {
      first_block(bank, group) is some(:single(name)) and not _rest.rows_left().has(name)
    }

    invariant every passage, group in passages {
      is_block(bank, group, :passage(passage))
        and every it in group { not _rest.rows_left().has(it.name) }
    }

    entry = row.value()
    if entry.is_retired { continue }
    candidate = Candidate {
      name: row.key(),
      topic: entry.question.topic,
      difficulty: entry.question.difficulty,
      position: entry.position,
    }

    match entry.question.passage {
      some(passage) => passages.get_or_insert(passage, []).push(candidate)
      none => groups.push([candidate])
    }
  }

  for passage, group in passages {
    invariant are_blocks(bank, groups)
    invariant every earlier in groups {
      if first_block(bank, earlier) is some(:passage(name)) {
        not except.has(name) and not _rest.has(name)
      }
    }

    if not except.has(passage) {
      groups.push(group.sorted_by(candidate => candidate.position))
    }
  }

  groups
}

fn has_giveaway(bank: Bank, group: Group) -> Bool {
  if group.size == 1 { return false }
  names = Set.of(group.map(candidate => candidate.name))
  group.any(candidate => bank.giveaways_of(candidate.name).any(other => names.has(other)))
}

fn units_of(bank: Bank, groups: [Group], topics: [Name], sightings: Map<Name, Size>) -> List<Unit> {
  proved require topics.all_distinct(topic => topic)
  claim result.size == groups.size
  claim every unit, group in groups { has_sizes_of(result[unit], group, topics) }

  var units = List.filled(groups.size, Unit {}), unit_of = Map<Name, Size>()
  for at, group in groups {
    // The units before this one are finished, and the rest are still empty.
    invariant every done in 0..at { has_sizes_of(units[done], groups[done], topics) }
    invariant every later in at..units.size { units[later].shares.is_empty() }

    for added, candidate in group {
      invariant has_sizes_of(units[at], group[..added], topics)

      topic = topics.find(candidate.topic) else panic("a usable group has only the mix's topics")
      units[at].add_question(topic, candidate.difficulty, sightings.get(candidate.name) else 0)
      unit_of[candidate.name] = at
    }
  }

  for row in bank.giveaways.all() {
    (first, second) = row.key()
    if unit_of.get(first) is some(unit) and unit_of.get(second) is some(rival) {
      units[unit].rivals.push(rival)
    }
  }

  // Two passages may be rivals through several of their questions.
  for edit unit in units { unit.rivals = Set.of(unit.rivals).keys() }

  units
}

fn explain_shortage(puzzle: Puzzle, topics: [Name]) -> Text {
  for topic, count in puzzle.counts {
    usable =
      puzzle.units.sum(unit => unit.shares.first_where(share => share.topic == topic)?.size else 0)
    if usable < count {
      return "{topics[topic]} has {usable.with_noun("usable question")}"
    }
  }

  "those counts can't be met with passages kept whole and giveaways kept apart"
}

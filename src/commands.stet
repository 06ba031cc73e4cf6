// The commands that write. Each edits a copy of the State, which is discarded if the command is
// rejected, so a command doesn't have to undo its earlier edits.
import ./aging
import ./arrangement
import ./assembly
import ./bank { Bank }
import ./drafts { Draft, Number }
import ./history { History }
import ./invariants
import ./promises
import ./protocol { Command }
import ./queries
import ./question { Question }
import ./rejection { Rejection }
import ./replacement { Offer }
import ./state { State }
import ./values { Name }

// Returns the lines of the reply. The claims follow the parts of promises.stet.
pub fn run(edit state: State, command: Command, now: Moment) -> List<Text> {
  // The bank
  claim if succeeds { promises.bank_follows(old state.bank, state.bank, command) }
  claim if succeeds { promises.makes_no_copy(old state.bank, state.bank) }

  // The drafts
  claim if succeeds { promises.drafts_follow(old state, state, command) }
  claim if succeeds { promises.keeps_questions_distinct(old state, state) }
  claim if succeeds { promises.only_swap_upsets(old state, state, command) }
  claim promises.swap_follows(old state, state, command, succeeds)

  // COMMIT
  claim promises.commit_follows(old state, state, command, succeeds)
  claim if succeeds { promises.commit_prints(state.history, command, result) }

  // The rolls
  claim promises.others_keep_history(old state.history, state.history, command)
  claim if succeeds and invariants.amends_only_tests(old state.history) {
    promises.rolls_follow(old state, state, command)
  }

  claim promises.give_follows(old state, state, command, succeeds)
  claim if succeeds and invariants.remembers_every_test(old state.history) {
    promises.gives_no_surprise(old state.history, state.history, command)
  }

  claim promises.absent_follows(old state.history, state.history, command, succeeds)

  match command {
    :enroll(student) => state.roster.enroll(student, now)
    :add_passage(name, passage) => state.bank.add_passage(name, passage)
    :add_question(name, question) => state.bank.add_question(name, question)
    :correct_passage(name, passage) => state.bank.correct_passage(name, passage)
    :correct_question(name, question) => return correct_question(edit state, name, question)
    :set_retired(name, is_retired) => state.bank.set_retired(name, is_retired)
    :mark_giveaway(first, second) => return mark_giveaway(edit state.bank, first, second)
    :unmark_giveaway(first, second) => state.bank.unmark_giveaway(first, second)
    :open_draft(students, mix) => return open_draft(edit state, Draft { students, mix })
    :swap_question(number, outgoing, incoming) =>
      return swap_question(edit state, number, outgoing, incoming)
    :regroup(number, students) => return regroup(edit state, number, students)
    :approve(number, questions, students) => return approve(edit state, number, questions, students)
    :abandon(number) => state.drafts.close(number)
    :commit(number) => return commit(edit state, number)
    :give(number, student, approved) => return give(edit state, number, student, approved)
    :mark_absent(number, students) => return mark_absent(edit state.history, number, students)
  }

  []
}

pub fn take_offer(edit state: State, offer: Offer) -> List<Text> {
  claim identical(state.history, old state.history)
  claim identical(state.bank, old state.bank)
  claim if succeeds { promises.takes_just(old state, state, offer.target.draft) }
  claim if succeeds { promises.keeps_questions_distinct(old state, state) }
  claim if succeeds {
    every number: Number { promises.keeps_arranged(old state, state, number) }
  }

  save_and_show(edit state, offer.target.draft, replacement.after_taking(state, offer))
}

// ## The bank

// A draft's counts and order rest on each of its questions' topic and passage.
fn correct_question(edit state: State, name: Name, take corrected: Question) -> List<Text> {
  claim if succeeds {
    every number: Number { promises.keeps_arranged(old state, state, number) }
  }

  current = state.bank.entry(name).question
  changes_passage = corrected.passage != current.passage
  is_moved = corrected.topic != current.topic or changes_passage
  if is_moved and state.drafts.first_with(name) is some(number) {
    fail Rejection(:in_use, "draft {number} has {name}, so its topic and passage can't change")
  }

  state.bank.correct_question(name, corrected)
  if not changes_passage { return [] }
  state.bank.giveaways_of(name)
    .flat_map(partner => warn_of_shared_passage(state.bank, name, partner))
}

fn mark_giveaway(edit bank: Bank, first: Name, second: Name) -> List<Text> {
  bank.mark_giveaway(first, second)
  warn_of_shared_passage(bank, first, second)
}

fn warn_of_shared_passage(bank: Bank, first: Name, second: Name) -> List<Text> {
  passage = bank.entry(first).question.passage else return []
  if bank.entry(second).question.passage != passage { return [] }
  ["warning passage {passage} can only be used if {first} or {second} is retired"]
}

// ## The drafts

// The number seeds the search, so that asking again gives a different draft.
fn open_draft(edit state: State, take draft: Draft) -> List<Text> {
  claim identical(state, State { ..old state, drafts: state.drafts })
  claim if succeeds {
    opened = Number((old state).drafts.opened_count + 1)
    state.drafts.opened_count == Int(opened)
      and state.drafts.open.differs_only_at((old state).drafts.open, opened)
      and state.drafts.open.row(opened) is some(saved)
      and identical(saved, Draft { ..old draft, questions: saved.questions })
      and arrangement.is_arranged(state.bank, saved.questions, saved.mix.topics)
  }

  for student in draft.students { state.roster.check_enrolled(student) }

  number = state.drafts.next_number()
  gap = assembly.Gap {
    students: draft.students,
    topics: draft.mix.topics,
    spread: draft.mix.spread,
  }

  filling = assembly.fill(state.bank, state.history, gap, Int(number), _ => true)
  draft.questions = filling.questions
  save_and_show(edit state, number, draft) + filling.warnings()
}

fn swap_question(edit state: State, number: Number, outgoing: Name, incoming: Name) -> List<Text> {
  claim promises.swap_follows(
    old state,
    state,
    :swap_question(number, outgoing, incoming),
    succeeds,
  )

  edit_draft(
    edit state,
    number,
    (draft, current) => draft.swap_question(current.bank, outgoing, incoming),
  )
}

fn regroup(edit state: State, number: Number, students: [Name]) -> List<Text> {
  claim if succeeds {
    promises.drafts_follow(old state, state, :regroup(number, students))
  }

  edit_draft(edit state, number, (draft, current) => {
    for student in students { current.roster.check_enrolled(student) }

    draft.regroup(students)
  })
}

fn approve(edit state: State, number: Number, questions: [Name], students: [Name]) -> List<Text> {
  edit_draft(
    edit state,
    number,
    (draft, current) => draft.approve(current.history, questions, students),
  )
}

// Changes an open draft, and replies as SHOW does.
fn edit_draft(
  edit state: State,
  number: Number,
  change: fn(edit Draft, State) fails Rejection,
) -> List<Text> {
  var draft = state.drafts.get(number)
  change(edit draft, state)
  save_and_show(edit state, number, draft)
}

fn save_and_show(edit state: State, number: Number, take draft: Draft) -> List<Text> {
  state.drafts.save(number, draft)
  queries.show_draft(state, number)
}

// ## The tests and their rolls

// Committing again changes nothing, so a client that lost the reply can safely retry.
fn commit(edit state: State, number: Number) -> List<Text> {
  if not state.history.papers.has(number) {
    state.history.commit(state.bank, number, state.drafts.get(number))
    state.drafts.close(number)
  }

  state.history.paper(number).lines(number)
}

fn give(edit state: State, number: Number, student: Name, approved: [Name]) -> List<Text> {
  state.roster.check_enrolled(student)
  state.history.give(number, student, approved)
  aging.warnings(state.bank, state.history.paper(number))
}

fn mark_absent(edit history: History, number: Number, students: [Name]) -> List<Text> {
  history.mark_absent(number, students)
  queries.list_roll(history, number)
}

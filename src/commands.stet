// The commands that write. Each edits a copy of the State, which is discarded if the command is
// rejected, so a command doesn't have to undo its earlier edits.
import ./aging
import ./arrangement
import ./assembly
import ./bank { Bank }
import ./drafts { Draft, Number }
import ./invariants
import ./layout
import ./promises
import ./protocol { Command }
import ./queries
import ./question { Question }
import ./rejection { Rejection }
import ./replacement { Offer }
import ./state { State }
import ./values { Name }

// Returns the lines of the reply.
pub fn run(edit state: State, command: Command, now: Moment) -> List<Text> {
  // No other command changes what anyone has seen.
  claim if command is not :commit(_) | :give(_, _, _) | :mark_absent(_, _) {
    identical(state.history, old state.history)
  }

  claim if succeeds { promises.marks_follow(old state.bank, state.bank, command) }
  claim if succeeds {
    promises.questions_follow(old state.bank, state.bank, command)
  }

  claim if succeeds {
    promises.passages_follow(old state.bank, state.bank, command)
  }

  claim if succeeds {
    promises.retirements_follow(old state.bank, state.bank, command)
  }

  claim if succeeds { promises.makes_no_copy(old state.bank, state.bank) }
  claim if succeeds { promises.drafts_follow(old state, state, command) }
  claim if succeeds and invariants.has_distinct_bank_questions(old state) {
    invariants.has_distinct_bank_questions(state)
  }

  // Only SWAP can upset a draft's counts or split a passage, and only in the draft that it names.
  claim if succeeds {
    every number: Number {
      (command is :swap_question(named, _, _) and named == number)
        or promises.keeps_arranged(old state, state, number)
    }
  }

  // SWAP takes any question that isn't retired or in the draft already.
  claim if command is :swap_question(number, outgoing, incoming) {
    succeeds == promises.may_swap(old state, number, outgoing, incoming)
      and if succeeds {
        state.drafts.open.row(number) is some(draft)
          and draft.questions.has(incoming)
          and not draft.questions.has(outgoing)
      }
  }

  // COMMIT goes through exactly when the draft that it names is ready, and is safe to send again.
  claim if command is :commit(number) {
    if (old state).history.papers.row(number) is none {
      succeeds == promises.may_commit(old state, number)
        and if succeeds { promises.commits(old state, state, number) }
    } else {
      succeeds and identical(state, old state)
    }
  }

  claim if succeeds and command is :commit(number) {
    state.history.papers.row(number) is some(saved) and layout.is_printing_of(result, saved, number)
  }

  claim if succeeds and invariants.amends_only_tests((old state).history) {
    promises.rolls_follow(old state, state, command)
  }

  // GIVE and ABSENT go through exactly when they should, and change just the sightings that they
  // should.
  claim if command is :give(number, student, approved) {
    succeeds
        == ((old state).roster.students.row(student) is not none
          and promises.may_give((old state).history, number, student, approved))
      and if succeeds {
        promises.gives_just((old state).history, state.history, number, student)
      }
  }

  claim if succeeds
      and command is :give(number, _, approved)
      and invariants.remembers_every_test((old state).history) {
    promises.gives_no_surprise((old state).history, state.history, number, approved)
  }

  claim if command is :mark_absent(number, students) {
    succeeds == promises.may_mark_absent((old state).history, number, students)
      and if succeeds {
        promises.takes_back_just((old state).history, state.history, number, students)
      }
  }

  match command {
    :enroll(student) => state.roster.enroll(student, now)
    :add_passage(name, passage) => state.bank.add_passage(name, passage)
    :add_question(name, question) => state.bank.add_question(name, question)
    :correct_passage(name, passage) => state.bank.correct_passage(name, passage)
    :correct_question(name, question) => return correct_question(edit state, name, question)
    :set_retired(name, is_retired) => state.bank.set_retired(name, is_retired)
    :mark_giveaway(first, second) => {
      state.bank.mark_giveaway(first, second)
      return warn_of_shared_passage(state.bank, first, second)
    }
    :unmark_giveaway(first, second) => state.bank.unmark_giveaway(first, second)
    :open_draft(students, mix) => return open_draft(edit state, Draft { students, mix })
    :swap_question(number, outgoing, incoming) => {
      var draft = state.drafts.get(number)
      draft.swap_question(state.bank, outgoing, incoming)
      state.drafts.save(number, draft)
      return queries.show_draft(state, number)
    }
    :regroup(number, students) => {
      var draft = state.drafts.get(number)
      for student in students { state.roster.check_enrolled(student) }

      draft.regroup(students)
      state.drafts.save(number, draft)
      return queries.show_draft(state, number)
    }
    :approve(number, questions, students) => {
      var draft = state.drafts.get(number)
      draft.approve(state.history, questions, students)
      state.drafts.save(number, draft)
      return queries.show_draft(state, number)
    }
    :abandon(number) => state.drafts.close(number)
    :commit(number) => {
      commit(edit state, number)
      return state.history.paper(number).lines(number)
    }
    :give(number, student, approved) => {
      state.roster.check_enrolled(student)
      state.history.give(number, student, approved)
      return aging.warnings(state.bank, state.history.paper(number))
    }
    :mark_absent(number, students) => {
      state.history.mark_absent(number, students)
      return queries.list_roll(state.history, number)
    }
  }

  []
}

pub fn take_offer(edit state: State, offer: Offer) -> List<Text> {
  claim identical(state.history, old state.history)
  claim identical(state.bank, old state.bank)
  claim if succeeds { promises.takes_just(old state, state, offer.target.draft) }
  claim if succeeds and invariants.has_distinct_bank_questions(old state) {
    invariants.has_distinct_bank_questions(state)
  }

  claim if succeeds {
    every number: Number { promises.keeps_arranged(old state, state, number) }
  }

  state.drafts.save(offer.target.draft, replacement.after_taking(state, offer))
  queries.show_draft(state, offer.target.draft)
}

// A draft's counts and order rest on each of its questions' topic and passage.
fn correct_question(edit state: State, name: Name, take corrected: Question) -> List<Text> {
  current = state.bank.entry(name).question
  changes_passage = corrected.passage != current.passage
  is_moved = corrected.topic != current.topic or changes_passage
  if is_moved and state.drafts.first_with(name) is some(number) {
    fail Rejection(:in_use, "draft {number} has {name}, so its topic and passage can't change")
  }

  state.bank.correct_question(name, corrected)
  if not changes_passage { return [] }
  state.bank.giveaways_of(name)
    .flat_map(partner => warn_of_shared_passage(state.bank, name, partner))
}

fn warn_of_shared_passage(bank: Bank, first: Name, second: Name) -> List<Text> {
  passage = bank.entry(first).question.passage else return []
  if bank.entry(second).question.passage != passage { return [] }
  ["warning passage {passage} can only be used if {first} or {second} is retired"]
}

// The number seeds the search, so that asking again gives a different draft.
fn open_draft(edit state: State, take draft: Draft) -> List<Text> {
  claim identical(state, State { ..old state, drafts: state.drafts })
  claim if succeeds {
    opened = Number((old state).drafts.opened_count + 1)
    state.drafts.opened_count == Int(opened)
      and state.drafts.open.differs_only_at((old state).drafts.open, opened)
      and state.drafts.open.row(opened) is some(saved)
      and identical(saved, Draft { ..old draft, questions: saved.questions })
      and arrangement.is_arranged(state.bank, saved.questions, saved.mix.topics)
  }

  for student in draft.students { state.roster.check_enrolled(student) }

  number = state.drafts.next_number()
  gap = assembly.Gap {
    students: draft.students,
    topics: draft.mix.topics,
    spread: draft.mix.spread,
  }

  filling = assembly.fill(state.bank, state.history, gap, Int(number), _ => true)
  draft.questions = filling.questions
  state.drafts.save(number, draft)
  queries.show_draft(state, number) + filling.warnings()
}

// Committing again changes nothing, so a client that lost the reply can safely retry.
fn commit(edit state: State, number: Number) {
  if state.history.papers.has(number) { return }
  state.history.commit(state.bank, number, state.drafts.get(number))
  state.drafts.close(number)
}

// What each command may do to the stored data, in the words of NOTES.md. commands.run is proved to
// keep these. They call none of the code that they judge, apart from `wording`, which says what a
// copy is and has tests of its own.
import ./arrangement
import ./bank { Bank }
import ./drafts { Draft, Number }
import ./history { Attendance, History }
import ./invariants
import ./protocol { Command }
import ./review
import ./state { State }
import ./values { Name }

// ## The bank

// Only GIVEAWAY makes a mark, and it stays until UNMARK names that very pair.
pub spec fn marks_follow(before: Bank, after: Bank, command: Command) -> Bool {
  every pair: (Name, Name) {
    is_marked(after, pair) == match command {
      :mark_giveaway(first, second) if is_pair(pair, first, second) => true
      :unmark_giveaway(first, second) if is_pair(pair, first, second) => false
      else => is_marked(before, pair)
    }
  }
}

spec fn is_marked(bank: Bank, pair: (Name, Name)) -> Bool {
  bank.giveaways.row(pair) is not none or bank.giveaways.row((pair.1, pair.0)) is not none
}

spec fn is_pair(pair: (Name, Name), first: Name, second: Name) -> Bool {
  pair == (first, second) or pair == (second, first)
}

// Each question is as the teacher last wrote it.
pub spec fn questions_follow(before: Bank, after: Bank, command: Command) -> Bool {
  every name: Name {
    after.entries.row(name)?.question == match command {
      :add_question(named, question) | :correct_question(named, question) if named == name =>
        some(question)
      else => before.entries.row(name)?.question
    }
  }
}

// So is each passage.
pub spec fn passages_follow(before: Bank, after: Bank, command: Command) -> Bool {
  every name: Name {
    after.passages.row(name) == match command {
      :add_passage(named, passage) | :correct_passage(named, passage) if named == name =>
        some(passage)
      else => before.passages.row(name)
    }
  }
}

// A question is retired from its RETIRE until its RESTORE.
pub spec fn retirements_follow(before: Bank, after: Bank, command: Command) -> Bool {
  every name: Name {
    (after.entries.row(name)?.is_retired == true) == match command {
      :set_retired(named, is_retired) if named == name => is_retired
      else => before.entries.row(name)?.is_retired == true
    }
  }
}

// Two questions or passages are only copies if they already were, as they may be in older data.
pub spec fn makes_no_copy(before: Bank, after: Bank) -> Bool {
  every first: Name {
    every second: Name {
      (if are_copied_questions(after, first, second) {
        are_copied_questions(before, first, second)
      })
        and if are_copied_passages(after, first, second) {
          are_copied_passages(before, first, second)
        }
    }
  }
}

spec fn are_copied_questions(bank: Bank, first: Name, second: Name) -> Bool {
  first != second
    and bank.entries.row(first) is some(one)
    and bank.entries.row(second) is some(other)
    and one.question.wording() == other.question.wording()
}

spec fn are_copied_passages(bank: Bank, first: Name, second: Name) -> Bool {
  first != second
    and bank.passages.row(first) is some(one)
    and bank.passages.row(second) is some(other)
    and one.wording() == other.wording()
}

// ## The drafts

// A command leaves every draft alone but the one that it opens or names.
pub spec fn drafts_follow(before: State, after: State, command: Command) -> Bool {
  every number: Number {
    was = before.drafts.open.row(number)
    now = after.drafts.open.row(number)
    match command {
      :open_draft(students, mix) if Int(number) == before.drafts.opened_count + 1 => now
          is some(draft)
        and draft.students == students
        and identical(draft.mix, mix)
        and draft.approvals.is_empty()
      :swap_question(named, outgoing, incoming) if named == number => was is some(earlier)
        and now is some(draft)
        and draft.is_swap_of(earlier, outgoing, incoming)
      :regroup(named, students) if named == number =>
        was is some(earlier) and now is some(draft) and draft.is_regrouping_of(earlier, students)
      :approve(named, questions, students) if named == number => was is some(earlier)
        and now is some(draft)
        and identical(draft, Draft { ..earlier, approvals: draft.approvals })
        and review.approves_just(before.history, earlier, draft, questions, students)
      :abandon(named) if named == number => now is none
      :commit(named) if named == number and before.history.papers.row(number) is none => now is none
      else => identical(now, was)
    }
  }
}

// A new draft has its exact counts and each passage's questions together, and a draft that had them
// still does.
pub spec fn keeps_arranged(before: State, after: State, number: Number) -> Bool {
  if is_arranged_if_open(before, number) { is_arranged_if_open(after, number) }
}

spec fn is_arranged_if_open(state: State, number: Number) -> Bool {
  if state.drafts.open.row(number) is some(draft) {
    arrangement.is_arranged(state.bank, draft.questions, draft.mix.topics)
  }
}

pub spec fn may_swap(state: State, number: Number, outgoing: Name, incoming: Name) -> Bool {
  state.drafts.open.row(number) is some(draft)
    and draft.questions.has(outgoing)
    and not draft.questions.has(incoming)
    and state.bank.entries.row(incoming)?.is_retired == false
}

// TAKE changes the questions of its cursor's draft, and nothing else. It may drop an approval, but
// never gives one.
pub spec fn takes_just(before: State, after: State, number: Number) -> Bool {
  after.drafts.open.differs_only_at(before.drafts.open, number)
    and before.drafts.open.row(number) is some(earlier)
    and after.drafts.open.row(number) is some(draft)
    and draft.has_same_request(earlier)
    and every key, approval in draft.approvals {
      draft.questions.has(key.1) and earlier.approvals.get(key) == approval
    }
}

// ## The tests

// The test is made from the open draft with its number, and only that draft's students see
// anything.
pub spec fn commits(before: State, after: State, number: Number) -> Bool {
  before.drafts.open.row(number) is some(draft)
    and after.history.papers.row(number) is some(paper)
    and paper.is_made_from(before.bank, draft)
    and after.history.papers.differs_only_at(before.history.papers, number)
    and history.marks_just(
      after.history.seen,
      before.history.seen,
      draft.students,
      draft.questions,
      history.Sighting { latest_test: number },
    )
}

pub spec fn may_commit(state: State, number: Number) -> Bool {
  state.drafts.open.row(number) is some(draft) and review.is_ready(state.bank, state.history, draft)
}

// ## The rolls

// Only COMMIT, GIVE and ABSENT change a roll, and only for their own test and students.
pub spec fn rolls_follow(before: State, after: State, command: Command) -> Bool {
  every key: (Number, Name) {
    (number, student) = key
    after.history.on_roll(number, student) == match command {
      :commit(named)
        if named == number
          and before.history.papers.row(number) is none => if before.drafts.open.row(number)
                is some(draft)
              and draft.students.has(student) {
                some(Attendance.present)
              } else {
                none
              }
      :give(named, given, _) if named == number and given == student => some(Attendance.present)
      :mark_absent(named, students) if named == number and students.has(student) =>
        some(Attendance.absent)
      else => before.history.on_roll(number, student)
    }
  }
}

// If GIVE hands a student a question that another test gave them, its list named that question.
// This compares the papers and their rolls, so it doesn't rely on the record of who has seen what.
pub spec fn gives_no_surprise(
  before: History,
  after: History,
  number: Number,
  approved: [Name],
) -> Bool {
  every key: (Name, Name) {
    if after.gave(number, key)
        and not before.gave(number, key)
        and invariants.was_given(before, key, except: number) {
      approved.has(key.1)
    }
  }
}

// When COMMIT goes through, and what it does.
part of promises

// COMMIT goes through exactly when the draft that it names is ready, and is safe to send again.
pub spec fn commit_follows(
  before: State,
  after: State,
  command: Command,
  is_accepted: Bool,
) -> Bool {
  :commit(number) = command else return true
  if before.history.papers.row(number) is none {
    is_accepted == may_commit(before, number)
      and if is_accepted { commits_just(before, after, number) }
  } else {
    is_accepted and identical(after, before)
  }
}

// Its reply is the test as it's saved.
pub spec fn commit_prints(after: History, command: Command, reply: [Text]) -> Bool {
  :commit(number) = command else return true
  after.papers.row(number) is some(saved) and layout.is_printing_of(reply, saved, number)
}

// ## When a draft is ready

spec fn may_commit(state: State, number: Number) -> Bool {
  state.drafts.open.row(number) is some(draft) and is_ready(state.bank, state.history, draft)
}

pub spec fn is_ready(bank: Bank, history: History, draft: Draft) -> Bool {
  has_none_retired(bank, draft.questions)
    and has_no_giveaway(bank, draft.questions)
    and has_whole_passages(bank, draft.questions)
    and arrangement.has_no_split(bank, draft.questions)
    and arrangement.has_counts(bank, draft.questions, draft.mix.topics)
    and has_repeats_approved(history, draft)
}

pub spec fn has_none_retired(bank: Bank, questions: [Name]) -> Bool {
  every name in questions { bank.entries.row(name)?.is_retired != true }
}

pub spec fn has_no_giveaway(bank: Bank, questions: [Name]) -> Bool {
  every first in questions {
    every second in questions { bank.giveaways.row((first, second)) is none }
  }
}

pub spec fn has_whole_passages(bank: Bank, questions: [Name]) -> Bool {
  every name: Name { not is_left_out(bank, questions, name) }
}

pub spec fn is_left_out(bank: Bank, questions: [Name], name: Name) -> Bool {
  bank.entries.row(name) is some(entry)
    and not entry.is_retired
    and entry.question.passage is some(passage)
    and bank.uses_passage(questions, passage)
    and not questions.has(name)
}

pub spec fn has_repeats_approved(history: History, draft: Draft) -> Bool {
  every question in draft.questions {
    every student in draft.students {
      if history.seen.row((student, question)) is some(sighting) {
        draft.approvals.get((student, question)) == sighting
      }
    }
  }
}

// ## What's saved

// The test is made from the open draft with its number, and only that draft's students see
// anything.
spec fn commits_just(before: State, after: State, number: Number) -> Bool {
  before.drafts.open.row(number) is some(draft)
    and after.history.papers.row(number) is some(paper)
    and paper.is_made_from(before.bank, draft)
    and after.history.papers.differs_only_at(before.history.papers, number)
    and marks_just(
      before.history.seen,
      after.history.seen,
      draft.students,
      draft.questions,
      Sighting { latest_test: number },
    )
}

// Each of these students has now seen each of these questions, and nothing else is different.
pub spec fn marks_just(
  before: Sightings,
  after: Sightings,
  students: [Name],
  questions: [Name],
  sighting: Sighting,
) -> Bool {
  every key: (Name, Name) {
    if students.has(key.0) and questions.has(key.1) {
      after.row(key) == sighting
    } else {
      after.row(key) == before.row(key)
    }
  }
}

// What each command may do to the open drafts.
part of promises

// A command leaves every draft alone but the one that it opens or names.
pub spec fn drafts_follow(before: State, after: State, command: Command) -> Bool {
  every number: Number {
    was = before.drafts.open.row(number)
    now = after.drafts.open.row(number)
    match command {
      :open_draft(students, mix) if Int(number) == before.drafts.opened_count + 1 => now
          is some(draft)
        and draft.students == students
        and identical(draft.mix, mix)
        and draft.approvals.is_empty()
      :swap_question(named, outgoing, incoming) if named == number => was is some(earlier)
        and now is some(draft)
        and swaps_just(earlier, draft, outgoing, incoming)
      :regroup(named, students) if named == number =>
        was is some(earlier) and now is some(draft) and regroups_just(earlier, draft, students)
      :approve(named, questions, students) if named == number => was is some(earlier)
        and now is some(draft)
        and identical(draft, Draft { ..earlier, approvals: draft.approvals })
        and approves_just(before.history, earlier, draft, questions, students)
      :abandon(named) if named == number => now is none
      :commit(named) if named == number and before.history.papers.row(number) is none => now is none
      else => identical(now, was)
    }
  }
}

pub spec fn keeps_questions_distinct(before: State, after: State) -> Bool {
  if invariants.has_distinct_bank_questions(before) {
    invariants.has_distinct_bank_questions(after)
  }
}

// Only SWAP can upset a draft's counts or split a passage, and only in the draft that it names.
pub spec fn only_swap_upsets(before: State, after: State, command: Command) -> Bool {
  every number: Number {
    (command is :swap_question(named, _, _) and named == number)
      or keeps_arranged(before, after, number)
  }
}

// A new draft has its exact counts and each passage's questions together, and a draft that had them
// still does.
pub spec fn keeps_arranged(before: State, after: State, number: Number) -> Bool {
  if is_arranged_if_open(before, number) { is_arranged_if_open(after, number) }
}

spec fn is_arranged_if_open(state: State, number: Number) -> Bool {
  if state.drafts.open.row(number) is some(draft) {
    arrangement.is_arranged(state.bank, draft.questions, draft.mix.topics)
  }
}

// ## SWAP

// SWAP takes any question that isn't retired or in the draft already.
pub spec fn swap_follows(before: State, after: State, command: Command, is_accepted: Bool) -> Bool {
  :swap_question(number, outgoing, incoming) = command else return true
  is_accepted == may_swap(before, number, outgoing, incoming)
    and if is_accepted {
      after.drafts.open.row(number) is some(draft)
        and draft.questions.has(incoming)
        and not draft.questions.has(outgoing)
    }
}

spec fn may_swap(state: State, number: Number, outgoing: Name, incoming: Name) -> Bool {
  state.drafts.open.row(number) is some(draft)
    and draft.questions.has(outgoing)
    and not draft.questions.has(incoming)
    and state.bank.entries.row(incoming)?.is_retired == false
}

// The new question is where the old one was, and the old one's approvals are gone. Nothing else is
// different.
pub spec fn swaps_just(before: Draft, after: Draft, outgoing: Name, incoming: Name) -> Bool {
  identical(after, Draft { ..before, questions: after.questions, approvals: after.approvals })
    and after.questions.size == before.questions.size
    and (every at, name in before.questions {
      after.questions[at] == if name == outgoing { incoming } else { name }
    })
    and every key: (Name, Name) {
      after.approvals.get(key) == if key.1 == outgoing { none } else { before.approvals.get(key) }
    }
}

// ## GROUP

// The draft has these students, and those who stay have the approvals that they had. No one else
// has any.
pub spec fn regroups_just(before: Draft, after: Draft, students: [Name]) -> Bool {
  after.students == students
    and identical(after, Draft { ..before, students: after.students, approvals: after.approvals })
    and every key: (Name, Name) {
      after.approvals.get(key) == if students.has(key.0) { before.approvals.get(key) } else { none }
    }
}

// ## APPROVE

// Those of these students who have seen these questions now have an approval for them, as of their
// latest sighting. No other approval is different.
pub spec fn approves_just(
  history: History,
  before: Draft,
  after: Draft,
  questions: [Name],
  students: [Name],
) -> Bool {
  every key: (Name, Name) {
    if students.has(key.0) and questions.has(key.1) and history.seen.row(key) is some(sighting) {
      after.approvals.get(key) == sighting
    } else {
      after.approvals.get(key) == before.approvals.get(key)
    }
  }
}

// ## TAKE

// TAKE changes the questions of its cursor's draft, and nothing else. It may drop an approval, but
// never gives one.
pub spec fn takes_just(before: State, after: State, number: Number) -> Bool {
  after.drafts.open.differs_only_at(before.drafts.open, number)
    and before.drafts.open.row(number) is some(earlier)
    and after.drafts.open.row(number) is some(draft)
    and changes_just_questions(earlier, draft)
}

pub spec fn changes_just_questions(before: Draft, after: Draft) -> Bool {
  after.students == before.students
    and identical(after.mix, before.mix)
    and every key, approval in after.approvals {
      after.questions.has(key.1) and before.approvals.get(key) == approval
    }
}

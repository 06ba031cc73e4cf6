// What's true of the stored data, and of every change to it. State.rules has each change prove
// these, so they also cover commands that are added later. None of this runs.
import ./arrangement
import ./drafts { Number }
import ./history { History, Sighting }
import ./promises
import ./state { State }
import ./values { Name }

// ## The data

pub spec fn hold_in(state: State) -> Bool {
  has_distinct_numbers(state)
    and remembers_every_test(state.history)
    and amends_only_tests(state.history)
    and has_nothing_ahead(state)
    and has_distinct_bank_questions(state)
}

pub proof fn hold_at_first() { claim hold_in(State {}) }

// A number is an open draft's or a test's but never both, and the next one is neither's.
spec fn has_distinct_numbers(state: State) -> Bool {
  every number: Number {
    is_draft = state.drafts.open.row(number) is not none
    is_test = state.history.papers.row(number) is not none
    not (is_draft and is_test)
      and if is_draft or is_test { Int(number) <= state.drafts.opened_count }
  }
}

// Every open draft's questions are in the bank, and none is there twice.
pub spec fn has_distinct_bank_questions(state: State) -> Bool {
  every number: Number {
    if state.drafts.open.row(number) is some(draft) {
      arrangement.are_distinct_bank_questions(state.bank, draft.questions)
    }
  }
}

// A student counts as having seen a question exactly when they're present on the roll of a test
// that has it.
pub spec fn remembers_every_test(history: History) -> Bool {
  every key: (Name, Name) {
    if history.seen.row(key) is some(sighting) {
      history.gave(sighting.latest_test, key)
    } else {
      every number: Number { not history.gave(number, key) }
    }
  }
}

// Only a committed test has a roll, so a new one starts with just its draft's students.
pub spec fn amends_only_tests(history: History) -> Bool {
  every key: (Number, Name) {
    if history.amendments.row(key) is not none { history.papers.row(key.0) is not none }
  }
}

// No sighting or approval names a test or a revision that's still to come.
spec fn has_nothing_ahead(state: State) -> Bool {
  state.history.revision >= 0 and every key: (Name, Name) {
    (if state.history.seen.row(key) is some(sighting) { is_past(state.history, sighting) })
      and every number: Number {
        if state.drafts.open.row(number) is some(draft)
            and draft.approvals.get(key) is some(approval) {
          is_past(state.history, approval)
        }
      }
  }
}

spec fn is_past(history: History, sighting: Sighting) -> Bool {
  history.papers.row(sighting.latest_test) is not none and sighting.revision <= history.revision
}

// ## A change

// A draft keeps the counts that it was opened with, and its number is never given to another.
pub spec fn keeps_counts(before: State, after: State) -> Bool {
  after.drafts.opened_count >= before.drafts.opened_count and every number: Number {
    if after.drafts.open.row(number) is some(draft) and Int(number) <= before.drafts.opened_count {
      before.drafts.open.row(number) is some(earlier) and identical(draft.mix, earlier.mix)
    }
  }
}

// A new test is made from the open draft that had its number, and that draft had no problem.
pub spec fn tests_come_from_ready_drafts(before: State, after: State) -> Bool {
  every number: Number {
    if after.history.papers.row(number) is some(paper)
        and before.history.papers.row(number) is none {
      before.drafts.open.row(number) is some(draft)
        and promises.is_ready(before.bank, before.history, draft)
        and paper.is_made_from(before.bank, draft)
    }
  }
}

// If a new test gives a student a question that another gave them, its draft had an approval for
// that. This compares the papers and their rolls, so it doesn't rely on the record of who has seen
// what.
pub spec fn repeats_were_approved(before: State, after: State) -> Bool {
  every number: Number {
    if before.history.papers.row(number) is none {
      every key: (Name, Name) {
        if after.history.gave(number, key) and was_given(after.history, key, except: number) {
          before.drafts.open.row(number) is some(draft) and draft.approvals.has(key)
        }
      }
    }
  }
}

pub spec fn was_given(history: History, key: (Name, Name), except: Number) -> Bool {
  any number: Number { number != except and history.gave(number, key) }
}

pub spec fn nobody_leaves_a_roll(before: History, after: History) -> Bool {
  every key: (Number, Name) {
    if before.on_roll(key.0, key.1) is not none { after.on_roll(key.0, key.1) is not none }
  }
}

// An approval that has lapsed never holds again. It lapses when the student's standing changes on
// the roll of any test that has the question, which includes a new test.
pub spec fn approvals_lapse_for_good(before: State, after: State) -> Bool {
  every number: Number {
    every key: (Name, Name) {
      if before.drafts.open.row(number) is some(draft)
          and draft.approvals.get(key) is some(approval)
          and after.history.seen.row(key) == approval {
        before.history.seen.row(key) == approval and every other: Number {
          if after.history.asks(other, key.1) {
            after.history.on_roll(other, key.0) == before.history.on_roll(other, key.0)
          }
        }
      }
    }
  }
}

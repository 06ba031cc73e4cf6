// What's true of the stored data, and of every change to it. State.rules has each change prove
// these, so they also cover commands that are added later. None of this runs.
import ./arrangement
import ./drafts { Number }
import ./history { History }
import ./paper { Paper }
import ./review
import ./state { State }
import ./values { Name }

// ## The data

pub spec fn hold_in(state: State) -> Bool {
  has_distinct_numbers(state) and remembers_every_test(state.history) and has_arranged_drafts(state)
}

pub proof fn hold_at_first() { claim hold_in(State {}) }

// A number is an open draft's or a test's but never both, and the next one is neither's.
spec fn has_distinct_numbers(state: State) -> Bool {
  every number: Number {
    is_draft = state.drafts.open.row(number) is not none
    is_test = state.history.papers.row(number) is not none
    not (is_draft and is_test)
      and if is_draft or is_test { Int(number) <= state.drafts.opened_count }
  }
}

// Every open draft has its exact counts, no question twice, and each passage's questions together.
pub spec fn has_arranged_drafts(state: State) -> Bool {
  every number: Number {
    if state.drafts.open.row(number) is some(draft) {
      arrangement.is_arranged(state.bank, draft.questions, draft.mix.topics)
    }
  }
}

// A student counts as having seen a question exactly when some test gave it to them.
spec fn remembers_every_test(history: History) -> Bool {
  every key: (Name, Name) {
    if history.seen.row(key) is some(sighting) {
      history.papers.row(sighting.latest_test) is some(paper) and gives(paper, key)
    } else {
      every number: Number {
        if history.papers.row(number) is some(paper) { not gives(paper, key) }
      }
    }
  }
}

// The key is a student and a question.
spec fn gives(paper: Paper, key: (Name, Name)) -> Bool {
  paper.students.has(key.0) and any item in paper.items { item.name == key.1 }
}

// ## A change

// A draft keeps the counts that it was opened with, and its number is never given to another.
pub spec fn keeps_counts(before: State, after: State) -> Bool {
  after.drafts.opened_count >= before.drafts.opened_count and every number: Number {
    if after.drafts.open.row(number) is some(draft) and Int(number) <= before.drafts.opened_count {
      before.drafts.open.row(number) is some(earlier) and identical(draft.mix, earlier.mix)
    }
  }
}

// A new test is made from the open draft that had its number, and that draft had no problem.
pub spec fn tests_come_from_ready_drafts(before: State, after: State) -> Bool {
  every number: Number {
    if after.history.papers.row(number) is some(paper)
        and before.history.papers.row(number) is none {
      before.drafts.open.row(number) is some(draft)
        and review.is_ready(before.bank, before.history, draft)
        and paper.is_made_from(before.bank, draft)
    }
  }
}

// If two tests give a student the same question, the later one's draft had an approval for that.
// This compares the papers themselves, so it doesn't rely on the record of who has seen what.
pub spec fn repeats_were_approved(before: State, after: State) -> Bool {
  every number: Number {
    if after.history.papers.row(number) is some(paper)
        and before.history.papers.row(number) is none {
      every key: (Name, Name) {
        if gives(paper, key) and was_given(after.history, key, except: number) {
          before.drafts.open.row(number) is some(draft) and draft.approvals.has(key)
        }
      }
    }
  }
}

spec fn was_given(history: History, key: (Name, Name), except: Number) -> Bool {
  any number: Number {
    number != except and history.papers.row(number) is some(paper) and gives(paper, key)
  }
}

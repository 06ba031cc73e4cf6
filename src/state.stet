// The stored data, and the rules that every change to it has to follow.
import server/saved_state
import server/store
import ./bank { Bank }
import ./drafts { Drafts, Number }
import ./history { History }
import ./roster { Roster }

pub data State {
  roster: Roster = Roster(),
  bank: Bank = Bank(),
  drafts: Drafts = Drafts(),
  history: History = History(),
}

pub State is store.Tables

pub const database = saved_state.Database<State>.new()

pub State is saved_state.Stored {
  // This runs after every change, and nothing is saved if a rule is broken.
  fn rules(before: State, after: State, edit tx: saved_state.Tx) {
    papers_are_fixed = after.history.papers.all_old_rows(before.history.papers, _ => false)
    tx.guard_rule("a committed test is never changed or removed", papers_are_fixed)
    tx.guard_rule(
      "only a commit marks a question as seen",
      sightings_have_new_papers(before.history, after.history),
    )

    if not tx.skips_proof {
      proved require if before.is_valid() { after.is_valid() }
      proved require if before.is_valid() { keeps_requests(before.drafts, after.drafts) }
    }
  }
}

fn sightings_have_new_papers(before: History, after: History) -> Bool {
  after.seen.all_changes(before.seen, ((student, question), _, sighting) => {
    number = sighting?.latest_test else return false
    has_both = after.papers.read(number, paper => {
      paper.students.has(student) and paper.items.any(item => item.name == question)
    })

    has_both == true and not before.papers.has(number)
  })
}

// ## What's proved of every change, including those that are added later

pub spec fn State.is_valid(self) -> Bool { has_distinct_numbers(@drafts, @history) }

pub proof fn new_state_is_valid() { claim State {}.is_valid() }

// A number is an open draft's or a test's but never both, and the next one is neither's.
spec fn has_distinct_numbers(drafts: Drafts, history: History) -> Bool {
  every number: Number {
    is_draft = drafts.open.row(number) is not none
    is_test = history.papers.row(number) is not none
    not (is_draft and is_test) and if is_draft or is_test { Int(number) <= drafts.opened_count }
  }
}

// A draft keeps the students and the counts that it was opened with, and its number is never given
// to another.
spec fn keeps_requests(before: Drafts, after: Drafts) -> Bool {
  after.opened_count >= before.opened_count and every number: Number {
    if after.open.row(number) is some(draft) and Int(number) <= before.opened_count {
      before.open.row(number) is some(earlier) and draft.has_same_request(earlier)
    }
  }
}

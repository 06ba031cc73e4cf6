// The stored data, and the rules that every change to it has to follow.
import server/saved_state
import server/store
import ./bank { Bank }
import ./drafts { Drafts }
import ./history { History }
import ./invariants
import ./roster { Roster }

pub data State {
  roster: Roster = Roster(),
  bank: Bank = Bank(),
  drafts: Drafts = Drafts(),
  history: History = History(),
}

pub State is store.Tables

pub const database = saved_state.Database<State>.new()

pub State is saved_state.Stored {
  // This runs after every change, and nothing is saved if a rule is broken.
  fn rules(before: State, after: State, edit tx: saved_state.Tx) {
    papers_are_fixed = after.history.papers.all_old_rows(before.history.papers, _ => false)
    kept_papers = tx.keeps_rule("a committed test is never changed or removed", papers_are_fixed)
    proved require kept_papers

    nobody_left = after.history.amendments.all_changes(
      before.history.amendments,
      (_, _, now) => now is not none,
    )
    kept_rolls = tx.keeps_rule("nobody leaves a roll", nobody_left)
    proved require kept_rolls

    follows_rolls = sightings_follow_rolls(before.history, after.history)
    tx.guard_rule("what's seen only changes along with a roll", follows_rolls)

    if not tx.skips_proof {
      proved require if invariants.amends_only_tests(before.history) { follows_rolls }
      proved require if invariants.hold_in(before) { invariants.hold_in(after) }
      proved require if invariants.hold_in(before) { invariants.keeps_counts(before, after) }
      proved require invariants.tests_come_from_ready_drafts(before, after)
      proved require if invariants.hold_in(before) {
        invariants.repeats_were_approved(before, after)
      }

      proved require invariants.nobody_leaves_a_roll(before.history, after.history)
      proved require if invariants.hold_in(before) {
        invariants.approvals_lapse_for_good(before, after)
      }
    }
  }
}

// A sighting names a test that the student had with that question. It only names another when they
// become present at that one, or absent from the one that it named before.
fn sightings_follow_rolls(before: History, after: History) -> Bool {
  after.seen.all_changes(before.seen, ((student, question), earlier, sighting) => {
    if sighting?.latest_test == earlier?.latest_test { return true }

    was_taken_back =
      earlier is some(it) and after.attendance(it.latest_test, student) is some(:absent)
    number = sighting?.latest_test else return was_taken_back
    after.papers.read(number, paper => paper.items.any(item => item.name == question)) == true
      and after.is_present(number, student)
      and (was_taken_back or not before.is_present(number, student))
  })
}

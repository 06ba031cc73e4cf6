// The commands that write. Each edits a copy of the State, which is discarded if the command is
// rejected, so a command doesn't have to undo its earlier edits.
import ./bank { Bank }
import ./protocol { Command }
import ./state { State }
import ./values { Name }

// Returns the lines of the reply.
pub fn run(edit state: State, command: Command, now: Moment) -> List<Text> {
  match command {
    :enroll(student) => state.roster.enroll(student, now)
    :add_passage(name, passage) => state.bank.add_passage(name, passage)
    :add_question(name, question) => state.bank.add_question(name, question)
    :set_retired(name, is_retired) => state.bank.set_retired(name, is_retired)
    :mark_giveaway(first, second) => {
      state.bank.mark_giveaway(first, second)
      return warn_of_shared_passage(state.bank, first, second)
    }
    :unmark_giveaway(first, second) => state.bank.unmark_giveaway(first, second)
  }

  []
}

fn warn_of_shared_passage(bank: Bank, first: Name, second: Name) -> List<Text> {
  passage = bank.entry(first).question.passage else return []
  if bank.entry(second).question.passage != passage { return [] }
  ["warning passage {passage} can only be used if {first} or {second} is retired"]
}

// The commands that write. Each edits a copy of the State, which is discarded if the command is
// rejected, so a command doesn't have to undo its earlier edits.
import ./protocol { Command }
import ./state { State }

// Returns the lines of the reply.
pub fn run(edit state: State, command: Command, now: Moment) -> List<Text> {
  match command {
    :enroll(student) => state.roster.enroll(student, now)
    :add_passage(name, passage) => state.bank.add_passage(name, passage)
    :add_question(name, question) => state.bank.add_question(name, question)
  }

  []
}

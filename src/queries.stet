// The commands that only read.
import ./protocol { Query }
import ./state { State }

// Returns the lines of the reply.
pub fn run(state: State, query: Query) -> List<Text> {
  match query {
    :students => state.roster.students.all().map(row => "student {row.key()}")
  }
}

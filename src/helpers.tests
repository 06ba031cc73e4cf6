// Runs requests as talk.stet does, but without a network or a disk.
import ./commands
import ./protocol
import ./queries
import ./state { State }

pub data Classroom { state: State = State {} }

// Returns a classroom in which these requests have all succeeded.
pub fn classroom(requests: [Str]) -> Classroom {
  var room = Classroom {}
  room.run(requests)
  room
}

pub fn Classroom.run(edit self, requests: [Str]) {
  for request in requests { expect not @send(request).starts_with("ERR") }
}

// Returns the reply's lines without its "OK", or else its "ERR" line.
pub fn Classroom.send(edit self, request: Str) -> Text {
  before = copy @state
  @respond(request).join("\n") catch e {
    @state = before
    "ERR {e.reason.name} {e.detail}"
  }
}

fn Classroom.respond(edit self, request: Str) -> List<Text> {
  match protocol.parse(request) {
    :query(query) => queries.run(@state, query)
    :command(command) => commands.run(edit @state, command, Moment.epoch())
    :help | :quit => panic("only a connection can do that")
  }
}

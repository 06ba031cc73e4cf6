// Runs requests as talk.stet does, but without a network or a disk.
import ./browsing
import ./commands
import ./protocol
import ./queries
import ./replacement { Cursor }
import ./state { State }

pub const example_bank: Str = embed "../example/bank.txt"

pub data Classroom { state: State = State {}, cursor: Cursor? = none }

// Returns a classroom in which these requests have all succeeded.
pub fn classroom(requests: [Str]) -> Classroom {
  var room = Classroom {}
  room.run(requests)
  room
}

pub fn Classroom.run(edit self, requests: [Str]) {
  for request in requests { expect not @send(request).starts_with("ERR") }
}

// Returns the reply's lines without its "OK", or else its "ERR" line.
pub fn Classroom.send(edit self, request: Str) -> Text {
  before = copy @state
  @respond(request).join("\n") catch e {
    @state = before
    "ERR {e.reason.name} {e.detail}"
  }
}

fn Classroom.respond(edit self, request: Str) -> List<Text> {
  browsing.close_on_replace(edit @cursor, request)
  match protocol.parse(request) {
    :query(query) => queries.run(@state, query)
    :command(command) => commands.run(edit @state, command, Moment.epoch())
    :browse(browse) => browsing.run(@state, edit @cursor, browse)
    :take_offer(number) => {
      shown = commands.take_offer(edit @state, browsing.chosen_offer(@cursor, number))
      @cursor = none
      shown
    }
    :help | :quit => panic("only a connection can do that")
  }
}

// Adds a medium question for each name. Its prompt and its answer are made from the name.
pub fn Classroom.add_questions(edit self, topic: Str, passage: Str, names: Str) {
  if passage != "-" { _ = @send("PASSAGE {passage} 'The text of {passage}.'") }
  for name in names.words() {
    @run(["QUESTION {name} {topic} medium {passage} {name}? {name}!"])
  }
}

// Returns the rest of each line that begins with this word.
pub fn tagged(reply: Str, tag: Str) -> List<Text> {
  reply.lines().filter_map(line => line.strip_prefix("{tag} ").map(rest => copy rest))
}

// Returns the names of the questions that a reply lists, in its order.
pub fn questions_in(reply: Str) -> List<Text> {
  tagged(reply, "question").map(line => copy line.cut(' ').0)
}

// Returns a classroom with the requests of example/bank.txt.
pub fn example_classroom() -> Classroom { classroom(example_bank.lines().map(line => line[..])) }

// Ann and Bo have had test 1, which has percent, tides-1 and tides-2. Cy and Di have had nothing.
pub fn classroom_after_one_test() -> Classroom {
  var room = example_classroom()
  room.run(["STUDENT cy", "STUDENT di", "DRAFT ann,bo math=1,reading=2 easy=2,medium=1"])
  expect tagged(room.send("COMMIT 1"), "key")
    == ["1. 20 (percent)", "2. B (tides-1)", "3. 14 (tides-2)"]
  room
}

// ## Banks that the search can't finish

pub const fewer_repeats_warning = "warning fewer repeats may be possible"

// Ann has seen every question, and there are 20 in each of the topics t0 to t9.
pub fn classroom_with_all_seen() -> Classroom {
  var room = classroom(["STUDENT ann"])
  for topic in 0..10 {
    room.add_questions("t{topic}", "-", List.filled_by(20, i => "s{topic}-{i}").join(" "))
  }

  room.run(["DRAFT ann {List.filled_by(10, topic => "t{topic}=20").join(",")}", "COMMIT 1"])
  room
}

// Adds a passage with a question for each digit, in the topic with that number.
pub fn Classroom.add_mixed_passage(edit self, name: Str, digits: Str) {
  for at, digit in digits.bytes { @add_questions("t{Char(digit)}", name, "{name}-{at}") }
}

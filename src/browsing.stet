// The commands that open and move a connection's cursor.
import ./protocol { Browse }
import ./queries
import ./rejection { Rejection }
import ./replacement { Cursor, Offer }
import ./state { State }

// Call this before the line is parsed. However a REPLACE is refused, a TAKE that follows mustn't
// apply to the previous cursor.
pub fn close_on_replace(edit cursor: Cursor?, line: [u8]) {
  if protocol.is_replace(line) { cursor = none }
}

// Returns the lines of the reply.
pub fn run(state: State, edit cursor: Cursor?, request: Browse) -> List<Text> {
  match request {
    :replace(number, question) => {
      var opened = Cursor(state, number, question)
      lines = ["replacing {opened.target.outgoing.join(",")}"] + next_offer(state, edit opened)
      cursor = opened
      lines
    }
    :next => {
      if edit cursor is some(open) { next_offer(state, edit open) } else { fail no_cursor() }
    }
  }
}

pub fn chosen_offer(cursor: Cursor?, number: Int) -> Offer {
  (cursor else fail no_cursor()).offer(number)
}

fn no_cursor() -> Rejection {
  Rejection(:missing, "there's no cursor, so begin with REPLACE")
}

fn next_offer(state: State, edit cursor: Cursor) -> List<Text> {
  offer = cursor.next(state) else return ["end"]
  students = state.drafts.get(cursor.target.draft).students
  var lines: List<Text> = ["offer {cursor.offers.size}"]
  for question in offer.questions { lines.push(queries.preview(state.bank, question)) }

  for question in offer.questions {
    seen_by = students.filter(student => state.history.seen.has((student, question)))
    if not seen_by.is_empty() { lines.push("repeat {question} {seen_by.join(",")}") }
  }

  lines + offer.warnings()
}

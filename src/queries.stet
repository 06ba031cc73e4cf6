// The commands that only read.
import ./bank { Bank, Entry }
import ./protocol { Query }
import ./state { State }
import ./values { Name }

// Returns the lines of the reply.
pub fn run(state: State, query: Query) -> List<Text> {
  match query {
    :students => state.roster.students.all().map(row => "student {row.key()}")
    :questions(topic) => list_questions(state.bank, topic)
    :read(name) => read_question(state.bank, name)
  }
}

fn heading(name: Name, entry: Entry) -> Text {
  "question {name} {entry.question.summary()}{if entry.is_retired { " retired" } else { "" }}"
}

fn list_questions(bank: Bank, topic: Name?) -> List<Text> {
  var lines = List<Text>()
  for row in bank.entries.all() {
    entry = row.value()
    if topic is none or topic == entry.question.topic { lines.push(heading(row.key(), entry)) }
  }

  lines
}

fn read_question(bank: Bank, name: Name) -> List<Text> {
  entry = bank.entry(name)
  question = entry.question
  var lines: List<Text> = [heading(name, entry)]
  if question.passage is some(passage) {
    for paragraph in bank.passage(passage).paragraphs { lines.push("passage {paragraph}") }
  }

  lines.push("prompt {question.prompt}")
  for choice in question.lettered_choices() { lines.push("choice {choice}") }

  lines.push("answer {question.answer}")
  for other in bank.giveaways_of(name) { lines.push("giveaway {other}") }

  lines
}

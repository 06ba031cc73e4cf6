// The commands that only read.
import ./bank { Bank, Entry }
import ./drafts { Draft, Number }
import ./history { History }
import ./layout
import ./mix
import ./protocol { Query }
import ./review
import ./state { State }
import ./values { Name }

// Returns the lines of the reply.
pub fn run(state: State, query: Query) -> List<Text> {
  // A reprint comes from the saved test alone, whatever has happened to the bank since.
  claim if query is :paper(number) {
    if state.history.papers.row(number) is some(saved) {
      succeeds and layout.is_printing_of(result, saved, number)
    } else {
      fails
    }
  }

  match query {
    :students => state.roster.students.all().map(row => "student {row.key()}")
    :questions(topic) => list_questions(state.bank, topic)
    :read(name) => read_question(state.bank, name)
    :drafts => state.drafts.open.all().map(row => draft_heading(row.key(), row.value()))
    :show(number) => show_draft(state, number)
    :tests(students) => list_tests(state, students)
    :paper(number) => state.history.paper(number).lines(number)
    :roll(number) => list_roll(state.history, number)
    :seen(student) => {
      state.roster.check_enrolled(student)
      state.history.seen.all()
        .under(student)
        .map(row => "seen {row.key().1} {row.value().latest_test}")
    }
  }
}

// Lists the tests whose questions are fresh for all of these students, so every test if there are
// none.
fn list_tests(state: State, students: [Name]) -> List<Text> {
  for student in students { state.roster.check_enrolled(student) }

  sightings = state.history.count_sightings(students)
  var lines = List<Text>()
  for row in state.history.papers.all() {
    if row.read(paper => paper.items.all(item => not sightings.has(item.name))) {
      lines.push(row.read(paper => paper.heading(row.key())))
    }
  }

  lines
}

pub fn list_roll(history: History, number: Number) -> List<Text> {
  roll = history.roll(number)
  roll.keys().sorted().map(student => "{roll[student].name} {student}")
}

fn heading(name: Name, entry: Entry) -> Text {
  "question {name} {entry.question.summary()}{if entry.is_retired { " retired" } else { "" }}"
}

fn list_questions(bank: Bank, topic: Name?) -> List<Text> {
  var lines = List<Text>()
  for row in bank.entries.all() {
    entry = row.value()
    if topic is none or topic == entry.question.topic { lines.push(heading(row.key(), entry)) }
  }

  lines
}

fn read_question(bank: Bank, name: Name) -> List<Text> {
  entry = bank.entry(name)
  question = entry.question
  var lines: List<Text> = [heading(name, entry)]
  if question.passage is some(passage) {
    for paragraph in bank.passage(passage).paragraphs { lines.push("passage {paragraph}") }
  }

  lines.push("prompt {question.prompt}")
  for choice in question.lettered_choices() { lines.push("choice {choice}") }

  lines.push("answer {question.answer}")
  for other in bank.giveaways_of(name) { lines.push("giveaway {other}") }

  lines
}

fn draft_heading(number: Number, draft: Draft) -> Text {
  "draft {number} {draft.students.join(",")} {draft.mix.topics_text()}"
}

pub fn show_draft(state: State, number: Number) -> List<Text> {
  draft = state.drafts.get(number)
  spread = state.bank.spread_of(draft.questions)
  var lines: List<Text> = [
    draft_heading(number, draft),
    "difficulty {mix.spread_text(spread)} wanted {mix.spread_text(draft.mix.spread)}",
  ]
  for name in draft.questions { lines.push(preview(state.bank, name)) }

  for question in draft.questions {
    students = draft.students.filter(
      student => draft.standing(state.history, student, question) is :approved
    )
    if not students.is_empty() { lines.push("approved {question} {students.join(",")}") }
  }

  for problem in review.problems_with(state.bank, state.history, draft) {
    lines.push("problem {problem.describe()}")
  }

  lines
}

pub fn preview(bank: Bank, name: Name) -> Text {
  question = bank.known(name).question
  "question {name} {question.summary()} {question.prompt}"
}

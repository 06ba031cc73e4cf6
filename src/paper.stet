// A committed test, and how it's printed. It has its own copy of its questions and passages, so
// that nothing done to the bank afterward can change it.
import ./arrangement
import ./bank { Bank }
import ./drafts { Draft, Number }
import ./layout
import ./mix
import ./question { Passage, Question }
import ./values { Name }

pub data Item { name: Name, question: Question }

pub data Paper { students: List<Name>, items: List<Item>, passages: Map<Name, Passage> }

pub fn Paper.questions(self) -> List<Name> { @items.map(item => item.name) }

// ## What a paper has to be, for the claims

pub spec fn Paper.is_made_from(self, bank: Bank, draft: Draft) -> Bool {
  @is_copy_of(bank, draft)
    and @has_passages_from(bank)
    and @has_exact_counts(draft.mix.topics)
    and @has_no_question_twice()
    and @has_passages_together()
}

pub spec fn Paper.is_copy_of(self, bank: Bank, draft: Draft) -> Bool {
  @students == draft.students and @items.size == draft.questions.size and every at, item in @items {
    item.name == draft.questions[at] and bank.entries.row(item.name)?.question == item.question
  }
}

// It has the text of each of its questions' passages, as the bank does.
pub spec fn Paper.has_passages_from(self, bank: Bank) -> Bool {
  every item in @items {
    if item.question.passage is some(name) {
      @passages.has(name) and @passages.get(name) == bank.passages.row(name)
    }
  }
}

pub spec fn Paper.has_exact_counts(self, counts: Map<Name, mix.Count>) -> Bool {
  (every topic, count in counts { @items.count(item => item.question.topic == topic) == count })
    and every item in @items { counts.has(item.question.topic) }
}

pub spec fn Paper.has_no_question_twice(self) -> Bool {
  every later in 0..@items.size {
    every earlier in 0..later { @items[earlier].name != @items[later].name }
  }
}

// Whatever comes between two questions of a passage is of that passage too.
pub spec fn Paper.has_passages_together(self) -> Bool {
  every last in 0..@items.size {
    every first in 0..last {
      passage = @items[first].question.passage
      if passage is not none and @items[last].question.passage == passage {
        every between in first..last { @items[between].question.passage == passage }
      }
    }
  }
}

// ## Making and checking one

pub fn Paper.of(bank: Bank, draft: Draft) -> Paper {
  claim result.is_copy_of(bank, draft)
  claim result.has_passages_from(bank)

  // No open draft has a question twice, so History.commit's two checks pass for any that's ready.
  claim if draft.questions.all_distinct(name => name)
      and arrangement.has_counts(bank, draft.questions, draft.mix.topics)
      and arrangement.has_no_split(bank, draft.questions) {
    result.has_exact_counts(draft.mix.topics)
      and result.has_no_question_twice()
      and result.has_passages_together()
  }

  var passages = Map<Name, Passage>()
  for name in bank.passages_of(draft.questions) {
    invariant every copied, passage in passages { bank.passages.row(copied) == passage }

    passages[name] = bank.passages.get(name) else panic("a passage is never removed")
  }

  // Without these steps, the proof that the paper has its passages is slow.
  prove every name in draft.questions {
    if bank.entries.row(name)?.question.passage is some(passage) { passages.has(passage) }
  }

  items = draft.questions.map(name => Item { name, question: bank.known(name).question })
  prove every at, item in items {
    bank.entries.row(draft.questions[at])?.question == item.question
  }

  prove every topic: Name {
    items.count(item => item.question.topic == topic)
      == arrangement.count_in(bank, draft.questions, topic)
  }

  Paper { students: draft.students, items, passages }
}

// Whether there are exactly this many different questions in each topic, and none in any other.
pub fn Paper.meets_counts(self, counts: Map<Name, mix.Count>) -> Bool {
  claim result == (@has_exact_counts(counts) and @has_no_question_twice())

  @items.all(item => counts.has(item.question.topic))
    and counts.all((topic, count) => @items.count(item => item.question.topic == topic) == count)
    and @items.all(item => @items.count(other => other.name == item.name) == 1)
}

// Whether nothing comes between the questions of a passage.
pub fn Paper.keeps_passages_adjacent(self) -> Bool {
  claim result == @has_passages_together()

  for at in 1..@items.size {
    passage = @items[at].question.passage
    if passage is none or passage == @items[at - 1].question.passage { continue }
    if @items[..at].any(item => item.question.passage == passage) { return false }
  }

  true
}

// ## Printing one

pub fn Paper.heading(self, number: Number) -> Text {
  "test {number} {@students.join(",")} {@items.size.with_noun("question")}"
}

// Each line begins with "paper" or "key", so that the students' part is easily cut out.
pub fn Paper.lines(self, number: Number) -> List<Text> {
  claim layout.is_printing_of(result, self, number)

  var lines: List<Text> = [@heading(number)]
  for line in @student_lines(number) {
    lines.push(if line.is_empty() { "paper" } else { "paper {line}" })
  }

  for at, item in @items {
    lines.push("key {at + 1}. {item.question.answer} ({item.name})")
  }

  lines
}

fn Paper.student_lines(self, number: Number) -> List<Text> {
  claim result == layout.students_copy(self, number, @items.size)

  var lines: List<Text> = ["Practice test {number}"]
  for at, item in @items {
    lines.append(@passage_lines(at))
    lines.append(question_lines(item.question, at + 1))
  }

  lines
}

fn question_lines(question: Question, number: Int) -> List<Text> {
  claim result == layout.asking(question, number)

  var lines: List<Text> = ["", "{number}. {question.prompt}"]
  lines.append(question.lettered_choices().map(choice => "   {choice}"))
  if question.choices.is_empty() { lines.push("   Answer: ____________________") }

  lines
}

// Returns the passage that begins at this item, if one does.
fn Paper.passage_lines(self, at: Size) -> List<Text> {
  claim result == layout.reading_before(self, at)

  name = @items[at].question.passage else return []
  if @items.get(at - 1)?.question.passage == name { return [] }

  first = at + 1
  last = at + @items.count(item => item.question.passage == name)
  questions = if last == first { "question {first}" } else { "questions {first} to {last}" }
  passage = @passages.get(name) else panic("a paper has its questions' passages")
  var lines: List<Text> = ["", "Read this passage, and then answer {questions}."]
  for paragraph in passage.paragraphs { lines.append(["", paragraph]) }

  lines
}

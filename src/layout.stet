// What a printed test has to say, line by line. Paper.lines is proved to print this.
import ./drafts { Number }
import ./paper { Paper }
import ./question { Question }

// A heading comes first, then the students' copy, and then the key.
pub spec fn is_printing_of(lines: [Text], paper: Paper, number: Number) -> Bool {
  handout = students_copy(paper, number, paper.items.size)
  lines.size == 1 + handout.size + paper.items.size
    and (every at, line in handout {
      lines[1 + at] == if line.is_empty() { "paper".bytes } else { "paper ".bytes + line }
    })
    and every at, item in paper.items {
      lines[1 + handout.size + at] == "key {at + 1}. {item.question.answer} ({item.name})"
    }
}

// The students' copy as far as question `count`. Nothing here reads an answer.
pub spec fn students_copy(paper: Paper, number: Number, count: Int) -> [[u8]] {
  item = paper.items.get(count - 1) else return ["Practice test {number}"]
  students_copy(paper, number, count - 1)
    + reading_before(paper, count - 1)
    + asking(item.question, count)
}

// A passage is printed in full above the first of its questions.
pub spec fn reading_before(paper: Paper, at: Int) -> [[u8]] {
  name = paper.items.get(at)?.question.passage else return []
  if paper.items.get(at - 1)?.question.passage == name { return [] }

  passage = paper.passages.get(name) else return []
  count = paper.items.count(item => item.question.passage == name)
  instruction = if count == 1 {
    "Read this passage, and then answer question {at + 1}."
  } else {
    "Read this passage, and then answer questions {at + 1} to {at + count}."
  }

  ["", instruction] + passage.paragraphs.flat_map(paragraph => ["", paragraph])
}

// The choices are in the teacher's order, so that the key's letter is the one that she meant.
pub spec fn asking(question: Question, number: Int) -> [[u8]] {
  prompt: [[u8]] = ["", "{number}. {question.prompt}"]
  if question.choices.is_empty() { return prompt + ["   Answer: ____________________"] }

  prompt + range_list(0, question.choices.size)
    .map(at => "   " + [u8.wrap('A' + at)] + ". " + question.choices[at])
}

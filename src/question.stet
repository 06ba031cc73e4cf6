// What the bank holds, and what a test is made of.
import ./values { Difficulty, Line, Name }

const letters = "ABCDEFGHIJKLMNOPQRSTUVWXYZ"

pub data Passage { paragraphs: List<Line> }

// If there are choices, the answer is the right one's letter. Otherwise the student writes it.
pub data Question {
  topic: Name,
  difficulty: Difficulty,
  passage: Name?,
  prompt: Line,
  choices: List<Line>,
  answer: Line,
} where answer_fits(answer, choices.size)

pub fn answer_fits(answer: Str, choice_count: Size) -> Bool {
  choice_count == 0
    or (2 <= choice_count <= letters.size
      and answer.size == 1
      and letters.bytes[..choice_count].has(answer[0]))
}

// Returns lines such as "A. four".
pub fn Question.lettered_choices(self) -> List<Text> {
  List.filled_by(@choices.size, i => "{Char(letters[i])}. {@choices[i]}")
}

// Returns the topic, the difficulty and the passage, as listings show them.
pub fn Question.summary(self) -> Text {
  "{@topic} {@difficulty.name} {if @passage is some(name) { name } else { "-" }}"
}

// ## Copies
// Two questions or two passages are copies if they have the same wording. Its parts are on separate
// lines, so one text can't run into the next.

pub fn Question.wording(self) -> Text {
  passage = if @passage is some(name) { name } else { "-" }
  choices = @choices.map(choice => single_spaced(choice)).sorted()
  "{passage}\n{single_spaced(@prompt)}\n{choices.join("\n")}"
}

pub fn Passage.wording(self) -> Text {
  @paragraphs.map(paragraph => single_spaced(paragraph)).join("\n")
}

// Most texts have no run of spaces, and splitting a long one into words would slow a bank's
// loading.
fn single_spaced(text: Line) -> Text {
  if text.contains("  ") { text.words().list().join(" ") } else { text.trim() }
}

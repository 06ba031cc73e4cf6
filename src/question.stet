// What the bank holds, and what a test is made of.
import unicode
import ./values { Difficulty, Line, Name }

const letters = "ABCDEFGHIJKLMNOPQRSTUVWXYZ"

pub data Passage { paragraphs: List<Line> }

// If there are choices, the answer is the right one's letter. Otherwise the student writes it.
pub data Question {
  topic: Name,
  difficulty: Difficulty,
  passage: Name?,
  prompt: Line,
  choices: List<Line>,
  answer: Line,
} where answer_fits(answer, choices.size)

pub fn answer_fits(answer: Str, choice_count: Size) -> Bool {
  choice_count == 0
    or (2 <= choice_count <= letters.size
      and answer.size == 1
      and letters.bytes[..choice_count].has(answer[0]))
}

// Returns lines such as "A. four".
pub fn Question.lettered_choices(self) -> List<Text> {
  List.filled_by(@choices.size, i => "{Char(letters[i])}. {@choices[i]}")
}

// Returns the topic, the difficulty and the passage, as listings show them.
pub fn Question.summary(self) -> Text {
  "{@topic} {@difficulty.name} {if @passage is some(name) { name } else { "-" }}"
}

// ## Copies
// Two questions or two passages are copies if they have the same wording. Its parts are on separate
// lines, so one text can't run into the next.

pub fn Question.wording(self) -> Text {
  passage = if @passage is some(name) { name } else { "-" }
  choices = @choices.map(choice => plain_form(choice)).sorted()
  "{passage}\n{plain_form(@prompt)}\n{choices.join("\n")}"
}

pub fn Passage.wording(self) -> Text {
  @paragraphs.map(paragraph => plain_form(paragraph)).join("\n")
}

// Returns the text with straight quotes, and with one plain space between its words. Most of it is
// copied in stretches, since going through each character would double a bank's loading time.
simd fn plain_form(text: Line) -> Text {
  var plain = "", rest = unicode.trim(text)
  plain.reserve(rest.size)
  while find_possible_change(rest) is some(at) {
    plain.add(rest[..at])
    rest = rest[at..]
    c = counts_as(rest.next_char() else panic("a character begins there"))
    if c != ' ' or not plain.ends_with(" ") { plain.push_char(c) }
    if c == ' ' { rest = rest.trim_start() }
  }

  plain.add(rest)
  plain
}

fn counts_as(c: Char) -> Char {
  match c {
    '‘' | '’' => '\''
    '“' | '”' => '"'
    else => if c.is_space() { ' ' } else { c }
  }
}

// Whatever `plain_form` has to change begins with the same two bytes as one of these. They have to
// match `counts_as`, so question.tests tries every character that a Line may have.
const possible_changes = [
  first_pair("  "),
  first_pair("\u{a0}"),    // the no-break space
  first_pair("\u{1680}"),  // the Ogham space
  first_pair("’"),         // all four curly quotes, and the spaces U+2000 to U+200A and U+202F
  first_pair("\u{205f}"),  // the mathematical space
  first_pair("\u{3000}"),  // the ideographic space
]

fn first_pair(text: Str) -> u16 { text.bytes.be16(0) else panic("it has two bytes") }

inline fn find_possible_change(bytes: [u8]) -> Int? {
  for at in 0..bytes.size - 1 {
    pair = (u16(bytes[at]) << 8) | u16(bytes[at + 1])
    if possible_changes.has(pair) { return at }
  }

  none
}

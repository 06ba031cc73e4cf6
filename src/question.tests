import random
import ./model { as_read }

// Texts with the same number are the same but for their spaces and their kinds of quotes. The
// others differ only slightly.
const texts: List<(Line, Int)> = [
  ("a b", 0),
  ("a   b", 0),
  (" a b  ", 0),
  ("a", 1),
  ("a ", 1),
  ("b", 2),
  ("  b", 2),
  ("ab", 3),
  ("A b", 4),
  ("a\u{a0}b", 0),
  ("\u{3000}a \u{2009}b\u{202f}", 0),
  ("a'", 5),
  ("a’ ", 5),
  ("-", 6),
]

// Returns some texts, and their numbers.
fn draw_texts(edit rng: random.Rng, count: Size) -> (List<Line>, List<Int>) {
  var lines = List<Line>(), numbers = List<Int>()
  for _ in 0..count {
    (line, number) = texts[rng.below(texts.size)]
    lines.push(line)
    numbers.push(number)
  }

  (lines, numbers)
}

// The wordings have to be equal just when what they stand for is.
fn expect_same_pattern<T: Equal + Copy>(drawn: [(Text, T)]) {
  for (wording, meaning) in drawn {
    expect drawn.all(other => (other.0 == wording) == (other.1 == meaning))
  }
}

test "a question's wording is just its passage, its prompt and its choices in any order" (
  seed: Int,
) {
  var rng = random.new(seed), drawn = List<(Text, (Name?, Int, List<Int>))>()
  passages: List<Name?> = [none, "a", "b"]
  topics: List<Name> = ["a", "b"]
  answers: List<Line> = ["A", "B"]
  for _ in 0..150 {
    (lines, numbers) = draw_texts(edit rng, [1, 3, 4][rng.below(3)])
    question = Question {
      topic: topics[rng.below(2)],
      difficulty: Difficulty.all[rng.below(3)],
      passage: passages[rng.below(3)],
      prompt: lines[0],
      choices: copy lines[1..],
      answer: answers[rng.below(2)],
    }

    drawn.push((question.wording(), (question.passage, numbers[0], numbers[1..].sorted())))
  }

  expect_same_pattern(drawn)
}

test "a passage's wording is just its paragraphs in their order" (seed: Int) {
  var rng = random.new(seed), drawn = List<(Text, List<Int>)>()
  for _ in 0..100 {
    (paragraphs, numbers) = draw_texts(edit rng, 1 + rng.below(3))
    drawn.push((Passage { paragraphs }.wording(), numbers))
  }

  expect_same_pattern(drawn)
}

fn expect_worded_as_read(text: Str) {
  if Line.of(text) is some(line) {
    expect Passage { paragraphs: [line] }.wording() == as_read(text)
  }
}

test "every space and curly quote counts as a plain one, and every other character as itself" {
  for code in 0..=0x10ffff {
    if Char.of(u32(code)) is some(c) { expect_worded_as_read("a{c}b") }
  }
}

// Tries this text, and every way of adding up to `room` more characters.
fn check_wordings(text: Str, room: Size) {
  expect_worded_as_read(text)
  if room > 0 {
    for added in "a² \u{a0}\u{2009}’”—".chars { check_wordings("{text}{added}", room - 1) }
  }
}

test "that holds however they're mixed, and wherever they are in a text" { check_wordings("", 6) }

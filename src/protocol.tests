import shlex

test "any bytes are parsed, or rejected in one printable line" (verb: u8, rest: List<u8>) {
  usage = usages[Int(verb) % usages.size]
  _ = parse(concat([usage.cut(' ').0, " ", rest])) catch rejection {
    expect rejection.detail.chars.all(c => not c.is_unsafe_to_print())
  }
}

test "a line that isn't UTF-8 is rejected" {
  expect parse([0xff]) fails Rejection { reason: :bad, .. }
}

test "a topic can't be asked for more than a test holds" {
  expect parse("DRAFT ann math=200") succeeds
  expect parse("DRAFT ann math=201") fails Rejection { reason: :bad, .. }
}

// ## Quoting

const quotes_and_backslash = `"'“”‘’\`

fn is_proper_word(word: Str) -> Bool {
  if word.strip_prefix("'")?.strip_suffix("'") is some(inside) { return not inside.has('\'') }
  if word.strip_prefix(`"`)?.strip_suffix(`"`) is some(inside) {
    unescaped = inside.replace(`\\`, "x").replace(`\"`, "x")
    return not unescaped.has('"') and not unescaped.ends_with(`\`)
  }

  word.bytes.all(c => not c.is_space())
    and word.chars.all(c => not quotes_and_backslash.contains("{c}"))
}

// Tries every way of cutting the text at its spaces.
fn is_proper_line(text: Str) -> Bool {
  if is_proper_word(text) { return true }
  for at, c in text.bytes {
    if c.is_space() and is_proper_word(text[..at]) and is_proper_line(text[at + 1..]) {
      return true
    }
  }

  false
}

// Tries this text, and every way of adding up to `room` characters from the alphabet.
fn check_quoting(text: Str, alphabet: Str, room: Size) {
  line = "PASSAGE p first {text}"
  words = shlex.split("first {text}")
  if is_proper_line(text) and words is some(texts) and texts.all(it => Line.of(it) is not none) {
    expect parse(line) is :command(:add_passage(_, passage))
      and passage.paragraphs.join("|") == texts.join("|")
  } else {
    expect parse(line) fails Rejection { reason: :bad, .. }
  }

  if room > 0 {
    for added in alphabet.chars { check_quoting("{text}{added}", alphabet, room - 1) }
  }
}

test "a line is read as a shell would if each word is bare or wholly quoted, and else refused" {
  check_quoting("", "a$ \r\"'\\", 6)
  check_quoting("", "a {quotes_and_backslash}", 5)
}

// This range has the Latin scripts, and the punctuation whose bytes begin as a curly quote's do.
test "no other character is taken for a quote" {
  for code in 0..0x2100 {
    check_quoting("a", "{Char.of(u32(code)) else panic("it's a character")}", 2)
  }
}

test "whatever the request, a curly quote outside straight ones is out of place" {
  quote = each("“", "”", "‘", "’")
  for usage in usages {
    for at in 0..=usage.size {
      expect parse("{usage[..at]}{quote}{usage[at..]}") fails Rejection { reason: :bad, detail }
        and detail.contains("in straight quotes")
    }
  }
}

// Parses a line into a request. README.md lists the commands.
import ./drafts { Number }
import ./mix { Count, Mix }
import ./question { Passage, Question }
import ./quoting
import ./rejection { Rejection }
import ./values { Difficulty, Line, Name, Spread }

// Without this, passages of one-letter paragraphs could make a paper of millions of lines.
const max_paragraphs = 500

pub type Request = query(Query) | command(Command) | browse(Browse) | take_offer(Int) | help | quit

// These only read the stored data.
pub type Query =
  | students
  | questions(topic: Name?)
  | read(question: Name)
  | drafts
  | show(Number)
  | tests(fresh_for: List<Name>)
  | paper(Number)
  | roll(Number)
  | seen(student: Name)

// These only read it too, but they change the connection's cursor.
pub type Browse = replace(Number, question: Name) | next

// Each of these is one change to the stored data.
pub type Command =
  | enroll(student: Name)
  | add_passage(Name, Passage)
  | add_question(Name, Question)
  | correct_passage(Name, Passage)
  | correct_question(Name, Question)
  | set_retired(question: Name, is_retired: Bool)
  | mark_giveaway(Name, Name)
  | unmark_giveaway(Name, Name)
  | open_draft(students: List<Name>, mix: Mix)
  | swap_question(Number, outgoing: Name, incoming: Name)
  | regroup(Number, students: List<Name>)
  | approve(Number, questions: List<Name>, students: List<Name>)
  | abandon(Number)
  | commit(Number)
  | give(Number, student: Name, approved: List<Name>)
  | mark_absent(Number, students: List<Name>)

// How to write each command, as HELP lists them.
pub const usages: List<Text> = [
  "STUDENT name",
  "STUDENTS",
  "PASSAGE name paragraph...",
  "QUESTION name topic easy|medium|hard passage|- prompt answer [choice...]",
  "CORRECT PASSAGE name paragraph...",
  "CORRECT QUESTION name topic easy|medium|hard passage|- prompt answer [choice...]",
  "QUESTIONS [topic]",
  "READ question",
  "RETIRE question",
  "RESTORE question",
  "GIVEAWAY question question",
  "UNMARK question question",
  "DRAFT student,... topic=count,... [easy=count,medium=count,hard=count]",
  "DRAFTS",
  "SHOW draft",
  "REPLACE draft question",
  "NEXT",
  "TAKE offer",
  "SWAP draft old new",
  "GROUP draft student,...",
  "APPROVE draft question,... student,...",
  "ABANDON draft",
  "COMMIT draft",
  "TESTS [student,...]",
  "PAPER test",
  "ROLL test",
  "ABSENT test student,...",
  "GIVE test student [question,...]",
  "SEEN student",
  "HELP",
  "QUIT",
]

// Returns the token, if this is the line that a connection has to begin with. It's the rest of the
// line as it stands, since TEACHER_TOKEN may have spaces and quotes of its own.
pub fn parse_sign_in(line: [u8]) -> Text? {
  text = (try line.utf8()).trim()
  verb = try text.words().first()
  token = text[verb.size..].trim()
  if verb.upper_ascii() == "AUTH" and not token.is_empty() { token } else { none }
}

// This only reads the first word, so it also knows a REPLACE that can't be parsed.
pub fn is_replace(line: [u8]) -> Bool {
  word = line.words().first()?.utf8() else return false
  quoting.split(word)?.first()?.upper_ascii() == "REPLACE"
}

pub fn parse(line: [u8]) -> Request {
  text = line.utf8() else fail Rejection(:bad, "the line isn't UTF-8")
  words = quoting.split(text) else fail misplaced_quote()
  verb = words.first()?.upper_ascii() else fail unknown_command()
  match (verb[..], words[1..]) {
    ("STUDENT", [name]) => :command(:enroll(parse_name(name)))
    ("STUDENTS", []) => :query(:students)
    ("PASSAGE", [name, _, ..]) =>
      :command(:add_passage(parse_name(name), parse_passage(words[2..])))
    ("QUESTION", [name, ..]) =>
      :command(:add_question(parse_name(name), parse_question(verb, words[2..])))
    ("CORRECT", [kind, name, _, ..]) if kind.upper_ascii() == "PASSAGE" =>
      :command(:correct_passage(parse_name(name), parse_passage(words[3..])))
    ("CORRECT", [kind, name, ..]) if kind.upper_ascii() == "QUESTION" =>
      :command(:correct_question(parse_name(name), parse_question(verb, words[3..])))
    ("QUESTIONS", []) => :query(:questions(none))
    ("QUESTIONS", [topic]) => :query(:questions(parse_name(topic)))
    ("READ", [name]) => :query(:read(parse_name(name)))
    ("RETIRE", [name]) => :command(:set_retired(parse_name(name), true))
    ("RESTORE", [name]) => :command(:set_retired(parse_name(name), false))
    ("GIVEAWAY", [first, second]) => :command(:mark_giveaway(parse_name(first), parse_name(second)))
    ("UNMARK", [first, second]) => :command(:unmark_giveaway(parse_name(first), parse_name(second)))
    ("DRAFT", [students, topics]) =>
      :command(:open_draft(parse_group(students), parse_mix(topics, none)))
    ("DRAFT", [students, topics, spread]) =>
      :command(:open_draft(parse_group(students), parse_mix(topics, parse_spread(spread))))
    ("DRAFTS", []) => :query(:drafts)
    ("SHOW", [number]) => :query(:show(parse_number(number)))
    ("REPLACE", [number, name]) => :browse(:replace(parse_number(number), parse_name(name)))
    ("NEXT", []) => :browse(:next)
    ("TAKE", [offer]) => :take_offer(parse_int(offer))
    ("SWAP", [number, outgoing, incoming]) =>
      :command(:swap_question(parse_number(number), parse_name(outgoing), parse_name(incoming)))
    ("GROUP", [number, students]) => :command(:regroup(parse_number(number), parse_group(students)))
    ("APPROVE", [number, questions, students]) =>
      :command(:approve(parse_number(number), parse_names(questions), parse_names(students)))
    ("ABANDON", [number]) => :command(:abandon(parse_number(number)))
    ("COMMIT", [number]) => :command(:commit(parse_number(number)))
    ("TESTS", []) => :query(:tests([]))
    ("TESTS", [students]) => :query(:tests(parse_group(students)))
    ("PAPER", [number]) => :query(:paper(parse_number(number)))
    ("ROLL", [number]) => :query(:roll(parse_number(number)))
    ("ABSENT", [number, students]) =>
      :command(:mark_absent(parse_number(number), parse_group(students)))
    ("GIVE", [number, name]) => :command(:give(parse_number(number), parse_name(name), []))
    ("GIVE", [number, name, approved]) =>
      :command(:give(parse_number(number), parse_name(name), parse_names(approved)))
    ("SEEN", [name]) => :query(:seen(parse_name(name)))
    ("HELP", []) => :help
    ("QUIT", []) => :quit
    else => fail wrong_usage(verb)
  }
}

fn misplaced_quote() -> Rejection {
  Rejection(
    :bad,
    "a quote or backslash is out of place, so put the whole text in straight quotes, "
      + `and in double quotes write \" for a double quote and \\ for a backslash`,
  )
}

fn unknown_command() -> Rejection { Rejection(:unknown, "HELP lists the commands") }

fn wrong_usage(verb: Str) -> Rejection {
  forms = usages.filter(usage => usage.cut(' ').0 == verb)
  if forms.is_empty() { unknown_command() } else { Rejection(:bad, "write {forms.join(" or ")}") }
}

// Case is ignored, so that Ann and ann can't become two students with separate histories.
fn parse_name(word: Str) -> Name {
  Name.of(word.lower_ascii()) else fail Rejection(
    :bad,
    "a name is a letter or digit, and up to {values.max_name_size - 1} more of those or - _ .",
  )
}

fn parse_text(word: Str) -> Line {
  Line.of(word) else fail Rejection(:bad, "a text can't be blank or have control characters")
}

fn parse_difficulty(word: Str) -> Difficulty {
  Difficulty.from_name(word.lower_ascii())
    else fail Rejection(:bad, "a difficulty is easy, medium or hard")
}

fn parse_passage(words: [Text]) -> Passage {
  if words.size > max_paragraphs {
    fail Rejection(:bad, "a passage has at most {max_paragraphs} paragraphs")
  }

  Passage { paragraphs: words.map(word => parse_text(word)) }
}

fn parse_question(verb: Str, words: [Text]) -> Question {
  [topic, difficulty, passage, prompt, given, ..] = words else fail wrong_usage(verb)
  choices = words[5..].map(word => parse_text(word))
  answer = parse_text(if choices.is_empty() { given } else { given.upper_ascii() })
  if not question.answer_fits(answer, choices.size) {
    fail Rejection(:bad, "give 2 to 26 choices, with the right one's letter as the answer")
  }

  Question {
    topic: parse_name(topic),
    difficulty: parse_difficulty(difficulty),
    passage: if passage == "-" { none } else { parse_name(passage) },
    prompt: parse_text(prompt),
    choices,
    answer,
  }
}

fn parse_int(word: Str) -> Int {
  word.parse_digits(10) else fail Rejection(:bad, "a number is malformed or too large")
}

// Reads the number of a draft or of a test.
fn parse_number(word: Str) -> Number { Number(parse_int(word)) }

fn parse_names(word: Str) -> List<Name> {
  names = word.split(',').map(name => parse_name(name))
  if Set.of(names).size < names.size { fail Rejection(:bad, "a name is given twice") }
  names
}

fn parse_group(word: Str) -> List<Name> {
  students = parse_names(word)
  if students.size > values.max_group_size {
    fail Rejection(:bad, "a test is for at most {values.max_group_size} students")
  }

  students
}

fn parse_mix(word: Str, spread: Spread?) -> Mix {
  var topics = parse_counts(word)
  topics.retain((_, count) => count > 0)
  total = Count.of(topics.values().sum()) else fail wrong_test_size()
  if total == 0 { fail wrong_test_size() }
  if spread is some(given) and given.sum() != total {
    fail Rejection(:bad, "the difficulties add up to {given.sum()}, and the topics to {total}")
  }

  Mix { topics, spread: spread else mix.even_spread(total) }
}

fn parse_spread(word: Str) -> Spread {
  var spread = [0; 3]
  for name, count in parse_counts(word) { spread[Int(parse_difficulty(name))] = count }

  spread
}

// Reads a word such as "algebra=3,reading=4".
fn parse_counts(word: Str) -> Map<Name, Count> {
  var counts = Map<Name, Count>()
  for part in word.split(',') {
    (label, digits) = part.cut('=')
    name = parse_name(label)
    if counts.has(name) { fail Rejection(:bad, "{name} is named twice") }
    count = parse_int(digits else fail Rejection(:bad, "write {name}=count"))
    counts[name] = Count.of(count) else fail wrong_test_size()
  }

  counts
}

fn wrong_test_size() -> Rejection {
  Rejection(:bad, "a test has 1 to {values.max_test_size} questions")
}

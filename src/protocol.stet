// Parses a line into a request. README.md lists the commands.
import shlex
import ./rejection { Rejection }
import ./values { Name }

pub type Request = query(Query) | command(Command) | help | quit

// These only read the stored data.
pub type Query = | students

// Each of these is one change to the stored data.
pub type Command = | enroll(student: Name)

// How to write each command, as HELP lists them.
pub const usages: List<Text> = [
  "STUDENT name",
  "STUDENTS",
  "HELP",
  "QUIT",
]

// Returns the token, if this is the line that a connection has to begin with.
pub fn parse_sign_in(line: [u8]) -> Text? {
  [verb, token] = (try line.utf8()).words().list() else return none
  if verb.upper_ascii() == "AUTH" { token } else { none }
}

pub fn parse(line: [u8]) -> Request {
  text = line.utf8() else fail Rejection(:bad, "the line isn't UTF-8")
  words = shlex.split(text) else fail Rejection(:bad, "a quote isn't closed")
  verb = words.first()?.upper_ascii() else fail unknown_command()
  match (verb[..], words[1..]) {
    ("STUDENT", [name]) => :command(:enroll(parse_name(name)))
    ("STUDENTS", []) => :query(:students)
    ("HELP", []) => :help
    ("QUIT", []) => :quit
    else => fail wrong_usage(verb)
  }
}

fn unknown_command() -> Rejection { Rejection(:unknown, "HELP lists the commands") }

fn wrong_usage(verb: Str) -> Rejection {
  forms = usages.filter(usage => usage.cut(' ').0 == verb)
  if forms.is_empty() { unknown_command() } else { Rejection(:bad, "write {forms.join(" or ")}") }
}

// Case is ignored, so that Ann and ann can't become two students with separate histories.
fn parse_name(word: Str) -> Name {
  Name.of(word.lower_ascii()) else fail Rejection(
    :bad,
    "a name is a letter or digit, and up to {values.max_name_size - 1} more of those or - _ .",
  )
}

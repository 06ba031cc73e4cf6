// Which refusal a request gets, when it could get several.
import ./helpers { Classroom }

// Ann has had test 1, and draft 2 is for Bo. Each has just percent.
fn with_test_and_draft() -> Classroom {
  var room = helpers.example_classroom()
  room.run(["DRAFT ann math=1 easy=1", "COMMIT 1", "DRAFT bo math=1 easy=1"])
  room
}

test "a request that names several missing things is refused for the one that's checked first" {
  var room = with_test_and_draft()
  for (request, detail) in [
    ("GIVE 9 zed nope", "there's no student zed"),
    ("GIVE 9 bo nope", "there's no committed test 9"),
    ("ABSENT 9 zed", "there's no committed test 9"),
    ("GIVE 1 bo nope", "the paper has no question nope"),
    ("ABSENT 1 zed", "the roll has no student zed"),
    ("GROUP 9 zed", "there's no open draft 9"),
    ("APPROVE 2 nope zed", "the draft has no student zed"),
    ("APPROVE 2 nope bo", "the draft has no question nope"),
  ] {
    expect room.send(request) == "ERR missing {detail}"
  }
}

test "a number may begin with a zero, and one that's malformed is told from one that's unused" {
  var room = with_test_and_draft()
  expect room.send("ROLL 01") == "present ann"
  expect room.send("SHOW 02").starts_with("draft 2 ")
    and room.send("SHOW 02") == room.send("SHOW 2")
  expect room.send("PAPER 0") == "ERR missing there's no committed test 0"
  expect room.send("SHOW 1") == "ERR missing there's no open draft 1"
  for request in ["PAPER one", "ROLL -1", "SHOW 2.0", "TAKE x", "ROLL 99999999999999999999"] {
    expect room.send(request) == "ERR bad a number is malformed or too large"
  }
}

test "a correction is refused for its open draft before a missing passage or a copy" {
  var room = with_test_and_draft()
  in_use = "ERR in_use draft 2 has percent, so its topic and passage can't change"
  expect room.send("CORRECT QUESTION percent math easy nope Why? 20") == in_use
  expect room.send(`CORRECT QUESTION percent art easy - "Solve 3x + 5 = 26." 7`) == in_use
  expect room.send("CORRECT QUESTION solve math easy nope Why? 20")
    == "ERR missing there's no passage nope"
}

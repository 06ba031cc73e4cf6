import server/saved_state
import ./helpers { classroom, tagged }

test "committing returns the paper and its key, and records who saw it" {
  var room = classroom([
    "STUDENT ann",
    "STUDENT bo",
    "STUDENT cy",
    `PASSAGE tides "The moon pulls the sea." "It does so twice a day."`,
    `QUESTION t1 reading easy tides "What pulls the sea?" B "The wind" "The moon"`,
    `QUESTION t2 reading easy tides "How often?" A Twice Once Never`,
    `QUESTION m1 math hard - "What is 17 × 19?" 323`,
    "DRAFT ann,bo math=1,reading=2",
  ])
  printed = """
    test 1 ann,bo 3 questions
    paper Practice test 1
    paper
    paper 1. What is 17 × 19?
    paper    Answer: ____________________
    paper
    paper Read this passage, and then answer questions 2 to 3.
    paper
    paper The moon pulls the sea.
    paper
    paper It does so twice a day.
    paper
    paper 2. What pulls the sea?
    paper    A. The wind
    paper    B. The moon
    paper
    paper 3. How often?
    paper    A. Twice
    paper    B. Once
    paper    C. Never
    key 1. 323 (m1)
    key 2. B (t1)
    key 3. A (t2)
    """
  expect room.send("PAPER 1") == "ERR missing there's no committed test 1"
  expect room.send("COMMIT 1") == printed
  expect room.send("PAPER 1") == printed
  expect room.send("TESTS") == "test 1 ann,bo 3 questions"
  expect room.send("SEEN bo") == "seen m1 1\nseen t1 1\nseen t2 1"
  expect room.send("SEEN cy") == ""
  expect room.send("SEEN dee").starts_with("ERR missing ")
  expect room.send("DRAFTS") == ""
  expect room.send("ABANDON 1").starts_with("ERR missing ")

  // A client that lost the reply can ask again.
  expect room.send("COMMIT 1") == printed
}

test "neighboring passages each have their own text and numbers, and choices run to Z" {
  var room = classroom(["STUDENT ann"])
  room.add_questions("art", "red", "r1")
  room.add_questions("reading", "bees", "b1 b2")
  room.run(["QUESTION m1 math easy - Last? z {List.filled_by(26, i => "{i + 1}").join(" ")}"])
  room.run(["DRAFT ann art=1,reading=2,math=1"])
  reply = room.send("COMMIT 1")
  printed = tagged(reply, "paper")
  expect printed.filter(line => not line.starts_with(" ")) == [
    "Practice test 1",
    "Read this passage, and then answer question 1.",
    "The text of red.",
    "1. r1?",
    "Read this passage, and then answer questions 2 to 3.",
    "The text of bees.",
    "2. b1?",
    "3. b2?",
    "4. Last?",
  ]
  expect printed.last() == "   Z. 26"
  expect tagged(reply, "key") == ["1. r1! (r1)", "2. b1! (b1)", "3. b2! (b2)", "4. Z (m1)"]
}

test "a draft with a problem isn't committed, and marks nothing" {
  var room = classroom(["STUDENT ann"])
  room.add_questions("reading", "tides", "t1 t2")
  room.run(["DRAFT ann reading=2"])
  room.run([each("RETIRE t1", "GIVEAWAY t1 t2", "QUESTION t3 reading easy tides ? !")])
  expect room.send("COMMIT 1").starts_with("ERR not_ready 1 problem, first: ")
  expect room.send("SEEN ann") == "" and room.send("TESTS") == ""
}

test "a question becomes a repeat when another draft is committed first" {
  var room = classroom(["STUDENT ann", "STUDENT bo", "STUDENT cy"])
  room.add_questions("math", "-", "m1")
  room.run(["DRAFT ann,bo,cy math=1", "DRAFT cy,ann math=1", "COMMIT 2"])
  expect tagged(room.send("SHOW 1"), "problem") == ["repeat m1 ann,cy"]
  expect room.send("COMMIT 1") == "ERR not_ready 1 problem, first: repeat m1 ann,cy"
  expect room.send("SEEN bo") == ""
}

test "showing and abandoning a draft marks nothing" {
  var room = classroom(["STUDENT ann"])
  room.add_questions("math", "-", "m1")
  room.run(["DRAFT ann math=1", "SHOW 1", "READ m1", "ABANDON 1"])
  expect room.send("COMMIT 1") == "ERR missing there's no open draft 1"
  expect room.send("SEEN ann") == ""
}

// Returns whether the store's rules allow this edit, once Ann has had test 1 with m1.
fn is_allowed(make_edit: fn(edit History)) -> Bool {
  var room =
    classroom(["STUDENT ann", "QUESTION m1 math easy - ? !", "DRAFT ann math=1", "COMMIT 1"])
  var after = copy room.state, tx = saved_state.fake_tx("", Moment.epoch())
  make_edit(edit after.history)
  saved_state.run_rules(room.state, after, edit tx)
  tx.broken_rule is none
}

// Adds a test 2 that's the same as test 1, and a sighting.
fn add_test(edit history: History, student: Name, question: Name, latest_test: Int) {
  history.papers.insert(Number(2), history.papers.get(Number(1)) else panic("there's a test 1"))
  history.seen.put((student, question), Sighting { latest_test: Number(latest_test) })
}

test "the store refuses a sighting that no new test explains, and any change to the past" {
  expect is_allowed(history => add_test(edit history, "ann", "m1", 2))
  expect not is_allowed(history => add_test(edit history, "bo", "m1", 2))
  expect not is_allowed(history => add_test(edit history, "ann", "m2", 2))
  expect not is_allowed(history => add_test(edit history, "ann", "m1", 3))
  expect not is_allowed(history => history.seen.remove(("ann", "m1")))
  expect not is_allowed(history => history.papers.remove(Number(1)))
  expect not is_allowed(history => {
    _ = history.papers.update(Number(1), (edit paper) => paper.items[0].question.answer = "?")
  })
}

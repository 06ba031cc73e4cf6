import server/saved_state
import ./helpers { classroom, classroom_after_one_test, questions_in, tagged }

test "committing returns the paper and its key, and records who saw it" {
  var room = classroom([
    "STUDENT ann",
    "STUDENT bo",
    "STUDENT cy",
    `PASSAGE tides "The moon pulls the sea." "It does so twice a day."`,
    `QUESTION t1 reading easy tides "What pulls the sea?" B "The wind" "The moon"`,
    `QUESTION t2 reading easy tides "How often?" A Twice Once Never`,
    `QUESTION m1 math hard - "What is 17 × 19?" 323`,
    "DRAFT ann,bo math=1,reading=2",
  ])
  printed = """
    test 1 ann,bo 3 questions
    paper Practice test 1
    paper
    paper 1. What is 17 × 19?
    paper    Answer: ____________________
    paper
    paper Read this passage, and then answer questions 2 to 3.
    paper
    paper The moon pulls the sea.
    paper
    paper It does so twice a day.
    paper
    paper 2. What pulls the sea?
    paper    A. The wind
    paper    B. The moon
    paper
    paper 3. How often?
    paper    A. Twice
    paper    B. Once
    paper    C. Never
    key 1. 323 (m1)
    key 2. B (t1)
    key 3. A (t2)
    """
  expect room.send("PAPER 1") == "ERR missing there's no committed test 1"
  expect room.send("COMMIT 1") == printed
  expect room.send("PAPER 1") == printed
  expect room.send("TESTS") == "test 1 ann,bo 3 questions"
  expect room.send("SEEN bo") == "seen m1 1\nseen t1 1\nseen t2 1"
  expect room.send("SEEN cy") == ""
  expect room.send("SEEN dee").starts_with("ERR missing ")
  expect room.send("DRAFTS") == ""
  expect room.send("ABANDON 1").starts_with("ERR missing ")

  // A client that lost the reply can ask again.
  expect room.send("COMMIT 1") == printed
}

test "neighboring passages each have their own text and numbers, and choices run to Z" {
  var room = classroom(["STUDENT ann"])
  room.add_questions("art", "red", "r1")
  room.add_questions("reading", "bees", "b1 b2")
  room.run(["QUESTION m1 math easy - Last? z {List.filled_by(26, i => "{i + 1}").join(" ")}"])
  room.run(["DRAFT ann art=1,reading=2,math=1"])
  reply = room.send("COMMIT 1")
  printed = tagged(reply, "paper")
  expect printed.filter(line => not line.starts_with(" ")) == [
    "Practice test 1",
    "Read this passage, and then answer question 1.",
    "The text of red.",
    "1. r1?",
    "Read this passage, and then answer questions 2 to 3.",
    "The text of bees.",
    "2. b1?",
    "3. b2?",
    "4. Last?",
  ]
  expect printed.last() == "   Z. 26"
  expect tagged(reply, "key") == ["1. r1! (r1)", "2. b1! (b1)", "3. b2! (b2)", "4. Z (m1)"]
}

test "a draft with a problem isn't committed, and marks nothing" {
  var room = classroom(["STUDENT ann"])
  room.add_questions("reading", "tides", "t1 t2")
  room.run(["DRAFT ann reading=2"])
  room.run([each("RETIRE t1", "GIVEAWAY t1 t2", "QUESTION t3 reading easy tides ? !")])
  expect room.send("COMMIT 1").starts_with("ERR not_ready 1 problem, first: ")
  expect room.send("SEEN ann") == "" and room.send("TESTS") == ""
}

test "a question becomes a repeat when another draft is committed first" {
  var room = classroom(["STUDENT ann", "STUDENT bo", "STUDENT cy"])
  room.add_questions("math", "-", "m1")
  room.run(["DRAFT ann,bo,cy math=1", "DRAFT cy,ann math=1", "COMMIT 2"])
  expect tagged(room.send("SHOW 1"), "problem") == ["repeat m1 ann,cy"]
  expect room.send("COMMIT 1") == "ERR not_ready 1 problem, first: repeat m1 ann,cy"
  expect room.send("SEEN bo") == ""
}

test "showing and abandoning a draft marks nothing" {
  var room = classroom(["STUDENT ann"])
  room.add_questions("math", "-", "m1")
  room.run(["DRAFT ann math=1", "SHOW 1", "READ m1", "ABANDON 1"])
  expect room.send("COMMIT 1") == "ERR missing there's no open draft 1"
  expect room.send("SEEN ann") == ""
}

// ## Rolls

test "a student who's given a paper joins its roll and has seen it, and the paper stays as it was" {
  var room = classroom_after_one_test()
  (paper, tests) = (room.send("PAPER 1"), room.send("TESTS"))
  expect room.send("ROLL 1") == "present ann\npresent bo"
  expect room.send("GIVE 1 cy") == "" and room.send("GIVE 1 cy") == ""
  expect room.send("ROLL 1") == "present ann\npresent bo\npresent cy"
  expect room.send("SEEN cy") == "seen percent 1\nseen tides-1 1\nseen tides-2 1"
  expect questions_in(room.send("DRAFT cy reading=2 easy=1,medium=1")) == ["bees-1", "bees-2"]
  expect room.send("PAPER 1") == paper and room.send("TESTS") == tests
}

test "GIVE needs every repeat approved, each time" {
  var room = classroom_after_one_test()
  room.run(["DRAFT cy reading=4", "COMMIT 2"])
  refusal = "ERR not_ready repeats tides-1,tides-2"
  expect room.send("GIVE 1 cy") == refusal and room.send("GIVE 1 cy percent,tides-1") == refusal
  expect room.send("ROLL 1") == "present ann\npresent bo"

  expect room.send("GIVE 1 cy tides-2,tides-1") == ""
  expect tagged(room.send("SEEN cy"), "seen")
    == ["bees-1 2", "bees-2 2", "percent 1", "tides-1 1", "tides-2 1"]

  room.run(["ABSENT 1 cy"])
  expect tagged(room.send("SEEN cy"), "seen") == ["bees-1 2", "bees-2 2", "tides-1 2", "tides-2 2"]
  expect room.send("GIVE 1 cy") == refusal
}

test "a paper's questions are fresh for a student who was absent, until they're given it" {
  var room = classroom_after_one_test()
  paper = room.send("PAPER 1")
  roll = "present ann\nabsent bo"
  expect room.send("ABSENT 1 bo") == roll and room.send("ABSENT 1 bo") == roll
  expect room.send("SEEN bo") == ""
  expect room.send("COMMIT 1") == paper and room.send("ROLL 1") == roll

  shown = room.send("DRAFT bo math=1 easy=1")
  expect questions_in(shown) == ["percent"] and tagged(shown, "problem").is_empty()
  expect room.send("GIVE 1 bo") == ""
  expect tagged(room.send("SHOW 2"), "problem") == ["repeat percent bo"]
  expect room.send("COMMIT 2").starts_with("ERR not_ready ")
}

test "SEEN falls back to the highest-numbered test, and only from the one that's taken back" {
  var room = classroom(["STUDENT ann"])
  room.add_questions("math", "-", "m1")
  for _ in 1..=5 { room.run(["DRAFT ann math=1"]) }

  for number in [4, 5, 3, 1, 2] { room.run(["APPROVE {number} m1 ann", "COMMIT {number}"]) }

  for (missed, named) in [(5, 2), (2, 4), (4, 3), (1, 3)] {
    room.run(["ABSENT {missed} ann"])
    expect room.send("SEEN ann") == "seen m1 {named}"
  }

  room.run(["ABSENT 3 ann"])
  expect room.send("SEEN ann") == ""
}

test "approvals lapse for good when the student's standing on a roll changes" {
  var room = classroom_after_one_test()
  room.run(["DRAFT ann reading=4"])
  approved = room.send("APPROVE 2 tides-1,tides-2 ann")
  expect tagged(approved, "approved").size == 2 and tagged(approved, "problem").is_empty()
  expect room.send("GIVE 1 ann") == "" and room.send("SHOW 2") == approved

  room.run(["ABSENT 1 ann"])
  shown = room.send("SHOW 2")
  expect tagged(shown, "approved").is_empty() and tagged(shown, "problem").is_empty()

  room.run(["GIVE 1 ann"])
  expect tagged(room.send("SHOW 2"), "problem") == ["repeat tides-1 ann", "repeat tides-2 ann"]
}

test "falling back to an earlier test revives no approval, and other approvals stay" {
  var room = classroom(["STUDENT ann", "STUDENT bo"])
  room.add_questions("math", "-", "m1")
  room.add_questions("art", "-", "a1")
  room.run(["DRAFT ann,bo math=1,art=1", "COMMIT 1"])
  for number in [2, 3] {
    room.run(["DRAFT ann,bo math=1,art=1", "APPROVE {number} m1,a1 ann,bo"])
  }

  room.run(["DRAFT ann math=1", "APPROVE 4 m1 ann", "COMMIT 4", "ABSENT 4 ann"])
  expect room.send("SEEN ann") == "seen a1 1\nseen m1 1"
  shown = room.send("SHOW {each(2, 3)}")
  expect tagged(shown, "approved") == ["m1 bo", "a1 ann,bo"]
  expect tagged(shown, "problem") == ["repeat m1 ann"]

  // She's absent already, so her standing doesn't change.
  approved = room.send("APPROVE 2 m1 ann")
  room.run(["ABSENT 4 ann"])
  expect room.send("SHOW 2") == approved
}

test "giving a paper to a student who's present changes neither what's seen nor an approval" {
  var room = classroom_after_one_test()
  room.run(["DRAFT ann reading=4", "APPROVE 2 tides-1,tides-2 ann", "COMMIT 2"])
  room.run(["DRAFT ann reading=4", "APPROVE 3 tides-1,tides-2 ann"])
  views = ["SEEN ann", "SHOW 3", "ROLL 1"]
  before = views.map(request => room.send(request))
  expect room.send(each("GIVE 1 ann", "GIVE 1 ann tides-1")) == ""
  expect views.map(request => room.send(request)) == before
}

test "TESTS lists just the papers whose questions are all fresh for all of the students" {
  var room = classroom_after_one_test()
  first = "test 1 ann,bo 3 questions"
  expect room.send("TESTS cy") == first and room.send("TESTS ann,cy") == ""

  room.run(["GIVE 1 cy", "ABSENT 1 bo"])
  expect room.send("TESTS cy") == "" and room.send("TESTS bo") == first

  // Di isn't on its roll, but has had one of its questions.
  room.run(["DRAFT di math=1 easy=1", "COMMIT 2"])
  expect room.send("TESTS di") == "" and room.send("TESTS bo,di") == ""
  expect room.send("TESTS bo") == "{first}\ntest 2 di 1 question"
}

test "a roll grows past 100, in order of name" {
  var room = classroom_after_one_test()
  names = List.filled_by(101, i => "{i}")
  for name in names { room.run(["STUDENT {name}", "GIVE 1 {name}"]) }

  expect tagged(room.send("ROLL 1"), "present") == names.sorted() + ["ann", "bo"]
}

test "a request about a roll is refused whole if it names what isn't there" {
  var room = classroom_after_one_test()
  shown = room.send("DRAFT di math=1")
  (request, reason) = each(
    ("ROLL 2", "missing"),
    ("GIVE 2 cy", "missing"),
    ("GIVE 1 zed", "missing"),
    ("GIVE 1 cy solve", "missing"),
    ("GIVE 1 ann solve", "missing"),
    ("ABSENT 2 di", "missing"),
    ("ABSENT 1 ann,cy", "missing"),
    ("ABSENT 1 ann,zed", "missing"),
    ("ABSENT 1 ann,ann", "bad"),
    ("ABSENT 1 {List.filled_by(101, i => "s{i}").join(",")}", "bad"),
    ("TESTS zed", "missing"),
    ("TESTS ann,ann", "bad"),
    ("TESTS {List.filled_by(101, i => "s{i}").join(",")}", "bad"),
    ("GIVE 1 cy,di", "bad"),
    ("GIVE 1 cy percent,percent", "bad"),
  )
  expect room.send(request).starts_with("ERR {reason} ")
  expect room.send("ROLL 1") == "present ann\npresent bo" and room.send("SHOW 2") == shown
}

test "an approval lapses even where SEEN names another test than the one that's taken back" {
  var room = classroom_after_one_test()
  for number in [2, 3] {
    room.run(["DRAFT ann reading=4", "APPROVE {number} tides-1,tides-2 ann"])
    if number == 2 { room.run(["COMMIT 2"]) }
  }

  room.run(["ABSENT 1 ann"])
  expect tagged(room.send("SEEN ann"), "seen").all(line => line.ends_with(" 2"))
  expect tagged(room.send("SHOW 3"), "approved").is_empty()
}

// Saving every draft that loses an approval could be more than one change may write.
test "a change to a roll rewrites no draft" {
  var room = classroom_after_one_test()
  room.run(["DRAFT ann reading=4", "APPROVE 2 tides-1,tides-2 ann"])
  before = copy room.state.drafts
  room.run(["ABSENT 1 ann", "GIVE 1 ann"])
  expect room.state.drafts.open.all().to_list() == before.open.all().to_list()
}

// ## The store's rules

// Returns whether the store's rules allow this edit, once Ann and then Cy have had test 1 with m1.
fn is_allowed(make_edit: fn(edit History)) -> Bool {
  var room =
    classroom(["STUDENT ann", "QUESTION m1 math easy - ? !", "DRAFT ann math=1", "COMMIT 1"])
  room.run(["STUDENT cy", "GIVE 1 cy"])
  var after = copy room.state, tx = saved_state.fake_tx("", Moment.epoch())
  make_edit(edit after.history)
  saved_state.run_rules(room.state, after, edit tx)
  tx.broken_rule is none
}

// Adds a test 2 that's the same as test 1, and a sighting.
fn add_test(edit history: History, student: Name, question: Name, latest_test: Int) {
  history.papers.insert(Number(2), history.papers.get(Number(1)) else panic("there's a test 1"))
  history.seen.put((student, question), Sighting { latest_test: Number(latest_test) })
}

test "the store refuses a sighting that no new test explains, and any change to the past" {
  expect is_allowed(history => add_test(edit history, "ann", "m1", 2))
  expect not is_allowed(history => add_test(edit history, "bo", "m1", 2))
  expect not is_allowed(history => add_test(edit history, "ann", "m2", 2))
  expect not is_allowed(history => add_test(edit history, "ann", "m1", 3))
  expect not is_allowed(history => history.seen.remove(("ann", "m1")))
  expect not is_allowed(history => history.papers.remove(Number(1)))
  expect not is_allowed(history => {
    _ = history.papers.update(Number(1), (edit paper) => paper.items[0].question.answer = "?")
  })
}

test "the store refuses a sighting that no change to a roll explains, and a name leaving a roll" {
  expect is_allowed(history => {
    history.amendments.put((Number(1), "bo"), :present)
    history.seen.put(("bo", "m1"), Sighting { latest_test: Number(1) })
  })

  expect not is_allowed(history => {
    history.seen.put(("bo", "m1"), Sighting { latest_test: Number(1) })
  })

  expect not is_allowed(history => history.amendments.remove((Number(1), "cy")))
}

fn take_back(edit history: History, absentee: Name, forgetful: Name) {
  history.amendments.put((Number(1), absentee), :absent)
  history.seen.remove((forgetful, "m1"))
}

test "the store only forgets a sighting for the student who was absent" {
  expect is_allowed(history => take_back(edit history, "ann", "ann"))
  expect not is_allowed(history => take_back(edit history, "ann", "cy"))
}

import ./helpers { classroom, classroom_after_one_test, tagged }

test "a draft shows the problems that later changes to the bank have given it" {
  var room = classroom(["STUDENT ann"])
  room.add_questions("math", "-", "m1")
  room.add_questions("reading", "tides", "t1 t2")
  expect tagged(room.send("DRAFT ann math=1,reading=2"), "problem").is_empty()

  room.add_questions("reading", "tides", "t3")
  room.add_questions("reading", "bees", "b1")
  room.run(["RETIRE t1", "GIVEAWAY t2 m1", "GIVEAWAY t2 b1"])
  expect tagged(room.send("SHOW 1"), "problem")
    == ["retired t1", "giveaway m1 t2", "incomplete tides lacks t3"]

  room.run(["RESTORE t1", "UNMARK m1 t2", "RETIRE t3"])
  expect tagged(room.send("SHOW 1"), "problem").is_empty()
}

test "a draft that's off its counts or splits a passage says so, and can't be committed" {
  var room = classroom(["STUDENT ann"])
  room.add_questions("math", "-", "m1 m2")
  room.add_questions("reading", "tides", "t1 t2 t3")
  room.add_questions("art", "-", "a1")
  room.run(["DRAFT ann math=2,reading=3"])
  (names, problems) = each(
    ("t1 m1 t2 m2 t3", "split tides"),
    ("a1 m2 t1 t2 t3", "count math=1 wanted math=2|count art=1 wanted art=0"),
    ("m2 t1 t2 a1 t3", "split tides|count math=1 wanted math=2|count art=1 wanted art=0"),
  )
  var draft = room.state.drafts.get(drafts.Number(1))
  draft.questions = names.words().map(word => Name.of(word) else panic("it's a name"))
  room.state.drafts.save(drafts.Number(1), draft)

  expect tagged(room.send("SHOW 1"), "problem").join("|") == problems
  expect room.send("COMMIT 1").starts_with("ERR not_ready ") and room.send("SEEN ann") == ""
}

test "a draft with every kind of problem lists them in order, after its approvals" {
  var room = helpers.example_classroom()
  room.run([
    "QUESTION paint art easy - Who? Goya",
    "DRAFT ann art=1",
    "COMMIT 1",
    "DRAFT ann,bo reading=2,math=1 easy=2,medium=1",
    "SWAP 2 tides-2 paint",
    "SWAP 2 percent tides-2",
    "QUESTION tides-3 reading easy tides Why? Gravity",
    "RETIRE tides-1",
    "GIVEAWAY tides-2 paint",
  ])
  first_six = """
    problem retired tides-1
    problem giveaway paint tides-2
    problem incomplete tides lacks tides-3
    problem split tides
    problem count math=0 wanted math=1
    problem count art=1 wanted art=0
    """
  shown = room.send("SHOW 2")
  expect shown.lines().size == 12 and shown.ends_with("\n{first_six}\nproblem repeat paint ann")
  expect room.send("COMMIT 2") == "ERR not_ready 7 problems, first: retired tides-1"
  expect room.send("APPROVE 2 paint ann,bo").ends_with("\napproved paint ann\n{first_six}")
}

// Everyone but Cy has seen the only two questions, and draft 2 has both.
fn with_repeats() -> helpers.Classroom {
  var room = classroom(["STUDENT ann", "STUDENT bo", "STUDENT cy"])
  room.add_questions("reading", "tides", "t1 t2")
  room.run(["DRAFT ann,bo reading=2", "COMMIT 1", "DRAFT ann,bo,cy reading=2"])
  room
}

test "each repeat needs approval for each student" {
  var room = with_repeats()
  shown = room.send("APPROVE 2 t1,t2 ann")
  expect tagged(shown, "approved") == ["t1 ann", "t2 ann"]
  expect tagged(shown, "problem") == ["repeat t1 bo", "repeat t2 bo"]

  room.run(["APPROVE 2 t1 bo"])
  expect room.send("COMMIT 2") == "ERR not_ready 1 problem, first: repeat t2 bo"
  room.run(["APPROVE 2 t2 bo", "COMMIT 2"])
  expect room.send("SEEN ann") == "seen t1 2\nseen t2 2"
}

test "an approval doesn't cover another draft, or what a student sees afterward" {
  var room = with_repeats()
  room.run(["APPROVE 2 t1,t2 ann,bo,cy", "DRAFT bo,cy reading=2"])
  expect room.send("COMMIT 3").starts_with("ERR not_ready ")

  room.run(["APPROVE 3 t1,t2 bo", "COMMIT 3"])
  expect tagged(room.send("SHOW 2"), "problem") == ["repeat t1 bo,cy", "repeat t2 bo,cy"]
  expect room.send("COMMIT 2").starts_with("ERR not_ready ")
}

test "an approval of something that isn't in the draft is rejected whole" {
  var room = with_repeats()
  request = each("APPROVE 2 t1,t3 ann", "APPROVE 2 t1 ann,dee", "APPROVE 1 t1 ann")
  expect room.send(request).starts_with("ERR missing ")
  expect tagged(room.send("SHOW 2"), "approved").is_empty()
}

test "a request about one draft leaves the others as they were" {
  var room = with_repeats()
  room.run(["DRAFT ann reading=2", "APPROVE 3 t1 ann", "DRAFT bo reading=2", "STUDENT dee"])
  room.add_questions("reading", "-", "r1 r2")
  room.run(["DRAFT dee reading=1", "REPLACE 2 t1"])
  others = ["SHOW 3", "SHOW 4"]
  before = others.map(request => room.send(request))

  room.run([
    each("APPROVE 2 t1,t2 ann,bo", "TAKE 1", "ABANDON 2", "COMMIT 5", "DRAFT cy reading=2"),
  ])
  expect others.map(request => room.send(request)) == before
}

test "GIVE warns that a paper has aged, and hands it over as it was" {
  var room = classroom_after_one_test()
  paper = room.send("PAPER 1")
  room.run([
    "RETIRE tides-2",
    `CORRECT QUESTION percent math hard - "What is 25% of 80?" 20`,
    `CORRECT PASSAGE tides "The moon pulls on the sea."`,
    "GIVEAWAY tides-1 percent",
  ])
  warnings = """
    warning retired tides-2
    warning corrected tides-1
    warning corrected tides-2
    warning giveaway percent tides-1
    """
  expect room.send("GIVE 1 cy") == warnings and room.send("GIVE 1 cy") == warnings
  expect room.send("ROLL 1").ends_with("present cy") and room.send("PAPER 1") == paper
}

test "a question counts as corrected just when its prompt, choices, answer or passage text differs" {
  var room = classroom(["STUDENT ann", "PASSAGE p One.", "PASSAGE q Two."])
  room.run(["QUESTION r1 reading easy p Who? A bees ants", "DRAFT ann reading=1", "COMMIT 1"])

  // Now q has the text that the paper has.
  room.run(["CORRECT PASSAGE p Three.", "CORRECT PASSAGE q One."])
  (correction, differs) = each(
    ("reading easy q Who? A bees ants", false),
    ("art hard q Who? A bees ants", false),
    ("reading easy p Who? A bees ants", true),
    ("reading easy - Who? A bees ants", true),
    ("reading easy q 'Who? ' A bees ants", true),
    ("reading easy q Who? B bees ants", true),
    ("reading easy q Who? A ants bees", true),
  )
  room.run(["CORRECT QUESTION r1 {correction}"])
  expect room.send("GIVE 1 ann") == if differs { "warning corrected r1" } else { "" }
}

test "GIVE orders its warnings as SHOW orders its problems" {
  var room = classroom(["STUDENT ann", "STUDENT bo"])
  room.add_questions("reading", "tides", "d c b a")
  room.run(["DRAFT ann reading=4", "COMMIT 1", "DRAFT bo reading=4", "RETIRE a", "RETIRE c"])
  room.run(["GIVEAWAY a d", "GIVEAWAY b c", "GIVEAWAY a b"])
  warnings = tagged(room.send("GIVE 1 ann"), "warning")
  expect warnings == ["retired c", "retired a", "giveaway c b", "giveaway d a", "giveaway b a"]
  expect warnings == tagged(room.send("SHOW 2"), "problem")
}

import ./helpers { classroom, tagged }

test "a draft shows the problems that later changes to the bank have given it" {
  var room = classroom(["STUDENT ann"])
  room.add_questions("math", "-", "m1")
  room.add_questions("reading", "tides", "t1 t2")
  expect tagged(room.send("DRAFT ann math=1,reading=2"), "problem").is_empty()

  room.add_questions("reading", "tides", "t3")
  room.add_questions("reading", "bees", "b1")
  room.run(["RETIRE t1", "GIVEAWAY t2 m1", "GIVEAWAY t2 b1"])
  expect tagged(room.send("SHOW 1"), "problem")
    == ["retired t1", "giveaway m1 t2", "incomplete tides lacks t3"]

  room.run(["RESTORE t1", "UNMARK m1 t2", "RETIRE t3"])
  expect tagged(room.send("SHOW 1"), "problem").is_empty()
}

test "a draft that's off its counts or splits a passage says so, and can't be committed" {
  var room = classroom(["STUDENT ann"])
  room.add_questions("math", "-", "m1 m2")
  room.add_questions("reading", "tides", "t1 t2 t3")
  room.add_questions("art", "-", "a1")
  room.run(["DRAFT ann math=2,reading=3"])
  (names, problems) = each(
    ("t1 m1 t2 m2 t3", "split tides"),
    ("a1 m2 t1 t2 t3", "count math=1 wanted math=2|count art=1 wanted art=0"),
    ("m2 t1 t2 a1 t3", "split tides|count math=1 wanted math=2|count art=1 wanted art=0"),
  )
  var draft = room.state.drafts.get(drafts.Number(1))
  draft.questions = names.words().map(word => Name.of(word) else panic("it's a name"))
  room.state.drafts.save(drafts.Number(1), draft)

  expect tagged(room.send("SHOW 1"), "problem").join("|") == problems
  expect room.send("COMMIT 1").starts_with("ERR not_ready ") and room.send("SEEN ann") == ""
}

test "a draft with every kind of problem lists them in order, after its approvals" {
  var room = helpers.example_classroom()
  room.run([
    "QUESTION paint art easy - Who? Goya",
    "DRAFT ann art=1",
    "COMMIT 1",
    "DRAFT ann,bo reading=2,math=1 easy=2,medium=1",
    "SWAP 2 tides-2 paint",
    "SWAP 2 percent tides-2",
    "QUESTION tides-3 reading easy tides Why? Gravity",
    "RETIRE tides-1",
    "GIVEAWAY tides-2 paint",
  ])
  first_six = """
    problem retired tides-1
    problem giveaway paint tides-2
    problem incomplete tides lacks tides-3
    problem split tides
    problem count math=0 wanted math=1
    problem count art=1 wanted art=0
    """
  shown = room.send("SHOW 2")
  expect shown.lines().size == 12 and shown.ends_with("\n{first_six}\nproblem repeat paint ann")
  expect room.send("COMMIT 2") == "ERR not_ready 7 problems, first: retired tides-1"
  expect room.send("APPROVE 2 paint ann,bo").ends_with("\napproved paint ann\n{first_six}")
}

import ./helpers { classroom, classroom_after_one_test, example_classroom, questions_in, tagged }

// ## Regrouping

test "a new group keeps the draft's questions, and the approvals of those who stay" {
  var room = classroom_after_one_test()
  expect questions_in(room.send("DRAFT cy math=1 easy=1")) == ["percent"]
  joined = room.send("GROUP 2 cy,ann,bo")
  expect joined == room.send("SHOW 2")
  expect tagged(joined, "draft") == ["2 cy,ann,bo math=1"] and questions_in(joined) == ["percent"]
  expect tagged(joined, "problem") == ["repeat percent ann,bo"]

  room.run(["APPROVE 2 percent ann,bo", "GROUP 2 cy,ann"])
  rejoined = room.send("GROUP 2 bo,ann")
  expect tagged(rejoined, "approved") == ["percent ann"]
  expect tagged(rejoined, "problem") == ["repeat percent bo"]

  room.run(["GROUP 2 ann", "COMMIT 2"])
  expect room.send("ROLL 2") == "present ann" and room.send("SEEN cy") == ""
}

test "a group has to be enrolled students, each named once, in an open draft" {
  var room = classroom_after_one_test()
  shown = room.send("DRAFT di math=1")
  (request, reason) = each(
    ("GROUP 1 ann", "missing"),
    ("GROUP 2 di,zed", "missing"),
    ("GROUP 2 ann,Ann", "bad"),
    ("GROUP 2", "bad"),
    ("GROUP 2 {List.filled_by(101, i => "s{i}").join(",")}", "bad"),
  )
  expect room.send(request).starts_with("ERR {reason} ")
  expect room.send("SHOW 2") == shown
}

// ## Swapping

test "a swap puts the new question in the old one's place, and leaves other drafts alone" {
  var room = example_classroom()
  expect questions_in(room.send("DRAFT ann math=1,reading=2 easy=2,medium=1"))
    == ["percent", "tides-1", "tides-2"]
  other = room.send("DRAFT bo reading=2,math=1 easy=2,medium=1")
  expect questions_in(other) == ["tides-1", "tides-2", "percent"]

  swapped = room.send("SWAP 1 PERCENT Area")
  expect swapped == room.send("SHOW 1") and questions_in(swapped) == ["area", "tides-1", "tides-2"]
  expect room.send("SHOW 2") == other
  expect questions_in(room.send("SWAP 2 percent discount")) == ["tides-1", "tides-2", "discount"]
}

test "a repeat that's swapped in needs approval, and again if it's swapped out and back" {
  var room = example_classroom()
  room.run(["DRAFT ann math=1 hard=1", "COMMIT 1"])
  expect questions_in(room.send("DRAFT ann,bo math=1 easy=1")) == ["percent"]
  expect tagged(room.send("SWAP 2 percent solve"), "problem") == ["repeat solve ann"]
  expect room.send("COMMIT 2").starts_with("ERR not_ready ")

  room.run(["APPROVE 2 solve ann", "SWAP 2 solve area"])
  shown = room.send("SWAP 2 area solve")
  expect tagged(shown, "problem") == ["repeat solve ann"] and tagged(shown, "approved").is_empty()
}

test "a swap keeps the approvals for the draft's other questions" {
  var room = example_classroom()
  room.run(["DRAFT ann math=2 easy=1,hard=1", "COMMIT 1"])
  expect questions_in(room.send("DRAFT ann math=3")) == ["discount", "area", "solve"]
  room.run(["APPROVE 2 solve ann", `QUESTION tip math easy - "What is 10% of 50?" 5`])

  shown = room.send("SWAP 2 area tip")
  expect questions_in(shown) == ["discount", "tip", "solve"]
  expect tagged(shown, "approved") == ["solve ann"] and tagged(shown, "problem").is_empty()
  room.run(["COMMIT 2"])
}

test "a swap is refused for a missing name, then for a question twice, then for a retired one" {
  var room = example_classroom()
  shown = room.send("DRAFT ann math=2 easy=1,hard=1")
  expect questions_in(shown) == ["percent", "solve"]
  for arguments in ["2 solve area", "1 discount area", "1 discount solve", "1 solve nope"] {
    expect room.send("SWAP {arguments}").starts_with("ERR missing ")
  }

  expect room.send("SWAP 1 solve percent").starts_with("ERR exists ")
  expect room.send("SWAP 1 solve solve").starts_with("ERR exists ")
  expect room.send("SWAP 1 solve") == "ERR bad write SWAP draft old new"

  room.run(["RETIRE area", "RETIRE percent"])
  expect room.send("SWAP 1 solve area") == "ERR not_ready retired area"
  expect room.send("SWAP 1 discount area").starts_with("ERR missing ")
  expect room.send("SWAP 1 solve percent").starts_with("ERR exists ")
  room.run(["RESTORE percent"])
  expect room.send("SHOW 1") == shown

  room.run(["RESTORE area", "COMMIT 1"])
  expect room.send("SWAP 1 solve area").starts_with("ERR missing ")
}

test "a swap may break the rules for a test, but the draft can't be committed until that's undone" {
  var room = example_classroom()
  shown = room.send("DRAFT ann math=2,reading=2 easy=2,medium=1,hard=1")
  expect questions_in(shown) == ["percent", "solve", "tides-1", "tides-2"]
  room.add_questions("art", "-", "paint")
  room.add_questions("reading", "-", "spell")
  (outgoing, incoming, problems) = each(
    ("solve", "discount", "giveaway percent discount"),
    ("solve", "paint", "count math=1 wanted math=2|count art=1 wanted art=0"),
    ("solve", "spell", "count math=1 wanted math=2|count reading=3 wanted reading=2"),
    ("tides-1", "spell", "incomplete tides lacks tides-1"),
    ("tides-2", "bees-1", "incomplete bees lacks bees-2|incomplete tides lacks tides-2"),
  )
  expect tagged(room.send("SWAP 1 {outgoing} {incoming}"), "problem").join("|") == problems
  expect room.send("COMMIT 1").starts_with("ERR not_ready ") and room.send("SEEN ann") == ""

  expect room.send("SWAP 1 {incoming} {outgoing}") == shown
  room.run(["COMMIT 1"])
}

test "one passage can be traded for another, a question at a time" {
  var room = example_classroom()
  room.run([
    "DRAFT ann reading=2 easy=1,medium=1",
    "SWAP 1 tides-2 bees-2",
    "SWAP 1 tides-1 bees-1",
  ])
  paper = room.send("COMMIT 1")
  expect tagged(paper, "key") == ["1. A (bees-1)", "2. B (bees-2)"]
  expect paper.count("A bee that finds flowers") == 1 and not paper.contains("moon")
}

// ## Approving

// Everyone but Cy has seen the only two questions, and draft 2 has both.
fn with_repeats() -> helpers.Classroom {
  var room = classroom(["STUDENT ann", "STUDENT bo", "STUDENT cy"])
  room.add_questions("reading", "tides", "t1 t2")
  room.run(["DRAFT ann,bo reading=2", "COMMIT 1", "DRAFT ann,bo,cy reading=2"])
  room
}

test "each repeat needs approval for each student" {
  var room = with_repeats()
  shown = room.send("APPROVE 2 t1,t2 ann")
  expect tagged(shown, "approved") == ["t1 ann", "t2 ann"]
  expect tagged(shown, "problem") == ["repeat t1 bo", "repeat t2 bo"]

  room.run(["APPROVE 2 t1 bo"])
  expect room.send("COMMIT 2") == "ERR not_ready 1 problem, first: repeat t2 bo"
  room.run(["APPROVE 2 t2 bo", "COMMIT 2"])
  expect room.send("SEEN ann") == "seen t1 2\nseen t2 2"
}

test "an approval doesn't cover another draft, or what a student sees afterward" {
  var room = with_repeats()
  room.run(["APPROVE 2 t1,t2 ann,bo,cy", "DRAFT bo,cy reading=2"])
  expect room.send("COMMIT 3").starts_with("ERR not_ready ")

  room.run(["APPROVE 3 t1,t2 bo", "COMMIT 3"])
  expect tagged(room.send("SHOW 2"), "problem") == ["repeat t1 bo,cy", "repeat t2 bo,cy"]
  expect room.send("COMMIT 2").starts_with("ERR not_ready ")
}

test "an approval of something that isn't in the draft is rejected whole" {
  var room = with_repeats()
  request = each("APPROVE 2 t1,t3 ann", "APPROVE 2 t1 ann,dee", "APPROVE 1 t1 ann")
  expect room.send(request).starts_with("ERR missing ")
  expect tagged(room.send("SHOW 2"), "approved").is_empty()
}

test "a request about one draft leaves the others as they were" {
  var room = with_repeats()
  room.run(["DRAFT ann reading=2", "APPROVE 3 t1 ann", "DRAFT bo reading=2", "STUDENT dee"])
  room.add_questions("reading", "-", "r1 r2")
  room.run(["DRAFT dee reading=1", "REPLACE 2 t1"])
  others = ["SHOW 3", "SHOW 4"]
  before = others.map(request => room.send(request))

  room.run([
    each("APPROVE 2 t1,t2 ann,bo", "TAKE 1", "ABANDON 2", "COMMIT 5", "DRAFT cy reading=2"),
  ])
  expect others.map(request => room.send(request)) == before
}

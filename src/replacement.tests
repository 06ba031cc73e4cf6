import ./helpers { classroom, example_classroom, questions_in, tagged }

test "a cursor offers the fitting difficulty first and repeats last, and marks nothing" {
  var room = classroom([
    "STUDENT ann",
    "QUESTION old math easy - 0+0? 0",
    "DRAFT ann math=1",
    "COMMIT 1",
    "QUESTION m1 math easy - 1+1? 2",
    "QUESTION art art hard - Who? Goya",
    "DRAFT ann math=1,art=1",
    "QUESTION hard math hard - 17*19? 323",
    "QUESTION easy math easy - 2+2? 4",
    "QUESTION hint math easy - Goya+1? 1",
    "QUESTION gone math easy - 3+3? 6",
    "QUESTION stray art easy - Red? yes",
    "GIVEAWAY hint art",
    "GIVEAWAY easy m1",
    "RETIRE gone",
  ])
  expect room.send("REPLACE 2 m1") == "replacing m1\noffer 1\nquestion easy math easy - 2+2?"
  expect room.send("NEXT") == "offer 2\nquestion hard math hard - 17*19?"
  expect room.send("NEXT") == "offer 3\nquestion old math easy - 0+0?\nrepeat old ann"
  expect room.send("NEXT") == "end" and room.send("NEXT") == "end"
  expect questions_in(room.send("SHOW 2")) == ["m1", "art"]

  expect room.send(each("TAKE 0", "TAKE 4")).starts_with("ERR missing there's been no offer")
  expect questions_in(room.send("TAKE 2")) == ["hard", "art"]
  expect room.send(each("NEXT", "TAKE 1")).starts_with("ERR missing there's no cursor")
  expect room.send("SEEN ann") == "seen old 1"
}

// Draft 1 has m1, t1, t2 and a1.
fn with_passage() -> helpers.Classroom {
  var room = classroom(["STUDENT ann"])
  room.add_questions("math", "-", "m1")
  room.add_questions("reading", "tides", "t1 t2")
  room.add_questions("art", "-", "a1")
  room.run(["DRAFT ann math=1,reading=2,art=1"])
  room
}

test "a passage leaves whole, for another of its size or for single questions" {
  var room = with_passage()
  room.add_questions("reading", "long", "l1 l2 l3")
  expect room.send("REPLACE 1 t2") == "replacing t1,t2\nend"

  room.add_questions("reading", each("bees", "-"), "b1 b2")
  offered = questions_in(room.send("NEXT"))
  expect offered.sorted() == ["b1", "b2"]
  expect questions_in(room.send("TAKE 1")) == ["m1"] + offered + ["a1"]
  room.run(["COMMIT 1"])
  expect room.send("SEEN ann") == "seen a1 1\nseen b1 1\nseen b2 1\nseen m1 1"
}

test "a retired question can be replaced while the rest of its passage stays" {
  var room = with_passage()
  room.add_questions("reading", "tides", "t3")
  room.run(["RETIRE t1", "REPLACE 1 t1"])
  shown = room.send("TAKE 1")
  expect questions_in(shown) == ["m1", "t2", "t3", "a1"] and tagged(shown, "problem").is_empty()
}

test "a passage that's in the draft isn't offered a second time" {
  var room = with_passage()
  room.add_questions("art", "tides", "t3")
  room.run(["RETIRE t1", "RETIRE t2"])
  expect room.send("REPLACE 1 a1") == "replacing a1\nend"
}

test "an offer that the bank no longer allows can't be taken" {
  var room = with_passage()
  room.add_questions("reading", "bees", "b1 b2")
  room.run(["REPLACE 1 t1"])
  room.run([each("RETIRE b2", "GIVEAWAY b1 b2", "GIVEAWAY a1 b2", "QUESTION b3 art easy bees ? !")])
  expect room.send("TAKE 1") == "ERR stale that offer no longer fits"
  expect questions_in(room.send("SHOW 1")) == ["m1", "t1", "t2", "a1"]
}

test "a cursor can't outlast its draft, its question, or a REPLACE that's rejected" {
  var room = with_passage()
  room.add_questions("math", "-", "m2 m3")
  room.run(["REPLACE 1 m1"])
  first_cursor = copy room.cursor
  (request, reason) = each(("TAKE 1", "stale"), ("COMMIT 1", "missing"), ("ABANDON 1", "missing"))
  room.run([request])
  room.cursor = first_cursor
  expect room.send(each("NEXT", "TAKE 1")).starts_with("ERR {reason} ")

  expect room.send("REPLACE 1 lost").starts_with("ERR missing ")
  expect room.send("TAKE 1").starts_with("ERR missing there's no cursor")
}

test "a repeat that TAKE removes and then puts back has to be approved again" {
  var room = classroom(["STUDENT ann"])
  room.add_questions("math", "-", "m1")
  room.run(["DRAFT ann math=1", "COMMIT 1", "DRAFT ann math=1", "APPROVE 2 m1 ann"])
  room.add_questions("math", "-", "m2")
  room.run(["REPLACE 2 m1", "TAKE 1", "REPLACE 2 m2"])
  expect tagged(room.send("TAKE 1"), "problem") == ["repeat m1 ann"]
}

// ## When GROUP or SWAP changes the draft

test "a cursor keeps its offers through a GROUP, and makes its next ones for the new group" {
  var room = classroom(["STUDENT ann", "STUDENT bo"])
  room.add_questions("math", "-", "old")
  room.run(["DRAFT bo math=1", "COMMIT 1", "QUESTION m1 math easy - 1+1? 2"])
  room.run(["DRAFT ann math=1 easy=1", "QUESTION m2 math easy - 2+2? 4"])
  expect questions_in(room.send("REPLACE 2 m1")) == ["m2"]

  room.run(["GROUP 2 bo"])
  expect room.send("NEXT") == "offer 2\nquestion old math medium - old?\nrepeat old bo"
  shown = room.send("TAKE 1")
  expect tagged(shown, "draft") == ["2 bo math=1"] and questions_in(shown) == ["m2"]
}

test "a swap leaves the cursor open, and makes its offer stale if that no longer fits" {
  var room = example_classroom()
  expect questions_in(room.send("DRAFT ann math=1 easy=1")) == ["percent"]
  offer = questions_in(room.send("REPLACE 1 percent"))
  room.run(["SWAP 1 percent solve"])
  expect room.send("TAKE 1").starts_with("ERR stale ")
  expect questions_in(room.send("SHOW 1")) == ["solve"]

  room.run(["SWAP 1 solve percent"])
  expect offer.size == 1 and questions_in(room.send("TAKE 1")) == offer
}

test "an offer still fits after swaps have reordered the passage that it replaces" {
  var room = example_classroom()
  room.run(["DRAFT ann reading=2 easy=1,medium=1", "REPLACE 1 tides-1"])
  room.run(["SWAP 1 tides-1 solve", "SWAP 1 tides-2 tides-1"])
  expect room.send("TAKE 1").starts_with("ERR stale ")
  room.run(["SWAP 1 solve tides-2"])
  expect room.send("NEXT") == "end"
  taken = room.send("TAKE 1")
  expect taken.lines().size == 4 and questions_in(taken) == ["bees-1", "bees-2"]

  room.run(["DRAFT ann math=1,reading=2 easy=2,medium=1", "REPLACE 2 tides-1"])
  room.run(["SWAP 2 tides-1 area", "SWAP 2 tides-2 tides-1"])
  expect questions_in(room.send("SWAP 2 percent tides-2")) == ["tides-2", "area", "tides-1"]
  joined = room.send("TAKE 1")
  expect joined.lines().size == 5 and questions_in(joined) == ["bees-1", "bees-2", "area"]
}

test "a passage that swaps have split can't be committed, but can be replaced whole" {
  var room = classroom(["STUDENT ann"])
  room.add_questions("reading", "-", "r1 r2 r3")
  picked = questions_in(room.send("DRAFT ann reading=3"))
  room.add_questions("reading", "tides", "t1 t2")
  room.run(["SWAP 1 {picked[0]} t1", "SWAP 1 {picked[2]} t2"])
  expect room.send("COMMIT 1") == "ERR not_ready 1 problem, first: split tides"

  expect tagged(room.send("REPLACE 1 t2"), "replacing") == ["t1,t2"]
  taken = questions_in(room.send("TAKE 1"))
  expect taken.sorted() == picked.sorted() and taken[2] == picked[1]
  room.run(["COMMIT 1"])
}

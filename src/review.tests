import ./helpers { classroom, tagged }

test "a draft shows the problems that later changes to the bank have given it" {
  var room = classroom(["STUDENT ann"])
  room.add_questions("math", "-", "m1")
  room.add_questions("reading", "tides", "t1 t2")
  expect tagged(room.send("DRAFT ann math=1,reading=2"), "problem").is_empty()

  room.add_questions("reading", "tides", "t3")
  room.add_questions("reading", "bees", "b1")
  room.run(["RETIRE t1", "GIVEAWAY t2 m1", "GIVEAWAY t2 b1"])
  expect tagged(room.send("SHOW 1"), "problem")
    == ["retired t1", "giveaway m1 t2", "incomplete tides lacks t3"]

  room.run(["RESTORE t1", "UNMARK m1 t2", "RETIRE t3"])
  expect tagged(room.send("SHOW 1"), "problem").is_empty()
}

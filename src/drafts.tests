import ./helpers { classroom, classroom_after_one_test, questions_in, tagged }

test "a new group keeps the draft's questions, and the approvals of those who stay" {
  var room = classroom_after_one_test()
  expect questions_in(room.send("DRAFT cy math=1 easy=1")) == ["percent"]
  joined = room.send("GROUP 2 cy,ann,bo")
  expect joined == room.send("SHOW 2")
  expect tagged(joined, "draft") == ["2 cy,ann,bo math=1"] and questions_in(joined) == ["percent"]
  expect tagged(joined, "problem") == ["repeat percent ann,bo"]

  room.run(["APPROVE 2 percent ann,bo", "GROUP 2 cy,ann"])
  rejoined = room.send("GROUP 2 bo,ann")
  expect tagged(rejoined, "approved") == ["percent ann"]
  expect tagged(rejoined, "problem") == ["repeat percent bo"]

  room.run(["GROUP 2 ann", "COMMIT 2"])
  expect room.send("ROLL 2") == "present ann" and room.send("SEEN cy") == ""
}

test "a group has to be enrolled students, each named once, in an open draft" {
  var room = classroom_after_one_test()
  shown = room.send("DRAFT di math=1")
  (request, reason) = each(
    ("GROUP 1 ann", "missing"),
    ("GROUP 2 di,zed", "missing"),
    ("GROUP 2 ann,Ann", "bad"),
    ("GROUP 2", "bad"),
    ("GROUP 2 {List.filled_by(101, i => "s{i}").join(",")}", "bad"),
  )
  expect room.send(request).starts_with("ERR {reason} ")
  expect room.send("SHOW 2") == shown
}

test "a cursor keeps its offers through a GROUP, and makes its next ones for the new group" {
  var room = classroom(["STUDENT ann", "STUDENT bo"])
  room.add_questions("math", "-", "old")
  room.run(["DRAFT bo math=1", "COMMIT 1", "QUESTION m1 math easy - 1+1? 2"])
  room.run(["DRAFT ann math=1 easy=1", "QUESTION m2 math easy - 2+2? 4"])
  expect questions_in(room.send("REPLACE 2 m1")) == ["m2"]

  room.run(["GROUP 2 bo"])
  expect room.send("NEXT") == "offer 2\nquestion old math medium - old?\nrepeat old bo"
  shown = room.send("TAKE 1")
  expect tagged(shown, "draft") == ["2 bo math=1"] and questions_in(shown) == ["m2"]
}

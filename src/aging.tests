import ./helpers { classroom, classroom_after_one_test, tagged }

test "GIVE warns that a paper has aged, and hands it over as it was" {
  var room = classroom_after_one_test()
  paper = room.send("PAPER 1")
  room.run([
    "RETIRE tides-2",
    `CORRECT QUESTION percent math hard - "What is 25% of 80?" 20`,
    `CORRECT PASSAGE tides "The moon pulls on the sea."`,
    "GIVEAWAY tides-1 percent",
  ])
  warnings = """
    warning retired tides-2
    warning corrected tides-1
    warning corrected tides-2
    warning giveaway percent tides-1
    """
  expect room.send("GIVE 1 cy") == warnings and room.send("GIVE 1 cy") == warnings
  expect room.send("ROLL 1").ends_with("present cy") and room.send("PAPER 1") == paper
}

test "a question counts as corrected just when its prompt, choices, answer or passage text differs" {
  var room = classroom(["STUDENT ann", "PASSAGE p One.", "PASSAGE q Two."])
  room.run(["QUESTION r1 reading easy p Who? A bees ants", "DRAFT ann reading=1", "COMMIT 1"])

  // Now q has the text that the paper has.
  room.run(["CORRECT PASSAGE p Three.", "CORRECT PASSAGE q One."])
  (correction, differs) = each(
    ("reading easy q Who? A bees ants", false),
    ("art hard q Who? A bees ants", false),
    ("reading easy p Who? A bees ants", true),
    ("reading easy - Who? A bees ants", true),
    ("reading easy q 'Who? ' A bees ants", true),
    ("reading easy q Who? B bees ants", true),
    ("reading easy q Who? A ants bees", true),
  )
  room.run(["CORRECT QUESTION r1 {correction}"])
  expect room.send("GIVE 1 ann") == if differs { "warning corrected r1" } else { "" }
}

test "GIVE orders its warnings as SHOW orders its problems" {
  var room = classroom(["STUDENT ann", "STUDENT bo"])
  room.add_questions("reading", "tides", "d c b a")
  room.run(["DRAFT ann reading=4", "COMMIT 1", "DRAFT bo reading=4", "RETIRE a", "RETIRE c"])
  room.run(["GIVEAWAY a d", "GIVEAWAY b c", "GIVEAWAY a b"])
  warnings = tagged(room.send("GIVE 1 ann"), "warning")
  expect warnings == ["retired c", "retired a", "giveaway c b", "giveaway d a", "giveaway b a"]
  expect warnings == tagged(room.send("SHOW 2"), "problem")
}

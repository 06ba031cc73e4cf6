import ./helpers { classroom, example_classroom, tagged }

test "a question reads back with its passage, choices and answer" {
  var room = classroom([
    `PASSAGE tides "The moon pulls the sea." 'She said "twice a day".'`,
    `QUESTION Tides-1 Reading EASY tides "What's pulling?" b "The sun" "The moon"`,
    `QUESTION sum math hard - "What is ½ + ½?" one`,
  ])
  expect room.send("READ tides-1") == """
    question tides-1 reading easy tides
    passage The moon pulls the sea.
    passage She said "twice a day".
    prompt What's pulling?
    choice A. The sun
    choice B. The moon
    answer B
    """
  expect room.send("READ sum") == "question sum math hard -\nprompt What is ½ + ½?\nanswer one"
  expect room.send("QUESTIONS") == "question sum math hard -\nquestion tides-1 reading easy tides"
  expect room.send("QUESTIONS math") == "question sum math hard -"
}

test "a text in double quotes can have a double quote, after a backslash" {
  var room = classroom([`QUESTION q art easy - "What's a \"tide\"?" x`])
  expect tagged(room.send("READ q"), "prompt") == [`What's a "tide"?`]
}

test "a stray quote or backslash is refused, with how to write it, and adds nothing" {
  var room = example_classroom()
  before = room.send("QUESTIONS")
  reply = room.send(
    each(
      `QUESTION coat grammar easy - "Whose coat?" B Ann's Bo's Cy's Di's`,
      `PASSAGE talk "She said, "Go home now." He left."`,
      `QUESTION half math easy - "Half?" 1\2`,
      `QUESTION tall math easy - "How tall?" A 5' 6' 7' 8'`,
    )
  )
  expect reply.starts_with("ERR bad ") and reply.contains("in double quotes")
  expect room.send("QUESTIONS") == before
  expect room.send("CORRECT PASSAGE talk text").starts_with("ERR missing ")
}

test "a text in one kind of quotes can have the other kind" {
  var room = classroom([
    `PASSAGE talk "She said, \"Go home now.\" He left."`,
    `QUESTION coat grammar easy talk 'Whose "coat"?' B "Ann's" "Bo's"`,
  ])
  shown = room.send("READ coat")
  expect tagged(shown, "passage") == [`She said, "Go home now." He left.`]
  expect tagged(shown, "prompt") == [`Whose "coat"?`]
  expect tagged(shown, "choice") == ["A. Ann's", "B. Bo's"]
}

test "a text in curly quotes is refused, with how to write it, and changes nothing" {
  var room = example_classroom()
  before = (room.send("QUESTIONS"), room.send("READ tides-1"))
  reply = room.send(
    each(
      `QUESTION room math easy - "How big is a 3 m by 4 m room?" B “7 m²” “12 m²” “14 m²”`,
      `QUESTION room math easy - "How big?" B ‘7 m²’ ‘12 m²’`,
      `QUESTION prime math easy - “Name a prime number.” 7`,
      `QUESTION coat grammar easy - "Whose coat?" B Ann’s Bo’s`,
      `PASSAGE moon “The moon pulls the sea.”`,
      `CORRECT PASSAGE tides “The moon pulls the sea.”`,
    )
  )
  expect reply.starts_with("ERR bad ") and reply.contains("in straight quotes")
  expect (room.send("QUESTIONS"), room.send("READ tides-1")) == before
  expect room.send("CORRECT PASSAGE moon text").starts_with("ERR missing ")
}

test "inside straight quotes, curly ones stand for themselves" {
  var room = classroom([
    `QUESTION said grammar easy - "She said, “It’s late.” Who spoke?" A 'Ann’s aunt' Bo`,
  ])
  shown = room.send("READ said")
  expect tagged(shown, "prompt") == ["She said, “It’s late.” Who spoke?"]
  expect tagged(shown, "choice") == ["A. Ann’s aunt", "B. Bo"]
}

test "a bad passage or question is rejected" {
  var room = classroom(["PASSAGE p text", "QUESTION q math easy - prompt answer"])
  for (request, reason) in [
    ("PASSAGE p other", "exists"),
    ("PASSAGE p2", "bad"),
    (`PASSAGE p2 " "`, "bad"),
    (`PASSAGE p2 "open`, "bad"),
    (`PASSAGE p2 $'one\nkey two'`, "bad"),
    ("PASSAGE p2{" x".repeat(501)}", "bad"),
    ("PASSAGE - text", "bad"),
    ("PASSAGE {"p".repeat(41)} text", "bad"),
    ("QUESTION q math easy - other answer", "exists"),
    ("QUESTION q2 math easy lost prompt answer", "missing"),
    ("QUESTION q2 math tricky - prompt answer", "bad"),
    ("QUESTION q2 math easy - prompt", "bad"),
    ("QUESTION q2 math easy - prompt A only", "bad"),
    ("QUESTION q2 math easy - prompt C one two", "bad"),
    ("QUESTION q2 math easy - prompt A{" x".repeat(27)}", "bad"),
    ("CORRECT PASSAGE p2 text", "missing"),
    ("CORRECT QUESTION q2 math easy - prompt answer", "missing"),
    ("CORRECT QUESTION q math easy lost prompt answer", "missing"),
    ("CORRECT QUESTION q math", "bad"),
    ("CORRECT STUDENT q text", "bad"),
    ("READ q2", "missing"),
  ] {
    expect room.send(request).starts_with("ERR {reason} ")
  }
}

test "a giveaway is marked on both questions, until it's unmarked" {
  var room = classroom(["QUESTION a math easy - p x", "QUESTION b math easy - q y"])
  room.run(["GIVEAWAY a b", "GIVEAWAY b a"])
  expect room.send("READ a").ends_with("answer x\ngiveaway b")
  expect room.send("READ b").ends_with("answer y\ngiveaway a")
  expect room.send("GIVEAWAY a a").starts_with("ERR bad ")
  expect room.send("GIVEAWAY a c").starts_with("ERR missing ")

  room.run(["UNMARK b a"])
  expect room.send("READ a").ends_with("answer x") and room.send("READ b").ends_with("answer y")
}

test "a mark outlasts corrections, retirement and the unmarking of other pairs" {
  var room = classroom(["STUDENT ann", "PASSAGE p text"])
  room.add_questions("math", "-", "a b")
  room.add_questions("art", "-", "c")
  room.run(["DRAFT ann math=2", "GIVEAWAY a b", "GIVEAWAY a c", "GIVEAWAY b c"])
  room.run([each("UNMARK a c", "UNMARK c a", "UNMARK b c", "UNMARK c b")])
  name = each("a", "b")
  room.run(["CORRECT QUESTION {name} math hard - new words", "RETIRE {name}", "RESTORE {name}"])
  room.run(["CORRECT PASSAGE p words", "CORRECT QUESTION c art easy p new words"])

  expect tagged(room.send("READ a"), "giveaway").has("b")
  expect tagged(room.send("READ b"), "giveaway").has("a")
  expect room.send("COMMIT 1").starts_with("ERR not_ready 1 problem, first: giveaway ")
  expect room.send("DRAFT ann math=2").starts_with("ERR short ")
}

test "a giveaway inside one passage gets a warning" {
  var room =
    classroom(["PASSAGE p text", "QUESTION a art easy p ? x", "QUESTION b art easy p ?? y"])
  expect room.send("GIVEAWAY a b") == "warning passage p can only be used if a or b is retired"
}

test "correcting a question into its giveaway partner's passage gets the same warning" {
  var room = example_classroom()
  room.run(["GIVEAWAY bees-1 solve"])
  expect room.send(`CORRECT QUESTION solve reading hard bees "Solve 3x + 5 = 26." "x = 7"`)
    == "warning passage bees can only be used if solve or bees-1 is retired"
}

test "a correction warns of each partner that it joins, in order of name, and only as it moves" {
  var room = classroom([])
  room.add_questions("art", "p", "q2 q10 a unmarked")
  room.add_questions("art", "other", "moved left")
  for partner in ["q2", "left", "a", "q10"] { room.run(["GIVEAWAY {partner} moved"]) }

  room.run(["RETIRE q2"])
  expect room.send("CORRECT QUESTION moved art easy p Why? So") == """
    warning passage p can only be used if moved or a is retired
    warning passage p can only be used if moved or q10 is retired
    warning passage p can only be used if moved or q2 is retired
    """
  expect room.send("CORRECT QUESTION moved {each("math easy p", "art easy -")} How? So") == ""
}

test "a question can be retired and restored" {
  var room = classroom(["QUESTION a math easy - p x", "RETIRE a"])
  expect room.send("QUESTIONS") == "question a math easy - retired"
  room.run(["RESTORE a"])
  expect room.send("QUESTIONS") == "question a math easy -"
  expect room.send("RETIRE b").starts_with("ERR missing ")
}

test "a request that has nothing to change or to list is still accepted" {
  var room = helpers.example_classroom()
  for request in [
    "UNMARK solve area", "RESTORE area", "RETIRE solve", "RETIRE solve", "QUESTIONS art",
  ] {
    expect room.send(request) == ""
  }

  listed = """
    question area math medium -
    question discount math medium -
    question percent math easy -
    question solve math hard - retired
    """
  expect room.send("QUESTIONS math") == listed
}

test "a correction reaches later papers but not committed ones, and isn't a fresh question" {
  var room = classroom([
    "STUDENT ann",
    "STUDENT bo",
    "PASSAGE p 'Teh moon'",
    "QUESTION q art easy p Waht? sun",
    "DRAFT ann art=1",
    "DRAFT bo art=1",
  ])
  first = room.send("COMMIT 1")
  room.run(["CORRECT PASSAGE p 'The moon'", "CORRECT QUESTION q art hard p What? moon"])
  expect room.send("PAPER 1") == first

  second = room.send("COMMIT 2")
  expect second.contains("The moon") and second.contains("1. What?")
  expect second.ends_with("key 1. moon (q)")
  expect room.send("DRAFT ann art=1").ends_with("problem repeat q ann")
}

test "a question can't move to another topic or passage while a draft has it" {
  var room = classroom(["STUDENT ann", "PASSAGE p text", "QUESTION q art easy - ? !"])
  room.run(["DRAFT ann art=1", "RETIRE q"])
  place = each("math easy -", "art easy p")
  expect room.send("CORRECT QUESTION q {place} ? !").starts_with("ERR in_use draft 1 has q")
  room.run(["ABANDON 1", "CORRECT QUESTION q {place} ? !"])
  expect room.send("QUESTIONS") == "question q {place} retired"
}

// ## Copies

test "a question can't be entered twice, or corrected into a copy" {
  var room = example_classroom()
  refusal = "ERR exists that would be a copy of question percent"
  again = `QUESTION again science hard - "What is  25% of 80? " 21`
  expect room.send(again) == refusal
  room.run(["RETIRE percent"])
  expect room.send(again) == refusal

  expect room.send(`QUESTION again math easy - "What is 25% of 60?" 15`) == ""
  correction = `CORRECT QUESTION again math easy - "What is 25% of 80?" 20`
  expect room.send(correction) == refusal
  expect tagged(room.send("READ again"), "prompt") == ["What is 25% of 60?"]
  expect room.send(`CORRECT QUESTION percent math easy - "What is 25% of 40?" 10`) == ""
  expect room.send(correction) == ""
}

test "a copy has the same choices in any order, and the same passage" {
  var room = example_classroom()
  area = `QUESTION area-2 math medium - "What is the area of a 6 m by 7 m room?" A "42 m²" "13 m²"`
  expect room.send(area + ` "26 m²"`) == "ERR exists that would be a copy of question area"
  expect room.send(area + ` "48 m²"`) == ""

  sea = `"What pulls on the sea?" B "The wind" "The moon"`
  expect room.send("QUESTION bees-3 reading easy bees {sea}") == ""
  expect room.send("CORRECT QUESTION bees-3 reading easy tides {sea}")
    == "ERR exists that would be a copy of question tides-1"
}

test "a passage can't be entered twice, or corrected into a copy" {
  var room = example_classroom()
  text = `"The moon's gravity pulls on the sea." "Most coasts get two high tides a day."`
  expect room.send("{each("PASSAGE moon", "CORRECT PASSAGE bees")} {text}")
    == "ERR exists that would be a copy of passage tides"
  expect room.send("CORRECT PASSAGE tides {text}") == ""
}

test "a copy is recognized with other kinds of spaces and quotes" {
  var room = example_classroom()
  room.run([`QUESTION ebb words easy - 'What does "ebb" mean?' Recede`])
  area = `QUESTION area-2 math medium - "What is the area of a 6 m by 7 m room?" A`
  ebb = `QUESTION ebb-2 words easy - "What does “ebb” mean?" Recede`
  (request, original) = each(
    ("QUESTION again math easy - \"What is 25%\u{a0}of 80?\" 20", "question percent"),
    ("{area} \"42\u{202f}m²\" \"13 \u{2009}m²\" \"26 m²\u{a0}\"", "question area"),
    ("PASSAGE moon {pasted_tides}", "passage tides"),
    (ebb, "question ebb"),
  )
  expect room.send(request) == "ERR exists that would be a copy of {original}"

  expect room.send(`QUESTION ebb-2 words easy - "What does ebb mean?" Recede`) == ""
  expect room.send("CORRECT {ebb}") == "ERR exists that would be a copy of question ebb"
}

// The bank has this with a straight apostrophe.
const pasted_tides =
  `"The moon’s gravity pulls on the sea." "Most coasts get two high tides a day."`

test "changing just the kind of quote is a correction, which is stored as it's written" {
  var room = example_classroom()
  room.run(["DRAFT ann reading=2 easy=1,medium=1", "COMMIT 1"])
  expect room.send("CORRECT PASSAGE tides {pasted_tides}") == ""
  expect room.send("READ tides-1").contains("moon’s") and room.send("PAPER 1").contains("moon's")
  expect room.send("GIVE 1 bo") == "warning corrected tides-1\nwarning corrected tides-2"
}

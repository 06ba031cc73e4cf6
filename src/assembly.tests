import random
import ./helpers { classroom, fewer_repeats_warning, questions_in, tagged }

test "a draft has the counts and the difficulties that were asked for, topic by topic" {
  var room = classroom([
    "STUDENT ann",
    "STUDENT bo",
    "QUESTION m1 math easy - 1+1? 2",
    "QUESTION m2 math hard - 17*19? 323",
    "QUESTION s1 science easy - H2O? water",
    "QUESTION h1 history hard - 1066? Hastings",
  ])
  shown = """
    draft 1 ann,bo science=1,math=1
    difficulty easy=1,medium=0,hard=1 wanted easy=1,medium=0,hard=1
    question s1 science easy - H2O?
    question m2 math hard - 17*19?
    """
  expect room.send("DRAFT ann,bo science=1,history=0,math=1") == shown
  expect room.send("SHOW 1") == shown
  expect questions_in(room.send("DRAFT ann math=1,science=1 easy=2")) == ["m1", "s1"]

  // The difficulties give way when the bank lacks them.
  expect room.send("DRAFT ann history=1 easy=1")
    .contains("difficulty easy=0,medium=0,hard=1 wanted easy=1,medium=0,hard=0")
}

test "a passage's questions are taken whole and in order, without the retired ones" {
  var room = classroom(["STUDENT ann"])
  room.add_questions("reading", "tides", "t9 t10 t11")
  room.add_questions("reading", "bees", "b1 b2")
  expect questions_in(room.send("DRAFT ann reading=3")) == ["t9", "t10", "t11"]
  expect questions_in(room.send("DRAFT ann reading=2")) == ["b1", "b2"]
  expect room.send("DRAFT ann reading=4")
    == "ERR short those counts can't be met with passages kept whole and giveaways kept apart"
  expect room.send("DRAFT ann reading=6") == "ERR short reading has 5 usable questions"

  room.run(["RETIRE b1"])
  expect questions_in(room.send("DRAFT ann reading=1")) == ["b2"]
}

test "a passage with several topics counts in each, and is unusable if one isn't wanted" {
  var room = classroom(["STUDENT ann"])
  room.add_questions("science", "graph", "g1 g2")
  room.add_questions("math", "graph", "g3")
  room.add_questions("math", "-", "m1")
  expect questions_in(room.send("DRAFT ann math=1,science=2")) == ["g1", "g2", "g3"]
  expect room.send("DRAFT ann science=2") == "ERR short science has 0 usable questions"
}

test "giveaways are kept apart, across topics and inside a passage" {
  var room = classroom(["STUDENT ann"])
  room.add_questions("math", "-", "m1 m2")
  room.add_questions("reading", "tides", "t1 t2")
  room.run(["GIVEAWAY t2 m1"])
  for _ in 0..5 {
    expect questions_in(room.send("DRAFT ann math=1,reading=2")) == ["m2", "t1", "t2"]
  }

  room.run(["GIVEAWAY t1 t2"])
  expect room.send("DRAFT ann reading=2").starts_with("ERR short ")
}

test "an abandoned draft is gone, and its number isn't used again" {
  var room = classroom(["STUDENT ann", "QUESTION m1 math easy - 1+1? 2"])
  room.run(["DRAFT ann math=1", "DRAFT ann math=1", "ABANDON 2", "DRAFT ann math=1"])
  expect room.send("DRAFTS") == "draft 1 ann math=1\ndraft 3 ann math=1"
  expect room.send(each("SHOW 2", "ABANDON 2")) == "ERR missing there's no open draft 2"
}

test "a bad request for a draft is rejected" {
  var room = classroom(["STUDENT ann", "QUESTION m1 math easy - 1+1? 2"])
  for (arguments, reason) in [
    ("anne math=1", "missing"),
    ("ann,Ann math=1", "bad"),
    ("ann, math=1", "bad"),
    ("{List.filled_by(101, i => "s{i}").join(",")} math=1", "bad"),
    ("ann math", "bad"),
    ("ann math=0", "bad"),
    ("ann math=-1", "bad"),
    ("ann math=99999999999999999999", "bad"),
    ("ann math=1,math=1", "bad"),
    ("ann math=200,art=1", "bad"),
    ("ann math=1 easy=2", "bad"),
    ("ann math=1 tricky=1", "bad"),
    ("ann maths=1", "short"),
  ] {
    expect room.send("DRAFT {arguments}").starts_with("ERR {reason} ")
  }
}

test "no question comes again until the bank runs out, even for a better difficulty" {
  var room = classroom(["STUDENT ann", "QUESTION easy math easy - 1+1? 2"])
  room.add_questions("math", "-", "m1 m2 m3 m4")
  var given = List<Text>()
  for number in 1..=5 {
    given.append(questions_in(room.send("DRAFT ann math=1 easy=1")))
    room.run(["COMMIT {number}"])
  }

  expect given.sorted() == ["easy", "m1", "m2", "m3", "m4"]
  expect tagged(room.send("DRAFT ann math=1 easy=1"), "problem") == ["repeat easy ann"]
}

test "a newcomer has a history of their own, and a needed repeat falls on the fewest students" {
  var room = classroom(["STUDENT ann", "STUDENT bo"])
  room.add_questions("math", "-", "m1")
  room.run(["DRAFT ann,bo math=1", "COMMIT 1", "STUDENT cy"])
  room.add_questions("math", "-", "m2")
  room.run(["DRAFT bo math=1", "COMMIT 2"])
  expect tagged(room.send("DRAFT cy math=2"), "problem").is_empty()
  for _ in 0..5 {
    expect tagged(room.send("DRAFT ann,bo,cy math=1"), "problem") == ["repeat m2 bo"]
  }
}

test "there's a limit on open drafts, and abandoning one makes room" {
  var room = classroom(["STUDENT ann", "QUESTION m1 math easy - 1+1? 2"])
  for _ in 0..1_000 { room.run(["DRAFT ann math=1"]) }

  expect room.send("DRAFT ann math=1") == "ERR full too many drafts are open"
  room.run(["ABANDON 7", "DRAFT ann math=1"])
}

test "the teacher is told when the search gave up, and no draft is opened" {
  var room = classroom(["STUDENT ann"])
  for passage in 0..40 {
    room.add_questions("math", "p{passage}", "m{passage}")
    room.add_questions("art", "p{passage}", "a{passage}")
  }

  expect room.send("DRAFT ann math=20,art=19").starts_with("ERR gave_up ")
  expect room.send("DRAFTS") == ""
}

// The topics of 60 passages. They're the first eight digits of each power of 3 from the 31st.
const mixed_topics = """
  61767339 18530201 55590605 16677181 50031545 15009463 45028390 13508517 40525551 12157665
  36472996 10941898 32825696 98477090 29543127 88629381 26588814 79766443 23929932 71789798
  21536939 64610818 19383245 58149737 17444921 52334763 15700428 47101286 14130386 42391158
  12717347 38152042 11445612 34336838 10301051 30903154 92709463 27812838 83438516 25031555
  75094665 22528399 67585198 20275559 60826678 18248003 54744010 16423203 49269609 14780882
  44342648 13302794 39908383 11972515 35917545 10775263 32325790 96977372 29093211 87279635
  """

test "a draft that has avoidable repeats says that there may be fewer" {
  var room = helpers.classroom_with_all_seen()
  for at, digits in mixed_topics.words().list() { room.add_mixed_passage("p{at + 1}", digits) }

  // Passages p1 to p10 meet these counts with no repeat.
  reply = room.send("DRAFT ann t0=12,t1=13,t2=4,t3=7,t4=4,t5=18,t6=8,t7=6,t8=4,t9=4")
  repeats = tagged(reply, "problem repeat").map(line => copy line.cut(' ').0)
  expect reply.ends_with("\n{fewer_repeats_warning}") == not repeats.is_empty()

  if not repeats.is_empty() { room.run(["APPROVE 2 {repeats.join(",")} ann"]) }
  room.run(["COMMIT 2"])
}

test "if the bank has fresh questions that fit, a draft or an offer has them or else a warning" {
  var rng = random.new(each(0..4))
  var room = helpers.classroom_with_all_seen()
  var passages = List<Text>()
  for _ in 0..60 {
    var digits = ""
    for _ in 0..8 { digits.add_int(rng.below(10)) }

    passages.push(digits)
  }

  // The first ten passages meet these counts. So does one long one, which draft 2 has.
  wanted = passages[..10].join("")
  counts = List.filled_by(10, topic => "t{topic}={wanted.count("{topic}")}").join(",")
  room.add_mixed_passage("long", wanted)
  room.run(["DRAFT ann {counts}"])
  for at in 0..wanted.size { room.run(["RETIRE long-{at}"]) }

  for at, digits in passages { room.add_mixed_passage("p{at}", digits) }

  for request in ["DRAFT ann {counts}", "REPLACE 2 long-0"] {
    reply = room.send(request)
    expect questions_in(reply).size == wanted.size
    has_repeats = questions_in(reply).any(name => name.starts_with("s"))
    expect reply.ends_with("\n{fewer_repeats_warning}") == has_repeats
  }

  expect tagged(room.send("TAKE 1"), "warning").is_empty()
}

test "a repeat that can't be avoided gets no warning" {
  var room = helpers.example_classroom()
  room.run(["DRAFT ann,bo math=2,reading=2", "REPLACE 1 solve", "NEXT", "TAKE 1", "COMMIT 1"])
  room.run(["STUDENT cy"])
  expect room.send("DRAFT bo,cy math=3").ends_with("\nproblem repeat area bo")
}

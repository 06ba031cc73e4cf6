// Runs random requests against a plain model of SPEC.md, which knows the server only by its
// replies.
import random
import ./helpers { Classroom, classroom, questions_in, tagged }

const students: List<Text> = ["ann", "bo", "cy"]
const bank_size = 9

data ModelQuestion { name: Text, topic: Text, passage: Text, is_retired: Bool = false }

data ModelDraft {
  students: List<Text>,
  math: Int,
  art: Int,
  questions: List<Text> = [],
  // A student, a question, and how often they had seen it when the repeat was approved.
  approvals: List<(Text, Text, Int)> = [],
}

data Model {
  room: Classroom,
  rng: random.Rng,
  bank: List<ModelQuestion> = [],
  giveaways: List<(Text, Text)> = [],
  drafts: Map<Text, ModelDraft> = Map(),
  sightings: List<(Text, Text)> = [],
}

fn Model.times_seen(self, student: Text, question: Text) -> Int {
  @sightings.count(sighting => sighting == (student, question))
}

fn Model.repeats(self, draft: ModelDraft, questions: [Text]) -> Int {
  draft.students.sum(student => questions.count(name => @times_seen(student, name) > 0))
}

fn Model.is_sound(self, draft: ModelDraft, questions: [Text]) -> Bool {
  picked = @bank.filter(question => questions.has(question.name))
  picked.size == questions.size
    and picked.count(question => question.topic == "math") == draft.math
    and picked.count(question => question.topic == "art") == draft.art
    and picked.all(question => not question.is_retired)
    and @giveaways.all(((first, second)) => not (questions.has(first) and questions.has(second)))
    and @bank.all(other => {
      other.passage == "-"
        or other.is_retired
        or questions.has(other.name)
        or picked.all(question => question.passage != other.passage)
    })
}

fn Model.any_question(edit self) -> Text { "q{@rng.below(@bank.size)}" }

fn Model.add_question(edit self) {
  question = ModelQuestion {
    name: "q{@bank.size}",
    topic: ["math", "art"][@rng.below(2)],
    passage: ["-", "-", "-", "p1", "p2"][@rng.below(5)],
  }

  difficulty = ["easy", "medium", "hard"][@rng.below(3)]
  @room.run([
    "QUESTION {question.name} {question.topic} {difficulty} {question.passage} ? {question.name}!",
  ])
  @bank.push(question)
}

fn Model.change_bank(edit self) {
  match @rng.below(3) {
    0 => if @bank.size < bank_size { @add_question() }
    1 => {
      edit question = @bank[@rng.below(@bank.size)]
      question.is_retired = not question.is_retired
      @room.run(["{if question.is_retired { "RETIRE" } else { "RESTORE" }} {question.name}"])
    }
    else => {
      pair = (@any_question(), @any_question())
      if pair.0 == pair.1 { return }
      @room.run(["GIVEAWAY {pair.0} {pair.1}"])
      @giveaways.push(pair)
    }
  }
}

fn Model.some_students(edit self, among: [Text]) -> List<Text> {
  var shuffled = copy among
  @rng.shuffle(edit shuffled)
  copy shuffled[..1 + @rng.below(among.size)]
}

fn Model.open_draft(edit self) {
  var draft = ModelDraft {
    students: @some_students(students),
    math: 1 + @rng.below(2),
    art: @rng.below(3),
  }

  var fewest: Int? = none
  for bits in 0..(1 << @bank.size) {
    var questions = List<Text>()
    for at, question in @bank {
      if ((bits >> at) & 1) == 1 { questions.push(question.name) }
    }

    if questions.size != draft.math + draft.art or not @is_sound(draft, questions) { continue }
    repeats = @repeats(draft, questions)
    fewest = min(repeats, fewest else repeats)
  }

  reply = @room.send("DRAFT {draft.students.join(",")} math={draft.math},art={draft.art}")
  if fewest is none {
    expect reply.starts_with("ERR short ")
    return
  }

  draft.questions = questions_in(reply)
  expect @is_sound(draft, draft.questions) and @repeats(draft, draft.questions) == fewest
  @drafts[tagged(reply, "draft")[0].cut(' ').0] = draft
}

fn Model.replace(edit self, number: Text, take draft: ModelDraft) {
  unwanted = draft.questions[@rng.below(draft.questions.size)]
  var reply = @room.send("REPLACE {number} {unwanted}"), offer = 1
  if @rng.below(2) == 0 {
    reply = @room.send("NEXT")
    offer = 2
  }

  if reply.ends_with("end") or @rng.below(4) == 0 { return }
  was_sound = @is_sound(draft, draft.questions)
  draft.questions = questions_in(@room.send("TAKE {offer}"))
  expect not draft.questions.has(unwanted)
  expect questions_in(reply).all(name => draft.questions.has(name))
  if was_sound { expect @is_sound(draft, draft.questions) }
  draft.approvals.retain(approval => draft.questions.has(approval.1))
  @drafts[number] = draft
}

fn Model.approve(edit self, number: Text, take draft: ModelDraft) {
  group = @some_students(draft.students)
  questions = draft.questions[@rng.below(min(2, draft.questions.size))..]
  @room.run(["APPROVE {number} {questions.join(",")} {group.join(",")}"])
  for student in group {
    for name in questions {
      draft.approvals.push((student, name, @times_seen(student, name)))
    }
  }

  @drafts[number] = draft
}

fn Model.commit(edit self, number: Text, draft: ModelDraft) {
  is_approved = draft.students.all(student => draft.questions.all(name => {
    times = @times_seen(student, name)
    times == 0 or draft.approvals.has((student, name, times))
  }))

  reply = @room.send("COMMIT {number}")
  if not (is_approved and @is_sound(draft, draft.questions)) {
    expect reply.starts_with("ERR not_ready ")
    return
  }

  names = draft.questions
  expect tagged(reply, "key")
    == List.filled_by(names.size, i => "{i + 1}. {names[i]}! ({names[i]})")
  for passage in ["p1", "p2"] {
    places = @bank.filter(it => it.passage == passage).filter_map(it => names.find(it.name))
    expect reply.count("text-of-{passage}") == min(places.size, 1)
    for at in 1..places.size { expect places[at] == places[at - 1] + 1 }
  }

  for student in draft.students {
    for name in names { @sightings.push((student, name)) }
  }

  @drafts.swap_remove(number)
}

fn Model.step(edit self) {
  action = @rng.below(12)
  if action == 0 { return @change_bank() }
  if action <= 2 or @drafts.is_empty() { return @open_draft() }

  number = @drafts.keys()[@rng.below(@drafts.size)]
  draft = @drafts.get(number) else panic("it's one of the keys")
  match action {
    3..=4 => @replace(number, draft)
    5..=7 => @approve(number, draft)
    8..=10 => @commit(number, draft)
    else => {
      @room.run(["ABANDON {number}"])
      @drafts.swap_remove(number)
    }
  }
}

test "the server agrees with a plain model" (seed: Int) {
  var room = classroom(["PASSAGE p1 text-of-p1", "PASSAGE p2 text-of-p2"])
  for student in students { room.run(["STUDENT {student}"]) }

  var model = Model { room, rng: random.new(seed) }
  for _ in 0..bank_size - 2 { model.add_question() }

  for _ in 0..60 {
    model.step()
    for student in students {
      listed = tagged(model.room.send("SEEN {student}"), "seen").map(line => copy line.cut(' ').0)
      seen = model.bank.filter(question => model.times_seen(student, question.name) > 0)
      expect listed == seen.map(question => question.name)
    }
  }
}

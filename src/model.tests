// Runs random requests against a plain model of SPEC.md, which knows the server only by its
// replies.
import random
import ./helpers { Classroom, questions_in, tagged }
import ./replacement { Cursor }

const students: List<Text> = ["ann", "bo", "cy"]
const passages: List<Text> = ["p1", "p2"]
const bank_size = 9

data ModelQuestion {
  name: Text,
  topic: Text,
  passage: Text,
  prompt: Text,
  choices: List<Text>,
  answer: Text,
  is_retired: Bool = false,
}

data ModelDraft {
  students: List<Text>,
  math: Int,
  art: Int,
  questions: List<Text> = [],
  // A student, a question, and how often they had seen it when the repeat was approved.
  approvals: List<(Text, Text, Int)> = [],
  swapped_in: List<Text> = [],  // The teacher chose where these go.
}

data ModelTest {
  reply: Text,  // to its COMMIT
  // Its questions and the passages, as they were then.
  questions: List<ModelQuestion>,
  texts: Map<Text, Text>,
  present: List<Text> = [],
  absent: List<Text> = [],
}

fn ModelTest.names(self) -> List<Text> { @questions.map(question => question.name) }

fn ModelTest.gave(self, student: Text, question: Text) -> Bool {
  @present.has(student) and @questions.any(it => it.name == question)
}

fn ModelTest.roll(self) -> Text {
  (@present + @absent).sorted()
    .map(student => "{if @present.has(student) { "present" } else { "absent" }} {student}")
    .join("\n")
}

data ModelCursor {
  number: Text,
  unwanted: Text,
  outgoing: List<Text>,
  offers: List<List<Text>> = [],
}

// What happened in a session, so that it can be played to the real server.
pub type Event = exchange(connection: Text, request: Text, reply: Text) | restart

data Model {
  room: Classroom,
  rng: random.Rng,
  bank: List<ModelQuestion> = [],
  texts: Map<Text, Text> = Map(),
  giveaways: List<(Text, Text)> = [],
  drafts: Map<Text, ModelDraft> = Map(),
  cursor: ModelCursor? = none,
  // The cursor of the teacher's other connection, as the server has it and as the model does.
  other_cursor: (Cursor?, ModelCursor?) = (none, none),
  tests: Map<Text, ModelTest> = Map(),
  named_tests: Map<(Text, Text), Text> = Map(),  // What SEEN names, by student and question.
  texts_used: Int = 0,
  connection: Int = 0,
  events: List<Event> = [],
}

fn Model.send(edit self, request: Str) -> Text {
  reply = @room.send(request)
  @events.push(:exchange("{@connection}", request, reply))
  reply
}

fn Model.run(edit self, request: Str) { expect not @send(request).starts_with("ERR") }

fn Model.question(self, name: Text) -> ModelQuestion {
  @bank.first_where(question => question.name == name) else panic("it's in the bank")
}

fn Model.are_marked(self, first: Text, second: Text) -> Bool {
  @giveaways.has((first, second)) or @giveaways.has((second, first))
}

fn Model.times_seen(self, student: Text, question: Text) -> Int {
  @tests.count((_, it) => it.gave(student, question))
}

fn Model.repeats(self, draft: ModelDraft, questions: [Text]) -> Int {
  draft.students.sum(student => questions.count(name => @times_seen(student, name) > 0))
}

fn Model.count_in(self, topic: Str, questions: [Text]) -> Int {
  @bank.count(question => question.topic == topic and questions.has(question.name))
}

fn Model.is_sound(self, draft: ModelDraft, questions: [Text]) -> Bool {
  questions.size == draft.math + draft.art
    and @count_in("math", questions) == draft.math
    and @count_in("art", questions) == draft.art
    and @can_go_together(questions)
}

fn Model.can_go_together(self, questions: [Text]) -> Bool {
  picked = @bank.filter(question => questions.has(question.name))
  picked.all(question => not question.is_retired)
    and @giveaways.all(((first, second)) => not (questions.has(first) and questions.has(second)))
    and @bank.all(other => {
      other.passage == "-"
        or other.is_retired
        or questions.has(other.name)
        or picked.all(question => question.passage != other.passage)
    })
}

// Tries every selection of this size, and returns the fewest repeats in one that's allowed.
fn Model.fewest_repeats(
  self,
  draft: ModelDraft,
  size: Int,
  is_allowed: fn([Text]) -> Bool,
) -> Int? {
  var fewest: Int? = none
  for bits in 0..(1 << @bank.size) {
    if u64(bits).count_ones() != size { continue }
    var questions = List<Text>()
    for at, question in @bank {
      if ((bits >> at) & 1) == 1 { questions.push(question.name) }
    }

    if not is_allowed(questions) { continue }
    repeats = @repeats(draft, questions)
    fewest = min(repeats, fewest else repeats)
  }

  fewest
}

// ## Changing the bank

// This is often one that's on offer, so that offers go stale.
fn Model.any_question(edit self) -> Text {
  if @cursor?.offers.last() is some(offer) and @rng.below(3) == 0 { return offer[0] }
  "q{@rng.below(@bank.size)}"
}

// Every new text is different, so one that's out of date or out of place is noticed.
fn Model.new_text(edit self) -> Text {
  @texts_used += 1
  @retype("it's \"text {@texts_used}\"")
}

// Each plain character, and all that count as it. These spaces are all that a text may have.
const kinds: List<(Text, Text)> = [
  (
    " ",
    " \u{a0}\u{1680}\u{2000}\u{2001}\u{2002}\u{2003}\u{2004}\u{2005}\u{2006}\u{2007}\u{2008}"
      + "\u{2009}\u{200a}\u{202f}\u{205f}\u{3000}",
  ),
  ("'", "'‘’"),
  (`"`, `"“”`),
]

// Two texts count as the same if they're read alike.
pub fn as_read(text: Str) -> Text {
  var plain = ""
  for c in text.chars {
    match kinds.first_where(kind => kind.1.chars.any(other => other == c)) {
      some(kind) => plain.add(kind.0)
      none => plain.push_char(c)
    }
  }

  plain.words().list().join(" ")
}

// Returns the same text, with any kinds of spaces and quotes.
fn Model.retype(edit self, text: Str) -> Text {
  var typed = as_read(text).replace(" ", " ".repeat(1 + @rng.below(2)))
  for (plain, alike) in kinds {
    typed = typed.replace(plain, "{alike.char_list()[@rng.below(alike.char_count())]}")
  }

  typed
}

fn in_quotes(texts: [Text]) -> Text {
  texts.map(text => `"` + text.replace(`"`, `\"`) + `"`).join(" ")
}

// Returns a question, and the request that adds it. Most have new words, but some have those of a
// question in the bank, retyped and with the choices shuffled.
fn Model.compose(edit self, name: Text) -> (ModelQuestion, Text) {
  var prompt = @new_text(), choices = List<Text>()
  for _ in 0..[0, 2, 4][@rng.below(3)] { choices.push(@new_text()) }

  if copy @bank.get(@rng.below(4 * bank_size)) is some(other) {
    prompt = @retype(other.prompt)
    choices = other.choices.map(choice => @retype(choice))
    @rng.shuffle(edit choices)
  }

  question = ModelQuestion {
    name,
    topic: ["math", "art"][@rng.below(2)],
    passage: ["-", "-", "-", "p1", "p2"][@rng.below(5)],
    prompt,
    answer: if choices.is_empty() { @new_text() } else { letter(@rng.below(choices.size)) },
    choices,
  }

  difficulty = ["easy", "medium", "hard"][@rng.below(3)]
  words = in_quotes([question.prompt, question.answer][..] + question.choices)
  (question, "QUESTION {name} {question.topic} {difficulty} {question.passage} {words}")
}

fn letter(at: Int) -> Text { ["A", "B", "C", "D"][at] }

// Returns the refusal that's due if another question has the same words.
fn Model.refusal_of(self, question: ModelQuestion) -> Text? {
  original = try @bank.first_where(other => {
    other.name != question.name
      and other.passage == question.passage
      and as_read(other.prompt) == as_read(question.prompt)
      and Set.of(other.choices.map(it => as_read(it)))
        == Set.of(question.choices.map(it => as_read(it)))
  })

  "ERR exists that would be a copy of question {original.name}"
}

fn Model.add_question(edit self) {
  (question, request) = @compose("q{@bank.size}")
  refusal = @refusal_of(question)
  expect @send(request) == (refusal else "")
  if refusal is none { @bank.push(question) }
}

fn Model.correct_question(edit self, name: Text) {
  current = @question(name)
  (corrected, request) = @compose(name)
  is_moved = corrected.topic != current.topic or corrected.passage != current.passage
  reply = @send("CORRECT {request}")
  if is_moved and @drafts.any((_, draft) => draft.questions.has(name)) {
    expect reply.starts_with("ERR in_use ")
  } else if @refusal_of(corrected) is some(refusal) {
    expect reply == refusal
  } else {
    @put(ModelQuestion { ..corrected, is_retired: current.is_retired })
    joined = @clashes().filter(clash => clash.0 == name and clash.2 != current.passage)
    expect reply == joined.map(clash => "warning {warning(clash.2, name, clash.1)}").join("\n")
  }
}

fn Model.put(edit self, question: ModelQuestion) {
  for edit other in @bank {
    if other.name == question.name { other = question }
  }
}

fn Model.write_passage(edit self, verb: Str, name: Text) {
  if @rng.below(4) == 0 and @texts.keys().first_where(other => other != name) is some(other) {
    text = in_quotes((copy @texts[other]).lines().map(paragraph => @retype(paragraph)))
    expect @send("{verb} {name} {text}") == "ERR exists that would be a copy of passage {other}"
  }

  paragraphs = [@new_text(), @new_text()]
  @run("{verb} {name} {in_quotes(paragraphs)}")
  @texts[name] = paragraphs.join("\n")
}

// Returns the marked pairs that share a passage, in both orders, each with that passage.
fn Model.clashes(self) -> List<(Text, Text, Text)> {
  var clashes = List<(Text, Text, Text)>()
  for first in @bank {
    for second in @bank {
      if first.passage != "-"
          and first.passage == second.passage
          and @are_marked(first.name, second.name) {
        clashes.push((first.name, second.name, first.passage))
      }
    }
  }

  clashes
}

// Whichever request brings a marked pair into one passage has to warn of it.
fn Model.change_bank(edit self) {
  before = @clashes()
  sent = @events.size
  @make_any_change()
  warnings = @events[sent..].flat_map(event => {
    if event is :exchange(_, _, reply) { tagged(reply, "warning") } else { [] }
  })

  for (first, second, passage) in @clashes().filter(clash => not before.has(clash)) {
    expect warnings.has(warning(passage, first, second))
      or warnings.has(warning(passage, second, first))
  }
}

fn warning(passage: Str, first: Str, second: Str) -> Text {
  "passage {passage} can only be used if {first} or {second} is retired"
}

fn Model.make_any_change(edit self) {
  (name, other) = (@any_question(), @any_question())
  match @rng.below(10) {
    0 => if @bank.size < bank_size { @add_question() }
    1..=2 => @correct_question(name)
    3 => @write_passage("CORRECT PASSAGE", passages[@rng.below(2)])
    4..=5 => {
      // More are restored than retired, or there would soon be too few for a test.
      is_retired = @rng.below(3) == 0
      @run("{if is_retired { "RETIRE" } else { "RESTORE" }} {name}")
      @put(ModelQuestion { ..@question(name), is_retired })
    }
    6..=8 => if name != other {
      @run("GIVEAWAY {name} {other}")
      @giveaways.push((name, other))
    }
    else => {
      // This is usually a pair that's marked, in either order.
      pair = @giveaways.get(@rng.below(@giveaways.size + 1)) else (name, other)
      (first, second) = if @rng.below(2) == 0 { pair } else { (pair.1, pair.0) }
      if first == second { return }
      @run("UNMARK {first} {second}")
      @giveaways.retain(marked => marked != (first, second) and marked != (second, first))
    }
  }
}

// ## Drafting

fn Model.some_students(edit self, among: [Text]) -> List<Text> {
  var shuffled = copy among
  @rng.shuffle(edit shuffled)
  copy shuffled[..1 + @rng.below(among.size)]
}

fn Model.any_draft(edit self) -> Text { @drafts.keys()[@rng.below(@drafts.size)] }

fn Model.open_draft(edit self) {
  var draft = ModelDraft {
    students: @some_students(students),
    math: 1 + @rng.below(2),
    art: @rng.below(3),
  }

  fewest = @fewest_repeats(draft, draft.math + draft.art, names => @is_sound(draft, names))
  reply = @send("DRAFT {draft.students.join(",")} math={draft.math},art={draft.art}")
  if fewest is none {
    expect reply.starts_with("ERR short ")
    return
  }

  draft.questions = questions_in(reply)
  expect @is_sound(draft, draft.questions) and @repeats(draft, draft.questions) == fewest
  expect tagged(reply, "warning").is_empty()  // The search always finishes in so small a bank.
  @drafts[tagged(reply, "draft")[0].cut(' ').0] = draft
}

fn Model.regroup(edit self, number: Text) {
  var draft = @drafts[number]
  group = @some_students(students)
  reply = @send("GROUP {number} {group.join(",")}")
  expect reply == @send("SHOW {number}")
  draft.approvals.retain(approval => group.has(approval.0))
  draft.students = group
  @drafts[number] = draft
}

fn Model.abandon(edit self, number: Text) {
  @run("ABANDON {number}")
  @drafts.swap_remove(number)
}

// Most swaps are within a topic, or few drafts could be committed.
fn Model.swap_any(edit self, number: Text) {
  draft = @drafts[number]
  own = draft.questions[@rng.below(draft.questions.size)]
  outgoing = if @rng.below(8) == 0 { @any_question() } else { own }
  alike = @bank.filter(it => it.topic == @question(own).topic and not draft.questions.has(it.name))
  incoming = if alike.is_empty() or @rng.below(2) == 0 {
    "q{@rng.below(@bank.size + 1)}"
  } else {
    alike[@rng.below(alike.size)].name
  }

  @swap_question(number, outgoing, incoming)
}

fn Model.swap_question(edit self, number: Text, outgoing: Text, incoming: Text) {
  var draft = @drafts[number]
  reply = @send("SWAP {number} {outgoing} {incoming}")
  if not draft.questions.has(outgoing) or @bank.all(it => it.name != incoming) {
    expect reply.starts_with("ERR missing ")
  } else if draft.questions.has(incoming) {
    expect reply.starts_with("ERR exists ")
  } else if @question(incoming).is_retired {
    expect reply == "ERR not_ready retired {incoming}"
  } else {
    expect reply == @send("SHOW {number}")
    draft.questions = draft.questions.map(name => if name == outgoing { incoming } else { name })
    draft.approvals.retain(approval => approval.1 != outgoing)
    draft.swapped_in.push(incoming)
    @drafts[number] = draft
  }
}

// ## Replacing

fn Model.leaves_with(self, draft: ModelDraft, unwanted: Text) -> List<Text> {
  passage = @question(unwanted).passage
  draft.questions.filter(
    name => name == unwanted or (passage != "-" and @question(name).passage == passage)
  )
}

// Whether these questions could take the place of those that are leaving.
fn Model.fits(self, draft: ModelDraft, cursor: ModelCursor, incoming: [Text]) -> Bool {
  kept = draft.questions.filter(name => not cursor.outgoing.has(name))
  ["math", "art"].all(topic => @count_in(topic, incoming) == @count_in(topic, cursor.outgoing))
    and @can_go_together(incoming)
    and incoming.all(name => kept.all(other => {
      name != other
        and not @are_marked(name, other)
        and (@question(name).passage == "-" or @question(name).passage != @question(other).passage)
    }))
}

// Returns the cursor's draft, or none if the reply was rightly a refusal.
fn Model.browsed_draft(self, cursor: ModelCursor, reply: Str) -> ModelDraft? {
  draft = @drafts.get(cursor.number) else {
    expect reply.starts_with("ERR missing there's no open draft ")
    return none
  }

  if Set.of(@leaves_with(draft, cursor.unwanted)) == Set.of(cursor.outgoing)
      and draft.questions.has(cursor.unwanted) {
    return draft
  }

  expect reply == "ERR stale that part of the draft has changed"
  none
}

fn Model.open_cursor(edit self, number: Text) {
  draft = @drafts[number]
  unwanted = draft.questions[@rng.below(draft.questions.size)]
  outgoing = @leaves_with(draft, unwanted)
  reply = @send("REPLACE {number} {unwanted}")
  expect tagged(reply, "replacing") == [outgoing.join(",")]
  @read_offer(ModelCursor { number, unwanted, outgoing }, reply)
}

fn Model.read_offer(edit self, take cursor: ModelCursor, reply: Str) {
  draft = @browsed_draft(cursor, reply) else return
  spent = [cursor.unwanted][..] + cursor.offers.flat_map(offer => copy offer)
  fewest = @fewest_repeats(
    draft,
    cursor.outgoing.size,
    names => names.all(name => not spent.has(name)) and @fits(draft, cursor, names),
  )
  if fewest is none {
    expect reply.lines().last() == "end"
  } else {
    offer = questions_in(reply)
    expect offer.all(name => not spent.has(name)) and @fits(draft, cursor, offer)
    expect @repeats(draft, offer) == fewest and tagged(reply, "warning").is_empty()
    cursor.offers.push(offer)
  }

  @cursor = cursor
}

fn Model.take_offer(edit self, cursor: ModelCursor) {
  chosen = @rng.below(cursor.offers.size)
  offer = cursor.offers[chosen]
  reply = @send("TAKE {chosen + 1}")
  var draft = @browsed_draft(cursor, reply) else return
  if not @fits(draft, cursor, offer) {
    expect reply == "ERR stale that offer no longer fits"
    return
  }

  // The offer goes where the first of the questions that it replaces now is.
  was_sound = @is_sound(draft, draft.questions)
  at = draft.questions.find_where(name => cursor.outgoing.has(name)) else panic("the draft has it")
  incoming = copy questions_in(reply)[at..at + offer.size]
  expect incoming.sorted() == offer.sorted()
  rest = draft.questions[at..].filter(name => not cursor.outgoing.has(name))
  draft.questions = draft.questions[..at] + incoming + rest
  expect questions_in(reply) == draft.questions and not draft.questions.has(cursor.unwanted)
  if was_sound { expect @is_sound(draft, draft.questions) }

  draft.approvals.retain(approval => draft.questions.has(approval.1))
  @drafts[cursor.number] = draft
  @cursor = none
}

fn Model.mistype_replace(edit self, cursor: ModelCursor) {
  arguments = ["", cursor.number, "{cursor.number} '{cursor.unwanted}"][@rng.below(3)]
  expect @send("REPLACE {arguments}").starts_with("ERR bad ")
  expect @send("TAKE 1").starts_with("ERR missing there's no cursor")
  @cursor = none
}

// Anything may have happened since the cursor was opened.
fn Model.use_cursor(edit self, cursor: ModelCursor) {
  if @rng.below(10) == 0 {
    @mistype_replace(cursor)
  } else if cursor.offers.is_empty() or @rng.below(3) == 0 {
    @read_offer(cursor, @send("NEXT"))
  } else {
    @take_offer(cursor)
  }
}

fn Model.switch_connection(edit self) {
  @connection = 1 - @connection
  swap(edit @room.cursor, edit @other_cursor.0)
  swap(edit @cursor, edit @other_cursor.1)
}

// ## Approving and committing

fn Model.approve_some(edit self, number: Text) {
  draft = @drafts[number]
  group = @some_students(draft.students)
  @approve(number, group, draft.questions[@rng.below(min(2, draft.questions.size))..])
}

fn Model.approve(edit self, number: Text, group: [Text], questions: [Text]) {
  @run("APPROVE {number} {questions.join(",")} {group.join(",")}")
  for student in group {
    for name in questions {
      @drafts[number].approvals.push((student, name, @times_seen(student, name)))
    }
  }
}

fn Model.approved_lines(self, draft: ModelDraft) -> List<Text> {
  draft.questions.filter_map(name => {
    approved = draft.students.filter(student => {
      times = @times_seen(student, name)
      times > 0 and draft.approvals.has((student, name, times))
    })

    if approved.is_empty() { none } else { some("{name} {approved.join(",")}") }
  })
}

// Returns where the draft has this passage's questions, in the order that they were added.
fn Model.places_of(self, draft: ModelDraft, passage: Text) -> List<Size> {
  @bank.filter(it => it.passage == passage).filter_map(it => draft.questions.find(it.name))
}

// Returns the problems that only a swap can cause.
fn Model.upsets(self, draft: ModelDraft) -> List<Text> {
  var lines = List<Text>()
  for passage in passages {
    places = @places_of(draft, passage).sorted()
    if not places.is_empty() and places[places.size - 1] - places[0] >= places.size {
      lines.push("split {passage}")
    }
  }

  for (topic, wanted) in [("math", draft.math), ("art", draft.art)] {
    count = @count_in(topic, draft.questions)
    if count != wanted { lines.push("count {topic}={count} wanted {topic}={wanted}") }
  }

  lines
}

fn Model.is_ready(self, draft: ModelDraft) -> Bool {
  if not @upsets(draft).is_empty() { return false }
  @is_sound(draft, draft.questions) and draft.students.all(student => draft.questions.all(name => {
    times = @times_seen(student, name)
    times == 0 or draft.approvals.has((student, name, times))
  }))
}

fn Model.commit(edit self, number: Text) {
  draft = @drafts[number]
  reply = @send("COMMIT {number}")
  if not @is_ready(draft) {
    expect reply.starts_with("ERR not_ready ")
    return
  }

  names = draft.questions
  expect tagged(reply, "test")[0].starts_with("{number} {draft.students.join(",")} {names.size} ")
  expect tagged(reply, "key")
    == List.filled_by(names.size, i => "{i + 1}. {@question(names[i]).answer} ({names[i]})")
  expect tagged(reply, "paper").join("\n") == @students_copy(number, names)
  for passage in passages {
    var places = @places_of(draft, passage)
    if places.any(at => draft.swapped_in.has(names[at])) { places.sort() }
    for at in 1..places.size { expect places[at] == places[at - 1] + 1 }
  }

  @tests[number] = ModelTest { reply, questions: names.map(name => @question(name)), texts: @texts }
  for student in draft.students { @hand_over(number, student) }

  @drafts.swap_remove(number)
}

// Returns the lines that aren't blank.
fn Model.students_copy(self, number: Text, names: [Text]) -> Text {
  var text = "Practice test {number}", printed: List<Text> = ["-"]
  for at, name in names {
    question = @question(name)
    if not printed.has(question.passage) {
      last = at + names.count(other => @question(other).passage == question.passage)
      range = if last == at + 1 { "question {last}" } else { "questions {at + 1} to {last}" }
      text.add("\nRead this passage, and then answer {range}.\n{@texts[question.passage]}")
      printed.push(question.passage)
    }

    text.add("\n{at + 1}. {question.prompt}")
    for i, choice in question.choices { text.add("\n   {letter(i)}. {choice}") }

    if question.choices.is_empty() { text.add("\n   Answer: ____________________") }
  }

  text
}

// ## Rolls

fn Model.hand_over(edit self, number: Text, student: Text) {
  @tests[number].absent.retain(other => other != student)
  @tests[number].present.push(student)
  for name in @tests[number].names() { @named_tests[(student, name)] = number }
}

fn Model.lapse_approvals(edit self, student: Text, names: [Text]) {
  for number in @drafts.keys() {
    @drafts[number].approvals.retain(approval => approval.0 != student or not names.has(approval.1))
  }
}

fn Model.age_warnings(self, given: ModelTest) -> Text {
  names = given.names()
  var lines = names.filter(name => @question(name).is_retired).map(name => "warning retired {name}")
  for printed in given.questions {
    now = @question(printed.name)
    if (now.prompt, now.choices, now.answer, @texts.get(now.passage))
        != (printed.prompt, printed.choices, printed.answer, given.texts.get(printed.passage)) {
      lines.push("warning corrected {printed.name}")
    }
  }

  for at, second in names {
    for first in names[..at] {
      if @are_marked(first, second) { lines.push("warning giveaway {first} {second}") }
    }
  }

  lines.join("\n")
}

fn Model.give(edit self, number: Text, given: ModelTest) {
  student = students[@rng.below(students.size)]
  names = given.names()
  var approved = names.filter(_ => @rng.below(4) > 0)
  if @rng.below(8) == 0 { approved.push_unique(@any_question()) }

  reply = @send("GIVE {number} {student} {approved.join(",")}")
  repeats = names.filter(name => @times_seen(student, name) > 0)
  if not approved.all(name => names.has(name)) {
    expect reply.starts_with("ERR missing ")
  } else if given.present.has(student) {
    expect reply == @age_warnings(given)
  } else if not repeats.all(name => approved.has(name)) {
    expect reply == "ERR not_ready repeats {repeats.join(",")}"
  } else {
    expect reply == @age_warnings(given)
    @hand_over(number, student)
    @lapse_approvals(student, names)
  }
}

fn Model.mark_absent(edit self, number: Text, missed: ModelTest) {
  on_roll = missed.present + missed.absent
  group = @some_students(if @rng.below(4) == 0 { students } else { on_roll })
  reply = @send("ABSENT {number} {group.join(",")}")
  if not group.all(student => on_roll.has(student)) {
    expect reply.starts_with("ERR missing ")
    return
  }

  for student in group.filter(student => missed.present.has(student)) {
    @tests[number].present.retain(other => other != student)
    @tests[number].absent.push(student)
    @lapse_approvals(student, missed.names())
    for name in missed.names() {
      others = @tests.keys().filter(other => @tests[other].gave(student, name))
      if @named_tests[(student, name)] == number
          and others.max_by(other => other.to_int() else panic("it's a number")) is some(highest) {
        @named_tests[(student, name)] = highest
      }
    }
  }

  expect reply == @tests[number].roll()
}

fn Model.change_roll(edit self) {
  number = @tests.keys()[@rng.below(@tests.size)]
  chosen = @tests.get(number) else panic("it's one of the keys")
  if @rng.below(2) == 0 { @give(number, chosen) } else { @mark_absent(number, chosen) }
}

// ## A session

// Only the cursors are lost.
fn Model.restart(edit self) {
  @room.cursor = none
  @cursor = none
  @other_cursor = (none, none)
  @events.push(:restart)
}

// What a step may do. Each is chosen in proportion to its weight.
table Action        | weight: Int {
  change_bank       | 5
  switch_connection | 1
  use_cursor        | 5
  open_draft        | 3
  open_cursor       | 3
  approve           | 3
  commit            | 3
  regroup           | 2
  swap_question     | 3
  abandon           | 1
  restart           | 1
  change_roll       | 5
}

fn Model.any_action(edit self) -> Action {
  possible = Action.all.filter(action => action is not :change_roll or not @tests.is_empty())
  tickets = possible.flat_map(action => List.filled(action.weight, action))
  tickets[@rng.below(tickets.size)]
}

fn Model.step(edit self) {
  match @any_action() {
    :change_bank => @change_bank()
    :switch_connection => @switch_connection()
    :use_cursor if copy @cursor is some(cursor) => @use_cursor(cursor)
    :restart => @restart()
    :change_roll => @change_roll()
    :open_draft => @open_draft()

    // The rest need a draft, so they open one if there's none.
    _ if @drafts.is_empty() => @open_draft()
    :use_cursor | :open_cursor => @open_cursor(@any_draft())
    :approve => @approve_some(@any_draft())
    :commit => @commit(@any_draft())
    :regroup => @regroup(@any_draft())
    :swap_question => @swap_any(@any_draft())
    :abandon => @abandon(@any_draft())
  }
}

// Whatever the last step was, the server still has all that the model does.
fn Model.compare(edit self) {
  for student in students {
    listed = tagged(@send("SEEN {student}"), "seen")
    seen = @bank.filter(question => @times_seen(student, question.name) > 0)
    expect listed == seen.map(it => "{it.name} {@named_tests[(student, it.name)]}")
  }

  names = @bank.map(question => question.name)
  for name in names {
    expect tagged(@send("READ {name}"), "giveaway")
      == names.filter(other => @are_marked(name, other))
  }

  for number, draft in copy @drafts {
    shown = @send("SHOW {number}")
    counts = "math={draft.math}{if draft.art > 0 { ",art={draft.art}" } else { "" }}"
    expect tagged(shown, "draft") == ["{number} {draft.students.join(",")} {counts}"]
    expect questions_in(shown) == draft.questions
    expect tagged(shown, "problem").is_empty() == @is_ready(draft)
    expect tagged(shown, "approved") == @approved_lines(draft)
    upsets = tagged(shown, "problem").filter(line => line.cut(' ').0 is "split" | "count")
    expect upsets.sorted() == @upsets(draft).sorted()
    if draft.swapped_in.is_empty() { expect upsets.is_empty() }
  }

  expect tagged(@send("DRAFTS"), "draft").size == @drafts.size
  if not @tests.is_empty() {
    number = @tests.keys()[@rng.below(@tests.size)]
    expect @send("{["PAPER", "COMMIT"][@rng.below(2)]} {number}") == @tests[number].reply
    expect @send("ROLL {number}") == @tests[number].roll()

    group = @some_students(students)
    fresh = @tests.filter_map((_, it) => {
      is_fresh = group.all(student => it.names().all(name => @times_seen(student, name) == 0))
      if is_fresh { some(tagged(it.reply, "test")[0]) } else { none }
    })

    expect tagged(@send("TESTS {group.join(",")}"), "test").sorted() == fresh.sorted()
  }
}

fn first_day(seed: Int) -> Model {
  var model = Model { room: Classroom {}, rng: random.new(seed) }
  for student in students { model.run("STUDENT {student}") }

  for passage in passages { model.write_passage("PASSAGE", passage) }

  while model.bank.size < bank_size - 2 { model.add_question() }

  model
}

pub fn run_session(seed: Int, steps: Int) -> List<Event> {
  var model = first_day(seed)
  for _ in 0..steps {
    model.step()
    model.compare()
  }

  model.events
}

test "the server agrees with a plain model" (seed: Int) { _ = run_session(seed, steps: 120) }

// An ordinary session seldom gives a student one question in three tests, as a fallback needs.
test "the rolls agree with the model when many tests share their questions" (seed: Int) {
  var model = first_day(seed)
  for _ in 0..10 { model.open_draft() }

  var numbers = model.drafts.keys()
  model.rng.shuffle(edit numbers)
  for at, number in numbers {
    model.approve(number, model.drafts[number].students, model.drafts[number].questions)
    if at >= 2 { model.commit(number) }
  }

  if model.tests.is_empty() { return }
  for _ in 0..30 {
    model.change_roll()
    model.compare()
  }
}

// An ordinary session seldom reorders a draft, since two questions need three swaps to trade
// places.
test "a cursor agrees with the model however swaps rearrange its draft" (seed: Int) {
  var model = first_day(seed)
  for _ in 0..10 { model.open_draft() }

  for number, draft in copy model.drafts {
    model.open_cursor(number)
    spare = model.bank.map(it => it.name).filter(name => not draft.questions.has(name))[0]
    for first in draft.questions {
      second = draft.questions[model.rng.below(draft.questions.size)]
      for (outgoing, incoming) in [(first, spare), (second, first), (spare, second)] {
        model.swap_question(number, outgoing, incoming)
      }
    }

    if copy model.cursor is some(cursor) { model.use_cursor(cursor) }
    model.compare()
  }
}

// The committed tests, their rolls, and who has seen what. Other modules can't write these tables.
import server/store
import ./bank { Bank }
import ./drafts { Draft, Number }
import ./paper { Paper }
import ./rejection { Rejection }
import ./review
import ./values { Name }

// A sighting never returns to an earlier value, or an approval that had lapsed would hold again. A
// commit's has a new test, and one that GIVE or ABSENT writes has a new revision.
pub data Sighting { latest_test: Number, revision: Int = 0 }

// The key is a student and a question.
pub type Sightings = store.Table<(Name, Name), Sighting>

pub type Attendance = present | absent

pub type History {
  pub readonly papers: store.Table<Number, Paper> = store.Table(),
  pub readonly seen: Sightings = store.Table(),

  // A roll is its paper's students, all present, as amended by these rows. So a test that's older
  // than the rolls has one too. The key is a test and a student.
  pub readonly amendments: store.Table<(Number, Name), Attendance> = store.Table(),
  pub readonly revision: Int = 0,  // This goes up with each amendment.
}

pub History is store.Tables

pub fn History.new() -> History { History {} }

pub fn History.paper(self, number: Number) -> Paper {
  @papers.get(number) else fail Rejection(:missing, "there's no committed test {number}")
}

// Returns none if the student isn't on that test's roll.
pub fn History.attendance(self, number: Number, student: Name) -> Attendance? {
  claim result == @on_roll(number, student)

  if @amendments.get((number, student)) is some(amended) { return amended }
  if @papers.read(number, paper => paper.students.has(student)) == true { :present } else { none }
}

pub fn History.is_present(self, number: Number, student: Name) -> Bool {
  @attendance(number, student) is some(:present)
}

pub fn History.roll(self, number: Number) -> Map<Name, Attendance> {
  claim succeeds == (@papers.row(number) is not none)
  claim if succeeds {
    every student: Name { result.get(student) == @on_roll(number, student) }
  }

  var roll = Map.of(@paper(number).students, student => (student, Attendance.present))
  for row in @amendments.all().under(number) {
    invariant every student: Name {
      _rest.rows_left().has((number, student)) or roll.get(student) == @on_roll(number, student)
    }

    roll[row.key().1] = row.value()
  }

  roll
}

// Returns how many of these students have seen each question, leaving out those that none has.
pub fn History.count_sightings(self, students: [Name]) -> Map<Name, Size> {
  var counts = Map<Name, Size>()
  for student in students {
    for row in @seen.all().under(student) { counts.get_or_insert(row.key().1, 0) += 1 }
  }

  counts
}

pub fn History.commit(edit self, bank: Bank, number: Number, draft: Draft) {
  // The saved paper has the draft's questions as the bank has them, in exactly the wanted numbers.
  claim if succeeds {
    @papers.row(number) is some(saved) and saved.is_made_from(bank, draft)
  }

  claim succeeds == review.is_ready(bank, old self, draft)

  claim if succeeds {
    marks_just(@seen, old @seen, draft.students, draft.questions, Sighting { latest_test: number })
  }

  claim @papers.differs_only_at(old @papers, number)
  claim identical(@amendments, old @amendments) and @revision == old @revision
  claim if fails { identical(self, old self) }

  problems = review.problems_with(bank, self, draft)
  if problems.first() is some(first) {
    fail Rejection(:not_ready, "{problems.size.with_noun("problem")}, first: {first.describe()}")
  }

  // These are proved to pass for every draft that the server makes. They're still checked, since
  // a stored draft may be older than that proof, and a wrong test can't be taken back.
  paper = Paper.of(bank, draft)
  if not paper.meets_counts(draft.mix.topics) { panic("a draft doesn't meet its counts") }
  if not paper.keeps_passages_adjacent() { panic("a draft scatters a passage") }

  @papers.insert(number, paper)
  sighting = Sighting { latest_test: number }
  for student in draft.students { mark_seen(edit @seen, student, draft.questions, sighting) }
}

pub fn History.give(edit self, number: Number, student: Name, approved: [Name]) {
  claim succeeds == (old self).may_give(number, student, approved)
  claim if succeeds { gives_just(self, old self, number, student) }
  claim if fails { identical(self, old self) }

  questions = @paper(number).questions()
  for question in approved {
    if not questions.has(question) {
      fail Rejection(:missing, "the paper has no question {question}")
    }
  }

  if @is_present(number, student) { return }

  repeats = questions.filter(question => @seen.has((student, question)))
  if not repeats.all(question => approved.has(question)) {
    fail Rejection(:not_ready, "repeats {repeats.join(",")}")
  }

  @amend(number, student, :present)
  mark_seen(edit @seen, student, questions, Sighting { latest_test: number, revision: @revision })
}

pub fn History.mark_absent(edit self, number: Number, students: [Name]) {
  claim succeeds == (old self).may_mark_absent(number, students)
  claim if succeeds { amends_just(self, old self, number, students, :absent) }
  claim if succeeds { takes_back_just(self, old self, number, students) }
  claim if fails { identical(self, old self) }

  questions = @paper(number).questions()
  for student in students {
    if @attendance(number, student) is none {
      fail Rejection(:missing, "the roll has no student {student}")
    }
  }

  tests_with = @tests_with(questions)
  for done, student in students {
    invariant amends_just(self, old self, number, students[..done], :absent)
    invariant takes_back_just(self, old self, number, students[..done])

    if @is_present(number, student) { @take_back(number, student, tests_with) }
  }
}

// Every sighting of the paper's questions gets a new revision, even one that names another test, so
// that the student's approvals for them all lapse.
fn History.take_back(
  edit self,
  number: Number,
  student: Name,
  tests_with: Map<Name, List<Number>>,
) {
  proved require @on_roll(number, student) == some(:present)
  proved require every question: Name { tests_with.has(question) == @asks(number, question) }
  proved require every question, tests in tests_with { @are_tests_with(question, tests) }
  claim amends_just(self, old self, number, [student], :absent)
  claim takes_back_just(self, old self, number, [student])

  @amend(number, student, :absent)
  attended = @tests_attended_by(student)
  spec amended = self
  for question, tests in tests_with {
    invariant every key: (Name, Name) {
      if key.0 == student and tests_with.has(key.1) and not _rest.has(key.1) {
        is_taken_back(@seen.row(key), amended, old self, number, key)
      } else {
        @seen.row(key) == (old @seen).row(key)
      }
    }

    named = @seen.get((student, question))?.latest_test
      else panic("those who are present have seen the paper")
    latest = if named == number { highest_among(tests, attended) } else { some(named) }
    prove if named == number { amended.is_highest_to_give(latest, (student, question)) }
    match latest {
      some(latest_test) =>
        @seen.put((student, question), Sighting { latest_test, revision: @revision })
      none => @seen.remove((student, question))
    }
  }
}

fn highest_among(tests: [Number], attended: Set<Number>) -> Number? {
  proved require is_rising(tests)
  claim if result is some(highest) { tests.has(highest) and attended.has(highest) }
  claim every other in tests {
    if attended.has(other) { result is some(highest) and other <= highest }
  }

  tests[try tests.find_last_where(it => attended.has(it))]
}

fn History.amend(edit self, number: Number, student: Name, attendance: Attendance) {
  @amendments.put((number, student), attendance)
  @revision += 1
}

// Returns the tests that have each of these questions, in order of number.
fn History.tests_with(self, questions: [Name]) -> Map<Name, List<Number>> {
  claim every question: Name { result.has(question) == questions.has(question) }
  claim every question, tests in result { @are_tests_with(question, tests) }

  var tests = Map.of(questions, question => (question, List<Number>()))
  numbers = @papers.all().keys()
  for done, number in numbers {
    invariant every question: Name { tests.has(question) == questions.has(question) }
    invariant every question, found in tests {
      is_rising(found) and every other: Number {
        found.has(other) == (numbers[..done].has(other) and @asks(other, question))
      }
    }

    asked = @papers.read(number, paper => paper.questions()) else panic("it's one of the keys")
    add_to_lists(edit tests, asked, number)
  }

  tests
}

// Adds a test to the lists of those of its questions that have one.
fn add_to_lists(edit tests: Map<Name, List<Number>>, questions: [Name], number: Number) {
  proved require every _, found in tests {
    is_rising(found) and every other in found { other <= number }
  }

  claim every question: Name { tests.has(question) == (old tests).has(question) }
  claim every question, found in tests {
    is_rising(found) and every other: Number {
      found.has(other)
        == ((old tests)[question].has(other) or (other == number and questions.has(question)))
    }
  }

  for question in questions {
    if edit tests.get(question) is some(found) { found.push(number) }
  }
}

fn History.tests_attended_by(self, student: Name) -> Set<Number> {
  claim every number: Number {
    result.has(number)
      == (@papers.row(number) is not none and @on_roll(number, student) == some(:present))
  }

  Set.of(@papers.all().keys().filter(number => @is_present(number, student)))
}

fn mark_seen(edit seen: Sightings, student: Name, questions: [Name], sighting: Sighting) {
  claim marks_just(seen, old seen, [student], questions, sighting)

  for question in questions { seen.put((student, question), sighting) }
}

// ## What the rolls and the sightings have to be, for the claims

// The student's entry on that test's roll, if they have one.
pub spec fn History.on_roll(self, number: Number, student: Name) -> Attendance? {
  if @amendments.row((number, student)) is some(amended) { return amended }
  if @papers.row(number) is some(paper) and paper.students.has(student) { :present } else { none }
}

pub spec fn History.asks(self, number: Number, question: Name) -> Bool {
  @papers.row(number) is some(paper) and any item in paper.items { item.name == question }
}

// The key is a student and a question.
pub spec fn History.gave(self, number: Number, key: (Name, Name)) -> Bool {
  @on_roll(number, key.0) == some(:present) and @asks(number, key.1)
}

// Each of these students has now seen each of these questions, and nothing else is different.
pub spec fn marks_just(
  after: Sightings,
  before: Sightings,
  students: [Name],
  questions: [Name],
  sighting: Sighting,
) -> Bool {
  every key: (Name, Name) {
    if students.has(key.0) and questions.has(key.1) {
      after.row(key) == sighting
    } else {
      after.row(key) == before.row(key)
    }
  }
}

spec fn is_rising(numbers: [Number]) -> Bool {
  every later in 0..numbers.size {
    every earlier in 0..later { numbers[earlier] <= numbers[later] }
  }
}

spec fn History.are_tests_with(self, question: Name, tests: [Number]) -> Bool {
  is_rising(tests) and every number: Number { tests.has(number) == @asks(number, question) }
}

pub spec fn History.may_give(self, number: Number, student: Name, approved: [Name]) -> Bool {
  @papers.row(number) is some(paper)
    and (every question in approved { @asks(number, question) })
    and (@on_roll(number, student) == some(:present) or every item in paper.items {
      @seen.row((student, item.name)) is none or approved.has(item.name)
    })
}

// The student is present, and unless they were already, this test is their latest for its
// questions.
pub spec fn gives_just(after: History, before: History, number: Number, student: Name) -> Bool {
  if before.on_roll(number, student) == some(:present) { return identical(after, before) }

  amends_just(after, before, number, [student], :present) and every key: (Name, Name) {
    if key.0 == student and before.asks(number, key.1) {
      after.seen.row(key) is some(it)
        and it.latest_test == number
        and before.revision < it.revision <= after.revision
    } else {
      after.seen.row(key) == before.seen.row(key)
    }
  }
}

pub spec fn History.may_mark_absent(self, number: Number, students: [Name]) -> Bool {
  @papers.row(number) is not none
    and every student in students { @on_roll(number, student) is not none }
}

// This test is the highest-numbered that gave the student the question, or else none did.
pub spec fn History.is_highest_to_give(self, highest: Number?, key: (Name, Name)) -> Bool {
  (if highest is some(number) { @gave(number, key) }) and every other: Number {
    if @gave(other, key) { highest is some(number) and other <= number }
  }
}

// The paper's questions are revised for those of the students who were present, and fall back if
// they named this test. No other sighting is different.
pub spec fn takes_back_just(
  after: History,
  before: History,
  number: Number,
  students: [Name],
) -> Bool {
  every key: (Name, Name) {
    if students.has(key.0) and before.gave(number, key) {
      is_taken_back(after.seen.row(key), after, before, number, key)
    } else {
      after.seen.row(key) == before.seen.row(key)
    }
  }
}

spec fn is_taken_back(
  sighting: Sighting?,
  after: History,
  before: History,
  number: Number,
  key: (Name, Name),
) -> Bool {
  named = before.seen.row(key)?.latest_test
  (if sighting is some(it) { before.revision < it.revision <= after.revision })
    and if named == number {
      after.is_highest_to_give(sighting?.latest_test, key)
    } else {
      sighting?.latest_test == named
    }
}

// These students now have this standing on this roll, and no other entry of any roll is different.
pub spec fn amends_just(
  after: History,
  before: History,
  number: Number,
  students: [Name],
  attendance: Attendance,
) -> Bool {
  identical(after.papers, before.papers)
    and after.revision >= before.revision
    and every key: (Number, Name) {
      if key.0 == number and students.has(key.1) and before.on_roll(number, key.1) != attendance {
        after.amendments.row(key) == attendance
      } else {
        after.amendments.row(key) == before.amendments.row(key)
      }
    }
}

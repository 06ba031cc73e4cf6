// The committed tests, their rolls, and who has seen what. Other modules can't write these tables.
import server/store
import ./bank { Bank }
import ./drafts { Draft, Number }
import ./paper { Paper }
import ./promises
import ./rejection { Rejection }
import ./review
import ./values { Name }

// A sighting never returns to an earlier value, or an approval that had lapsed would hold again. A
// commit's has a new test, and one that GIVE or ABSENT writes has a new revision.
pub data Sighting { latest_test: Number, revision: Int = 0 }

// The key is a student and a question.
pub type Sightings = store.Table<(Name, Name), Sighting>

pub type Attendance = present | absent

pub type History {
  pub readonly papers: store.Table<Number, Paper> = store.Table(),
  pub readonly seen: Sightings = store.Table(),

  // A roll is its paper's students, all present, as amended by these rows. So a test that's older
  // than the rolls has one too. The key is a test and a student.
  pub readonly amendments: store.Table<(Number, Name), Attendance> = store.Table(),
  pub readonly revision: Int = 0,  // This goes up with each amendment.
}

pub History is store.Tables

pub fn History.new() -> History { History {} }

pub fn History.paper(self, number: Number) -> Paper {
  @papers.get(number) else fail Rejection(:missing, "there's no committed test {number}")
}

// Returns none if the student isn't on that test's roll.
pub fn History.attendance(self, number: Number, student: Name) -> Attendance? {
  claim result == @on_roll(number, student)

  if @amendments.get((number, student)) is some(amended) { return amended }
  if @papers.read(number, paper => paper.students.has(student)) == true { :present } else { none }
}

pub fn History.is_present(self, number: Number, student: Name) -> Bool {
  @attendance(number, student) is some(:present)
}

pub fn History.roll(self, number: Number) -> Map<Name, Attendance> {
  claim succeeds == (@papers.row(number) is not none)
  claim if succeeds {
    every student: Name { result.get(student) == @on_roll(number, student) }
  }

  var roll = Map.of(@paper(number).students, student => (student, Attendance.present))
  for row in @amendments.all().under(number) {
    invariant every student: Name {
      _rest.rows_left().has((number, student)) or roll.get(student) == @on_roll(number, student)
    }

    roll[row.key().1] = row.value()
  }

  roll
}

// Returns how many of these students have seen each question, leaving out those that none has.
pub fn History.count_sightings(self, students: [Name]) -> Map<Name, Size> {
  var counts = Map<Name, Size>()
  for student in students {
    for row in @seen.all().under(student) { counts.get_or_insert(row.key().1, 0) += 1 }
  }

  counts
}

pub fn History.commit(edit self, bank: Bank, number: Number, draft: Draft) {
  // The saved paper has the draft's questions as the bank has them, in exactly the wanted numbers.
  claim if succeeds {
    @papers.row(number) is some(saved) and saved.is_made_from(bank, draft)
  }

  claim succeeds == promises.is_ready(bank, old self, draft)

  claim if succeeds {
    promises.marks_just(old @seen, @seen, draft.students, draft.questions, Sighting {
      latest_test: number,
    })
  }

  claim @papers.differs_only_at(old @papers, number)
  claim identical(@amendments, old @amendments) and @revision == old @revision
  claim if fails { identical(self, old self) }

  problems = review.problems_with(bank, self, draft)
  if problems.first() is some(first) {
    fail Rejection(:not_ready, "{problems.size.with_noun("problem")}, first: {first.describe()}")
  }

  // These are proved to pass for every draft that the server makes. They're still checked, since
  // a stored draft may be older than that proof, and a wrong test can't be taken back.
  paper = Paper.of(bank, draft)
  if not paper.meets_counts(draft.mix.topics) { panic("a draft doesn't meet its counts") }
  if not paper.keeps_passages_adjacent() { panic("a draft scatters a passage") }

  @papers.insert(number, paper)
  sighting = Sighting { latest_test: number }
  for student in draft.students { mark_seen(edit @seen, student, draft.questions, sighting) }
}

pub fn History.give(edit self, number: Number, student: Name, approved: [Name]) {
  claim succeeds == promises.may_give(old self, number, student, approved)
  claim if succeeds { promises.gives_just(old self, self, number, student) }
  claim if fails { identical(self, old self) }

  questions = @paper(number).questions()
  for question in approved {
    if not questions.has(question) {
      fail Rejection(:missing, "the paper has no question {question}")
    }
  }

  if @is_present(number, student) { return }

  repeats = questions.filter(question => @seen.has((student, question)))
  if not repeats.all(question => approved.has(question)) {
    fail Rejection(:not_ready, "repeats {repeats.join(",")}")
  }

  @amend(number, student, :present)
  mark_seen(edit @seen, student, questions, Sighting { latest_test: number, revision: @revision })
}

pub fn History.mark_absent(edit self, number: Number, students: [Name]) {
  claim succeeds == promises.may_mark_absent(old self, number, students)
  claim if succeeds {
    promises.amends_just(old self, self, number, students, :absent)
  }

  claim if succeeds { promises.takes_back_just(old self, self, number, students) }
  claim if fails { identical(self, old self) }

  questions = @paper(number).questions()
  for student in students {
    if @attendance(number, student) is none {
      fail Rejection(:missing, "the roll has no student {student}")
    }
  }

  tests_with = @tests_with(questions)
  for done, student in students {
    invariant promises.amends_just(old self, self, number, students[..done], :absent)
    invariant promises.takes_back_just(old self, self, number, students[..done])

    if @is_present(number, student) { @take_back(number, student, tests_with) }
  }
}

// Every sighting of the paper's questions gets a new revision, even one that names another test, so
// that the student's approvals for them all lapse.
fn History.take_back(
  edit self,
  number: Number,
  student: Name,
  tests_with: Map<Name, List<Number>>,
) {
  proved require @on_roll(number, student) == some(:present)
  proved require every question: Name { tests_with.has(question) == @asks(number, question) }
  proved require every question, tests in tests_with { @are_tests_with(question, tests) }
  claim promises.amends_just(old self, self, number, [student], :absent)
  claim promises.takes_back_just(old self, self, number, [student])

  @amend(number, student, :absent)
  attended = @tests_attended_by(student)
  spec amended = self
  for question, tests in tests_with {
    invariant every key: (Name, Name) {
      if key.0 == student and tests_with.has(key.1) and not _rest.has(key.1) {
        promises.is_taken_back(@seen.row(key), old self, amended, number, key)
      } else {
        @seen.row(key) == (old @seen).row(key)
      }
    }

    named = @seen.get((student, question))?.latest_test
      else panic("those who are present have seen the paper")
    latest = if named == number { highest_among(tests, attended) } else { some(named) }
    prove if named == number {
      promises.is_highest_to_give(amended, latest, (student, question))
    }

    match latest {
      some(latest_test) =>
        @seen.put((student, question), Sighting { latest_test, revision: @revision })
      none => @seen.remove((student, question))
    }
  }
}

fn highest_among(tests: [Number], attended: Set<Number>) -> Number? {
  proved require is_rising(tests)
  claim if result is some(highest) { tests.has(highest) and attended.has(highest) }
  claim every other in tests {
    if attended.has(other) { result is some(highest) and other <= highest }
  }

  tests[try tests.find_last_where(it => attended.has(it))]
}

fn History.amend(edit self, number: Number, student: Name, attendance: Attendance) {
  @amendments.put((number, student), attendance)
  @revision += 1
}

// Returns the tests that have each of these questions, in order of number.
fn History.tests_with(self, questions: [Name]) -> Map<Name, List<Number>> {
  claim every question: Name { result.has(question) == questions.has(question) }
  claim every question, tests in result { @are_tests_with(question, tests) }

  var tests = Map.of(questions, question => (question, List<Number>()))
  numbers = @papers.all().keys()
  for done, number in numbers {
    invariant every question: Name { tests.has(question) == questions.has(question) }
    invariant every question, found in tests {
      is_rising(found) and every other: Number {
        found.has(other) == (numbers[..done].has(other) and @asks(other, question))
      }
    }

    asked = @papers.read(number, paper => paper.questions()) else panic("it's one of the keys")
    add_to_lists(edit tests, asked, number)
  }

  tests
}

// Adds a test to the lists of those of its questions that have one.
fn add_to_lists(edit tests: Map<Name, List<Number>>, questions: [Name], number: Number) {
  proved require every _, found in tests {
    is_rising(found) and every other in found { other <= number }
  }

  claim every question: Name { tests.has(question) == (old tests).has(question) }
  claim every question, found in tests {
    is_rising(found) and every other: Number {
      found.has(other)
        == ((old tests)[question].has(other) or (other == number and questions.has(question)))
    }
  }

  for question in questions {
    if edit tests.get(question) is some(found) { found.push(number) }
  }
}

fn History.tests_attended_by(self, student: Name) -> Set<Number> {
  claim every number: Number {
    result.has(number)
      == (@papers.row(number) is not none and @on_roll(number, student) == some(:present))
  }

  Set.of(@papers.all().keys().filter(number => @is_present(number, student)))
}

fn mark_seen(edit seen: Sightings, student: Name, questions: [Name], sighting: Sighting) {
  claim promises.marks_just(old seen, seen, [student], questions, sighting)

  for question in questions { seen.put((student, question), sighting) }
}

// ## Terms for the claims

// The student's entry on that test's roll, if they have one.
pub spec fn History.on_roll(self, number: Number, student: Name) -> Attendance? {
  if @amendments.row((number, student)) is some(amended) { return amended }
  if @papers.row(number) is some(paper) and paper.students.has(student) { :present } else { none }
}

pub spec fn History.asks(self, number: Number, question: Name) -> Bool {
  @papers.row(number) is some(paper) and any item in paper.items { item.name == question }
}

// The key is a student and a question.
pub spec fn History.gave(self, number: Number, key: (Name, Name)) -> Bool {
  @on_roll(number, key.0) == some(:present) and @asks(number, key.1)
}

spec fn is_rising(numbers: [Number]) -> Bool {
  every later in 0..numbers.size {
    every earlier in 0..later { numbers[earlier] <= numbers[later] }
  }
}

spec fn History.are_tests_with(self, question: Name, tests: [Number]) -> Bool {
  is_rising(tests) and every number: Number { tests.has(number) == @asks(number, question) }
}

// The committed tests, their rolls, and who has seen what. Other modules can't write these tables.
import server/store
import ./bank { Bank }
import ./drafts { Draft, Number }
import ./paper { Paper }
import ./rejection { Rejection }
import ./review
import ./values { Name }

// A sighting never returns to an earlier value, or an approval that had lapsed would hold again. A
// commit's has a new test, and one that GIVE or ABSENT writes has a new revision.
pub data Sighting { latest_test: Number, revision: Int = 0 }

// The key is a student and a question.
pub type Sightings = store.Table<(Name, Name), Sighting>

pub type Attendance = present | absent

pub type History {
  pub readonly papers: store.Table<Number, Paper> = store.Table(),
  pub readonly seen: Sightings = store.Table(),

  // A roll is its paper's students, all present, as amended by these rows. So a test that's older
  // than the rolls has one too. The key is a test and a student.
  pub readonly amendments: store.Table<(Number, Name), Attendance> = store.Table(),
  pub readonly revision: Int = 0,  // This goes up with each amendment.
}

pub History is store.Tables

pub fn History.new() -> History { History {} }

pub fn History.paper(self, number: Number) -> Paper {
  @papers.get(number) else fail Rejection(:missing, "there's no committed test {number}")
}

// Returns none if the student isn't on that test's roll.
pub fn History.attendance(self, number: Number, student: Name) -> Attendance? {
  if @amendments.get((number, student)) is some(amended) { return amended }
  if @papers.read(number, paper => paper.students.has(student)) == true { :present } else { none }
}

pub fn History.is_present(self, number: Number, student: Name) -> Bool {
  @attendance(number, student) is some(:present)
}

pub fn History.roll(self, number: Number) -> Map<Name, Attendance> {
  var roll = Map.of(@paper(number).students, student => (student, Attendance.present))
  for row in @amendments.all().under(number) { roll[row.key().1] = row.value() }

  roll
}

// Returns how many of these students have seen each question, leaving out those that none has.
pub fn History.count_sightings(self, students: [Name]) -> Map<Name, Size> {
  var counts = Map<Name, Size>()
  for student in students {
    for row in @seen.all().under(student) { counts.get_or_insert(row.key().1, 0) += 1 }
  }

  counts
}

pub fn History.commit(edit self, bank: Bank, number: Number, draft: Draft) {
  // The saved paper has the draft's questions as the bank has them, in exactly the wanted numbers.
  claim if succeeds {
    @papers.row(number) is some(saved) and saved.is_made_from(bank, draft)
  }

  claim succeeds == review.is_ready(bank, old self, draft)

  claim if succeeds {
    marks_just(@seen, old @seen, draft.students, draft.questions, Sighting { latest_test: number })
  }

  claim @papers.differs_only_at(old @papers, number)
  claim if fails { identical(self, old self) }

  problems = review.problems_with(bank, self, draft)
  if problems.first() is some(first) {
    fail Rejection(:not_ready, "{problems.size.with_noun("problem")}, first: {first.describe()}")
  }

  // These are proved to pass for every draft that the server makes. They're still checked, since
  // a stored draft may be older than that proof, and a wrong test can't be taken back.
  paper = Paper.of(bank, draft)
  if not paper.meets_counts(draft.mix.topics) { panic("a draft doesn't meet its counts") }
  if not paper.keeps_passages_adjacent() { panic("a draft scatters a passage") }

  @papers.insert(number, paper)
  sighting = Sighting { latest_test: number }
  for student in draft.students { mark_seen(edit @seen, student, draft.questions, sighting) }
}

pub fn History.give(edit self, number: Number, student: Name, approved: [Name]) {
  questions = @paper(number).questions()
  for question in approved {
    if not questions.has(question) {
      fail Rejection(:missing, "the paper has no question {question}")
    }
  }

  if @is_present(number, student) { return }

  repeats = questions.filter(question => @seen.has((student, question)))
  if not repeats.all(question => approved.has(question)) {
    fail Rejection(:not_ready, "repeats {repeats.join(",")}")
  }

  @amend(number, student, :present)
  mark_seen(edit @seen, student, questions, Sighting { latest_test: number, revision: @revision })
}

pub fn History.mark_absent(edit self, number: Number, students: [Name]) {
  questions = @paper(number).questions()
  for student in students {
    if @attendance(number, student) is none {
      fail Rejection(:missing, "the roll has no student {student}")
    }
  }

  tests_with = @tests_with(questions)
  for student in students {
    if @is_present(number, student) { @take_back(number, student, tests_with) }
  }
}

// `tests_with` has each of the paper's questions.
fn History.take_back(
  edit self,
  number: Number,
  student: Name,
  tests_with: Map<Name, List<Number>>,
) {
  @amend(number, student, :absent)
  attended = @tests_attended_by(student)
  for question, tests in tests_with {
    key = (student, question)
    named = @seen.get(key)?.latest_test else panic("those who are present have seen the paper")
    latest = if named == number { tests.last_where(it => attended.has(it)) } else { some(named) }
    match latest {
      some(latest_test) => @seen.put(key, Sighting { latest_test, revision: @revision })
      none => @seen.remove(key)
    }
  }
}

fn History.amend(edit self, number: Number, student: Name, attendance: Attendance) {
  @amendments.put((number, student), attendance)
  @revision += 1
}

// Returns the tests that have each of these questions, in order of number.
fn History.tests_with(self, questions: [Name]) -> Map<Name, List<Number>> {
  var tests = Map.of(questions, question => (question, List<Number>()))
  for row in @papers.all() {
    for question in row.read(paper => paper.questions()) {
      if edit tests.get(question) is some(numbers) { numbers.push(row.key()) }
    }
  }

  tests
}

fn History.tests_attended_by(self, student: Name) -> Set<Number> {
  Set.of(@papers.all().keys().filter(number => @is_present(number, student)))
}

fn mark_seen(edit seen: Sightings, student: Name, questions: [Name], sighting: Sighting) {
  claim marks_just(seen, old seen, [student], questions, sighting)

  for question in questions { seen.put((student, question), sighting) }
}

// Each of these students has now seen each of these questions, and nothing else is different.
pub spec fn marks_just(
  after: Sightings,
  before: Sightings,
  students: [Name],
  questions: [Name],
  sighting: Sighting,
) -> Bool {
  every key: (Name, Name) {
    if students.has(key.0) and questions.has(key.1) {
      after.row(key) == sighting
    } else {
      after.row(key) == before.row(key)
    }
  }
}

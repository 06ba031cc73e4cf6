// Reads a test's roll, and changes it for GIVE and ABSENT.
part of history

// Returns none if the student isn't on that test's roll.
pub fn History.attendance(self, number: Number, student: Name) -> Attendance? {
  claim result == @on_roll(number, student)

  if @amendments.get((number, student)) is some(amended) { return amended }
  if @papers.read(number, paper => paper.students.has(student)) == true { :present } else { none }
}

pub fn History.is_present(self, number: Number, student: Name) -> Bool {
  @attendance(number, student) is some(:present)
}

pub fn History.roll(self, number: Number) -> Map<Name, Attendance> {
  claim succeeds == (@papers.row(number) is not none)
  claim if succeeds {
    every student: Name { result.get(student) == @on_roll(number, student) }
  }

  var roll = Map.of(@paper(number).students, student => (student, Attendance.present))
  for row in @amendments.all().under(number) {
    invariant every student: Name {
      _rest.rows_left().has((number, student)) or roll.get(student) == @on_roll(number, student)
    }

    roll[row.key().1] = row.value()
  }

  roll
}

pub fn History.give(edit self, number: Number, student: Name, approved: [Name]) {
  claim succeeds == promises.may_give(old self, number, student, approved)
  claim if succeeds { promises.gives_just(old self, self, number, student) }
  claim if fails { identical(self, old self) }

  questions = @paper(number).questions()
  for question in approved {
    if not questions.has(question) {
      fail Rejection(:missing, "the paper has no question {question}")
    }
  }

  if @is_present(number, student) { return }

  repeats = questions.filter(question => @seen.has((student, question)))
  if not repeats.all(question => approved.has(question)) {
    fail Rejection(:not_ready, "repeats {repeats.join(",")}")
  }

  @amend(number, student, :present)
  mark_seen(edit @seen, student, questions, Sighting { latest_test: number, revision: @revision })
}

pub fn History.mark_absent(edit self, number: Number, students: [Name]) {
  claim succeeds == promises.may_mark_absent(old self, number, students)
  claim if succeeds {
    promises.amends_just(old self, self, number, students, :absent)
  }

  claim if succeeds { promises.takes_back_just(old self, self, number, students) }
  claim if fails { identical(self, old self) }

  questions = @paper(number).questions()
  for student in students {
    if @attendance(number, student) is none {
      fail Rejection(:missing, "the roll has no student {student}")
    }
  }

  tests_with = @tests_with(questions)
  for done, student in students {
    invariant promises.amends_just(old self, self, number, students[..done], :absent)
    invariant promises.takes_back_just(old self, self, number, students[..done])

    if @is_present(number, student) { @take_back(number, student, tests_with) }
  }
}

// Every sighting of the paper's questions gets a new revision, even one that names another test, so
// that the student's approvals for them all lapse.
fn History.take_back(
  edit self,
  number: Number,
  student: Name,
  tests_with: Map<Name, List<Number>>,
) {
  proved require @on_roll(number, student) == some(:present)
  proved require every question: Name { tests_with.has(question) == @asks(number, question) }
  proved require every question, tests in tests_with { @are_tests_with(question, tests) }
  claim promises.amends_just(old self, self, number, [student], :absent)
  claim promises.takes_back_just(old self, self, number, [student])

  @amend(number, student, :absent)
  attended = @tests_attended_by(student)
  spec amended = self
  for question, tests in tests_with {
    invariant every key: (Name, Name) {
      if key.0 == student and tests_with.has(key.1) and not _rest.has(key.1) {
        promises.is_taken_back(@seen.row(key), old self, amended, number, key)
      } else {
        @seen.row(key) == (old @seen).row(key)
      }
    }

    named = @seen.get((student, question))?.latest_test
      else panic("those who are present have seen the paper")
    latest = if named == number { highest_among(tests, attended) } else { some(named) }
    prove if named == number {
      promises.is_highest_to_give(amended, latest, (student, question))
    }

    match latest {
      some(latest_test) =>
        @seen.put((student, question), Sighting { latest_test, revision: @revision })
      none => @seen.remove((student, question))
    }
  }
}

fn History.amend(edit self, number: Number, student: Name, attendance: Attendance) {
  @amendments.put((number, student), attendance)
  @revision += 1
}

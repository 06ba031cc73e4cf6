// What each command may do to the rolls, and to what's seen along with them.
part of promises

// Only COMMIT, GIVE and ABSENT change what anyone has seen.
pub spec fn others_keep_history(before: History, after: History, command: Command) -> Bool {
  command is :commit(_) | :give(_, _, _) | :mark_absent(_, _) or identical(after, before)
}

// Only COMMIT, GIVE and ABSENT change a roll, and only for their own test and students.
pub spec fn rolls_follow(before: State, after: State, command: Command) -> Bool {
  every key: (Number, Name) {
    (number, student) = key
    after.history.on_roll(number, student) == match command {
      :commit(named) if named == number and before.history.papers.row(number) is none =>
        on_first_roll(before, number, student)
      :give(named, given, _) if named == number and given == student => some(Attendance.present)
      :mark_absent(named, students) if named == number and students.has(student) =>
        some(Attendance.absent)
      else => before.history.on_roll(number, student)
    }
  }
}

// A roll starts as its draft's students, all present.
spec fn on_first_roll(state: State, number: Number, student: Name) -> Attendance? {
  draft = try state.drafts.open.row(number)
  if draft.students.has(student) { :present } else { none }
}

// These students now have this standing on this roll, and no other entry of any roll is different.
pub spec fn amends_just(
  before: History,
  after: History,
  number: Number,
  students: [Name],
  attendance: Attendance,
) -> Bool {
  identical(after.papers, before.papers)
    and after.revision >= before.revision
    and every key: (Number, Name) {
      if key.0 == number and students.has(key.1) and before.on_roll(number, key.1) != attendance {
        after.amendments.row(key) == attendance
      } else {
        after.amendments.row(key) == before.amendments.row(key)
      }
    }
}

// ## GIVE

// GIVE goes through exactly when it should, and changes just the sightings that it should.
pub spec fn give_follows(before: State, after: State, command: Command, is_accepted: Bool) -> Bool {
  :give(number, student, approved) = command else return true
  is_enrolled = before.roster.students.row(student) is not none
  is_accepted == (is_enrolled and may_give(before.history, number, student, approved))
    and if is_accepted { gives_just(before.history, after.history, number, student) }
}

pub spec fn may_give(history: History, number: Number, student: Name, approved: [Name]) -> Bool {
  history.papers.row(number) is some(paper)
    and (every question in approved { history.asks(number, question) })
    and (history.on_roll(number, student) == some(:present) or every item in paper.items {
      history.seen.row((student, item.name)) is none or approved.has(item.name)
    })
}

// The student is present, and unless they were already, this test is their latest for its
// questions.
pub spec fn gives_just(before: History, after: History, number: Number, student: Name) -> Bool {
  if before.on_roll(number, student) == some(:present) { return identical(after, before) }

  amends_just(before, after, number, [student], :present) and every key: (Name, Name) {
    if key.0 == student and before.asks(number, key.1) {
      after.seen.row(key) is some(it)
        and it.latest_test == number
        and before.revision < it.revision <= after.revision
    } else {
      after.seen.row(key) == before.seen.row(key)
    }
  }
}

// If GIVE hands a student a question that another test gave them, its list named that question.
// This compares the papers and their rolls, so it doesn't rely on the record of who has seen what.
pub spec fn gives_no_surprise(before: History, after: History, command: Command) -> Bool {
  :give(number, _, approved) = command else return true
  every key: (Name, Name) {
    if after.gave(number, key)
        and not before.gave(number, key)
        and invariants.was_given(before, key, except: number) {
      approved.has(key.1)
    }
  }
}

// ## ABSENT

// ABSENT goes through exactly when it should, and changes just the sightings that it should.
pub spec fn absent_follows(
  before: History,
  after: History,
  command: Command,
  is_accepted: Bool,
) -> Bool {
  :mark_absent(number, students) = command else return true
  is_accepted == may_mark_absent(before, number, students)
    and if is_accepted { takes_back_just(before, after, number, students) }
}

pub spec fn may_mark_absent(history: History, number: Number, students: [Name]) -> Bool {
  history.papers.row(number) is not none
    and every student in students { history.on_roll(number, student) is not none }
}

// This test is the highest-numbered that gave the student the question, or else none did.
pub spec fn is_highest_to_give(history: History, highest: Number?, key: (Name, Name)) -> Bool {
  (if highest is some(number) { history.gave(number, key) }) and every other: Number {
    if history.gave(other, key) { highest is some(number) and other <= number }
  }
}

// The paper's questions are revised for those of the students who were present, and fall back if
// they named this test. No other sighting is different.
pub spec fn takes_back_just(
  before: History,
  after: History,
  number: Number,
  students: [Name],
) -> Bool {
  every key: (Name, Name) {
    if students.has(key.0) and before.gave(number, key) {
      is_taken_back(after.seen.row(key), before, after, number, key)
    } else {
      after.seen.row(key) == before.seen.row(key)
    }
  }
}

pub spec fn is_taken_back(
  sighting: Sighting?,
  before: History,
  after: History,
  number: Number,
  key: (Name, Name),
) -> Bool {
  named = before.seen.row(key)?.latest_test
  (if sighting is some(it) { before.revision < it.revision <= after.revision })
    and if named == number {
      is_highest_to_give(after, sighting?.latest_test, key)
    } else {
      sighting?.latest_test == named
    }
}

// The committed tests, their rolls, and who has seen what. Other modules can't write these tables.
part history/commits, history/rolls, history/sightings, history/fallback

import server/store
import ./bank { Bank }
import ./drafts { Draft, Number }
import ./paper { Paper }
import ./promises
import ./rejection { Rejection }
import ./review
import ./values { Name }

// A sighting never returns to an earlier value, or an approval that had lapsed would hold again. A
// commit's has a new test, and one that GIVE or ABSENT writes has a new revision.
pub data Sighting { latest_test: Number, revision: Int = 0 }

// The key is a student and a question.
pub type Sightings = store.Table<(Name, Name), Sighting>

pub type Attendance = present | absent

pub type History {
  pub readonly papers: store.Table<Number, Paper> = store.Table(),
  pub readonly seen: Sightings = store.Table(),

  // A roll is its paper's students, all present, as amended by these rows. So a test that's older
  // than the rolls has one too. The key is a test and a student.
  pub readonly amendments: store.Table<(Number, Name), Attendance> = store.Table(),
  pub readonly revision: Int = 0,  // This goes up with each amendment.
}

pub History is store.Tables

pub fn History.new() -> History { History {} }

pub fn History.paper(self, number: Number) -> Paper {
  @papers.get(number) else fail Rejection(:missing, "there's no committed test {number}")
}

// ## Terms for the claims

// The student's entry on that test's roll, if they have one.
pub spec fn History.on_roll(self, number: Number, student: Name) -> Attendance? {
  if @amendments.row((number, student)) is some(amended) { return amended }
  if @papers.row(number) is some(paper) and paper.students.has(student) { :present } else { none }
}

pub spec fn History.asks(self, number: Number, question: Name) -> Bool {
  @papers.row(number) is some(paper) and any item in paper.items { item.name == question }
}

// The key is a student and a question.
pub spec fn History.gave(self, number: Number, key: (Name, Name)) -> Bool {
  @on_roll(number, key.0) == some(:present) and @asks(number, key.1)
}

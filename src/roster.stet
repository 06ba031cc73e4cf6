// The students. A draft can only name those who are here, so that a misspelled name isn't taken
// for a newcomer who has seen nothing.
import server/store
import ./rejection { Rejection }
import ./values { Name }

const max_students = 100_000

data Student { joined: Moment }

pub type Roster {
  pub readonly students: store.Table<Name, Student> = store.Table(max_rows: max_students),
}

pub Roster is store.Tables

pub fn Roster.new() -> Roster { Roster {} }

pub fn Roster.enroll(edit self, name: Name, now: Moment) {
  if @students.has(name) { fail Rejection(:exists, "there's already a student {name}") }
  if @students.size() >= max_students { fail Rejection(:full, "there are too many students") }
  @students.insert(name, Student { joined: now })
}

pub fn Roster.check_enrolled(self, name: Name) {
  if not @students.has(name) { fail Rejection(:missing, "there's no student {name}") }
}

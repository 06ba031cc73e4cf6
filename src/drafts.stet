// The drafts that are open. They're stored, so a draft outlasts its connection and the server.
import server/store
import ./mix { Mix }
import ./rejection { Rejection }
import ./values { Name }

const max_open_drafts = 1_000

// A draft's number is never used again, and becomes its test's if it's committed.
pub type Number = distinct Int

pub data Draft {
  students: List<Name>,
  mix: Mix,
  questions: List<Name> = [],  // These are in the paper's order.

  // The repeats that the teacher has approved, by student and question. Each names the latest test
  // in which the student had seen the question, so it lapses if they see it yet again. A change to
  // a roll can make an earlier test the latest again, so that removes the approval.
  approvals: Map<(Name, Name), Number> = Map(),
}

pub spec fn Draft.has_same_request(self, other: Draft) -> Bool {
  @students == other.students and identical(@mix, other.mix)
}

pub fn Draft.check_has(self, question: Name) {
  if not @questions.has(question) {
    fail Rejection(:missing, "the draft has no question {question}")
  }
}

pub fn Draft.regroup(edit self, take students: List<Name>) {
  @approvals.retain((key, _) => students.has(key.0))
  @students = students
}

pub type Drafts {
  pub readonly open: store.Table<Number, Draft> = store.Table(max_rows: max_open_drafts),
  pub readonly opened_count: Int = 0,
}

pub Drafts is store.Tables

pub fn Drafts.new() -> Drafts { Drafts {} }

pub fn Drafts.get(self, number: Number) -> Draft {
  @open.get(number) else fail Rejection(:missing, "there's no open draft {number}")
}

pub fn Drafts.first_with(self, question: Name) -> Number? {
  claim if result is none {
    every number: Number {
      if @open.row(number) is some(draft) { not draft.questions.has(question) }
    }
  }

  for row in @open.all() {
    if row.read(draft => draft.questions.has(question)) { return row.key() }
  }

  none
}

pub fn Drafts.next_number(edit self) -> Number {
  if @open.size() >= max_open_drafts { fail Rejection(:full, "too many drafts are open") }
  @opened_count += 1
  Number(@opened_count)
}

pub fn Drafts.save(edit self, number: Number, take draft: Draft) { @open.put(number, draft) }

pub fn Drafts.drop_approvals(edit self, students: [Name], questions: [Name]) {
  (affected, on_paper) = (Set.of(students), Set.of(questions))
  for number in @open.all().keys() {
    has_any = @open.read(
      number,
      draft => draft.approvals.any((key, _) => affected.has(key.0) and on_paper.has(key.1)),
    )
    if has_any != true { continue }  // Only a draft that loses one is copied and saved again.

    _ = @open.update(number, draft => {
      draft.approvals.retain((key, _) => not (affected.has(key.0) and on_paper.has(key.1)))
    })
  }
}

pub fn Drafts.close(edit self, number: Number) {
  _ = @get(number)
  @open.remove(number)
}

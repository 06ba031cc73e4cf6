// The drafts that are open. They're stored, so a draft outlasts its connection and the server.
import server/store
import ./arrangement { are_distinct_bank_questions }
import ./bank { Bank }
import ./history { History, Sighting }
import ./mix { Mix }
import ./promises
import ./rejection { Rejection }
import ./values { Name }

const max_open_drafts = 1_000

// A draft's number is never used again, and becomes its test's if it's committed.
pub type Number = distinct Int

pub data Draft {
  students: List<Name>,
  mix: Mix,
  questions: List<Name> = [],  // These are in the paper's order.

  // The repeats that the teacher has approved, by student and question. Each is a copy of the
  // sighting that it was given for, so it lapses as soon as that changes.
  approvals: Map<(Name, Name), Sighting> = Map(),
}

pub Draft is store.Row {
  version = 2

  fn upgrade(take old: DraftV1) -> Draft {
    var approvals = Map<(Name, Name), Sighting>()
    for key, latest_test in old.approvals { approvals[key] = Sighting { latest_test } }

    Draft { students: old.students, mix: old.mix, questions: old.questions, approvals }
  }
}

// A draft from before there were rolls, when a sighting was just a test's number.
data DraftV1 {
  students: List<Name>,
  mix: Mix,
  questions: List<Name> = [],
  approvals: Map<(Name, Name), Number> = Map(),
}

pub DraftV1 is store.Row

pub fn Draft.check_has(self, question: Name) {
  if not @questions.has(question) {
    fail Rejection(:missing, "the draft has no question {question}")
  }
}

// ## SWAP and GROUP

// This may upset the draft's counts or its passages, which review.stet then shows as problems.
pub fn Draft.swap_question(edit self, bank: Bank, outgoing: Name, incoming: Name) {
  claim succeeds
    == ((old @questions).has(outgoing)
      and not (old @questions).has(incoming)
      and bank.entries.row(incoming)?.is_retired == false)

  claim if succeeds { promises.swaps_just(old self, self, outgoing, incoming) }
  claim if succeeds { @questions.has(incoming) and not @questions.has(outgoing) }
  claim if succeeds and are_distinct_bank_questions(bank, old @questions) {
    are_distinct_bank_questions(bank, @questions)
  }

  @check_has(outgoing)
  entry = bank.entry(incoming)
  if @questions.has(incoming) { fail Rejection(:exists, "the draft already has {incoming}") }
  if entry.is_retired { fail Rejection(:not_ready, "retired {incoming}") }

  for edit name in @questions {
    if name == outgoing { name = incoming }
  }

  @approvals.retain((key, _) => key.1 != outgoing)
}

pub fn Draft.regroup(edit self, take students: List<Name>) {
  claim promises.regroups_just(old self, self, old students)

  @approvals.retain((key, _) => students.has(key.0))
  @students = students
}

// ## Approvals

pub type Standing = fresh | approved | unapproved

pub fn Draft.standing(self, history: History, student: Name, question: Name) -> Standing {
  sighting = history.seen.get((student, question)) else return :fresh
  if @approvals.get((student, question)) == sighting { :approved } else { :unapproved }
}

// Approves each of these questions for those of the students who have seen it. Nothing is approved
// in advance, for a student who only sees it later.
pub fn Draft.approve(edit self, history: History, questions: [Name], students: [Name]) {
  claim every key: (Name, Name) {
    (students.has(key.0) and questions.has(key.1))
      or @approvals.get(key) == (old @approvals).get(key)
  }

  claim if succeeds {
    promises.approves_just(history, old self, self, questions, students)
  }

  claim identical(self, Draft { ..old self, approvals: @approvals })
  claim succeeds
    == ((every student in students { @students.has(student) })
      and every question in questions { @questions.has(question) })

  for student in students {
    if not @students.has(student) {
      fail Rejection(:missing, "the draft has no student {student}")
    }
  }

  for at, question in questions {
    invariant promises.approves_just(history, old self, self, questions[..at], students)

    @check_has(question)
    spec before = self
    for done, student in students {
      invariant promises.approves_just(history, before, self, [question], students[..done])

      sighting = history.seen.get((student, question)) else continue
      @approvals[(student, question)] = sighting
    }
  }
}

// ## The table of open drafts

pub type Drafts {
  pub readonly open: store.Table<Number, Draft> = store.Table(max_rows: max_open_drafts),
  pub readonly opened_count: Int = 0,
}

pub Drafts is store.Tables

pub fn Drafts.new() -> Drafts { Drafts {} }

pub fn Drafts.get(self, number: Number) -> Draft {
  @open.get(number) else fail Rejection(:missing, "there's no open draft {number}")
}

pub fn Drafts.first_with(self, question: Name) -> Number? {
  claim if result is none {
    every number: Number {
      if @open.row(number) is some(draft) { not draft.questions.has(question) }
    }
  }

  for row in @open.all() {
    if row.read(draft => draft.questions.has(question)) { return row.key() }
  }

  none
}

pub fn Drafts.next_number(edit self) -> Number {
  if @open.size() >= max_open_drafts { fail Rejection(:full, "too many drafts are open") }
  @opened_count += 1
  Number(@opened_count)
}

pub fn Drafts.save(edit self, number: Number, take draft: Draft) { @open.put(number, draft) }

pub fn Drafts.close(edit self, number: Number) {
  _ = @get(number)
  @open.remove(number)
}

// The drafts that are open. They're stored, so a draft outlasts its connection and the server.
import server/store
import ./arrangement { are_distinct_bank_questions }
import ./bank { Bank }
import ./history { Sighting }
import ./mix { Mix }
import ./promises
import ./rejection { Rejection }
import ./values { Name }

const max_open_drafts = 1_000

// A draft's number is never used again, and becomes its test's if it's committed.
pub type Number = distinct Int

pub data Draft {
  students: List<Name>,
  mix: Mix,
  questions: List<Name> = [],  // These are in the paper's order.

  // The repeats that the teacher has approved, by student and question. Each is a copy of the
  // sighting that it was given for, so it lapses as soon as that changes.
  approvals: Map<(Name, Name), Sighting> = Map(),
}

pub Draft is store.Row {
  version = 2

  fn upgrade(take old: DraftV1) -> Draft {
    var approvals = Map<(Name, Name), Sighting>()
    for key, latest_test in old.approvals { approvals[key] = Sighting { latest_test } }

    Draft { students: old.students, mix: old.mix, questions: old.questions, approvals }
  }
}

// A draft from before there were rolls, when a sighting was just a test's number.
data DraftV1 {
  students: List<Name>,
  mix: Mix,
  questions: List<Name> = [],
  approvals: Map<(Name, Name), Number> = Map(),
}

pub DraftV1 is store.Row

pub fn Draft.check_has(self, question: Name) {
  if not @questions.has(question) {
    fail Rejection(:missing, "the draft has no question {question}")
  }
}

// This may upset the draft's counts or its passages, which review.stet then shows as problems.
pub fn Draft.swap_question(edit self, bank: Bank, outgoing: Name, incoming: Name) {
  claim succeeds
    == ((old @questions).has(outgoing)
      and not (old @questions).has(incoming)
      and bank.entries.row(incoming)?.is_retired == false)

  claim if succeeds { promises.swaps_just(old self, self, outgoing, incoming) }
  claim if succeeds { @questions.has(incoming) and not @questions.has(outgoing) }
  claim if succeeds and are_distinct_bank_questions(bank, old @questions) {
    are_distinct_bank_questions(bank, @questions)
  }

  @check_has(outgoing)
  entry = bank.entry(incoming)
  if @questions.has(incoming) { fail Rejection(:exists, "the draft already has {incoming}") }
  if entry.is_retired { fail Rejection(:not_ready, "retired {incoming}") }

  for edit name in @questions {
    if name == outgoing { name = incoming }
  }

  @approvals.retain((key, _) => key.1 != outgoing)
}

pub fn Draft.regroup(edit self, take students: List<Name>) {
  claim promises.regroups_just(old self, self, old students)

  @approvals.retain((key, _) => students.has(key.0))
  @students = students
}

pub type Drafts {
  pub readonly open: store.Table<Number, Draft> = store.Table(max_rows: max_open_drafts),
  pub readonly opened_count: Int = 0,
}

pub Drafts is store.Tables

pub fn Drafts.new() -> Drafts { Drafts {} }

pub fn Drafts.get(self, number: Number) -> Draft {
  @open.get(number) else fail Rejection(:missing, "there's no open draft {number}")
}

pub fn Drafts.first_with(self, question: Name) -> Number? {
  claim if result is none {
    every number: Number {
      if @open.row(number) is some(draft) { not draft.questions.has(question) }
    }
  }

  for row in @open.all() {
    if row.read(draft => draft.questions.has(question)) { return row.key() }
  }

  none
}

pub fn Drafts.next_number(edit self) -> Number {
  if @open.size() >= max_open_drafts { fail Rejection(:full, "too many drafts are open") }
  @opened_count += 1
  Number(@opened_count)
}

pub fn Drafts.save(edit self, number: Number, take draft: Draft) { @open.put(number, draft) }

pub fn Drafts.close(edit self, number: Number) {
  _ = @get(number)
  @open.remove(number)
}

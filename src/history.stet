// The committed tests, and who has seen what. Other modules can't write these tables, and
// History.commit is all that does.
import server/store
import ./bank { Bank }
import ./drafts { Draft, Number }
import ./paper { Paper }
import ./rejection { Rejection }
import ./review
import ./values { Name }

pub data Sighting { latest_test: Number }

pub type History {
  pub readonly papers: store.Table<Number, Paper> = store.Table(),
  // The key is a student and a question.
  pub readonly seen: store.Table<(Name, Name), Sighting> = store.Table(),
}

pub History is store.Tables

pub fn History.new() -> History { History {} }

pub fn History.paper(self, number: Number) -> Paper {
  @papers.get(number) else fail Rejection(:missing, "there's no committed test {number}")
}

// Returns how many of these students have seen each question, leaving out those that none has.
pub fn History.count_sightings(self, students: [Name]) -> Map<Name, Size> {
  var counts = Map<Name, Size>()
  for student in students {
    for row in @seen.all().under(student) { counts.get_or_insert(row.key().1, 0) += 1 }
  }

  counts
}

pub fn History.commit(edit self, bank: Bank, number: Number, draft: Draft) {
  problems = review.problems_with(bank, self, draft)
  if problems.first() is some(first) {
    fail Rejection(:not_ready, "{problems.size.with_noun("problem")}, first: {first.describe()}")
  }

  // The search isn't proved, so its work is checked here.
  paper = Paper.of(bank, draft)
  if not paper.meets_counts(draft.mix.topics) { panic("a draft doesn't meet its counts") }
  if not paper.keeps_passages_adjacent() { panic("a draft scatters a passage") }

  @papers.insert(number, paper)
  for student in draft.students {
    for question in draft.questions {
      @seen.put((student, question), Sighting { latest_test: number })
    }
  }
}

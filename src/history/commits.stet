// Makes a test from a draft.
part of history

pub fn History.commit(edit self, bank: Bank, number: Number, draft: Draft) {
  // The saved paper has the draft's questions as the bank has them, in exactly the wanted numbers.
  claim if succeeds {
    @papers.row(number) is some(saved) and saved.is_made_from(bank, draft)
  }

  claim succeeds == promises.is_ready(bank, old self, draft)

  claim if succeeds {
    new_sighting = Sighting { latest_test: number }
    promises.marks_just(old @seen, @seen, draft.students, draft.questions, new_sighting)
  }

  claim @papers.differs_only_at(old @papers, number)
  claim identical(@amendments, old @amendments) and @revision == old @revision
  claim if fails { identical(self, old self) }

  problems = review.problems_with(bank, self, draft)
  if problems.first() is some(first) {
    fail Rejection(:not_ready, "{problems.size.with_noun("problem")}, first: {first.describe()}")
  }

  // These are proved to pass for every draft that the server makes. They're still checked, since
  // a stored draft may be older than that proof, and a wrong test can't be taken back.
  paper = Paper.of(bank, draft)
  if not paper.meets_counts(draft.mix.topics) { panic("a draft doesn't meet its counts") }
  if not paper.keeps_passages_adjacent() { panic("a draft scatters a passage") }

  @papers.insert(number, paper)
  sighting = Sighting { latest_test: number }
  for student in draft.students { mark_seen(edit @seen, student, draft.questions, sighting) }
}

// These papers are wrong in ways that the search never is.

// Each item is its name, its topic and its passage.
fn paper_of(items: [(Name, Name, Name?)]) -> Paper {
  Paper {
    students: [],
    passages: Map(),
    items: items.map(((name, topic, passage)) => Item {
      name,
      question: Question {
        topic,
        passage,
        difficulty: :easy,
        prompt: "?",
        choices: [],
        answer: "!",
      },
    }),
  }
}

test "too few, too many, a stray topic and a doubled question don't meet the counts" {
  var counts = Map<Name, mix.Count>()
  counts["math"] = 2
  expect paper_of([("a", "math", none), ("b", "math", none)]).meets_counts(counts)
  expect not paper_of([("a", "math", none)]).meets_counts(counts)
  expect not paper_of([("a", "math", none), ("a", "math", none)]).meets_counts(counts)
  third: Name = each("math", "art")
  expect not paper_of([("a", "math", none), ("b", "math", none), ("c", third, none)])
    .meets_counts(counts)
}

test "a question between two of a passage's scatters it" {
  between: Name? = each(none, "q")
  expect paper_of([("a", "t", "p"), ("b", "t", "p"), ("c", "t", between)]).keeps_passages_adjacent()
  expect not paper_of([("a", "t", "p"), ("c", "t", between), ("b", "t", "p")])
    .keeps_passages_adjacent()
}

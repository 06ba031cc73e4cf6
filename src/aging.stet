// GIVE's warnings that a paper has aged. They block nothing.
import ./bank { Bank }
import ./paper { Item, Paper }
import ./review

// Returns a line for each way in which the bank has moved on since the paper was committed.
pub fn warnings(bank: Bank, paper: Paper) -> List<Text> {
  questions = paper.questions()
  corrected = paper.items.filter(item => is_corrected(bank, paper, item))
  review.retired(bank, questions).map(problem => "warning {problem.describe()}")
    + corrected.map(item => "warning corrected {item.name}")
    + review.giveaways(bank, questions).map(problem => "warning {problem.describe()}")
}

// Passages are compared by their text, since a question may have been moved to another.
fn is_corrected(bank: Bank, paper: Paper, item: Item) -> Bool {
  (printed, current) = (item.question, bank.known(item.name).question)
  printed_passage = if printed.passage is some(name) { paper.passages.get(name) } else { none }
  current_passage = if current.passage is some(name) { bank.passages.get(name) } else { none }
  printed.prompt != current.prompt
    or printed.choices != current.choices
    or printed.answer != current.answer
    or printed_passage != current_passage
}

// Finds what the teacher has to settle before a draft can be committed. The bank and the history
// may have changed since the draft was picked, so this is worked out afresh each time.
import ./arrangement
import ./bank { Bank }
import ./drafts { Draft }
import ./history { History }
import ./mix { Count }
import ./promises
import ./values { Name }

pub type Problem =
  | retired(question: Name)
  | giveaway(first: Name, second: Name)
  | left_out(question: Name, passage: Name)  // The draft has the passage, but not this question.
  | split(passage: Name)                     // Another question comes between two of the passage's.
  | miscount(topic: Name, count: Size, wanted: Count)
  | repeat(question: Name, students: List<Name>)

pub fn Problem.describe(self) -> Text {
  match self {
    :retired(question) => "retired {question}"
    :giveaway(first, second) => "giveaway {first} {second}"
    :left_out(question, passage) => "incomplete {passage} lacks {question}"
    :split(passage) => "split {passage}"
    :miscount(topic, count, wanted) => "count {topic}={count} wanted {topic}={wanted}"
    :repeat(question, students) => "repeat {question} {students.join(",")}"
  }
}

pub fn problems_with(bank: Bank, history: History, draft: Draft) -> List<Problem> {
  retired(bank, draft.questions)
    + giveaways(bank, draft.questions)
    + left_out(bank, draft.questions)
    + splits(bank, draft.questions)
    + miscounts(bank, draft.questions, draft.mix.topics)
    + repeats(history, draft)
}

pub fn retired(bank: Bank, questions: [Name]) -> List<Problem> {
  claim result.is_empty() == promises.has_none_retired(bank, questions)

  var problems = List<Problem>()
  for name in questions {
    if bank.known(name).is_retired { problems.push(:retired(name)) }
  }

  problems
}

pub fn giveaways(bank: Bank, questions: [Name]) -> List<Problem> {
  claim result.is_empty() == promises.has_no_giveaway(bank, questions)

  var problems = List<Problem>()
  for at, second in questions {
    rivals = questions[..at + 1].filter(first => bank.are_giveaways(first, second))
    problems.append(rivals.map(first => Problem.giveaway(first, second)))
  }

  problems
}

fn left_out(bank: Bank, questions: [Name]) -> List<Problem> {
  claim result.is_empty() == promises.has_whole_passages(bank, questions)

  var problems = List<Problem>()
  passages = bank.passages_of(questions)
  names = bank.entries.all().keys()
  for at, name in names {
    invariant problems.is_empty()
      == every earlier in names[..at] { not promises.is_left_out(bank, questions, earlier) }

    entry = bank.known(name)
    passage = entry.question.passage else continue
    if not entry.is_retired and passages.has(passage) and not questions.has(name) {
      problems.push(:left_out(name, passage))
    }
  }

  problems
}

fn splits(bank: Bank, questions: [Name]) -> List<Problem> {
  claim result.is_empty() == arrangement.has_no_split(bank, questions)

  var problems = List<Problem>()
  passages = questions.map(name => bank.known(name).question.passage)
  for at in 1..passages.size {
    passage = passages[at] else continue
    if passages[at - 1] != passage and passages[..at].has(passage) {
      problems.push_unique(:split(passage))
    }
  }

  problems
}

// The topics that were asked for come first, and then any others in the paper's order.
fn miscounts(bank: Bank, questions: [Name], counts: Map<Name, Count>) -> List<Problem> {
  claim result.is_empty() == arrangement.has_counts(bank, questions, counts)

  var problems = List<Problem>()
  topics = questions.map(name => bank.known(name).question.topic)
  prove every topic: Name {
    topics.count(it => it == topic) == arrangement.count_in(bank, questions, topic)
  }

  involved = Set.of(counts.keys() + topics).keys()
  prove every topic: Name {
    involved.has(topic) or (not counts.has(topic) and topics.count(it => it == topic) == 0)
  }

  for at, topic in involved {
    invariant problems.is_empty() == every earlier in involved[..at] {
      arrangement.count_in(bank, questions, earlier) == (counts.get(earlier) else 0)
    }

    count = topics.count(it => it == topic)
    wanted = counts.get(topic) else 0
    if count != wanted { problems.push(:miscount(topic, count, wanted)) }
  }

  problems
}

fn repeats(history: History, draft: Draft) -> List<Problem> {
  claim result.is_empty() == promises.has_repeats_approved(history, draft)

  var problems = List<Problem>()
  for question in draft.questions {
    students =
      draft.students.filter(student => draft.standing(history, student, question) is :unapproved)
    if not students.is_empty() { problems.push(:repeat(question, students)) }
  }

  problems
}

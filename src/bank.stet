// The passages and the questions. Neither is ever removed, so a name that's been stored can always
// be looked up.
import xxh
import server/store
import ./question { Passage, Question }
import ./rejection { Rejection }
import ./values { Name, Spread }

// Opening a draft takes time and memory in proportion to these.
const max_questions = 20_000
const max_passages = 20_000
const max_giveaways = 100_000

pub data Entry {
  question: Question,
  position: Size,  // A passage's questions are asked in the order in which they were added.
  is_retired: Bool = false,  // A retired question is left out of new tests.
}

data Mark {}

// A wording can be too long for a key, so rows are found by its hash. The index isn't unique, since
// older data may have copies.
pub data PassageIndexes { wording: store.Index<u64> }
pub data EntryIndexes { wording: store.Index<u64> }

pub PassageIndexes is store.Indexes<Name, Passage> {
  fn add_keys(edit self, _name: Name, passage: Passage) {
    @wording.add(xxh.xxh64(passage.wording()))
  }
}

pub EntryIndexes is store.Indexes<Name, Entry> {
  fn add_keys(edit self, _name: Name, entry: Entry) {
    @wording.add(xxh.xxh64(entry.question.wording()))
  }
}

pub type Bank {
  pub readonly passages: store.Table<Name, Passage, store.InMemory, PassageIndexes> =
    store.Table(max_rows: max_passages),
  pub readonly entries: store.Table<Name, Entry, store.InMemory, EntryIndexes> =
    store.Table(max_rows: max_questions),
  // Each pair of questions that give each other away is here in both orders.
  pub readonly giveaways: store.Table<(Name, Name), Mark> =
    store.Table(max_rows: 2 * max_giveaways),
}

pub Bank is store.Tables

pub fn Bank.new() -> Bank { Bank {} }

pub fn Bank.passage(self, name: Name) -> Passage {
  @passages.get(name) else fail Rejection(:missing, "there's no passage {name}")
}

pub fn Bank.entry(self, name: Name) -> Entry {
  @entries.get(name) else fail Rejection(:missing, "there's no question {name}")
}

// This is for a name that was stored, and not one from a request.
pub fn Bank.known(self, name: Name) -> Entry {
  @entries.get(name) else panic("a question is never removed")
}

pub spec fn Bank.uses_passage(self, names: [Name], passage: Name) -> Bool {
  any name in names { @entries.row(name)?.question.passage == passage }
}

pub fn Bank.passages_of(self, names: [Name]) -> Set<Name> {
  claim every passage: Name { result.has(passage) == @uses_passage(names, passage) }

  var passages = Set<Name>()
  for name in names {
    if @known(name).question.passage is some(passage) { passages.add(passage) }
  }

  passages
}

pub fn Bank.spread_of(self, names: [Name]) -> Spread {
  var spread = [0; 3]
  for name in names { spread[Int(@known(name).question.difficulty)] += 1 }

  spread
}

pub fn Bank.add_passage(edit self, name: Name, take passage: Passage) {
  if @passages.has(name) { fail Rejection(:exists, "there's already a passage {name}") }
  if @passages.size() >= max_passages { fail Rejection(:full, "there are too many passages") }
  @check_passage_is_new(passage)
  @passages.insert(name, passage)
}

pub fn Bank.add_question(edit self, name: Name, take question: Question) {
  if @entries.has(name) { fail Rejection(:exists, "there's already a question {name}") }
  if @entries.size() >= max_questions { fail Rejection(:full, "there are too many questions") }
  if question.passage is some(passage) { _ = @passage(passage) }
  @check_question_is_new(question)
  @entries.insert(name, Entry { question, position: @entries.size() })
}

pub fn Bank.correct_passage(edit self, name: Name, take passage: Passage) {
  if passage.wording() != @passage(name).wording() { @check_passage_is_new(passage) }
  @passages.put(name, passage)
}

// The question keeps its name, so it's still a repeat for those who saw it before the correction.
pub fn Bank.correct_question(edit self, name: Name, take question: Question) {
  if question.passage is some(passage) { _ = @passage(passage) }
  entry = @entry(name)
  if question.wording() != entry.question.wording() { @check_question_is_new(question) }
  @entries.put(name, Entry { ..entry, question })
}

pub fn Bank.set_retired(edit self, name: Name, is_retired: Bool) {
  @entries.put(name, Entry { ..@entry(name), is_retired })
}

// ## Copies

fn Bank.check_passage_is_new(self, passage: Passage) {
  claim fails == any other: Name {
    @passages.row(other) is some(it) and it.wording() == passage.wording()
  }

  wording = passage.wording()
  for other in @passages.all_with_key(it => it.wording, xxh.xxh64(wording)).keys() {
    if @passage(other).wording() == wording {
      fail Rejection(:exists, "that would be a copy of passage {other}")
    }
  }
}

fn Bank.check_question_is_new(self, question: Question) {
  claim fails == any other: Name {
    @entries.row(other) is some(it) and it.question.wording() == question.wording()
  }

  wording = question.wording()
  for other in @entries.all_with_key(it => it.wording, xxh.xxh64(wording)).keys() {
    if @known(other).question.wording() == wording {
      fail Rejection(:exists, "that would be a copy of question {other}")
    }
  }
}

// ## Giveaways

pub fn Bank.are_giveaways(self, first: Name, second: Name) -> Bool {
  @giveaways.has((first, second)) or @giveaways.has((second, first))
}

pub fn Bank.giveaways_of(self, name: Name) -> List<Name> {
  @giveaways.all().under(name).map(row => row.key().1)
}

pub fn Bank.mark_giveaway(edit self, first: Name, second: Name) {
  claim if succeeds { @giveaways.row((first, second)) is not none }

  @check_pair(first, second)
  if @giveaways.has((first, second)) { return }
  if @giveaways.size() >= 2 * max_giveaways { fail Rejection(:full, "there are too many marks") }
  @giveaways.put((first, second), Mark {})
  @giveaways.put((second, first), Mark {})
}

pub fn Bank.unmark_giveaway(edit self, first: Name, second: Name) {
  @check_pair(first, second)
  @giveaways.remove((first, second))
  @giveaways.remove((second, first))
}

fn Bank.check_pair(self, first: Name, second: Name) {
  _ = @entry(first)
  _ = @entry(second)
  if first == second { fail Rejection(:bad, "name two different questions") }
}

// Replaces part of a draft. A Cursor belongs to one connection, and browsing with it only reads the
// State. Each offer is worked out when it's asked for, and again when it's taken.
part replacement_proof

import ./arrangement { are_distinct_bank_questions, block_of, count_in, is_arranged }
import ./assembly { Filling, Gap }
import ./bank { Bank }
import ./drafts { Draft, Number }
import ./mix { Count }
import ./promises
import ./rejection { Rejection }
import ./state { State }
import ./values { Name }

// The question that the teacher doesn't want, and all that leaves the draft with it.
pub data Target { draft: Number, question: Name, outgoing: List<Name> }

// The questions that a cursor offered for its target, which TAKE puts into the draft.
pub data Offer { target: Target, incoming: List<Name> }

pub type Cursor { pub readonly target: Target, pub readonly offers: List<List<Name>> = [] }

pub fn Cursor.new(state: State, number: Number, question: Name) -> Cursor {
  draft = state.drafts.get(number)
  draft.check_has(question)
  Cursor {
    target: Target { draft: number, question, outgoing: leaves_with(state.bank, draft, question) },
  }
}

// Returns the best replacement that has no question from an earlier offer, or none at the end.
pub fn Cursor.next(edit self, state: State) -> Filling? {
  gap = gap_left_by(state.bank, current_draft(state, @target), @target)
  var excluded = Set.of(@offers.flat_map(offer => copy offer))
  excluded.add(@target.question)
  filling = assembly.fill(
    state.bank,
    state.history,
    gap,
    Int(@target.draft),
    name => not excluded.has(name),
  ) catch Rejection { reason: :short, .. } {
    return none
  }

  @offers.push(filling.questions)
  filling
}

// Offers count from 1.
pub fn Cursor.offer(self, number: Int) -> Offer {
  incoming = @offers.get(number - 1) else fail Rejection(:missing, "there's been no offer {number}")
  Offer { target: @target, incoming }
}

// Returns the draft with this offer in place of its target.
pub fn after_taking(state: State, offer: Offer) -> Draft {
  claim if succeeds {
    state.drafts.open.row(offer.target.draft) is some(earlier)
      and promises.changes_just_questions(earlier, result)
  }

  claim if succeeds and state.drafts.open.row(offer.target.draft) is some(earlier) {
    if is_arranged(state.bank, earlier.questions, earlier.mix.topics) {
      is_arranged(state.bank, result.questions, earlier.mix.topics)
    }
  }

  claim if succeeds and state.drafts.open.row(offer.target.draft) is some(earlier) {
    if are_distinct_bank_questions(state.bank, earlier.questions) {
      are_distinct_bank_questions(state.bank, result.questions)
    }
  }

  var draft = current_draft(state, offer.target)
  gap = gap_left_by(state.bank, draft, offer.target)
  incoming = refit(state, gap, offer)
  at = draft.questions.find_where(name => offer.target.outgoing.has(name))
    else panic("the draft has the target")

  proof stays_distinct(state.bank, draft.questions, offer.target, gap, at, incoming)
  proof stays_arranged(state.bank, draft, offer.target, gap, at, incoming)

  questions = gap.kept[..at] + incoming + gap.kept[at..]
  draft.approvals.retain((key, _) => questions.has(key.1))
  draft.questions = questions
  draft
}

// Filling the gap from the offer alone applies every rule again, to the bank as it is now.
fn refit(state: State, gap: Gap, offer: Offer) -> List<Name> {
  filling = assembly.fill(
    state.bank,
    state.history,
    gap,
    0,
    name => offer.incoming.has(name),
  ) catch Rejection { reason: :short, .. } {
    fail Rejection(:stale, "that offer no longer fits")
  }

  filling.questions
}

// The draft may have changed since the cursor was opened. The same questions have to be leaving,
// but they may now be anywhere in it.
fn current_draft(state: State, target: Target) -> Draft {
  claim if succeeds and result.questions.all_distinct(name => name) {
    is_permutation(block_with(state.bank, result.questions, target.question), target.outgoing)
  }

  draft = state.drafts.get(target.draft)
  if not draft.questions.has(target.question)
      or leaves_with(state.bank, draft, target.question).sorted() != target.outgoing.sorted() {
    fail Rejection(:stale, "that part of the draft has changed")
  }

  draft
}

fn leaves_with(bank: Bank, draft: Draft, question: Name) -> List<Name> {
  claim if draft.questions.has(question) and draft.questions.all_distinct(name => name) {
    result == block_with(bank, draft.questions, question)
  }

  passage = bank.known(question).question.passage else return [question]
  draft.questions.filter(name => bank.known(name).question.passage == passage)
}

fn gap_left_by(bank: Bank, draft: Draft, target: Target) -> Gap {
  claim is_left_by(bank, result, draft.questions, target)

  kept = draft.questions.filter(name => not target.outgoing.has(name))
  var topics = Map<Name, Count>()
  for at, name in target.outgoing {
    invariant every topic: Name {
      (topics.get(topic) else 0) == count_in(bank, target.outgoing[..at], topic)
    }

    topics.get_or_insert(bank.known(name).question.topic, 0) += 1
  }

  var spread = draft.mix.spread
  for difficulty, count in bank.spread_of(kept) { spread[difficulty] -= count }

  Gap { students: draft.students, kept, topics, spread }
}

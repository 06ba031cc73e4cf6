// What each command may do to the marks, the questions and the passages.
part of promises

// The bank is as the teacher last gave it.
pub spec fn bank_follows(before: Bank, after: Bank, command: Command) -> Bool {
  marks_follow(before, after, command)
    and questions_follow(before, after, command)
    and passages_follow(before, after, command)
    and retirements_follow(before, after, command)
}

// Only GIVEAWAY makes a mark, and it stays until UNMARK names that very pair.
spec fn marks_follow(before: Bank, after: Bank, command: Command) -> Bool {
  every pair: (Name, Name) {
    is_marked(after, pair) == match command {
      :mark_giveaway(first, second) if is_pair(pair, first, second) => true
      :unmark_giveaway(first, second) if is_pair(pair, first, second) => false
      else => is_marked(before, pair)
    }
  }
}

spec fn is_marked(bank: Bank, pair: (Name, Name)) -> Bool {
  bank.giveaways.row(pair) is not none or bank.giveaways.row((pair.1, pair.0)) is not none
}

spec fn is_pair(pair: (Name, Name), first: Name, second: Name) -> Bool {
  pair == (first, second) or pair == (second, first)
}

// Each question is as the teacher last wrote it.
spec fn questions_follow(before: Bank, after: Bank, command: Command) -> Bool {
  every name: Name {
    after.entries.row(name)?.question == match command {
      :add_question(named, question) | :correct_question(named, question) if named == name =>
        some(question)
      else => before.entries.row(name)?.question
    }
  }
}

// So is each passage.
spec fn passages_follow(before: Bank, after: Bank, command: Command) -> Bool {
  every name: Name {
    after.passages.row(name) == match command {
      :add_passage(named, passage) | :correct_passage(named, passage) if named == name =>
        some(passage)
      else => before.passages.row(name)
    }
  }
}

// A question is retired from its RETIRE until its RESTORE.
spec fn retirements_follow(before: Bank, after: Bank, command: Command) -> Bool {
  every name: Name {
    (after.entries.row(name)?.is_retired == true) == match command {
      :set_retired(named, is_retired) if named == name => is_retired
      else => before.entries.row(name)?.is_retired == true
    }
  }
}

// Two questions or passages are only copies if they already were, as they may be in older data.
pub spec fn makes_no_copy(before: Bank, after: Bank) -> Bool {
  every first: Name {
    every second: Name {
      (if are_copied_questions(after, first, second) {
        are_copied_questions(before, first, second)
      })
        and if are_copied_passages(after, first, second) {
          are_copied_passages(before, first, second)
        }
    }
  }
}

spec fn are_copied_questions(bank: Bank, first: Name, second: Name) -> Bool {
  first != second
    and bank.entries.row(first) is some(one)
    and bank.entries.row(second) is some(other)
    and one.question.wording() == other.question.wording()
}

spec fn are_copied_passages(bank: Bank, first: Name, second: Name) -> Bool {
  first != second
    and bank.passages.row(first) is some(one)
    and bank.passages.row(second) is some(other)
    and one.wording() == other.wording()
}

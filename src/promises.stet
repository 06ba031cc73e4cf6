// What each command may do to the stored data, in the words of NOTES.md. commands.run is proved to
// keep these. They call none of the code that they judge.
import ./bank { Bank }
import ./protocol { Command }
import ./values { Name }

// ## The bank

// Only GIVEAWAY makes a mark, and it stays until UNMARK names that very pair.
pub spec fn marks_follow(before: Bank, after: Bank, command: Command) -> Bool {
  every pair: (Name, Name) {
    is_marked(after, pair) == match command {
      :mark_giveaway(first, second) if is_pair(pair, first, second) => true
      :unmark_giveaway(first, second) if is_pair(pair, first, second) => false
      else => is_marked(before, pair)
    }
  }
}

spec fn is_marked(bank: Bank, pair: (Name, Name)) -> Bool {
  bank.giveaways.row(pair) is not none or bank.giveaways.row((pair.1, pair.0)) is not none
}

spec fn is_pair(pair: (Name, Name), first: Name, second: Name) -> Bool {
  pair == (first, second) or pair == (second, first)
}

// Each question is as the teacher last wrote it.
pub spec fn questions_follow(before: Bank, after: Bank, command: Command) -> Bool {
  every name: Name {
    after.entries.row(name)?.question == match command {
      :add_question(named, question) | :correct_question(named, question) if named == name =>
        some(question)
      else => before.entries.row(name)?.question
    }
  }
}

// So is each passage.
pub spec fn passages_follow(before: Bank, after: Bank, command: Command) -> Bool {
  every name: Name {
    after.passages.row(name) == match command {
      :add_passage(named, passage) | :correct_passage(named, passage) if named == name =>
        some(passage)
      else => before.passages.row(name)
    }
  }
}

// A question is retired from its RETIRE until its RESTORE.
pub spec fn retirements_follow(before: Bank, after: Bank, command: Command) -> Bool {
  every name: Name {
    (after.entries.row(name)?.is_retired == true) == match command {
      :set_retired(named, is_retired) if named == name => is_retired
      else => before.entries.row(name)?.is_retired == true
    }
  }
}

// Finds the test that a sighting falls back to, when ABSENT takes back the one that it names.
part of history

// Returns the tests that have each of these questions, in order of number.
fn History.tests_with(self, questions: [Name]) -> Map<Name, List<Number>> {
  claim every question: Name { result.has(question) == questions.has(question) }
  claim every question, tests in result { @are_tests_with(question, tests) }

  var tests = Map.of(questions, question => (question, List<Number>()))
  numbers = @papers.all().keys()
  for done, number in numbers {
    invariant every question: Name { tests.has(question) == questions.has(question) }
    invariant every question, found in tests {
      is_rising(found) and every other: Number {
        found.has(other) == (numbers[..done].has(other) and @asks(other, question))
      }
    }

    asked = @papers.read(number, paper => paper.questions()) else panic("it's one of the keys")
    add_to_lists(edit tests, asked, number)
  }

  tests
}

// Adds a test to the lists of those of its questions that have one.
fn add_to_lists(edit tests: Map<Name, List<Number>>, questions: [Name], number: Number) {
  proved require every _, found in tests {
    is_rising(found) and every other in found { other <= number }
  }

  claim every question: Name { tests.has(question) == (old tests).has(question) }
  claim every question, found in tests {
    is_rising(found) and every other: Number {
      found.has(other)
        == ((old tests)[question].has(other) or (other == number and questions.has(question)))
    }
  }

  for question in questions {
    if edit tests.get(question) is some(found) { found.push(number) }
  }
}

fn History.tests_attended_by(self, student: Name) -> Set<Number> {
  claim every number: Number {
    result.has(number)
      == (@papers.row(number) is not none and @on_roll(number, student) == some(:present))
  }

  Set.of(@papers.all().keys().filter(number => @is_present(number, student)))
}

fn highest_among(tests: [Number], attended: Set<Number>) -> Number? {
  proved require is_rising(tests)
  claim if result is some(highest) { tests.has(highest) and attended.has(highest) }
  claim every other in tests {
    if attended.has(other) { result is some(highest) and other <= highest }
  }

  tests[try tests.find_last_where(it => attended.has(it))]
}

// ## Terms for the claims

spec fn is_rising(numbers: [Number]) -> Bool {
  every later in 0..numbers.size {
    every earlier in 0..later { numbers[earlier] <= numbers[later] }
  }
}

spec fn History.are_tests_with(self, question: Name, tests: [Number]) -> Bool {
  is_rising(tests) and every number: Number { tests.has(number) == @asks(number, question) }
}

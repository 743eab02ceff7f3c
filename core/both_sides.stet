// Decides whether one class's sources can fill both sides of a trial. Each source goes whole to one
// side, so this is a subset-sum problem: sources of 3, 3 and 2 items can give 5 and 3, but not 4
// and 4.

// Whether each source can be given to one side, so that both sides get at least what they need.
pub spec fn can_be_divided(sizes: [Int], examples: Int, questions: Int) -> Bool {
  size = sizes.last() else return examples <= 0 and questions <= 0
  rest = sizes[..sizes.size - 1]
  can_be_divided(rest, examples - size, questions)
    or can_be_divided(rest, examples, questions - size)
}

// Takes the number of items from each source.
pub fn can_fill(sizes: [Size], examples: Size, questions: Size) -> Bool {
  claim result == can_be_divided(sizes, examples, questions)

  var total = 0, largest = 1
  for size in sizes {
    total += size
    largest = max(largest, size)
  }

  proof needs_enough(sizes, examples, questions)
  proof plenty_is_enough(sizes, examples, questions, largest)
  spare = total - examples - questions
  if spare < 0 { return false }

  // Filling one side first wastes less than one source, so the table is only for close cases.
  if spare >= largest - 1 { return true }
  most_questions(sizes, examples) >= questions
}

// Returns the most items that can be left for the questions once the examples are filled, or -1 if
// they can't be.
fn most_questions(sizes: [Size], examples: Size) -> Int {
  claim every questions: Int {
    can_be_divided(sizes, examples, questions) == (result >= max(questions, 0))
  }

  // The same answer for each number of examples, using only the sources so far.
  var most = List.filled(examples + 1, -1)
  most[0] = 0
  for at, size in sizes {
    invariant every need in 0..=examples { most[need] == most_left(sizes[..at], need) }

    most = List.filled_by(examples + 1, need => {
      max(most[max(need - size, 0)], if most[need] < 0 { -1 } else { most[need] + size })
    })
  }

  prove every questions: Int {
    can_be_divided(sizes, examples, questions) == (most_left(sizes, examples) >= max(questions, 0))
  } by {
    most_left_decides(sizes, examples, questions)
  }

  most[examples]
}

spec fn most_left(sizes: [Int], examples: Int) -> Int {
  size = sizes.last() else return if examples <= 0 { 0 } else { -1 }
  rest = sizes[..sizes.size - 1]
  without = most_left(rest, examples)
  max(most_left(rest, max(examples - size, 0)), if without < 0 { -1 } else { without + size })
}

proof fn most_left_decides(sizes: [Int], examples: Int, questions: Int) {
  require every size in sizes { size >= 0 }
  claim can_be_divided(sizes, examples, questions)
    == (most_left(sizes, max(examples, 0)) >= max(questions, 0))

  if sizes.last() is some(size) {
    most_left_decides(sizes[..sizes.size - 1], examples - size, questions)
    most_left_decides(sizes[..sizes.size - 1], examples, questions - size)
  }
}

pub proof fn needs_enough(sizes: [Int], examples: Int, questions: Int) {
  claim if can_be_divided(sizes, examples, questions) { sizes.sum() >= examples + questions }

  if sizes.last() is some(size) {
    needs_enough(sizes[..sizes.size - 1], examples - size, questions)
    needs_enough(sizes[..sizes.size - 1], examples, questions - size)
  }
}

// The examples take sources until they're full, and the questions take the rest.
proof fn plenty_is_enough(sizes: [Int], examples: Int, questions: Int, largest: Int) {
  require every size in sizes { 0 <= size <= largest }
  claim if examples <= 0 and sizes.sum() >= questions { can_be_divided(sizes, examples, questions) }
  claim if examples > 0 and sizes.sum() >= examples + max(questions, 0) + max(largest - 1, 0) {
    can_be_divided(sizes, examples, questions)
  }

  if sizes.last() is some(size) {
    plenty_is_enough(sizes[..sizes.size - 1], examples - size, questions, largest)
    plenty_is_enough(sizes[..sizes.size - 1], examples, questions - size, largest)
  }
}

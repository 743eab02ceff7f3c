// The check is proved to let nothing wrong through, so these try the rule itself on mistakes.
import ../tests/helpers { items_of }

// The wren's possible pairs are of item 2 with 0 or 1, and the owl's is of 3 with 4.
const items = items_of("wren:aab owl:ab")

fn passes(drawn: [(Size, Size)]) -> Bool {
  pairs = drawn.map(((example, question)) => {
    Pair { example, question, is_match: items[example].label == items[question].label }
  })

  check_spread(pairs, items)
}

test "a repeat is caught while its class has an unused pair, whichever item is the example" {
  expect not passes([(0, 2), each((0, 2), (2, 0))])
  expect passes([(0, 2), (2, 1), (2, 0)])
}

test "repeats that are uneven are caught" {
  expect not passes([(0, 2), (1, 2), (2, 1), (1, 2)])
  expect passes([(0, 2), (1, 2), (2, 1), (1, 2), (0, 2)])
}

test "another class's pairs and differing pairs don't count" {
  expect passes([(3, 4), (3, 4), (4, 3), (0, 4), (0, 4)])
}

fn item(label: Str, source: Str) -> Item { Item { id: "", label, source } }

const items: List<Item> = [
  item("wren", "a"),
  item("wren", "a"),
  item("wren", "b"),
  item("wren", "c"),
  item("owl", "c"),
  item("owl", "d"),
  item("owl", "e"),
  item("owl", "a"),
]

const shape = Shape { classes: 2, examples: 2, questions: 1 }
const wren = Part { label: "wren", examples: [0, 1], questions: [2] }

fn owl(take examples: List<Size>, take questions: List<Size>) -> Part {
  Part { label: "owl", examples, questions }
}

fn passes(take classes: List<Part>) -> Bool { Episode { classes }.passes_check(items, shape) }

test "classes may share a source on the same side" { expect passes([wren, owl([4, 7], [6])]) }

test "a source on both sides is caught, within a class or across two" {
  expect not passes([Part { ..wren, examples: [0, 2], questions: [1] }, owl([4, 5], [6])])
  expect not passes([wren, owl([4, 5], [7])])
}

test "wrong numbers are caught" {
  expect not passes([wren])
  expect not passes([wren, owl([4], [6])])
  expect not passes([wren, owl([4, 7], [5, 6])])
}

test "a repeated class or item is caught" {
  expect not passes([wren, wren])
  expect not passes([wren, owl([4, 4], [6])])
}

test "an item that's mislabeled or doesn't exist is caught" {
  expect not passes([wren, owl([3, 4], [6])])
  expect not passes([wren, owl([4, 5], [8])])
}

test "a clash takes two classes, and a source that both have" {
  expect shape.could_clash(items[..5])
  expect not shape.could_clash(items[..3] + items[4..7])
  expect not Shape { ..shape, classes: 1 }.could_clash(items)
}

test "a pair has to keep its sources apart, and be right about whether it matches" {
  expect Pair { example: 0, question: 2, is_match: true }.passes_check(items)
  expect not Pair { example: 0, question: 2, is_match: false }.passes_check(items)
  expect not Pair { example: 0, question: 7, is_match: false }.passes_check(items)
}

test "a triplet's examples may share a source with each other, but not with its anchor" {
  expect Triplet { anchor: 2, positive: 0, negative: 7 }.passes_check(items)
  expect not Triplet { anchor: 0, positive: 2, negative: 7 }.passes_check(items)
  expect not Triplet { anchor: 0, positive: 1, negative: 5 }.passes_check(items)
}

test "a pair is only read from an episode that has nothing more for the record to count" {
  asked = Part { ..wren, examples: [] }
  expect Pair.of(Episode { classes: [asked, owl([4], [])] }, items)
    == Pair { example: 4, question: 2, is_match: false }
  expect Pair.of(Episode { classes: [owl([4], [5])] }, items)
    == Pair { example: 4, question: 5, is_match: true }

  refused: List<List<Part>> = [
    [],
    [wren],
    [owl([4], [4])],
    [owl([0], [2])],
    [asked, owl([4], [5])],
    [asked, owl([5], []), owl([4], [])],
  ]

  for classes in refused { expect Pair.of(Episode { classes }, items) is none }
}

test "a triplet is only read from an episode that has nothing more for the record to count" {
  asked = Part { ..wren, examples: [0] }
  expect Triplet.of(Episode { classes: [asked, owl([4], [])] }, items)
    == Triplet { anchor: 2, positive: 0, negative: 4 }

  refused: List<List<Part>> = [
    [asked],
    [wren, owl([4], [])],
    [asked, owl([4], [5])],
    [asked, owl([3], [])],
    [asked, Part { ..owl([4], []), label: "jay" }],
  ]

  for classes in refused { expect Triplet.of(Episode { classes }, items) is none }
}

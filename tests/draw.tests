import ../episodes {
  DuplicateId, Exclusion, Item, Options, SearchLimitReached, Shape, SourcesClash, TooFewClasses,
  draw, hold_out,
}
import ./helpers { items_of, labels, one_each, trials_with, unrelated_items }

test "a class that can't fill both sides is excluded with its reason" {
  items = items_of("wren:aabb few:abc lone:aaaa lopsided:aaab robin:cdef")
  drawn = draw(items, Shape { classes: 2, examples: 2, questions: 2 }, 10)
  expect drawn.trials.all(episode => labels(episode) == ["robin", "wren"])
  expect drawn.excluded == [
    Exclusion { label: "few", reason: :too_few_items, items: 3, sources: 3 },
    Exclusion { label: "lone", reason: :one_source, items: 4, sources: 1 },
    Exclusion { label: "lopsided", reason: :sources_dont_divide, items: 4, sources: 2 },
  ]
}

test "labels and sources are compared exactly, and an empty source is one source" (seed: Int) {
  items = [
    Item { id: "0", label: "wren", source: "" },
    Item { id: "1", label: "wren", source: "" },
    Item { id: "2", label: "wren", source: "" },
    Item { id: "3", label: "Wren", source: "monday" },
    Item { id: "4", label: "Wren", source: "Monday" },
    Item { id: "5", label: "owl", source: "" },
    Item { id: "6", label: "owl", source: " " },
  ]

  drawn = draw(items, one_each(2), 4, Options { seed })
  expect drawn.excluded == [Exclusion { label: "wren", reason: :one_source, items: 3, sources: 1 }]
  expect drawn.usage.items.map(uses => uses.total()) == [0, 0, 0, 4, 4, 4, 4]
}

test "too few classes is an error that lists the excluded ones" {
  excluded: List<Exclusion> = [
    Exclusion { label: "owl", reason: :one_source, items: 2, sources: 1 },
  ]
  items = items_of("wren:ab owl:cc")
  expect draw(items, one_each(2), 1) fails TooFewClasses { needed: 2, usable: 1, excluded }
  expect draw(items, one_each(2), 0).excluded == excluded
  expect draw([], one_each(1), 1) fails TooFewClasses { needed: 1, usable: 0, .. }
}

test "the largest numbers are refused like any others" {
  most = Int.max_value()
  items = items_of("wren:ab")
  expect draw(items, one_each(most), 1) fails TooFewClasses { usable: 1, .. }
  expect draw(items, Shape { classes: 1, examples: most, questions: most }, 1) fails TooFewClasses {
    usable: 0,
    ..,
  }

  expect draw(items, one_each(1), 1, Options { seed: most, search_limit: most }).trials.size == 1
}

test "an item that's listed twice is refused" {
  items = items_of("wren:ab")
  expect draw(items + items, one_each(1), 1) fails DuplicateId { id: "0" }
}

test "a rare class is drawn as often as a common one" {
  trials = draw(unrelated_items([2, 500, 2, 40, 3]), one_each(2), 25).trials
  for label in 0..5 { expect trials_with("{label}", trials) == 10 }
}

test "classes that can't share a trial are kept apart, and still take turns" {
  trials = draw(items_of("x:ab y:bc z:ca other:de"), one_each(3), 30).trials
  expect trials_with("other", trials) == 30
  for label in ["x", "y", "z"] { expect trials_with(label, trials) == 20 }
}

test "a class reaches past its least used sources if other classes hold them all on one side" {
  // The first three classes force a, b and c onto the same side.
  items = items_of("x:paa y:pbb z:pcc last:abcm")
  trials = draw(items, Shape { classes: 4, examples: 1, questions: 2 }, 50).trials
  expect trials_with("last", trials) == 50
}

test "a class reaches past any number of sources that other classes hold" {
  forcing = List.filled_by(9, source => "{source}:p{source}{source}").join(" ")
  shape = Shape { classes: 10, examples: 1, questions: 2 }
  expect draw(items_of("{forcing} last:012345678m"), shape, 50).excluded.is_empty()
}

test "a draw says so when no choice of classes can share a trial" {
  expect draw(items_of("x:ab y:bc z:ca"), one_each(3), 1) fails SourcesClash { needed: 3 }
}

test "a class that clashes with all the others is excluded when its turn comes" {
  drawn =
    draw(items_of("odd:aabb x:abcc y:abdd"), Shape { classes: 2, examples: 2, questions: 2 }, 4)
  expect drawn.trials.all(episode => labels(episode) == ["x", "y"])
  expect drawn.excluded
    == [Exclusion { label: "odd", reason: :fits_no_trial, items: 4, sources: 2 }]
}

test "a search that gives up says so, and doesn't claim that there's no trial" {
  expect draw(items_of("x:ab y:bc z:ca"), one_each(3), 1, Options {
    search_limit: 1,
  }) fails SearchLimitReached { search_limit: 1, .. }
}

test "a choice of classes that uses up its hundredth of the limit is given more" {
  // It takes six dead ends to show that these three clash.
  items = items_of("lone:d x:ab y:bc z:ca")
  options = Options { search_limit: each(7, 60, 500, 501) }
  expect draw(items, one_each(3), 1, options) fails SourcesClash { needed: 3 }
}

test "a choice of classes that uses up the whole limit isn't taken for a clash" {
  items = items_of("lone:d x:ab y:bc z:ca")
  expect draw(items, one_each(3), 1, Options { search_limit: 5 }) fails SearchLimitReached {
    label: "x" | "y" | "z",
    search_limit: 5,
  }
}

test "the dead ends of many easy choices add up to the limit" {
  items = items_of(List.filled_by(6, n => "x{n}:ab y{n}:bc z{n}:ca").join(" "))
  expect draw(items, one_each(13), 1) fails SourcesClash { needed: 13 }
  expect draw(items, one_each(13), 1, Options { search_limit: 501 }) fails SearchLimitReached { .. }
}

fn refusal(items: [Item], classes: Int, options: Options = Options {}) -> Text {
  _ = draw(items, one_each(classes), 1, options) catch e { return "{e}" }
  "drawn"
}

test "each failure reads as a sentence" {
  items = items_of("x:ab y:bc z:ca lone:d")
  expect refusal(items + [items[4]], 1) == `more than one item has the id "4"`
  expect refusal(items, 1, Options { confusable: [["x", "w"]] })
    == `"w" is listed as confusable, but no item has that label`
  expect refusal(items, 4) == "the request needs 4 classes, but 3 can be used, with 1 excluded"
  expect refusal(items, 3) == "no 3 classes can share a trial and keep its sources apart"

  gave_up = refusal(items, 3, Options { search_limit: 5 })
  expect ["x", "y", "z"].any(label => {
    gave_up == "the search involving \"{label}\" wasn't settled within a search_limit of 5"
  })
}

test "too few classes reads the same from a draw and from holding out" {
  items = unrelated_items([2, 2, 2])
  expect draw(items, one_each(4), 1) fails TooFewClasses { needed: 4, usable: 3, .. }
  expect hold_out(items, 1, 1, [2, 2]) fails TooFewClasses { needed: 4, usable: 3, .. }

  message = "the request needs 4 classes, but 3 can be used, with 0 excluded"
  expect refusal(items, 4) == message
  _ = hold_out(items, 1, 1, [2, 2]) catch e { expect "{e}" == message }
}

test "the record shows that a rare class's items are used more" {
  usage = draw(unrelated_items([2, 8]), one_each(1), 8).usage
  expect usage.classes.map(class => (class.trials, class.item_spread.most)) == [(4, 4), (4, 1)]
  expect "{usage}" == """
    classes: 4 to 4 uses each, 0 unused, evenness 1.000
    items:   1 to 4 uses each, 0 unused, evenness 0.640
    sources: 1 to 4 uses each, 0 unused, evenness 0.640
    """
}

test "the record tells even sources from even items" {
  expect "{draw(items_of("wren:aaaab"), one_each(1), 8).usage}" == """
    classes: 8 to 8 uses each, 0 unused, evenness 1.000
    items:   2 to 8 uses each, 0 unused, evenness 0.640
    sources: 8 to 8 uses each, 0 unused, evenness 1.000
    """
}

type ClassSize = Int where 5 <= it <= 30
type ClassSizes = List<ClassSize> where 3 <= it.size <= 10

test "if each item has its own source, classes are within one use, and so are a class's items" (
  sizes: ClassSizes,
  count: u8,
  seed: Int,
) {
  items = unrelated_items(sizes.map(size => Int(size)))
  usage =
    draw(items, Shape { classes: 3, examples: 2, questions: 3 }, count, Options { seed }).usage
  expect usage.class_spread.most - usage.class_spread.least <= 1
  expect usage.classes.all(class => class.item_spread.most - class.item_spread.least <= 1)
}

import random
import ../episodes {
  CannotHoldOut, Division, DuplicateId, Exclusion, LeftOut, Options, Positive, SetName, Shape,
  Subset, TooFewClasses, UnknownLabel, draw, hold_out,
}
import ./helpers {
  class_counts, item_counts, items_from, items_of, sets_of, sites, sources_of, unrelated_items,
}

fn source_counts(division: Division) -> List<Size> {
  sets_of(division).map(set => sources_of(set).size)
}

// The set that has this class, and its name.
fn set_with(label: Str, division: Division) -> (Subset, SetName) {
  at = division.held_out.find_where(set => set.labels.has(label)) else return (division.rest, :rest)
  (division.held_out[at], :held_out(at))
}

test "classes that aren't linked are as likely as each other to be held out, however rare" {
  items = unrelated_items([400, 2, 4, 4, 4, 4, 4, 4, 4, 4])
  var times = List.filled(3, Map<Text, Int>())
  for seed in 0..1_000 {
    division = hold_out(items, 1, 1, [3, 2], Options { seed })
    expect class_counts(division) == [3, 2, 5] and division.left_out.is_empty()
    for at, set in sets_of(division) {
      for label in set.labels { times[at].increment(label) }
    }
  }

  expect times.all(each => each.size == 10)
  expect times[0].all((_, count) => 230 <= count <= 370)
  expect times[1].all((_, count) => 140 <= count <= 260)
}

test "the rest may have nothing, or everything" (seed: Int) {
  items = unrelated_items([400, 2, 4, 4, 4, 4, 4, 4, 4, 4])
  halves = hold_out(items, 1, 1, [5, 5], Options { seed })
  expect class_counts(halves) == [5, 5, 0] and halves.rest.items.is_empty()

  whole = hold_out(items, 1, 1, [], Options { seed })
  expect whole.held_out.is_empty() and whole.rest.items == items
  expect whole.rest.positions == List.filled_by(items.size, at => Size(at))
  expect hold_out([], 1, 1, []).rest.labels.is_empty()
}

test "writers are shared in proportion to the letters, once both sides are filled" (seed: Int) {
  items = items_from(List.filled(10, List.filled_by(20, writer => writer)))
  even = hold_out(items, 1, 1, [2, 2], Options { seed })
  expect source_counts(even) == [4, 4, 12] and item_counts(even) == [8, 8, 72]
  expect even.left_out.size == 112 and even.excluded.is_empty()
  expect even.left_out.all(each => each.reason is :source_went_to(_))

  filled = hold_out(items, 1, 5, [2, 2], Options { seed })
  expect source_counts(filled) == [6, 6, 8] and item_counts(filled) == [12, 12, 48]
  expect filled.left_out.size == 128 and filled.excluded.is_empty()
}

test "whole sites are held out if they can make up the numbers" (seed: Int) {
  division = hold_out(sites([2, 3, 4, 6], 6), 1, 1, [6, 5], Options { seed })
  expect sets_of(division).map(set => set.labels.join(" "))
    == ["9 10 11 12 13 14", "0 1 2 3 4", "5 6 7 8"]
  expect division.left_out.is_empty()
}

test "classes whose sources are taken are excluded" (seed: Int) {
  items = items_of("a:xy b:xy c:xy")
  division = hold_out(items, 1, 1, [1], Options { seed })
  expect class_counts(division) == [1, 0] and item_counts(division) == [2, 0]

  labels: List<Text> = ["a", "b", "c"]
  others = labels.filter(label => label != division.held_out[0].labels[0])
  expect division.excluded
    == others.map(label => Exclusion { label, reason: :sources_taken, items: 2, sources: 2 })
  expect division.left_out.map(each => items[each.position].label)
    == others.flat_map(label => [label, label])
  expect division.left_out.all(each => each.reason == :class_excluded)

  expect hold_out(items, 1, 1, [1, 1], Options { seed }) fails CannotHoldOut { counts: [1, 1] }
  expect hold_out(items, 1, 1, [2, 2], Options { seed }) fails TooFewClasses {
    needed: 4,
    usable: 3,
    excluded: [],
  }
}

test "a common class gives up the sources that a rare one needs" (seed: Int) {
  items = items_of("wren:ab robin:{"ab".repeat(10)}cd")
  division = hold_out(items, 1, 1, [1], Options { seed })
  (wrens, name) = set_with("wren", division)
  expect class_counts(division) == [1, 1]
  expect wrens.positions == [0, 1] and set_with("robin", division).0.positions == [22, 23]
  expect division.left_out
    == List.filled_by(20, at => LeftOut { position: at + 2, reason: :source_went_to(name) })
}

test "a held-out set has all of a list or none of it, even at 0 percent" (seed: Int) {
  items = unrelated_items([2, 2, 2, 2, 2, 2])
  options = Options {
    seed,
    confusable: [["0", "1"], ["1", "2"], ["3", "4"]],
    confusable_percent: 0,
  }

  division = hold_out(items, 1, 1, [2], options)
  expect division.held_out[0].labels == ["3", "4"]
  expect division.held_out[0].confusable == [[], [], ["3", "4"]]
  expect division.rest.confusable == [["0", "1"], ["1", "2"], []]
  expect hold_out(items, 1, 1, [1, 1], options) fails CannotHoldOut { .. }
}

test "a set's lists keep their order, and a label that's in one twice" (seed: Int) {
  options = Options { seed, confusable: [["1", "0", "1"]] }
  division = hold_out(unrelated_items([2; 3]), 1, 1, [2], options)
  expect division.held_out[0].labels == ["0", "1"]
  expect division.held_out[0].confusable == [["1", "0", "1"]]
  expect division.rest.labels == ["2"] and division.rest.confusable == [[]]
}

test "a class that can't be used links nothing, and each set can be drawn from" (seed: Int) {
  items = items_of("wren:aabb robin:ccdd owl:bc")
  division = hold_out(items, 2, 2, [1], Options { seed, confusable: [["wren", "owl"]] })
  expect class_counts(division) == [1, 1] and item_counts(division) == [4, 4]
  expect division.excluded
    == [Exclusion { label: "owl", reason: :too_few_items, items: 2, sources: 2 }]
  expect division.left_out == [8, 9].map(position => LeftOut { position, reason: :class_excluded })
  expect set_with("wren", division).0.confusable == [["wren"]]
  expect set_with("robin", division).0.confusable == [[]]

  for set in sets_of(division) {
    shape = Shape { classes: 1, examples: 2, questions: 2 }
    expect draw(set.items, shape, 1, Options { confusable: set.confusable }).trials.size == 1
  }
}

test "the first failure that applies is the one given" {
  items = items_of("a:xy b:xy owl:x")
  options = Options { confusable: [["a", "emu"]] }
  expect hold_out(items + [items[0]], 1, 1, [9], options) fails DuplicateId { id: "0" }
  expect hold_out(items, 1, 1, [9], options) fails UnknownLabel { label: "emu" }

  excluded: List<Exclusion> = [
    Exclusion { label: "owl", reason: :too_few_items, items: 1, sources: 1 },
  ]
  expect hold_out(items, 1, 1, [1, 1, 1]) fails TooFewClasses { needed: 3, usable: 2, excluded }
}

test "huge numbers are refused" {
  items = items_of("a:xy b:xy")
  most = Int.max_value()
  expect hold_out(items, 1, 1, [most, most, 2]) fails TooFewClasses { needed: most, usable: 2, .. }
  expect hold_out(items, most, most, [1]) fails TooFewClasses { usable: 0, .. }
  expect hold_out(items, most, most, [], Options { search_limit: most }).excluded.size == 2
}

test "sources_taken and CannotHoldOut each read as a sentence" {
  items = items_of("a:xy b:xy")
  expect "{hold_out(items, 1, 1, [1]).excluded[0]}"[1..]
    == " (2 items, 2 sources): the sources that it needs went to other classes' sets"
  expect "{CannotHoldOut { counts: [1, 1] }}"
    == "no choice of classes and sources gives held-out sets of [1, 1] classes"
}

// The least that the sets' numbers of sources can be from their shares, as a sum of squares, if
// each has to have `least`. A share is in sources, times the number of classes.
fn least_error(shares: [Int], least: [Int], sources: Int, classes: Int) -> Int? {
  share = shares.first() else return if sources == 0 { some(0) } else { none }
  errors = List
    .filled_by(max(sources + 1 - least[0], 0), extra => least[0] + extra)
    .filter_map(own => {
      (own * classes - share).pow(2)
        + try least_error(shares[1..], least[1..], sources - own, classes)
    })

  errors.min()
}

test "where every class has every source equally, no sharing out is nearer to proportion" {
  var rng = random.new(1)
  for seed in 0..300 {
    writers = rng.between(18, 30)
    questions = rng.between(1, 4)
    copies = List.filled_by(rng.between(9, 16), _ => rng.between(1, 3))
    items = items_from(copies.map(count => List.filled_by(writers * count, at => at % writers)))
    counts = List.filled_by(rng.between(1, 2), _ => Positive(rng.between(1, 4)))
    division = hold_out(items, 2, questions, counts, Options { seed, search_limit: 1 })
    expect division.excluded.is_empty()

    shares = class_counts(division).map(count => count * writers)
    least = sets_of(division).map(set => {
      fewest = set.labels.map(label => copies[label.to_int() else panic("a number")]).min()
      size = fewest else panic("a set has classes")
      2.ceil_div(size) + questions.ceil_div(size)
    })

    var error = 0
    for at, own in source_counts(division) { error += (own * copies.size - shares[at]).pow(2) }
    expect error == least_error(shares, least, writers, copies.size)
  }
}

test "the seed chooses both the letters and the writers" {
  items = items_from(List.filled(10, List.filled_by(20, writer => writer)))
  var letters = Map<Text, Int>(), writers = Map<Text, Int>()
  for seed in 0..500 {
    set = hold_out(items, 1, 1, [2, 2], Options { seed }).held_out[0]
    for label in set.labels { letters.increment(label) }
    for source in sources_of(set) { writers.increment(source) }
  }

  expect letters.size == 10 and letters.all((_, count) => 60 <= count <= 140)
  expect writers.size == 20 and writers.all((_, count) => 60 <= count <= 140)
}

// Tests pairs and triplets.
import ../episodes { Exclusion, Item, Options, TooFewClasses, draw_pairs, draw_triplets }
import ./helpers { items_of, unrelated_items }
import ./recount { Lineup, expect_usage, unfillable }

type Tag = Int where 0 <= it <= 3
type Tags = List<(Tag, Tag)> where it.size <= 20
type Listed = List<Tag> where it.size <= 4
type Lists = List<Listed> where it.size <= 3

// Two classes that are certainly usable, and any others. They all share the same few sources.
fn items_with(tags: [(Tag, Tag)]) -> List<Item> {
  items_of("0:01 1:01 " + tags.map(((label, source)) => "{label}:{source}").join(" "))
}

// Lists that may overlap, repeat a class or name an excluded one.
fn options_with(lists: [Listed], items: [Item], seed: Int) -> Options {
  labels = Set.of(items.map(item => item.label)).keys()
  Options { seed, confusable: lists.map(list => list.map(tag => labels[tag % labels.size])) }
}

test "pairs come in the numbers asked for, with their sources apart" (
  tags: Tags,
  matching: u8,
  differing: u8,
  lists: Lists,
  seed: Int,
  avoid_repeats: Bool,
) {
  items = items_with(tags)
  options = Options { ..options_with(lists, items, seed), avoid_repeats }
  drawn = draw_pairs(items, matching, differing, options)
  expect drawn.trials.count(pair => pair.is_match) == matching
  expect drawn.trials.count(pair => not pair.is_match) == differing
  for pair in drawn.trials {
    expect items[pair.example].source != items[pair.question].source
    expect (items[pair.example].label == items[pair.question].label) == pair.is_match
  }

  lineups =
    drawn.trials.map(pair => Lineup { examples: [pair.example], questions: [pair.question] })
  expect_usage(drawn.usage, lineups, items, drawn.excluded, options)
  expect drawn.excluded == unfillable(items, 1, 1)
}

test "a triplet's anchor shares a class with its positive, and a source with neither" (
  tags: Tags,
  count: u8,
  lists: Lists,
  seed: Int,
) {
  items = items_with(tags)
  options = options_with(lists, items, seed)
  drawn = draw_triplets(items, count, options)
  expect drawn.trials.size == count
  for triplet in drawn.trials {
    anchor = items[triplet.anchor]
    expect items[triplet.positive].label == anchor.label
      and items[triplet.negative].label != anchor.label
    expect items[triplet.positive].source != anchor.source
      and items[triplet.negative].source != anchor.source
  }

  lineups = drawn.trials.map(triplet => {
    Lineup { examples: [triplet.positive, triplet.negative], questions: [triplet.anchor] }
  })

  expect_usage(drawn.usage, lineups, items, drawn.excluded, options)
  expect drawn.excluded == unfillable(items, 1, 1)
}

test "a pair's place doesn't give its answer away" {
  options = Options { avoid_repeats: each(false, true) }
  trials = draw_pairs(unrelated_items([4, 4]), 100, 100, options).trials
  expect 35 <= trials[..100].count(pair => pair.is_match) <= 65
  expect 70 <= trials.chunks_by(pair => pair.is_match).size <= 130
}

test "every class is in its share of both kinds of pair" {
  items = unrelated_items([2, 90, 5])
  drawn = draw_pairs(items, 30, 30)
  for class in drawn.usage.classes {
    expect drawn.trials.count(pair => pair.is_match and items[pair.example].label == class.label)
      == 10
    expect class.trials == 30
  }
}

test "a rare class is the anchor about as often as a common one" {
  usage = draw_triplets(unrelated_items([2, 90, 5, 30, 3]), 500).usage
  expect usage.classes.all(class => class.trials == 200 and 98 <= class.uses.questions <= 102)
}

test "confusable classes make the differing pairs and the negatives" {
  items = unrelated_items([3; 6])
  options = Options { confusable: [["0", "1"], ["2", "3"]], confusable_percent: 100 }
  expect draw_pairs(items, 6, 10, options).usage.confusable_trials == [5, 5]
  expect draw_triplets(items, 10, options).usage.confusable_trials == [5, 5]
}

test "a list that's given twice counts twice, and a label that's twice in a list counts once" (
  seed: Int,
  avoid_repeats: Bool,
) {
  items = unrelated_items([4; 4])
  options = Options {
    seed,
    confusable: [["0", "1"], ["1", "0", "0"], ["2", "3"]],
    confusable_percent: 100,
    avoid_repeats,
  }

  triplets = draw_triplets(items, 12, options).usage
  expect triplets.classes.map(class => class.trials) == [8, 8, 4, 4]
  expect triplets.confusable_trials == [8, 8, 4]

  matching = draw_pairs(items, 12, 0, options).usage
  expect matching.classes.map(class => class.trials) == [4, 4, 2, 2]
  expect matching.confusable_trials == [0, 0, 0]
}

test "the confusable share of differing pairs and triplets is rounded up, and spread evenly" {
  (percent, expected) = each((0, 0), (1, 1), (25, 5), (33, 7), (100, 20))
  items = unrelated_items([2; 1_000])
  options = Options { confusable: [["3", "700"]], confusable_percent: percent }
  expect draw_pairs(items, 7, 20, options).usage.confusable_trials == [expected]

  var listed = 0
  for at, triplet in draw_triplets(items, 20, options).trials {
    labels = [triplet.anchor, triplet.negative].map(each => items[each].label)
    if labels.sorted() == ["3", "700"] { listed += 1 }
    expect listed == ((at + 1) * percent).ceil_div(100)
  }
}

test "the anchor goes to the class whose anchors are further behind its negatives" (
  tags: Tags,
  lists: Lists,
  seed: Int,
) {
  items = items_with(tags)
  var leads = Map.of(items, item => (item.label, 0))
  for triplet in draw_triplets(items, 30, options_with(lists, items, seed)).trials {
    asked = items[triplet.anchor].label
    other = items[triplet.negative].label
    expect leads[asked] <= leads[other]
    leads[asked] += 1
    leads[other] -= 1
  }
}

test "a class with one source is excluded, even as a negative" {
  items = items_of("wren:ab lone:cc")
  expect draw_pairs(items, 3, 0).excluded.map(each => each.reason) == [:one_source]
  expect draw_pairs(items, 3, 1) fails TooFewClasses { needed: 2, usable: 1, .. }
  expect draw_triplets(items, 1) fails TooFewClasses { needed: 2, usable: 1, .. }
}

test "pairs and triplets list the classes that they leave out, even in a draw of none" {
  count = each(0, 5)
  items = items_of("lone:cc wren:ab single:d owl:ce")
  excluded: List<Exclusion> = [
    Exclusion { label: "lone", reason: :one_source, items: 2, sources: 1 },
    Exclusion { label: "single", reason: :too_few_items, items: 1, sources: 1 },
  ]

  expect draw_pairs(items, count, count).excluded == excluded
  expect draw_triplets(items, count).excluded == excluded
}

test "a refusal of pairs says how many classes the whole request needs" {
  items = items_of("lone:cc")
  options = Options { avoid_repeats: each(false, true) }
  expect draw_pairs(items, 0, 0, options) succeeds
  expect draw_pairs(items, 1, 0, options) fails TooFewClasses { needed: 1, usable: 0, .. }
  expect draw_pairs(items, 1, 1, options) fails TooFewClasses { needed: 2, usable: 0, .. }
}

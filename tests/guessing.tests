// Tests that a matcher which only recognizes classes, and compares nothing, can't beat chance.
import random
import ../episodes { Item, Options, Pair, Triplet, draw_pairs, draw_triplets }
import ./helpers { any_options, items_of, unrelated_items }
import ./shares { shares_of }

// Class 0 is easily confused with each of the other four.
const hub: List<List<Text>> = [["0", "1"], ["0", "2"], ["0", "3"], ["0", "4"]]

fn four_of_each(classes: Size) -> List<Item> { unrelated_items(List.filled(classes, 4)) }

// How many of these positions each class has.
fn by_class(positions: [Size], items: [Item]) -> List<Int> {
  var counts = Map.of(items, item => (item.label, 0))
  for at in positions { counts[items[at].label] += 1 }
  counts.values()
}

// Each of these has a count for each class. `questions` and `examples` are of the differing pairs.
data PairCounts { matching: List<Int>, questions: List<Int>, examples: List<Int> }

fn PairCounts.of(pairs: [Pair], items: [Item]) -> PairCounts {
  differing = pairs.filter(pair => not pair.is_match)
  PairCounts {
    matching: by_class(pairs.filter(pair => pair.is_match).map(pair => pair.question), items),
    questions: by_class(differing.map(pair => pair.question), items),
    examples: by_class(differing.map(pair => pair.example), items),
  }
}

data TripletCounts { anchors: List<Int>, negatives: List<Int> }

fn TripletCounts.of(triplets: [Triplet], items: [Item]) -> TripletCounts {
  TripletCounts {
    anchors: by_class(triplets.map(triplet => triplet.anchor), items),
    negatives: by_class(triplets.map(triplet => triplet.negative), items),
  }
}

fn expect_about(counts: [Int], expected: [Int]) {
  expect counts.size == expected.size
  for class, count in counts { expect (count - expected[class]).abs() <= 5 }
}

test "a class that's in every list is the anchor as often as the negative" {
  items = four_of_each(5)
  options = Options { seed: each(0..10), confusable: hub, confusable_percent: 100 }
  drawn = draw_triplets(items, 1_000, options)
  counts = TripletCounts.of(drawn.trials, items)
  expect_about(counts.anchors, [500, 125, 125, 125, 125])
  expect_about(counts.negatives, [500, 125, 125, 125, 125])
  expect drawn.usage.confusable_trials == [250, 250, 250, 250]
}

test "a class that's in every list has as many matching pairs as differing questions or examples" {
  items = four_of_each(5)
  options = Options { seed: each(0..10), confusable: hub, confusable_percent: 100 }
  counts = PairCounts.of(draw_pairs(items, 1_000, 1_000, options).trials, items)
  expect_about(counts.matching, [500, 125, 125, 125, 125])
  expect_about(counts.questions, [500, 125, 125, 125, 125])
  expect_about(counts.examples, [500, 125, 125, 125, 125])
}

test "the only unlisted class has as many matching pairs as differing questions or examples" {
  items = four_of_each(3)
  options = Options { seed: each(0..10), confusable: [["0", "1"]], confusable_percent: 70 }
  counts = PairCounts.of(draw_pairs(items, 1_000, 1_000, options).trials, items)
  expect counts.questions[2] + counts.examples[2] == 300
  expect_about(counts.questions, [425, 425, 150])
  expect_about(counts.matching, [425, 425, 150])
}

test "two listed classes among a hundred have their share of the matching pairs" {
  items = four_of_each(100)
  drawn = draw_pairs(items, 1_000, 1_000, Options { seed: each(0..10), confusable: [["0", "1"]] })
  counts = PairCounts.of(drawn.trials, items)
  for kind in [counts.matching, counts.questions, counts.examples] {
    expect_about(kind[..2], [250, 250])
  }

  expect counts.matching[2..].all(count => 3 <= count <= 7)
  expect drawn.usage.confusable_trials == [500]
}

test "at 100 percent, no unlisted class is in a pair of either kind" {
  items = four_of_each(100)
  options = Options { seed: each(0..10), confusable: [["0", "1"]], confusable_percent: 100 }
  drawn = draw_pairs(items, 1_000, 1_000, options)
  expect_about(PairCounts.of(drawn.trials, items).matching[..2], [500, 500])
  expect drawn.usage.classes[2..].all(class => class.trials == 0)
}

test "matching pairs follow the lists however few differing pairs there are" {
  items = four_of_each(10)
  options = Options { seed: each(0..5), confusable: [["0", "1"]] }
  counts = PairCounts.of(draw_pairs(items, 1_600, each(800, 1, 0), options).trials, items)
  expect_about(counts.matching, [400, 400, 100, 100, 100, 100, 100, 100, 100, 100])
}

test "with no list, or a share of 0, each class has exactly its share of both kinds of pair" {
  items = four_of_each(10)
  options = each(Options {}, Options { confusable: [["0", "1"]], confusable_percent: 0 })
  drawn = draw_pairs(items, 1_000, 1_000, Options { ..options, seed: each(0..5) })
  counts = PairCounts.of(drawn.trials, items)
  for class in 0..10 {
    expect counts.matching[class] == 100 and counts.questions[class] + counts.examples[class] == 200
  }
}

test "one usable class gives all the matching pairs, though it's in a list" {
  items = items_of("0:abcd 1:eeee")
  options = Options { seed: each(0..5), confusable: [["0", "1"]], confusable_percent: 100 }
  drawn = draw_pairs(items, 6, 0, options)
  expect PairCounts.of(drawn.trials, items).matching == [6, 0]
  expect drawn.excluded.map(each => (each.label, each.reason)) == [("1", :one_source)]
}

// The share of right answers for a matcher that knows how often each class had each of two answers,
// and gives the likelier one. The two answers weigh the same.
fn best_guess(yes: [Int], no: [Int]) -> F64 {
  var score = 0.0
  for class, count in yes {
    score += max(F64(count) / F64(yes.sum()), F64(no[class]) / F64(no.sum())) / 2.0
  }

  score
}

expect best_guess([1, 3], [10, 30]) == 0.5 and best_guess([1, 0], [1, 1]) == 0.75

// A guess from the class of a pair's question, or of its example, stays within README.md's limit.
fn expect_match_not_given_away(counts: PairCounts) {
  expect best_guess(counts.matching, counts.questions) <= 0.52
  expect best_guess(counts.matching, counts.examples) <= 0.52
}

type Classes = Int where 2 <= it <= 10

test "a class doesn't tell which side it's on, whatever the lists" (classes: Classes, seed: Int) {
  var rng = random.new(seed)
  items = four_of_each(classes)
  options = any_options(classes, edit rng)
  count = 50 * classes + rng.below(50)

  triplets = TripletCounts.of(draw_triplets(items, count, options).trials, items)
  expect best_guess(triplets.anchors, triplets.negatives) <= 0.52
  expect_about(triplets.anchors, triplets.negatives)

  pairs = PairCounts.of(draw_pairs(items, rng.below(100), count, options).trials, items)
  expect best_guess(pairs.questions, pairs.examples) <= 0.52
  expect_about(pairs.questions, pairs.examples)
}

test "a class doesn't tell whether its pair matches, whatever the lists" (
  classes: Classes,
  seed: Int,
) {
  var rng = random.new(seed)
  items = four_of_each(classes)
  options = any_options(classes, edit rng)
  matching = 50 * classes + rng.below(1 + rng.below(500))
  differing = 50 * classes + rng.below(1 + rng.below(500))
  together = draw_pairs(items, matching, differing, options).trials
  apart = draw_pairs(items, matching, 0, options).trials
    + draw_pairs(items, 0, differing, Options { ..options, seed }).trials
  for counts in [PairCounts.of(together, items), PairCounts.of(apart, items)] {
    expect_match_not_given_away(counts)
  }
}

// A short draw over few classes is the hardest, since it stops partway through the lists' turns.
test "twenty lists over a few classes keep a guess within 52% in the shortest draw" {
  classes = each(2..=5)
  var rng = random.new(each(0..50))
  items = four_of_each(classes)
  labels = List.filled_by(classes, label => "{label}")
  confusable = List.filled_by(20, _ => rng.sample(labels, rng.between(2, classes)))
  options = Options {
    seed: rng.below(1_000_000),
    confusable,
    confusable_percent: 100,
    avoid_repeats: each(false, true),
  }

  counts = PairCounts.of(draw_pairs(items, 50 * classes, 50 * classes, options).trials, items)
  expect_match_not_given_away(counts)
}

test "twenty lists that repeat each other keep a guess within 52%" {
  set_time_limit(120s)
  (sizes, list, differing, options): (List<Int>, List<Text>, Size, Options) = each(
    ([15, 2, 2], ["2", "0", "1"], 153, Options { confusable_percent: 92 }),
    ([4, 4, 4], ["0", "1", "2"], 150, Options { confusable_percent: 100, avoid_repeats: true }),
  )
  items = unrelated_items(sizes)
  for seed in 0..3_000 {
    own = Options { ..options, seed, confusable: List.filled(20, list) }
    counts = PairCounts.of(draw_pairs(items, 150, differing, own).trials, items)
    expect_match_not_given_away(counts)
  }
}

// A guess beats chance by a quarter of how far two kinds' counts are apart, as a share of the draw.
// So with 50 pairs for each class, it scores at most 52% if each is two pairs a class from the
// shares. That fails far more often than the score does, where errors can cancel.
fn expect_near_shares(counts: PairCounts, shares: [F64]) {
  for kind in [counts.matching, counts.questions, counts.examples] {
    var error = 0.0
    for class, share in shares { error += (F64(kind[class]) - share).abs() }
    expect error <= 2.0 * F64(shares.size)
  }
}

test "each kind of pair stays near the classes' shares, however alike the lists are" {
  set_time_limit(120s)
  var rng = random.new(1)
  for seed in 0..2_000 {
    classes = rng.between(3, 6)
    labels = List.filled_by(classes, label => "{label}")
    kinds = List.filled_by(1 << rng.below(6), _ => rng.sample(labels, rng.between(2, classes)))
    lists = List.filled_by(20, _ => kinds[rng.below(kinds.size)])
    options = Options {
      seed,
      confusable: lists,
      confusable_percent: min(rng.between(20, 130), 100),
      avoid_repeats: rng.chance(0.5),
    }

    // Lists are no less alike for their order, or for a class that can't be used.
    items = unrelated_items(List.filled(classes, 2) + [1])
    confusable = lists.map(list => {
      rng.sample(list, list.size) + List.filled(rng.below(2), "{classes}")
    })

    count = 50 * classes + rng.below(20)
    trials = draw_pairs(items, count, count, Options { ..options, confusable }).trials
    expect_near_shares(PairCounts.of(trials, items), shares_of(count, classes, options))
  }
}

test "pairs stay near the classes' shares with twenty lists that each have nearly all the classes" {
  set_time_limit(120s)
  items = unrelated_items([2; 6])
  labels = List.filled_by(6, label => "{label}")
  var lists = Set<List<Text>>()
  for a in labels {
    for b in labels { lists.add(labels.filter(label => label != a and label != b)) }
  }

  for seed in 0..1_000 {
    options = Options { seed, confusable: lists.keys()[..20], confusable_percent: 100 }
    count = 300 + seed % 10
    counts = PairCounts.of(draw_pairs(items, count, count, options).trials, items)
    expect_near_shares(counts, shares_of(count, 6, options))
  }
}

test "a class has half as many matching pairs as it would have places in differing ones" (
  classes: Classes,
  count: u8,
  seed: Int,
) {
  var rng = random.new(seed)
  items = four_of_each(classes)
  options = any_options(classes, edit rng)
  places = draw_pairs(items, 0, count, options).usage.classes.map(class => class.trials)
  counts = PairCounts.of(draw_pairs(items, count, rng.below(3), options).trials, items)
  expect_about(counts.matching, places.map(each => each / 2))
}

test "even a short draw takes the same share of both kinds of pair from the lists" (seed: Int) {
  var rng = random.new(seed)
  items = four_of_each(50)
  count = rng.between(1, 12)

  options = Options { seed, confusable: [["0", "1"]], confusable_percent: rng.between(1, 100) }
  counts = PairCounts.of(draw_pairs(items, count, count, options).trials, items)

  // The list's first matching pair leaves its other class unused, so one ordinary pair may take it.
  expect 0 <= counts.matching[..2].sum() - counts.questions[..2].sum() <= 1
}

test "many short draws don't add up to a class that gives the answer away" {
  items = four_of_each(50)
  (count, confusable_percent) = each((1, 50), (2, 50), (8, 14), (10, 50))
  var matching = [0; 2], differing = [0; 2]
  for seed in 0..300 {
    options = Options { seed, confusable: [["0", "1"]], confusable_percent }
    for pair in draw_pairs(items, count, count, options).trials {
      is_listed = items[pair.question].label is "0" | "1"
      if pair.is_match { matching[Int(is_listed)] += 1 } else { differing[Int(is_listed)] += 1 }
    }
  }

  expect best_guess(matching, differing) <= 0.52
}

test "classes that are in no list stay within one turn of each other" (
  classes: Classes,
  matching: u8,
  count: u8,
  seed: Int,
) {
  var rng = random.new(seed)
  items = four_of_each(classes + 5)
  options = any_options(classes, edit rng)
  pairs = draw_pairs(items, matching, count, options)
  for turns in [
    PairCounts.of(pairs.trials, items).matching,
    pairs.usage.classes.map(class => Int(class.trials)),
    draw_triplets(items, count, options).usage.classes.map(class => Int(class.trials)),
  ] {
    unlisted = List
      .filled_by(turns.size, class => class)
      .filter(class => not options.confusable.any(list => list.has("{class}")))
    expect unlisted.all(a => unlisted.all(b => turns[a] - turns[b] <= 1))
  }
}

// Some of these classes run out of pairs at once, and the others never do.
test "a class doesn't tell whether its pair matches when repeats are avoided" (
  classes: Classes,
  seed: Int,
) {
  var rng = random.new(seed)
  items = unrelated_items(List.filled_by(classes, _ => if rng.chance(0.5) { 2 } else { 40 }))
  options = Options { ..any_options(classes, edit rng), avoid_repeats: true }
  matching = 50 * classes + rng.below(1 + rng.below(500))
  differing = 50 * classes + rng.below(1 + rng.below(500))
  counts = PairCounts.of(draw_pairs(items, matching, differing, options).trials, items)
  expect_match_not_given_away(counts)
}

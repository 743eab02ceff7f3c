// Tests the option `avoid_repeats`.
import random { Rng }
import ../episodes { Item, Options, Pair, Shape, draw, draw_pairs, draw_triplets, hold_out }
import ./helpers { items_from, items_of, unrelated_items }

fn avoiding(seed: Int) -> Options { Options { seed, avoid_repeats: true } }

// How often each matching pair was drawn, whichever item was the example, from least to most.
fn times_drawn(pairs: [Pair]) -> List<Int> {
  var times = Map<(Size, Size), Int>()
  for pair in pairs.filter(pair => pair.is_match) {
    times.increment((min(pair.example, pair.question), max(pair.example, pair.question)))
  }

  times.values().sorted()
}

test "40 faces with ten photos each give each of their 1,800 matching pairs once" {
  drawn = draw_pairs(unrelated_items([10; 40]), 1_800, 1_800, avoiding(each(0..5)))
  expect drawn.trials.size == 3_600 and times_drawn(drawn.trials) == List.filled(1_800, 1)
}

test "200 matching pairs use each of 400 items once" (seed: Int) {
  usage = draw_pairs(unrelated_items([10; 40]), 200, 0, avoiding(seed)).usage
  expect usage.items.all(uses => uses.total() == 1)
}

test "repeats are spread over a class's pairs, and so over its items" (seed: Int) {
  drawn = draw_pairs(unrelated_items([3]), 7, 0, avoiding(seed))
  expect times_drawn(drawn.trials) == [2, 2, 3]
  expect drawn.usage.items.map(uses => uses.total()).sorted() == [4, 5, 5]
}

test "only items from different sources make a possible pair" (seed: Int) {
  items = items_of("wren:aaabb")
  for times in 1..=2 {
    trials = draw_pairs(items, 6 * times, 0, avoiding(seed)).trials
    expect trials.all(pair => items[pair.example].source != items[pair.question].source)
    expect times_drawn(trials) == List.filled(6, times)
  }
}

test "letters that share their writers have no repeat, and the other calls ignore the option" {
  items = items_from(List.filled(10, List.filled_by(20, writer => writer)))
  seed = each(0..5)
  (on, off) = (avoiding(seed), Options { seed })
  expect times_drawn(draw_pairs(items, 1_900, 0, on).trials) == List.filled(1_900, 1)

  shape = Shape { classes: 3, examples: 1, questions: 2 }
  expect draw(items, shape, 100, on) == draw(items, shape, 100, off)
  expect draw_triplets(items, 100, on) == draw_triplets(items, 100, off)
  expect hold_out(items, 1, 1, [2, 2], on) == hold_out(items, 1, 1, [2, 2], off)
}

test "two classes of 100,000 items give 200,000 different pairs" {
  set_time_limit(120s)
  drawn = draw_pairs(unrelated_items([100_000; 2]), 200_000, 0, avoiding(1))
  expect times_drawn(drawn.trials).size == 200_000
}

test "a class of 400 items gives all of its 79,800 pairs" {
  set_time_limit(120s)
  drawn = draw_pairs(unrelated_items([400]), 79_800, 0, avoiding(1))
  expect times_drawn(drawn.trials).size == 79_800
}

test "a rare class keeps its turns, though it has to repeat its one pair" (seed: Int) {
  drawn = draw_pairs(unrelated_items([2, 10]), 46, 0, avoiding(seed))
  expect drawn.usage.classes.all(class => class.trials == 23)
  expect times_drawn(drawn.trials) == List.filled(23, 1) + [23]
}

test "differing pairs take the items that the matching ones left" (seed: Int) {
  usage = draw_pairs(unrelated_items([10; 4]), 12, 8, avoiding(seed)).usage
  expect usage.items.all(uses => uses.total() == 1)
}

test "a seed repeats its pairs, and other seeds give other ones" {
  items = unrelated_items([9, 9, 9])
  drawn = List.filled_by(9, seed => draw_pairs(items, 12, 0, avoiding(seed)).trials)
  expect drawn[7] == draw_pairs(items, 12, 0, avoiding(7)).trials
  expect Set.of(drawn.map(pairs => pairs.map(pair => (pair.example, pair.question)).sorted())).size
    == 9
}

test "an odd turn goes to the class that has a pair left" (seed: Int) {
  expect times_drawn(draw_pairs(unrelated_items([2, 2, 3]), 4, 0, avoiding(seed)).trials) == [1; 4]
}

test "a listed class with too few pairs has its share rounded down" (seed: Int) {
  options = Options { ..avoiding(seed), confusable: [["0", "1", "2"], ["1", "3"]] }
  drawn = draw_pairs(unrelated_items([2, 3, 3, 4, 4]), 9, 0, options)
  expect drawn.usage.classes.map(class => class.trials) == [1, 2, 2, 2, 2]
  expect times_drawn(drawn.trials) == [1; 9]
}

test "lists that ask for equal shares cause no repeat" {
  (confusable, confusable_percent): (List<List<Text>>, Int) = each(
    ([["0", "1"]], 0),
    ([["0", "1"]], 10),
    ([["0", "1"]], 50),
    ([["0", "1"], ["2", "3"]], 50),
    ([["0", "1"], ["2", "3"]], 100),
    ([["0", "1", "2"]], 30),
    ([["0", "1", "2", "3"]], 100),
  )
  items = unrelated_items([10; 4])
  for seed in 0..50 {
    options = Options { ..avoiding(seed), confusable, confusable_percent }
    expect times_drawn(draw_pairs(items, 180, 0, options).trials).size == 180
  }
}

test "a long list that has half of the classes and half of the turns causes no repeat" {
  options = Options { ..avoiding(each(0..5)), confusable: [List.filled_by(20, class => "{class}")] }
  expect times_drawn(draw_pairs(unrelated_items([10; 40]), 1_800, 0, options).trials).size == 1_800
}

test "lists that overlap cause no repeat, if each class has the pairs for its share" {
  (size, matching, confusable): (Int, Size, List<List<Text>>) =
    each((6, 105, [["0", "1", "2", "3"], ["0", "1", "2"]]), (3, 15, [["0", "1", "2"], ["0", "1"]]))
  items = unrelated_items([size; 8])
  for seed in 0..1_000 {
    trials = draw_pairs(items, matching, 0, Options { ..avoiding(seed), confusable }).trials
    expect times_drawn(trials).size == matching
  }
}

test "a list keeps its share, though it has to repeat its pairs" (seed: Int) {
  options = Options {
    ..avoiding(seed),
    confusable: [["0", "1"]],
    confusable_percent: each(50, 100),
  }

  usage = draw_pairs(unrelated_items([2, 2, 9, 9, 9]), 20, 0, options).usage
  expect usage.classes[..2].sum(class => class.trials) >= options.confusable_percent / 5
}

// Usable classes with anything from one possible pair to dozens, whose sources are shared.
fn mixed_items(classes: Size, edit rng: Rng) -> List<Item> {
  items_from(List.filled_by(classes, _ => {
    [0, 1] + List.filled_by(rng.below(1 + rng.below(10)), _ => rng.below(5))
  }))
}

// How often each possible pair of a class was drawn, including those that weren't.
fn times_of_possible(label: Str, pairs: [Pair], items: [Item]) -> List<Int> {
  var times = List<Int>()
  for a, first in items {
    for b, second in items[..a] {
      if first.label != label or second.label != label or first.source == second.source { continue }
      times.push(pairs.count(pair => [pair.example, pair.question].sorted() == [b, a]))
    }
  }

  times
}

type Classes = Int where 2 <= it <= 7

test "with no lists, no draw that gives the classes equal turns has fewer repeats" (
  classes: Classes,
  seed: Int,
) {
  var rng = random.new(seed)
  items = mixed_items(classes, edit rng)
  matching = rng.below(1 + rng.below(100))
  trials = draw_pairs(items, matching, rng.below(9), avoiding(seed)).trials
  times = List.filled_by(classes, class => times_of_possible("{class}", trials, items))
  for own in times { expect own.all(a => own.all(b => a - b <= 1)) }

  // Each class gets `even` turns, and any of them may have the odd ones.
  (even, odd) = (matching / classes, matching % classes)
  expect times.all(own => even <= own.sum() <= even + 1)
  expect times_drawn(trials).size
    == times.sum(own => min(own.size, even)) + min(odd, times.count(own => own.size > even))
}

test "whatever the lists, they keep their share, and the other classes their turns" (
  classes: Classes,
  seed: Int,
) {
  var rng = random.new(seed)
  items = mixed_items(classes, edit rng)
  labels = List.filled_by(classes, class => "{class}")
  confusable =
    List.filled_by(rng.between(1, 3), _ => rng.sample(labels, rng.between(2, min(classes, 3))))
  options = Options { ..avoiding(seed), confusable, confusable_percent: 10 * rng.below(11) }
  matching = rng.below(1 + rng.below(100))
  drawn = draw_pairs(items, matching, rng.below(9), options)

  var listed = 0, unlisted = List<(Int, Int)>()
  for class in drawn.usage.classes {
    times = times_of_possible(class.label, drawn.trials, items)
    expect times.all(a => times.all(b => a - b <= 1))
    if confusable.any(list => list.has(class.label)) {
      listed += times.sum()
    } else {
      unlisted.push((times.sum(), class.trials))
    }
  }

  expect 100 * listed >= matching * options.confusable_percent
  expect unlisted.all(a => unlisted.all(b => a.0 - b.0 <= 1 and a.1 - b.1 <= 1))
  if options.confusable_percent == 100 { expect listed == matching }
}

// Tests the option `avoid_repeats`.
import ../episodes { Options, Pair, Shape, draw, draw_pairs, draw_triplets, hold_out }
import ./helpers { items_from, items_of, unrelated_items }

fn avoiding(seed: Int) -> Options { Options { seed, avoid_repeats: true } }

// How often each matching pair was drawn, whichever item was the example, from least to most.
fn times_drawn(pairs: [Pair]) -> List<Int> {
  var times = Map<(Size, Size), Int>()
  for pair in pairs.filter(pair => pair.is_match) {
    times.increment((min(pair.example, pair.question), max(pair.example, pair.question)))
  }

  times.values().sorted()
}

test "40 faces with ten photos each give each of their 1,800 matching pairs once" {
  drawn = draw_pairs(unrelated_items([10; 40]), 1_800, 1_800, avoiding(each(0..5)))
  expect drawn.trials.size == 3_600 and times_drawn(drawn.trials) == List.filled(1_800, 1)
}

test "200 matching pairs use each of 400 items once" (seed: Int) {
  usage = draw_pairs(unrelated_items([10; 40]), 200, 0, avoiding(seed)).usage
  expect usage.items.all(uses => uses.total() == 1)
}

test "repeats are spread over a class's pairs, and so over its items" (seed: Int) {
  drawn = draw_pairs(unrelated_items([3]), 7, 0, avoiding(seed))
  expect times_drawn(drawn.trials) == [2, 2, 3]
  expect drawn.usage.items.map(uses => uses.total()).sorted() == [4, 5, 5]
}

test "only items from different sources make a possible pair" (seed: Int) {
  items = items_of("wren:aaabb")
  for times in 1..=2 {
    trials = draw_pairs(items, 6 * times, 0, avoiding(seed)).trials
    expect trials.all(pair => items[pair.example].source != items[pair.question].source)
    expect times_drawn(trials) == List.filled(6, times)
  }
}

test "letters that share their writers have no repeat, and the other calls ignore the option" {
  items = items_from(List.filled(10, List.filled_by(20, writer => writer)))
  seed = each(0..5)
  (on, off) = (avoiding(seed), Options { seed })
  expect times_drawn(draw_pairs(items, 1_900, 0, on).trials) == List.filled(1_900, 1)

  shape = Shape { classes: 3, examples: 1, questions: 2 }
  expect draw(items, shape, 100, on) == draw(items, shape, 100, off)
  expect draw_triplets(items, 100, on) == draw_triplets(items, 100, off)
  expect hold_out(items, 1, 1, [2, 2], on) == hold_out(items, 1, 1, [2, 2], off)
}

test "two classes of 100,000 items give 200,000 different pairs" {
  set_time_limit(120s)
  drawn = draw_pairs(unrelated_items([100_000; 2]), 200_000, 0, avoiding(1))
  expect times_drawn(drawn.trials).size == 200_000
}

test "a class of 400 items gives all of its 79,800 pairs" {
  set_time_limit(120s)
  drawn = draw_pairs(unrelated_items([400]), 79_800, 0, avoiding(1))
  expect times_drawn(drawn.trials).size == 79_800
}

test "a rare class keeps its turns, though it has to repeat its one pair" (seed: Int) {
  drawn = draw_pairs(unrelated_items([2, 10]), 46, 0, avoiding(seed))
  expect drawn.usage.classes.all(class => class.trials == 23)
  expect times_drawn(drawn.trials) == List.filled(23, 1) + [23]
}

test "differing pairs take the items that the matching ones left" (seed: Int) {
  usage = draw_pairs(unrelated_items([10; 4]), 12, 8, avoiding(seed)).usage
  expect usage.items.all(uses => uses.total() == 1)
}

test "a seed repeats its pairs, and other seeds give other ones" {
  items = unrelated_items([9, 9, 9])
  drawn = List.filled_by(9, seed => draw_pairs(items, 12, 0, avoiding(seed)).trials)
  expect drawn[7] == draw_pairs(items, 12, 0, avoiding(7)).trials
  expect Set.of(drawn.map(pairs => pairs.map(pair => (pair.example, pair.question)).sorted())).size
    == 9
}

// Tests that the seed alone decides a draw, and that a trial's order gives nothing away.
import ../episodes { Options, Shape, draw, draw_pairs, draw_triplets, hold_out }
import ./helpers { items_of, sets_of, sites, unrelated_items }

const shape = Shape { classes: 2, examples: 1, questions: 2 }
const items = items_of("wren:aaabbcd owl:abeeef jay:ccfggg tit:hhhiii lone:jj")

fn seeded(seed: Int) -> Options { Options { seed, confusable: [["wren", "owl", "jay"]] } }

test "a seed repeats a whole draw" (seed: Int) {
  options = seeded(seed)
  expect draw(items, shape, 9, options) == draw(items, shape, 9, options)
  expect draw_pairs(items, 4, 5, options) == draw_pairs(items, 4, 5, options)
  expect draw_triplets(items, 9, options) == draw_triplets(items, 9, options)
}

// Callers keep a seed in place of its trials, so these mustn't change.
test "a seed gives the trials and sets that it always has" {
  pairs = draw_pairs(items, 12, 6, seeded(7)).trials
  expect pairs.map(pair => pair.example)
    == [17, 12, 11, 14, 24, 23, 3, 13, 8, 3, 19, 0, 21, 15, 9, 4, 5, 12]
  expect pairs.map(pair => pair.question)
    == [13, 10, 7, 16, 17, 19, 20, 7, 11, 1, 1, 6, 22, 18, 8, 5, 16, 2]

  triplets = draw_triplets(items, 5, seeded(7)).trials
  expect triplets.map(triplet => (triplet.anchor, triplet.positive, triplet.negative))
    == [(5, 4, 7), (14, 17, 19), (11, 8, 15), (23, 21, 0), (6, 1, 16)]

  parts = draw(items, shape, 3, seeded(7)).trials.flat_map(episode => episode.classes)
  expect parts.flat_map(part => part.examples + part.questions)
    == [3, 5, 0, 8, 7, 11, 16, 13, 15, 24, 20, 21, 6, 2, 1, 14, 17, 18]

  sets = hold_out(items, 1, 1, [1, 1], Options { seed: 7 }).held_out
  expect sets[0].positions == [19, 20, 21, 22, 23, 24] and sets[1].positions == [13, 14, 16, 17, 18]
}

// One number that stands for all those that seeds 0 to 19 give, in order.
fn digest<E>(numbers_for: fn(Int) -> List<Size> fails E) -> Int fails E {
  var sum = 0
  for seed in 0..20 {
    for number in numbers_for(seed) { sum = (sum * 1_009 + number + 1) % 1_000_000_007 }
  }

  sum
}

test "a seed gives the pairs that it always has, if there are no lists" {
  (avoid_repeats, expected) = each((false, 341_426_059), (true, 494_266_094))
  few = unrelated_items([2, 3, 3, 3, 4, 2, 5, 3, 4])
  expect expected == digest(seed => {
    trials = draw_pairs(few, 10 + 2 * seed, 9, Options { seed, avoid_repeats }).trials
    trials.flat_map(pair => [pair.example, pair.question])
  })
}

test "a seed gives the pairs that it always has, with lists and avoid_repeats" {
  options = Options { seed: 7, confusable: [["0", "1", "2"], ["1", "3"]], avoid_repeats: true }
  pairs = draw_pairs(unrelated_items([2, 3, 3, 4, 4]), 9, 3, options).trials
  expect pairs.map(pair => pair.example) == [1, 5, 11, 9, 3, 4, 1, 2, 12, 14, 8, 7]
  expect pairs.map(pair => pair.question) == [0, 6, 8, 10, 10, 3, 7, 4, 13, 15, 15, 5]
}

test "a seed gives the triplets and episodes that it always has, with a class in many lists" {
  many = unrelated_items([5; 101])
  confusable = List.filled_by(200, list => copy ["0", "{1 + list % 100}"][..])
  expect 34_559_715 == digest(seed => {
    drawn = draw_triplets(many, 300, Options { seed, confusable })
    drawn.trials.flat_map(each => [each.anchor, each.positive, each.negative])
      + drawn.usage.confusable_trials
  })

  expect 440_622_378 == digest(seed => {
    drawn = draw(many, Shape { ..shape, classes: 5 }, 100, Options { seed, confusable })
    parts = drawn.trials.flat_map(episode => episode.classes)
    parts.flat_map(part => part.examples + part.questions) + drawn.usage.confusable_trials
  })
}

test "a seed gives the sets that it always has, from whole groups or from splitting the only one" {
  (sizes, expected): (List<Int>, Int) =
    each(([2, 3, 4, 5, 6, 7], 993_793_716), ([1, 20, 1, 1], 6_257_652))
  expect expected == digest(seed => {
    division = hold_out(sites(sizes), 1, 1, [7, 8], Options { seed })
    sets_of(division).flat_map(set => set.positions)
  })
}

test "each seed gives other trials" {
  seeds = [0, 1, 2, -1, 1 << 32, Int.min_value(), Int.max_value()].map(seeded)
  expect Set.of(seeds.map(options => draw(items, shape, 9, options).trials)).size == seeds.size
  expect Set.of(seeds.map(options => draw_triplets(items, 9, options).trials)).size == seeds.size

  // The same pairs in another order wouldn't do.
  (matching, differing) = each((9, 0), (0, 9))
  pairs = seeds.map(options => {
    trials = draw_pairs(items, matching, differing, options).trials
    trials.map(pair => (pair.example, pair.question)).sorted()
  })

  expect Set.of(pairs).size == seeds.size
}

test "a longer draw of episodes or triplets begins with a shorter one" (seed: Int) {
  options = seeded(seed)
  expect draw(items, shape, 12, options).trials[..5] == draw(items, shape, 5, options).trials
  expect draw_triplets(items, 12, options).trials[..5] == draw_triplets(items, 5, options).trials
}

test "a class's place in an episode doesn't show that it was chosen first" {
  options = Options { confusable: [["0", "1"]], confusable_percent: 100 }
  trials = draw(unrelated_items([3; 3]), Shape { ..shape, classes: 3 }, 300, options).trials
  for place in 0..3 {
    expect 70 <= trials.count(episode => episode.classes[place].label == "2") <= 130
  }
}

test "any item may be the first question, wherever it's listed and whatever its source" {
  few = items_of("wren:aaab owl:cd jay:efg")
  firsts = List.filled_by(200, seed => draw_pairs(few, 1, 0, Options { seed }).trials[0].question)
  expect Set.of(firsts).size == few.size

  // The large source is nearly always due first, and mustn't always start on the same side.
  lopsided = items_of("wren:b{"a".repeat(50)}")
  asked =
    List.filled_by(200, seed => draw_pairs(lopsided, 1, 0, Options { seed }).trials[0].question)
  expect 70 <= asked.count(at => at == 0) <= 130
}

test "a short draw doesn't favor the classes that are listed first" {
  classes = draw_pairs(unrelated_items([2; 400]), 100, 0).usage.classes
  expect 35 <= classes[..200].count(class => class.trials > 0) <= 65
}

test "the items of two sources meet in every combination" {
  trials = draw_pairs(items_of("wren:aaabbb"), 300, 0).trials
  expect Set.of(trials.map(pair => (pair.example, pair.question))).size == 18
}

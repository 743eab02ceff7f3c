// Tests that the seed alone decides a draw, and that a trial's order gives nothing away.
import ../episodes { Options, Shape, draw, draw_pairs, draw_triplets }
import ./helpers { items_of, unrelated_items }

const shape = Shape { classes: 2, examples: 1, questions: 2 }
const items = items_of("wren:aaabbcd owl:abeeef jay:ccfggg tit:hhhiii lone:jj")

fn seeded(seed: Int) -> Options { Options { seed, confusable: [["wren", "owl", "jay"]] } }

test "a seed repeats a whole draw" (seed: Int) {
  options = seeded(seed)
  expect draw(items, shape, 9, options) == draw(items, shape, 9, options)
  expect draw_pairs(items, 4, 5, options) == draw_pairs(items, 4, 5, options)
  expect draw_triplets(items, 9, options) == draw_triplets(items, 9, options)
}

test "each seed gives other trials" {
  seeds = [0, 1, 2, -1, 1 << 32, Int.min_value(), Int.max_value()].map(seeded)
  expect Set.of(seeds.map(options => draw(items, shape, 9, options).trials)).size == seeds.size
  expect Set.of(seeds.map(options => draw_triplets(items, 9, options).trials)).size == seeds.size

  // The same pairs in another order wouldn't do.
  (matching, differing) = each((9, 0), (0, 9))
  pairs = seeds.map(options => {
    trials = draw_pairs(items, matching, differing, options).trials
    trials.map(pair => (pair.example, pair.question)).sorted()
  })

  expect Set.of(pairs).size == seeds.size
}

test "a longer draw of episodes or triplets begins with a shorter one" (seed: Int) {
  options = seeded(seed)
  expect draw(items, shape, 12, options).trials[..5] == draw(items, shape, 5, options).trials
  expect draw_triplets(items, 12, options).trials[..5] == draw_triplets(items, 5, options).trials
}

test "a class's place in an episode doesn't show that it was chosen first" {
  options = Options { confusable: [["0", "1"]], confusable_percent: 100 }
  trials = draw(unrelated_items([3; 3]), Shape { ..shape, classes: 3 }, 300, options).trials
  for place in 0..3 {
    expect 70 <= trials.count(episode => episode.classes[place].label == "2") <= 130
  }
}

test "any item may be the first question, wherever it's listed and whatever its source" {
  few = items_of("wren:aaab owl:cd jay:efg")
  firsts = List.filled_by(200, seed => draw_pairs(few, 1, 0, Options { seed }).trials[0].question)
  expect Set.of(firsts).size == few.size

  // The large source is nearly always due first, and mustn't always start on the same side.
  lopsided = items_of("wren:b{"a".repeat(50)}")
  asked =
    List.filled_by(200, seed => draw_pairs(lopsided, 1, 0, Options { seed }).trials[0].question)
  expect 70 <= asked.count(at => at == 0) <= 130
}

test "a short draw doesn't favor the classes that are listed first" {
  classes = draw_pairs(unrelated_items([2; 400]), 100, 0).usage.classes
  expect 35 <= classes[..200].count(class => class.trials > 0) <= 65
}

test "the items of two sources meet in every combination" {
  trials = draw_pairs(items_of("wren:aaabbb"), 300, 0).trials
  expect Set.of(trials.map(pair => (pair.example, pair.question))).size == 18
}

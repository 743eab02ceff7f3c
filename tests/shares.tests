// Compares the classes' matching pairs with their shares, which are what a very long draw would
// give them, scaled down.
import random
import ../episodes { Item, Options, draw_pairs }
import ./helpers { any_options, items_from, unrelated_items }

// How far a share may be from the true one, since it's worked out in floats.
const slack = 0.000_001

// The lists share their part equally among their members. The other pairs lift the classes that
// have least to one level, but no class takes more than one of a pair's two places.
pub fn shares_of(count: Size, classes: Size, options: Options) -> List<F64> {
  members = options.confusable.filter(list => list.size >= 2).flat_map(list => list)
  listed = if members.is_empty() { 0.0 } else { F64(options.confusable_percent) / 100.0 }
  bases = List.filled_by(classes, class => {
    listed * F64(members.count(label => label == "{class}")) / F64(max(members.size, 1))
  })

  var low = 0.0, high = 1.0, shares = List<F64>()
  for _ in 0..60 {
    level = (low + high) / 2.0
    shares = bases.map(base => level.clamp(base, base + (1.0 - listed) / 2.0))
    if shares.sum() < 1.0 { low = level } else { high = level }
  }

  shares.map(share => share * F64(count))
}

type Classes = Int where 2 <= it <= 10

test "a long draw gives each class the share that the model works out" (
  classes: Classes,
  seed: Int,
) {
  var rng = random.new(seed)
  items = unrelated_items(List.filled(classes, 2))
  options = any_options(classes, edit rng)
  shares = shares_of(5_000, classes, options)
  for id, class in draw_pairs(items, 5_000, 0, options).usage.classes {
    expect (F64(class.trials) - shares[id]).abs() <= 5.0
  }
}

// Classes that have these numbers of possible pairs.
fn items_with_pairs(pairs: [Int]) -> List<Item> {
  items_from(pairs.map(count => [0] + List.filled(count, 1)))
}

test "with avoid_repeats, nothing repeats if every class has the pairs for its share" {
  var rng = random.new(1)
  for _ in 0..2_000 {
    (classes, count) = (rng.between(2, 10), rng.below(120))
    options = Options { ..any_options(classes, edit rng), avoid_repeats: true }
    pairs = shares_of(count, classes, options)
      .map(share => { (share - slack).ceil().to_int_clamped(1, 120) })

    trials = draw_pairs(items_with_pairs(pairs), count, 0, options).trials
    expect Set.of(trials.map(pair => [pair.example, pair.question].sorted())).size == count
  }
}

test "with avoid_repeats, a class gets its share rounded up or down, however few pairs it has" (
  classes: Classes,
  count: u8,
  seed: Int,
) {
  var rng = random.new(seed)
  items = items_with_pairs(List.filled_by(classes, _ => rng.between(1, 40)))
  options = Options { ..any_options(classes, edit rng), avoid_repeats: true }
  shares = shares_of(count, classes, options)
  for id, class in draw_pairs(items, count, 0, options).usage.classes {
    expect (F64(class.trials) - shares[id]).abs() < 1.0 - slack
  }
}

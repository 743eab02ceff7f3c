// Holds out sets from collections that are too large for the model. Each has a low limit, which a
// search that tried everything would pass many times over.
import random
import ../episodes { CannotHoldOut, Item, Options, Positive, SearchLimitReached, hold_out }
import ./helpers { class_counts, items_from, items_of }

fn within(search_limit: Positive, seed: Int) -> Options { Options { seed, search_limit } }

fn run_of(first: Int, count: Size) -> List<Int> { List.filled_by(count, at => first + at) }

test "each of 2,000 classes shares sources with its neighbors" {
  items = items_from(List.filled_by(2_000, class => {
    List.filled_by(100, at => (class + at / 5) % 2_000)
  }))

  expect class_counts(hold_out(items, 5, 5, [200, 200], within(10, each(0..3))))
    == [200, 200, 1_600]
}

test "classes that are alike are only tried once" {
  // Every class needs source 0.
  items = items_from(List.filled_by(1_000, class => [0, class + 1]))
  options = within(10, each(0..3))
  expect hold_out(items, 1, 1, [5, 5], options) fails CannotHoldOut { .. }
  expect class_counts(hold_out(items, 1, 1, [5], options)) == [5, 0]
}

test "sets that are alike are only tried once" {
  // Each of six sites has the sources for one set. A class that has them all hides that from a
  // count.
  sites = List.filled_by(18, class => run_of(class / 3 * 3, 3))
  items = items_from(sites + [run_of(0, 18)])
  expect hold_out(items, 1, 1, List.filled(8, 1), within(5_000, each(0..3))) fails CannotHoldOut {
    ..,
  }
}

// Each of 400 letters was written once by each of 20 writers, apart from up to `gaps` of them.
fn letters(gaps: Size) -> List<Item> {
  var rng = random.new(1)
  items_from(List.filled_by(400, _ => rng.sample(run_of(0, 20), 20 - rng.below(gaps + 1))))
}

test "counting the writers shows that there are too few for another set" {
  items = letters(each(0, 1, 2))
  options = within(500, each(0..3))
  expect class_counts(hold_out(items, 2, 5, [50, 50], options)) == [50, 50, 0]
  expect hold_out(items, 2, 5, [50, 50, 50], options) fails CannotHoldOut { .. }
}

test "one set doesn't take all the sources when its classes could share a few" {
  // Each product was in two of 20 shoots, and needs both.
  items =
    items_from(run_of(0, 20).flat_map(first => List.filled_by(first, second => [first, second])))
  options = within(500, each(0..5))
  expect class_counts(hold_out(items, 1, 1, [20], options))[1] >= 40
  expect class_counts(hold_out(items, 1, 1, [90, 10], options))[..2] == [90, 10]
}

test "letters with a few gaps all find a set" {
  expect class_counts(hold_out(letters(2), 1, 5, [50, 50], within(1_000, each(0..5))))
    == [50, 50, 300]
}

test "a class that shares few of its sources may still be held out" {
  items = items_of("a:pq b:pq c:pq d:qr e:rs f:st g:pqrstu")
  count: Positive = each(1, 3)
  var held_out = Set<Text>()
  for seed in 0..100 {
    held_out.extend(hold_out(items, 1, 1, [count], Options { seed }).held_out[0].labels)
  }

  expect held_out.size == 7
}

test "sets cluster when their classes need half of their sources" {
  items = items_from(List.filled_by(400, class => List.filled_by(20, at => (class + at) % 400)))
  expect class_counts(hold_out(items, 5, 5, [80, 80], within(5_000, each(0..3))))[2] >= 200
}

test "letters with many gaps are settled, though the sets need nearly every writer" {
  var rng = random.new(1)
  items = items_from(List.filled_by(100, _ => run_of(0, 20).filter(_ => rng.chance(0.9))))
  options = within(50_000, each(0..3))
  expect class_counts(hold_out(items, 4, 5, [20], options))[1] >= 60
  expect class_counts(hold_out(items, 1, 5, [20, 20], options))[2] >= 50
}

test "counting the sites shows that they can't be shared" {
  // Ten sites each have ten classes and three recordings.
  items = items_from(List.filled_by(100, class => run_of(class / 10 * 3, 3)))
  options = within(500, each(0..3))
  expect hold_out(items, 1, 1, [55, 45], options) fails CannotHoldOut { .. }
  expect hold_out(items, 1, 1, [33, 33, 33], options) fails CannotHoldOut { .. }
  expect class_counts(hold_out(items, 1, 1, [55, 35], options)) == [55, 35, 0]
}

test "a search that can't be settled in time says so" {
  // Each word was written by 20 of 60 people, and needs half of them.
  var rng = random.new(1)
  items = items_from(List.filled_by(100, _ => rng.sample(run_of(0, 60), 20)))
  expect hold_out(items, 5, 5, [10, 10], within(200, 0)) fails SearchLimitReached {
    search_limit: 200,
    ..,
  }
}

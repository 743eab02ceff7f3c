// Tests which groups `hold_out` splits, when whole ones can't make up the numbers.
import random { Rng }
import ../episodes { Division, Options, Positive, SearchLimitReached, hold_out }
import ./helpers { class_counts, item_counts, sets_of, sites, unrelated_items }

fn items_kept(division: Division) -> Size { item_counts(division).sum() }

// The site of each class.
fn site_by_class(sizes: [Int]) -> List<Size> {
  var by_class = List<Size>()
  for site, size in sizes { by_class.grow_by(size, site) }
  by_class
}

fn class_of(label: Str) -> Int { label.to_int() else panic("a label is a number") }

// The sites whose classes aren't all in one set. The others mustn't have lost an item.
fn split_sites(division: Division, sizes: [Int], sources: Size = 20) -> List<Size> {
  site_of = site_by_class(sizes)
  var is_whole = List.filled(sizes.size, false)
  for set in sets_of(division) {
    for site, own in set.labels.group_by(label => site_of[class_of(label)]) {
      is_whole[site] = own.size == sizes[site]
    }
  }

  expect division.left_out.all(each => not is_whole[site_of[each.position / sources]])
  List.filled_by(sizes.size, site => Size(site)).filter(site => not is_whole[site])
}

test "one class more than whole sites make up loses few items" (seed: Int) {
  division = hold_out(sites([10; 10]), 1, 1, [20, 21], Options { seed })
  expect class_counts(division) == [20, 21, 59]
  expect split_sites(division, [10; 10]).size <= 2 and items_kept(division) >= 1_600
}

test "one set splits one site, and the seed chooses which, and where the others go" {
  items = sites([10; 10])
  var split = Set<Size>(), held_out = Set<Text>(), rest = Set<Text>()
  for seed in 0..200 {
    division = hold_out(items, 1, 1, [25], Options { seed })
    own = split_sites(division, [10; 10])
    expect own.size == 1 and items_kept(division) > 1_800
    split.extend(own)
    held_out.extend(division.held_out[0].labels)
    rest.extend(division.rest.labels)
  }

  expect split.size == 10 and held_out.size == 100 and rest.size == 100
}

// Lists of these sizes, which take the classes in order.
fn lists_of(sizes: [Int]) -> List<List<Text>> {
  var lists = List.filled(sizes.size, List<Text>())
  for class, list in site_by_class(sizes) { lists[list].push("{class}") }
  lists
}

test "lists may make one set split two sites" (seed: Int) {
  options = Options { seed, confusable: lists_of([3, 3, 4, 4]) }
  division = hold_out(sites([6, 8]), 1, 1, [7], options)
  expect class_counts(division) == [7, 7] and split_sites(division, [6, 8]) == [0, 1]
  expect division.held_out[0].confusable.map(list => list.size).sorted() == [0, 0, 3, 4]
}

test "lists that make one set split two sites don't make it split all the others" {
  // Only a list of three and one of four make up the last seven classes.
  sizes = [12; 40]
  items = sites(sizes)
  confusable = lists_of(List.filled(80, 3) + List.filled(60, 4))
  var splits = 0
  for seed in 0..20 {
    division = hold_out(items, 1, 1, [127], Options { seed, confusable })
    expect class_counts(division) == [127, 353]
    splits += split_sites(division, sizes).size
  }

  expect splits <= 20 * 4
}

// Up to nine sets, which take anything from a few of the classes to all of them.
fn any_counts(classes: Int, edit rng: Rng) -> List<Positive> {
  total = if rng.chance(0.3) { classes } else { rng.between(1, classes) }
  cuts = rng.sample(List.filled_by(total - 1, at => at + 1), min(rng.below(9), total - 1))
  ends = [0] + cuts.sorted() + [total]
  List.filled_by(ends.size - 1, at => Positive(ends[at + 1] - ends[at]))
}

fn expect_few_splits(sizes: [Int], counts: [Positive], options: Options, sources: Size = 20) {
  division = hold_out(sites(sizes, sources), 1, 1, counts, options)
  expect division.excluded.is_empty()
  expect split_sites(division, sizes, sources).size <= counts.size
}

test "with sources to spare, no more sites are split than there are held-out sets" (seed: Int) {
  var rng = random.new(seed)
  least = rng.between(1, 12)
  sizes = List.filled_by(rng.between(1, 14), _ => least + rng.below(1 + rng.below(20)))
  expect_few_splits(sizes, any_counts(sizes.sum(), edit rng), Options { seed })
}

test "with sources to spare, even the lowest limit splits no more sites than there are sets" {
  var rng = random.new(1)
  for seed in 0..100 {
    // Equal folds of a few sites each are the hardest to make up from whole ones.
    folds = rng.between(3, 6)
    sizes = List.filled_by(3 * folds, _ => rng.between(5, 16))
    counts = List.filled(folds - 1, Positive(sizes.sum() / folds))
    expect_few_splits(sizes, counts, Options { seed, search_limit: 1 << rng.below(5) })
  }
}

test "with lists that aren't in the way, no more sites are split than there are held-out sets" (
  seed: Int,
) {
  // Only the last site can give an odd number of classes.
  options = Options { seed, confusable: lists_of(List.filled(145, 2)) }
  counts: List<Positive> = each([25], [295], [21, 41, 60], [101, 99, 100])
  expect_few_splits([10; 30], counts, options)
}

test "if a site only has the sources for some sets, no more sites are split than there are sets" (
  seed: Int,
) {
  // Each has the sources for two held-out sets and the rest.
  expect_few_splits([10; 12], List.filled(9, 3), Options { seed }, sources: 6)
}

test "a site with sources to spare is split before one that would lose classes" (seed: Int) {
  // Only the last site has more than two sources.
  items =
    sites([10; 8]).filter(item => class_of(item.label) >= 70 or class_of(item.source) % 20 < 2)
  division = hold_out(items, 1, 1, [25], Options { seed })
  expect class_counts(division) == [25, 55]
}

test "if every site would lose classes, each set still splits just one" (seed: Int) {
  division = hold_out(sites([10; 40], 3), 1, 1, List.filled(9, 25), Options { seed })
  expect split_sites(division, [10; 40], 3).size == 9 and division.excluded.size == 45
}

test "a split site with the sources for just one set loses its other classes" (seed: Int) {
  division = hold_out(sites([4; 3], 2), 1, 1, [5], Options { seed })
  expect class_counts(division) == [5, 4]
  expect division.excluded.map(each => each.reason) == List.filled(3, :sources_taken)
  expect division.left_out.map(each => each.reason) == List.filled(6, :class_excluded)
}

const fold_sites: List<Int> = List.filled_by(28, site => 20 + site)

test "ten folds over 28 sites don't give up" {
  set_time_limit(120s)
  options = Options { seed: each(0..20) }
  division = hold_out(sites(fold_sites), 1, 1, List.filled(9, 93), options)
  expect class_counts(division) == List.filled(9, 93) + [101] and division.excluded.is_empty()
  expect split_sites(division, fold_sites).size <= 9 and items_kept(division) >= 11_020
}

test "folds of 92 to 98 classes over 28 sites don't give up, and split at most nine" {
  set_time_limit(120s)
  expect_few_splits(fold_sites, List.filled(9, each(92..=98)), Options {})
}

test "folds that whole sites make up keep every item" {
  expect items_kept(hold_out(sites(fold_sites), 1, 1, List.filled(9, each(91, 99)))) == 18_760
}

test "a search that gives up names a class of the largest group" {
  options = Options { seed: each(0..10), confusable: lists_of(fold_sites), search_limit: 100 }
  expect hold_out(
    unrelated_items([2; 938]),
    1,
    1,
    List.filled(9, 93),
    options,
  ) fails SearchLimitReached { label: "891", search_limit: 100 }
}

// Callers keep a seed in place of its sets, so the next three tests' classes mustn't change.
fn classes_by_set(division: Division) -> List<List<Int>> {
  sets_of(division).map(set => set.labels.map(label => class_of(label)))
}

test "a seed gives the sets that it always has, from cutting a line of sites" {
  division = hold_out(sites([4; 4], 6), 1, 1, [5, 6], Options { seed: 7 })
  expect classes_by_set(division) == [[2, 12, 13, 14, 15], [0, 1, 3, 8, 9, 10], [4, 5, 6, 7, 11]]
  expect item_counts(division) == [26, 24, 26]
  expect division.excluded.is_empty() and division.left_out.size == 20
}

test "a seed gives the sets that it always has, when every cut excludes classes" {
  division = hold_out(sites([4; 3], 2), 1, 1, [5], Options { seed: 7 })
  expect classes_by_set(division)[0] == [2, 4, 5, 6, 7]
  expect division.excluded.map(each => each.label) == ["0", "1", "3"]
}

test "a seed gives the sets that it always has, when lists make one set split two sites" {
  options = Options { confusable: lists_of(List.filled(8, 3) + List.filled(6, 4)) }
  division = hold_out(sites([12; 4], 6), 1, 1, [19], options)
  expect classes_by_set(division)[0]
    == [9, 10, 11, 24, 25, 26, 27, 28, 29, 30, 31, 32, 33, 34, 35, 44, 45, 46, 47]
  expect class_counts(division) == [19, 29] and division.left_out.size == 62
  expect item_counts(division) == [86, 140]
}

// Tests which groups `hold_out` splits, when whole ones can't make up the numbers.
import ../episodes { Division, Options, hold_out }
import ./helpers { sets_of, sites }

fn class_counts(division: Division) -> List<Size> { sets_of(division).map(set => set.labels.size) }

fn items_kept(division: Division) -> Size { sets_of(division).sum(set => set.items.size) }

// The site of each class.
fn site_by_class(sizes: [Int]) -> List<Size> {
  var by_class = List<Size>()
  for site, size in sizes { by_class.grow_by(size, site) }
  by_class
}

fn class_of(label: Str) -> Int { label.to_int() else panic("a label is a number") }

// The sites whose classes aren't all in one set. The others mustn't have lost an item.
fn split_sites(division: Division, sizes: [Int], sources: Size = 20) -> List<Size> {
  site_of = site_by_class(sizes)
  var is_whole = List.filled(sizes.size, false)
  for set in sets_of(division) {
    for site, own in set.labels.group_by(label => site_of[class_of(label)]) {
      is_whole[site] = own.size == sizes[site]
    }
  }

  expect division.left_out.all(each => not is_whole[site_of[each.position / sources]])
  List.filled_by(sizes.size, site => Size(site)).filter(site => not is_whole[site])
}

test "one class more than whole sites make up loses few items" (seed: Int) {
  division = hold_out(sites([10; 10]), 1, 1, [20, 21], Options { seed })
  expect class_counts(division) == [20, 21, 59]
  expect split_sites(division, [10; 10]).size <= 2 and items_kept(division) >= 1_600
}

test "one set splits one site, and the seed chooses which, and where the others go" {
  items = sites([10; 10])
  var split = Set<Size>(), held_out = Set<Text>(), rest = Set<Text>()
  for seed in 0..200 {
    division = hold_out(items, 1, 1, [25], Options { seed })
    own = split_sites(division, [10; 10])
    expect own.size == 1 and items_kept(division) > 1_800
    split.extend(own)
    held_out.extend(division.held_out[0].labels)
    rest.extend(division.rest.labels)
  }

  expect split.size == 10 and held_out.size == 100 and rest.size == 100
}

// Lists of these sizes, which take the classes in order.
fn lists_of(sizes: [Int]) -> List<List<Text>> {
  var lists = List.filled(sizes.size, List<Text>())
  for class, list in site_by_class(sizes) { lists[list].push("{class}") }
  lists
}

test "lists may make one set split two sites" (seed: Int) {
  options = Options { seed, confusable: lists_of([3, 3, 4, 4]) }
  division = hold_out(sites([6, 8]), 1, 1, [7], options)
  expect class_counts(division) == [7, 7] and split_sites(division, [6, 8]) == [0, 1]
  expect division.held_out[0].confusable.map(list => list.size).sorted() == [0, 0, 3, 4]
}

// Says whether the totals can be made up, and checks the pieces if so.
fn packs(sizes: [Size], totals: [Size], dead_ends: Int, seed: Int = 0) -> Bool {
  var budget = Budget { dead_ends }, rng = random.new(seed)
  pieces = pieces_of(sizes)
  packed = pack(pieces, totals, edit budget, edit rng) else return false
  expect packed.map(own => own.map((size, count) => size * count).sum()) == totals
  expect packed.all(own => own.all((size, count) => pieces.has(size) and count > 0))
  expect pieces.all((size, count) => packed.sum(own => own.get(size) else 0) <= count)
  true
}

fn times(count: Size, sizes: [Size]) -> List<Size> {
  List.filled(count, copy sizes).flat_map(each => each)
}

fn by_trying_everything(sizes: [Size], totals: [Size]) -> Bool {
  size = sizes.first() else return totals.all(total => total == 0)
  for at, total in totals {
    var after = copy totals
    after[at] = Size.of(total - size) else continue
    if by_trying_everything(sizes[1..], after) { return true }
  }

  by_trying_everything(sizes[1..], totals)
}

type Piece = Int where 1 <= it <= 7
type Total = Int where 0 <= it <= 12
type Sizes = List<Piece> where it.size <= 8
type Totals = List<Total> where it.size <= 4

test "packing agrees with trying every way" (sizes: Sizes, totals: Totals, seed: Int) {
  own = sizes.map(size => Size(size))
  wanted = totals.map(total => Size(total))
  expect packs(own, wanted, 10_000, seed) == by_trying_everything(own, wanted)
}

test "packing agrees with trying every way when few pieces are left over" {
  var rng = random.new(1), outcomes = Map<Bool, Int>()
  for seed in 0..1_000 {
    sizes = List.filled_by(8, _ => Size(rng.between(2, 9)))
    totals = List.filled_by(3, _ => Size(sizes.sum() / 3 - rng.below(3)))
    is_possible = by_trying_everything(sizes, totals)
    expect packs(sizes, totals, 10_000, seed) == is_possible
    outcomes.increment(is_possible)
  }

  expect outcomes.size == 2 and outcomes.all((_, count) => count >= 100)
}

test "plain obstacles take no search" {
  even = times(40, [2, 4, 6, 8, 10])
  expect not packs(even, [101], 0)
  expect not packs(even + [1], [101, 101], 0)
  expect not packs(times(5, [1, 2, 3, 4]) + [58, 60, 61], [100, 100], 0)
  expect not packs(times(10, [1, 2, 3, 4]) + [500], [60, 60], 0)
  expect not packs(times(20, [3, 4, 5]), [119, 119], 0)
}

test "every piece can be used up in many totals" {
  seed = each(0..20)
  expect packs(times(20, [3, 4, 5, 6, 7, 8, 9, 10, 11, 12]), times(10, [150]), 1_000, seed)
  expect packs(times(50, [1, 2]), times(50, [3]), 1_000, seed)
  expect packs(times(20, [3, 4, 5, 6, 7]), times(50, [10]), 1_000, seed)
  expect packs(times(10, [5, 6, 7, 8, 9]), times(10, [35]), 1_000, seed)
}

test "the seed chooses among the ways" {
  var with_six = 0
  for seed in 0..200 {
    var budget = Budget { dead_ends: 0 }, rng = random.new(seed)
    packed = pack(pieces_of([2, 3, 4, 6]), [6], edit budget, edit rng) else panic("6 is a size")
    if packed[0].has(6) { with_six += 1 }
  }

  expect 50 <= with_six <= 150
}

test "one huge piece doesn't slow down many small totals" {
  expect packs(times(20_000, [1]) + [100_000], times(500, [20]), 0)
}

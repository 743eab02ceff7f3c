// Makes up several totals exactly from whole pieces, such as groups of classes that can't be split.
//
// This is NP-hard, so it's a backtracking search with a limit. Pieces of one size are all alike to
// it, so it only chooses how many of each size go into each total.
import random { Rng }
import ./budget { Budget }

// How many pieces there are of each size.
pub type Pieces = Map<Size, Int>

pub fn pieces_of(sizes: [Size]) -> Pieces {
  var pieces = Pieces()
  for size in sizes { pieces.increment(size) }
  pieces
}

// Returns the pieces for each total, or none if there's certainly no way. Some may be left over.
pub fn pack(pieces: Pieces, totals: [Size], edit budget: Budget, edit rng: Rng) -> List<Pieces>? {
  lots = pieces.map((size, count) => Lot { size, count }).sorted_by(lot => -lot.size)
  left_over = try Size.of(lots.sum(lot => lot.size * lot.count) - totals.sum())

  // What's left over is one more total. The smallest go first, as they have the fewest ways.
  wanted = copy totals + [left_over]
  order = List.filled_by(wanted.size, at => at).sorted_by(at => wanted[at])
  rising = order.map(at => wanted[at])
  var hopeless = Set<List<Lot>>()
  ways = try budget.restarting((earlier, edit own) => {
    taste: Taste = if earlier % 2 == 0 { :fair } else { :largest_first }
    search(lots, rising, taste, edit hopeless, edit own, edit rng)
  })

  var packed = List.filled(wanted.size, Pieces())
  for turn, at in order {
    packed[at] = Map.of(ways[turn].filter(lot => lot.count > 0), lot => (lot.size, Int(lot.count)))
  }

  packed.truncate(totals.size)
  packed
}

// Some pieces of one size. A list of lots has the largest size first.
data Lot { size: Size, count: Size }

// Which way to make up a total is tried first. A fair draw favors no size, but may use up the small
// pieces that later totals need.
type Taste = fair | largest_first

// The totals are in rising order, and use up all the pieces. `hopeless` has the pieces that are
// known not to make up the later ones.
fn search(
  lots: [Lot],
  totals: [Size],
  taste: Taste,
  edit hopeless: Set<List<Lot>>,
  edit budget: Budget,
  edit rng: Rng,
) -> List<List<Lot>>? {
  var fillings = List<Filling>(), left = copy lots
  while fillings.size < totals.size {
    unfilled = totals[fillings.size..]
    if not hopeless.has(left) and could_make_up(left, unfilled) {
      fillings.push(Filling.new(left, unfilled[0], taste))
    } else {
      if fillings.is_empty() { return none }
      budget.spend()
    }

    while not fillings[fillings.size - 1].advance(edit rng) {
      hopeless.add(fillings.remove(fillings.size - 1).lots)
      if fillings.is_empty() { return none }
      budget.spend()
    }

    left = fillings[fillings.size - 1].left()
  }

  fillings.map(filling => filling.taken)
}

// A quick test, which never refuses what's possible. The largest total is also left out of it,
// since its room for a large piece would hide that the others have too few small ones.
fn could_make_up(lots: [Lot], totals: [Size]) -> Bool {
  covers_remainders(lots, totals) and covers_remainders(lots, totals[..totals.size - 1])
}

// Whatever they're divided by, the pieces' remainders have to cover the totals'. For example, two
// odd totals need two odd pieces.
fn covers_remainders(lots: [Lot], totals: [Size]) -> Bool {
  [.., second, largest] = totals else return true
  fitting = lots.filter(lot => lot.size <= largest and lot.count > 0)
  if fitting.sum(lot => lot.size * lot.count) < totals.sum() { return false }

  // Larger divisors seldom tell more, and a huge piece would bring thousands of them.
  for divisor in 2..=min(fitting.first()?.size else 1, second) {
    supply = fitting.sum(lot => lot.size % divisor * lot.count)
    if supply < totals.sum(total => total % divisor) { return false }
  }

  true
}

// Goes through the ways to make up one total.
type Filling {
  lots: List<Lot>,
  total: Size,
  taste: Taste,

  // For each sum, the last lot from which on it can be made, or -1 if it can't be.
  last_start: List<Int>,

  // What's been taken from each lot so far, and the counts that have yet to be tried there.
  taken: List<Lot> = [],
  untried: List<List<Size>> = [],
}

fn Filling.new(lots: [Lot], total: Size, taste: Taste) -> Filling {
  var last_start = List.filled(total + 1, -1)
  last_start[0] = lots.size
  for at, lot in reverse lots {
    var used = List.filled(total + 1, 0)
    for sum in lot.size..=total {
      before = sum - lot.size
      if last_start[sum] < 0 and last_start[before] >= 0 and used[before] < lot.count {
        last_start[sum] = at
        used[sum] = used[before] + 1
      }
    }
  }

  Filling { lots, total, taste, last_start }
}

// Moves on to the next way, or returns false if there isn't one.
fn Filling.advance(edit self, edit rng: Rng) -> Bool {
  if @untried.is_empty() {
    if @last_start[@total] < 0 { return false }
  } else {
    changing = @untried.find_last_where(counts => not counts.is_empty()) else return false
    @untried.truncate(changing + 1)
    @taken.truncate(changing)
  }

  var lack = @total - @taken.sum(lot => lot.size * lot.count)
  for at in @taken.size..@lots.size {
    if at == @untried.size { @untried.push(@counts_to_try(at, lack, edit rng)) }
    count = @untried[at].pop() else panic("some count leaves a sum that can be made")
    @taken.push(Lot { size: @lots[at].size, count })
    lack -= @lots[at].size * count
  }

  true
}

// The counts of one lot that leave a sum which the later lots can make. The last is tried first.
fn Filling.counts_to_try(self, at: Size, lack: Size, edit rng: Rng) -> List<Size> {
  lot = @lots[at]
  var counts = List.filled_by(min(lot.count, lack / lot.size) + 1, count => Size(count))
  counts.retain(count => @last_start[lack - count * lot.size] > at)
  if counts.size == 1 or @taste is :largest_first { return counts }

  available = @lots[at..].sum(each => each.size * each.count)
  var fair = 0
  for _ in 0..lot.count {
    if rng.below(available) < lack { fair += 1 }
  }

  rng.shuffle(edit counts)
  counts.sorted_by(count => -(count - fair).abs())
}

fn Filling.left(self) -> List<Lot> {
  List.filled_by(@lots.size, at => Lot { ..@lots[at], count: @lots[at].count - @taken[at].count })
}

// Decides which class gives each matching pair. The classes get the same shares of them as of the
// places in a run of differing pairs, or a class would show which kind of pair it's in.
//
// `Turns` deals them one at a time, which comes near those shares. A draw that avoids repeats has
// to keep to them exactly, so it takes `rounded_shares`.
import random { Rng }
import ./catalog { Catalog }
import ./confusable { Confusable }
import ./options { Percent }
import ./pairing
import ./rotation { Pace, Rotation }

// The lists' turns go round their classes, which get one for each list that they're in. Going round
// each list by itself would let a class's odd turns add up. The rotation's ids are positions in
// `listed`.
pub type Turns { pace: Pace, listed: List<Size>, rotation: Rotation, waiting: List<Size> = [] }

pub fn Turns.new(confusable: Confusable, edit rng: Rng) -> Turns {
  listed = confusable.listed()
  rotation = Rotation.new(listed.map(class => confusable.lists_with(class)), edit rng)
  Turns { pace: Pace.new(confusable.percent()), listed, rotation }
}

// The caller has to advance the class that this returns.
pub fn Turns.next(edit self, classes: Rotation, edit rng: Rng) -> Size {
  if not @pace.next() { return @next_ordinary(classes) }

  at = @rotation.first(1)[0].id
  @rotation.advance(at, 1, edit rng)
  @listed[at]
}

fn Turns.next_ordinary(edit self, classes: Rotation) -> Size {
  // These are chosen two at a time, since a class can only fill one of a differing pair's places,
  // however far the lists have left it behind. Both get a trial, so none loses its turn.
  if @waiting.is_empty() { @waiting = classes.first(2).map(member => member.id) }
  @waiting.remove(0)
}

// How many of `count` matching pairs each class is to give, in a draw that avoids repeats. That's
// its exact share, rounded up or down, so a class with the pairs for its share never repeats one.
pub fn rounded_shares(
  count: Size,
  take classes: Rotation,
  confusable: Confusable,
  catalog: Catalog,
  edit rng: Rng,
) -> List<Size> {
  claim result.sum() == count

  dealt = rehearse(count, edit classes, confusable, catalog, edit rng)

  // The shuffle settles ties in the rounding.
  var usable = classes.first(classes.size()).map(member => member.id)
  rng.shuffle(edit usable)

  shares =
    exact_shares(count, usable.map(class => confusable.lists_with(class)), confusable.percent())
  round(count, usable, shares, dealt, confusable, catalog)
}

// How many of `count` pairs each class would get from `Turns`. That shows which are due to be
// rounded up.
fn rehearse(
  count: Size,
  edit classes: Rotation,
  confusable: Confusable,
  catalog: Catalog,
  edit rng: Rng,
) -> List<Int> {
  var turns = Turns.new(confusable, edit rng), dealt = List.filled(catalog.classes.size, 0)
  for _ in 0..count {
    class = turns.next(classes, edit rng)
    classes.advance(class, 1, edit rng)
    dealt[class] += 1
  }

  dealt
}

// A class's exact share of the matching pairs lies between these.
data Share { rounded_down: Size, rounded_up: Size }

fn Share.of(numerator: i128, denominator: i128) -> Share {
  Share {
    rounded_down: Size(numerator / denominator),
    rounded_up: Size((numerator + denominator - 1) / denominator),
  }
}

// A differing pair has this many places, and a class can only fill one of them.
const places = 2

// What a very long draw would give each usable class, scaled down to `count` pairs. `memberships`
// has the number of lists that each is in. `percent` of the pairs come from those, so it has to be
// 0 if there are none.
fn exact_shares(count: Size, memberships: [Size], percent: Percent) -> List<Share> {
  if memberships.size <= 1 { return memberships.map(_ => Share.of(count, 1)) }

  // To stay in whole numbers, the draw is counted in parts that are small enough to take a
  // percentage of it, and then to divide that among the lists' members or a pair's places.
  members = i128(max(memberships.sum(), 1))
  one_percent = members * places
  whole_draw = 100 * one_percent

  // The lists' pairs go equally to each member of each list.
  per_member = percent * one_percent / members
  from_lists = memberships.map(lists => lists * per_member)

  // The ordinary pairs lift the classes that have least to one level, but no class gets more of
  // them than one place's worth.
  ordinary = (100 - percent) * one_percent
  one_place = ordinary / places
  level = Level.reached(from_lists.sorted(), ordinary, one_place)

  // The level is a fraction, so each amount is multiplied by its denominator.
  from_lists.map(own => {
    lifted = max(own * level.classes, level.total)
    capped = min(lifted, (own + one_place) * level.classes)
    Share.of(capped * count, whole_draw * level.classes)
  })
}

// Each of some classes has `total / classes`.
data Level { total: i128, classes: i128 }

// Where the lowest classes end up, if `more` lifts them as far as it can and none gets more than
// `cap` of it. That's half, so only the very lowest can be held back.
fn Level.reached(rising: [i128], more: i128, cap: i128) -> Level {
  level = Level.uncapped(rising, more)
  is_held_back = level.total > (rising[0] + cap) * level.classes
  if is_held_back { Level.uncapped(rising[1..], more - cap) } else { level }
}

fn Level.uncapped(rising: [i128], more: i128) -> Level {
  var level = Level { total: rising[0] + more, classes: 1 }
  for own in rising[1..] {
    if own * level.classes >= level.total { break }
    level = Level { total: level.total + own, classes: level.classes + 1 }
  }

  level
}

// Gives each `usable` class its share rounded down, and then hands out the odd turns that are left
// of `count`, so that the lists still get their share.
fn round(
  count: Size,
  usable: [Size],
  shares: [Share],
  dealt: [Int],
  confusable: Confusable,
  catalog: Catalog,
) -> List<Size> {
  claim result.sum() == count

  var turns = List.filled(catalog.classes.size, Size(0)), claimants = List<Claimant>()
  var owed_to_lists = (count * confusable.percent()).ceil_div(100)
  for at, share in shares {
    class = usable[at]
    is_listed = confusable.lists_with(class) > 0
    turns[class] = share.rounded_down
    if is_listed { owed_to_lists -= share.rounded_down }
    if share.rounded_up > share.rounded_down {
      has_pair = share.rounded_up <= pairing.possible_pairs(catalog.classes[class])
      lead = dealt[class] - share.rounded_down
      claimants.push(Claimant { class, is_listed, has_pair, lead })
    }
  }

  for class in round_up(claimants, count - turns.sum(), max(owed_to_lists, 0)) { turns[class] += 1 }
  turns
}

// A class whose share isn't a whole number. `has_pair` says whether it could take the odd turn
// without a repeat, and `lead` is how many turns it was dealt beyond the whole ones.
data Claimant { class: Size, is_listed: Bool, has_pair: Bool, lead: Int }

// Chooses the `count` classes that get an odd turn, of which at least `listed` are in a list. Those
// that have a pair for it go first, and then those that lead.
fn round_up(claimants: [Claimant], count: Size, listed: Size) -> List<Size> {
  require listed <= count <= claimants.size, listed <= claimants.count(each => each.is_listed)
  claim result.size == count

  // A seed's pairs depend on the order of ties, which is backward for the second kind.
  order = claimants.filter(each => each.has_pair).sorted_by(each => -each.lead)
    + claimants.filter(each => not each.has_pair).sorted_by(each => each.lead).reversed()
  var chosen = Set.of(order.filter(each => each.is_listed)[..listed].map(each => each.class))
  for each in order { chosen.add(each.class) }
  copy chosen.keys()[..count]
}

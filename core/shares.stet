// Works out each class's exact share of the matching pairs.
import ./options { Percent }

// A class's exact share of the matching pairs lies between these.
pub data Share { rounded_down: Size, rounded_up: Size }

fn Share.of(numerator: i128, denominator: i128) -> Share {
  Share {
    rounded_down: Size(numerator / denominator),
    rounded_up: Size((numerator + denominator - 1) / denominator),
  }
}

// A differing pair has this many places, and a class can only fill one of them.
const places = 2

// What a very long draw would give each usable class, scaled down to `count` pairs. `memberships`
// has the number of lists that each is in. `percent` of the pairs come from those, so it has to be
// 0 if there are none.
pub fn exact_shares(count: Size, memberships: [Size], percent: Percent) -> List<Share> {
  if memberships.size <= 1 { return memberships.map(_ => Share.of(count, 1)) }

  // To stay in whole numbers, the draw is counted in parts that are small enough to take a
  // percentage of it, and then to divide that among the lists' members or a pair's places.
  members = i128(max(memberships.sum(), 1))
  one_percent = members * places
  whole_draw = 100 * one_percent

  // The lists' pairs go equally to each member of each list.
  per_member = percent * one_percent / members
  from_lists = memberships.map(lists => lists * per_member)

  // The ordinary pairs lift the classes that have least to one level, but no class gets more of
  // them than one place's worth.
  ordinary = (100 - percent) * one_percent
  one_place = ordinary / places
  level = Level.reached(from_lists.sorted(), ordinary, one_place)

  // The level is a fraction, so each amount is multiplied by its denominator.
  from_lists.map(own => {
    lifted = max(own * level.classes, level.total)
    capped = min(lifted, (own + one_place) * level.classes)
    Share.of(capped * count, whole_draw * level.classes)
  })
}

// Each of some classes has `total / classes`.
data Level { total: i128, classes: i128 }

// Where the lowest classes end up, if `more` lifts them as far as it can and none gets more than
// `cap` of it. That's half, so only the very lowest can be held back.
fn Level.reached(rising: [i128], more: i128, cap: i128) -> Level {
  level = Level.uncapped(rising, more)
  is_held_back = level.total > (rising[0] + cap) * level.classes
  if is_held_back { Level.uncapped(rising[1..], more - cap) } else { level }
}

fn Level.uncapped(rising: [i128], more: i128) -> Level {
  var level = Level { total: rising[0] + more, classes: 1 }
  for own in rising[1..] {
    if own * level.classes >= level.total { break }
    level = Level { total: level.total + own, classes: level.classes + 1 }
  }

  level
}

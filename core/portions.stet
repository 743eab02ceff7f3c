// Works out each class's exact share of the matching pairs, which is what a very long draw would
// give it, scaled down.
//
// The lists' pairs go equally to each member of each list. The others lift the classes that have
// least to one level, but a class can only fill one of a differing pair's two places.
import ./options { Percent }

// A share, rounded down and rounded up.
pub data Portion { least: Size, most: Size }

// `memberships` has the number of lists that each usable class is in. `percent` of the `count`
// pairs come from those, so it has to be 0 if there are none.
pub fn of(count: Size, memberships: [Size], percent: Percent) -> List<Portion> {
  if memberships.size <= 1 {
    return memberships.map(_ => Portion { least: count, most: count })
  }

  // A draw is divided into enough parts for all of these to be whole numbers.
  members = i128(max(memberships.sum(), 1))
  parts = 200 * members
  bases = memberships.map(lists => 2 * i128(percent) * lists)
  one_place = (100 - i128(percent)) * members

  // Only the lowest class can be held back, since it then has half of the ordinary pairs.
  rising = bases.sorted()
  var level = Level.of(rising, 2 * one_place)
  if level.total > (rising[0] + one_place) * level.classes {
    level = Level.of(rising[1..], one_place)
  }

  bases.map(base => {
    lifted = min(max(level.total, base * level.classes), (base + one_place) * level.classes)
    (share, pair) = (lifted * count, parts * level.classes)
    Portion { least: Size(share / pair), most: Size((share + pair - 1) / pair) }
  })
}

// Some classes that have equal shares of a total.
data Level { total: i128, classes: i128 }

// Where the lowest classes end up, if `more` is shared out so as to lift them as far as it can.
fn Level.of(rising: [i128], more: i128) -> Level {
  var level = Level { total: rising[0] + more, classes: 1 }
  for base in rising[1..] {
    if base * level.classes >= level.total { break }
    level = Level { total: level.total + base, classes: level.classes + 1 }
  }

  level
}

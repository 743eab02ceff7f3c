// Makes up the held-out sets by lining the groups up, and cutting the line where each set is full.
// Each group that's cut fills a set, so no more are split than there are held-out sets.
//
// A group whose lists or sources don't allow the cut waits for the next set. If the line runs out,
// other orders are tried, but not all of them, so this may miss a way that exists.
import random { Rng }
import ./budget { Budget, OutOfDeadEnds }
import ./catalog { Positive }
import ./needs { Needs }
import ./packing
import ./placement { Placement }

// How many orders are tried. REFERENCE.md gives this number.
const orders = 20

// `bundles` are of positions in `classes`. `reach` is the most held-out sets that it may be cut
// for, which falls when its sources turn out to be too few.
data Group { classes: List<Size>, bundles: List<List<Size>>, reach: Size }

pub type Line {
  groups: List<Group>,
  counts: List<Size>,
  needs: read Needs,
  may_exclude: Bool,
  rng: Rng,
}

pub fn Line.new(
  groups: [List<Size>],
  bundles: [List<Size>],
  counts: [Size],
  needs: Needs,
  take rng: Rng,
) -> Line {
  Line { groups: gather(groups, bundles, counts.size), counts, needs, may_exclude: true, rng }
}

// Gives each group its own bundles. One that has just one can't be cut.
fn gather(groups: [List<Size>], bundles: [List<Size>], sets: Size) -> List<Group> {
  bundle_by_first = Map.of(bundles, bundle => (bundle[0], bundle))
  groups.map(group => {
    var classes = List<Size>(), own = List<List<Size>>()
    for first in group {
      bundle = bundle_by_first.get(first) else continue
      own.push(List.filled_by(bundle.size, at => classes.size + at))
      classes.extend(bundle)
    }

    Group { classes, reach: if own.size > 1 { sets } else { 0 }, bundles: own }
  })
}

// Tries one order after another, until one fills the sets. Returns none if the orders or the dead
// ends run out first. Only the sources that a set needs have an owner yet.
pub fn Line.cut(edit self, search_limit: Positive) -> Placement? {
  var budget = Budget { dead_ends: search_limit }
  for earlier in 0..orders {
    if not @has_enough() { break }
    @rng.shuffle(edit @groups)

    // The few groups that can be cut anywhere may have been used up whole, so try them last.
    if earlier % 2 == 1 {
      @groups.sort_by(group => (group.reach, F64(group.bundles.size) / F64(group.classes.size)))
    }

    found = @fill(edit budget) catch OutOfDeadEnds(_) { break }
    if found is not none { return found }
  }

  none
}

// Cuts the line again, after an `earlier` cut that excluded some classes.
pub fn Line.cut_without_excluding(
  edit self,
  earlier: Placement,
  search_limit: Positive,
) -> Placement? {
  @may_exclude = false
  for edit group in @groups {
    sets = Set.of(group.classes.map(class => earlier.sets[class]))
    if not sets.has(none) { continue }

    // Its sources didn't stretch to all its classes when it served this many held-out sets, so it's
    // only tried for fewer.
    served = sets.count(set => set is some(at) and at < @counts.size)
    group.reach = served - 1
  }

  @cut(search_limit)
}

// Whether the groups could give enough classes, whole or within their reach.
fn Line.has_enough(self) -> Bool {
  largest = @counts.max() else 0
  most = @groups.sum(group => {
    size = group.classes.size
    if size <= largest { size } else { min(size, group.reach * largest) }
  })

  most >= @counts.sum()
}

// Fills the sets from the groups in their present order.
fn Line.fill(edit self, edit budget: Budget) -> Placement? {
  var placed = Placement {
    sets: List.filled(@needs.classes.size, none),
    owners: List.filled(@needs.users.size, none),
  }

  var lacks = copy @counts, waiting = List.filled_by(@groups.size, at => Size(at)).reversed()
  for set in 0..lacks.size {
    var passed = List<Size>()
    while lacks[set] > 0 {
      at = try waiting.pop()
      if @groups[at].classes.size <= lacks[set] {
        for class in @groups[at].classes { placed.sets[class] = set }
        lacks[set] -= @groups[at].classes.size
      } else if @widest_cut(at, lacks[set..], edit budget) is some(found) {
        found.apply(@groups[at].classes, set, edit lacks, edit placed)
      } else {
        passed.push(at)
      }
    }

    waiting += passed.reversed()
  }

  for at in waiting {
    for class in @groups[at].classes { placed.sets[class] = lacks.size }
  }

  placed
}

// How one group gives `counts` classes to the next few sets. `placed` numbers those sets from 0,
// the classes by their positions in the group, and the sources by theirs in `sources`.
data Cut { counts: List<Size>, placed: Placement, sources: List<Size> }

fn Cut.apply(self, classes: [Size], first_set: Size, edit lacks: [Size], edit all: Placement) {
  sets = List.filled_by(@counts.size, at => Size(first_set + at)) + [lacks.size]
  for at, count in @counts { lacks[sets[at]] -= count }
  for at, class in classes { all.sets[class] = @placed.sets[at].map(set => sets[set]) }
  for at, source in @sources {
    all.owners[source] = @placed.owners[at].map(set => sets[set])
  }
}

// Cuts a group for as many of the next sets as it can. Its other classes are for the rest.
fn Line.widest_cut(edit self, at: Size, lacks: [Size], edit budget: Budget) -> Cut? {
  var counts = List<Size>(), left = @groups[at].classes.size
  for lack in lacks.first_items(@groups[at].reach) {
    if left == 0 { break }
    counts.push(min(lack, left))
    left -= min(lack, left)
  }

  // Usually it can serve them all. Otherwise this is a binary search.
  var widest: Cut? = none, low = 0, high = counts.size, next = counts.size
  while low < high {
    if @try_cut(at, counts[..next], edit budget) is some(found) {
      widest = found
      low = next
    } else {
      budget.spend()
      high = next - 1
    }

    next = (low + high + 1) / 2
  }

  widest
}

fn Line.try_cut(edit self, at: Size, counts: [Size], edit budget: Budget) -> Cut? {
  edit group = @groups[at]

  // Lists that refuse these numbers may allow others, so they don't lower its reach.
  pieces = packing.pieces_of(group.bundles.map(bundle => bundle.size))
  _ = try budget.sparingly((edit own) => packing.pack(pieces, counts, edit own, edit @rng))

  (needs, sources) = @needs.of_group(group.classes)
  found = budget.sparingly((edit own) => {
    if needs.cannot_be_met([group.bundles.flat_map(bundle => bundle)], counts) { return none }
    placement.search(group.bundles, counts, needs, edit own, edit @rng)
  })

  if found is some(placed) and (@may_exclude or placed.size() == group.classes.size) {
    return Cut { counts, placed, sources }
  }

  group.reach = counts.size - 1
  none
}

// Says which set each class and each source goes to, and searches for such a placement. The
// held-out sets are numbered from 0, and the rest comes after them.
import random { Rng }
import ./allotment { Allotment }
import ./budget { Budget, OutOfDeadEnds }
import ./needs { Needs }
import ./selection { Growth }

// The set of each class and each source in a catalog, if it has one.
pub data Placement { sets: List<Size?>, owners: List<Size?> }

// The number of classes in all the sets.
pub fn Placement.size(self) -> Size { @sets.count(set => set is not none) }

// Whether a group's classes aren't all in one set.
pub fn Placement.splits(self, group: [Size]) -> Bool {
  group.any(class => @sets[class] != @sets[group[0]])
}

// Makes up the held-out sets from any of these bundles. Returns none if there's certainly no way.
// Only the sources that a set needs have an owner yet.
pub fn search(
  take bundles: List<List<Size>>,
  counts: [Size],
  needs: Needs,
  edit budget: Budget,
  edit rng: Rng,
) -> Placement? {
  classes = bundles.sum(bundle => bundle.size)
  var allotment = try budget.restarting((earlier, edit own) => {
    rng.shuffle(edit bundles)
    if earlier > 0 {
      growth: Growth = if earlier % 2 == 1 { :compact } else { :clustered }
      return allot(bundles, counts, growth, needs, edit own, edit rng)
    }

    // The seed's own order stands, unless it's hard to settle or compact sets lose fewer classes.
    plain = try allot(bundles, counts, :in_order, needs, edit own, edit rng)
    if plain.size() == classes { return some(plain) }
    other = allot(bundles, counts, :compact, needs, edit own, edit rng) catch OutOfDeadEnds(_) {
      none
    }

    if other is some(compact) and compact.size() > plain.size() { other } else { some(plain) }
  })

  var sources = List.filled_by(needs.users.size, source => Size(source))
  rng.shuffle(edit sources)
  allotment.release_spare(sources)
  Placement { sets: allotment.sets, owners: allotment.owners }
}

// Fills the held-out sets, and then puts all the classes that it can in the rest.
fn allot(
  bundles: [List<Size>],
  counts: [Size],
  growth: Growth,
  needs: Needs,
  edit budget: Budget,
  edit rng: Rng,
) -> Allotment? {
  var allotment = Allotment.new(needs)
  if not selection.select(bundles, counts, growth, edit allotment, edit budget, edit rng) {
    return none
  }

  // The easiest go first. A class that can't join the rest now couldn't once it has more classes.
  rest = counts.size
  allotment.give_free(rest)
  waiting = bundles.flat_map(bundle => bundle).filter(class => allotment.sets[class] is none)
  lacks = List.filled_by(allotment.sets.size, class => allotment.lack(class, rest))
  var refused = Set<Size>()
  for class in waiting.sorted_by(class => lacks[class]) {
    kind = needs.kinds[class]
    if not refused.has(kind) and not allotment.add(class, rest, edit budget) { refused.add(kind) }
  }

  allotment
}

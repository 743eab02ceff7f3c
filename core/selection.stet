// Chooses the classes of the held-out sets, when whole groups can't make them up.
//
// It's a backtracking search over bundles of classes, and within its limit it's exact.
import random { Rng }
import ./allotment { Allotment }
import ./budget { Budget }
import ./packing { Pieces }

// Which bundles a set tries first. The fewer sources it needs, the more are left for the other
// sets, but the less evenly the classes are chosen.
pub type Growth =
  | in_order
  | compact    // Those that need no more sources than it has.
  | clustered  // Those that have any of its sources, starting with the nearest to being filled.

// Adds `counts[set]` classes to each set of an empty allotment, in whole bundles. Earlier bundles
// are tried first. Returns false if there's certainly no way.
pub fn select(
  bundles: [List<Size>],
  counts: [Size],
  growth: Growth,
  edit allotment: Allotment,
  edit budget: Budget,
  edit rng: Rng,
) -> Bool {
  pieces = packing.pieces_of(bundles.map(bundle => bundle.size))
  plan = packing.pack(pieces, counts, edit budget, edit rng) else return false
  var kind_by_classes = Map<List<Size>, Size>()
  kinds = bundles.map(bundle => {
    classes = bundle.map(class => allotment.needs.kinds[class]).sorted()
    kind_by_classes.get_or_insert(classes, kind_by_classes.size)
  })

  var bundle_of = List.filled(allotment.sets.size, Size(0))
  for bundle, classes in bundles {
    for class in classes { bundle_of[class] = bundle }
  }

  var selection = Selection {
    bundles,
    kinds,
    bundle_of,
    counts,
    lacks: counts,
    pieces,
    plan,
    is_picked: List.filled(bundles.size, false),
    next: List.filled(counts.size, 0),
    nearby: List.filled_by(counts.size, _ => Heap()),
  }

  while selection.emptiest() is some(set) {
    if selection.candidate(set) is some(bundle) {
      is_picked = selection.try_pick(bundle, set, edit allotment, edit budget, edit rng)
      if is_picked and growth is not :in_order {
        selection.look_around(bundle, set, growth, allotment)
      }
    } else if not selection.back_up(edit allotment, edit budget) {
      return false
    }
  }

  true
}

type Selection {
  bundles: List<List<Size>>,
  kinds: List<Size>,      // Bundles of one kind can stand in for each other.
  bundle_of: List<Size>,  // For each class.
  counts: List<Size>,
  lacks: List<Size>,  // The classes that each set still needs.

  // The sizes of the bundles that are left, and one way for them to make up `lacks`.
  pieces: Pieces,
  plan: List<Pieces>,

  picks: List<Pick> = [],
  is_picked: List<Bool>,

  // What each set is known not to be able to take, given the picks so far, in the order found.
  bans: Set<(Size, Ban)> = Set(),

  next: List<Size>,  // For each set, the bundles before this one are picked or banned.

  // For each set, bundles to try before those, after the number of items that they lack there. It's
  // only a guide, so backing up leaves it alone.
  nearby: List<Heap<(Int, Size)>>,
  seen: Set<(Size, Size)> = Set(),  // The sets and sources whose bundles have been put in `nearby`.
}

data Pick { bundle: Size, set: Size, earlier_bans: Size }

type Ban = size(Size) | kind(Size)

// The sets grow together, so that one doesn't take the sources that another needs to get started.
fn Selection.emptiest(self) -> Size? {
  var emptiest: Size? = none
  for set, lack in @lacks {
    if lack == 0 { continue }
    if emptiest is not some(best) or lack * @counts[best] > @lacks[best] * @counts[set] {
      emptiest = set
    }
  }

  emptiest
}

fn Selection.is_open(self, bundle: Size, set: Size) -> Bool {
  size = @bundles[bundle].size
  not @is_picked[bundle]
    and size <= @lacks[set]
    and not @bans.has((set, :size(size)))
    and not @bans.has((set, :kind(@kinds[bundle])))
}

// Notes the bundles that have any of the sources that a pick has brought to its set.
fn Selection.look_around(edit self, pick: Size, set: Size, growth: Growth, allotment: Allotment) {
  var bundles = Set<Size>()
  for stake in @bundles[pick].flat_map(class => allotment.needs.classes[class].shared) {
    if allotment.owners[stake.source] != set or not @seen.add((set, stake.source)) { continue }
    for user in allotment.needs.users[stake.source] { bundles.add(@bundle_of[user.class]) }
  }

  for bundle in bundles {
    if not @is_open(bundle, set) { continue }
    lack = @bundles[bundle].sum(class => allotment.lack(class, set))
    if lack == 0 or growth is :clustered { @nearby[set].push((lack, bundle), (a, b) => a < b) }
  }
}

fn Selection.candidate(edit self, set: Size) -> Size? {
  while @nearby[set].pop((a, b) => a < b) is some((_, bundle)) {
    if @is_open(bundle, set) { return bundle }
  }

  while @next[set] < @bundles.size {
    if @is_open(@next[set], set) { return @next[set] }
    @next[set] += 1
  }

  none
}

// Picks a bundle for a set, or else bans it there and returns false.
fn Selection.try_pick(
  edit self,
  bundle: Size,
  set: Size,
  edit allotment: Allotment,
  edit budget: Budget,
  edit rng: Rng,
) -> Bool {
  size = @bundles[bundle].size
  if not @plan_for(size, set, edit budget, edit rng) {
    @bans.add((set, :size(size)))
    return false
  }

  if not allotment.add_all(@bundles[bundle], set, edit budget) {
    budget.spend()
    @bans.add((set, :kind(@kinds[bundle])))
    return false
  }

  @picks.push(Pick { bundle, set, earlier_bans: @bans.size })
  @is_picked[bundle] = true
  @lacks[set] -= size
  @pieces[size] -= 1
  @plan[set][size] -= 1
  true
}

// Changes the plan, if need be, so that it gives this set a bundle of this size. Returns false if
// the numbers couldn't then be made up.
fn Selection.plan_for(
  edit self,
  size: Size,
  set: Size,
  edit budget: Budget,
  edit rng: Rng,
) -> Bool {
  if (@plan[set].get(size) else 0) > 0 { return true }

  var pieces = copy @pieces, lacks = copy @lacks
  pieces[size] -= 1
  lacks[set] -= size
  @plan = packing.pack(pieces, lacks, edit budget, edit rng) else return false
  @plan[set].increment(size)
  true
}

// Takes back the latest pick and bans it, until each set has enough classes open to it. Returns
// false if there's no pick left.
fn Selection.back_up(edit self, edit allotment: Allotment, edit budget: Budget) -> Bool {
  while @picks.pop() is some(Pick { bundle, set, earlier_bans }) {
    budget.spend()
    size = @bundles[bundle].size
    for class in @bundles[bundle] { allotment.remove(class) }
    @is_picked[bundle] = false
    @lacks[set] += size
    @pieces[size] += 1
    @plan[set].increment(size)

    for ban in @bans.keys()[earlier_bans..] { _ = @bans.swap_remove(ban) }
    for other, count in @counts {
      // Empty sets of one size can stand in for each other too.
      is_alike = count == @counts[set] and @lacks[other] == count and @lacks[set] == count
      if other == set or is_alike { @bans.add((other, :kind(@kinds[bundle]))) }
    }

    @next = List.filled(@counts.size, 0)
    if @has_enough_open() { return true }
  }

  false
}

fn Selection.has_enough_open(self) -> Bool {
  for set, lack in @lacks {
    var open = 0
    for bundle, classes in @bundles {
      if open >= lack { break }
      if @is_open(bundle, set) { open += classes.size }
    }

    if open < lack { return false }
  }

  true
}

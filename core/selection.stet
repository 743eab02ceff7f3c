// Chooses the classes of the held-out sets, when whole groups can't make them up.
//
// It's a backtracking search over bundles of classes, and within its limit it's exact.
import random { Rng }
import ./allotment { Allotment }
import ./packing { Pieces }
import ./sides { Budget }

// Adds `counts[set]` classes to each set of an empty allotment, in whole bundles. Earlier bundles
// are tried first. Returns false if there's certainly no way.
pub fn select(
  bundles: [List<Size>],
  counts: [Size],
  edit allotment: Allotment,
  edit budget: Budget,
  edit rng: Rng,
) -> Bool {
  pieces = packing.pieces_of(bundles.map(bundle => bundle.size))
  plan = packing.pack(pieces, counts, edit budget, edit rng) else return false
  var kind_by_classes = Map<List<Size>, Size>()
  kinds = bundles.map(bundle => {
    classes = bundle.map(class => allotment.demands.kinds[class]).sorted()
    kind_by_classes.get_or_insert(classes, kind_by_classes.size)
  })

  var selection = Selection {
    bundles,
    kinds,
    counts,
    lacks: counts,
    pieces,
    plan,
    is_picked: List.filled(bundles.size, false),
    next: List.filled(counts.size, 0),
  }

  while selection.emptiest() is some(set) {
    if selection.candidate(set) is some(bundle) {
      selection.try_pick(bundle, set, edit allotment, edit budget, edit rng)
    } else if not selection.back_up(edit allotment, edit budget) {
      return false
    }
  }

  true
}

type Selection {
  bundles: List<List<Size>>,
  kinds: List<Size>,  // Bundles of one kind can stand in for each other.
  counts: List<Size>,
  lacks: List<Size>,  // The classes that each set still needs.

  // The sizes of the bundles that are left, and one way for them to make up `lacks`.
  pieces: Pieces,
  plan: List<Pieces>,

  picks: List<Pick> = [],
  is_picked: List<Bool>,

  // What each set is known not to be able to take, given the picks so far, in the order found.
  bans: Set<(Size, Ban)> = Set(),

  next: List<Size>,  // For each set, the bundles before this one are picked or banned.
}

data Pick { bundle: Size, set: Size, earlier_bans: Size }

type Ban = size(Size) | kind(Size)

// The sets grow together, so that one doesn't take the sources that another needs to get started.
fn Selection.emptiest(self) -> Size? {
  var emptiest: Size? = none
  for set, lack in @lacks {
    if lack == 0 { continue }
    if emptiest is not some(best) or lack * @counts[best] > @lacks[best] * @counts[set] {
      emptiest = set
    }
  }

  emptiest
}

fn Selection.is_open(self, bundle: Size, set: Size) -> Bool {
  size = @bundles[bundle].size
  not @is_picked[bundle]
    and size <= @lacks[set]
    and not @bans.has((set, :size(size)))
    and not @bans.has((set, :kind(@kinds[bundle])))
}

fn Selection.candidate(edit self, set: Size) -> Size? {
  while @next[set] < @bundles.size {
    if @is_open(@next[set], set) { return @next[set] }
    @next[set] += 1
  }

  none
}

// Picks a bundle for a set, or else bans it there.
fn Selection.try_pick(
  edit self,
  bundle: Size,
  set: Size,
  edit allotment: Allotment,
  edit budget: Budget,
  edit rng: Rng,
) {
  size = @bundles[bundle].size
  if not @plan_for(size, set, edit budget, edit rng) {
    @bans.add((set, :size(size)))
    return
  }

  if not allotment.add_all(@bundles[bundle], set, edit budget) {
    budget.spend()
    @bans.add((set, :kind(@kinds[bundle])))
    return
  }

  @picks.push(Pick { bundle, set, earlier_bans: @bans.size })
  @is_picked[bundle] = true
  @lacks[set] -= size
  @pieces[size] -= 1
  @plan[set][size] -= 1
}

// Changes the plan, if need be, so that it gives this set a bundle of this size. Returns false if
// the numbers couldn't then be made up.
fn Selection.plan_for(
  edit self,
  size: Size,
  set: Size,
  edit budget: Budget,
  edit rng: Rng,
) -> Bool {
  if (@plan[set].get(size) else 0) > 0 { return true }

  var pieces = copy @pieces, lacks = copy @lacks
  pieces[size] -= 1
  lacks[set] -= size
  @plan = packing.pack(pieces, lacks, edit budget, edit rng) else return false
  @plan[set].increment(size)
  true
}

// Takes back the latest pick and bans it, until each set has enough classes open to it. Returns
// false if there's no pick left.
fn Selection.back_up(edit self, edit allotment: Allotment, edit budget: Budget) -> Bool {
  while @picks.pop() is some(Pick { bundle, set, earlier_bans }) {
    budget.spend()
    size = @bundles[bundle].size
    for class in @bundles[bundle] { allotment.remove(class) }
    @is_picked[bundle] = false
    @lacks[set] += size
    @pieces[size] += 1
    @plan[set].increment(size)

    for ban in @bans.keys()[earlier_bans..] { _ = @bans.swap_remove(ban) }
    for other, count in @counts {
      // Empty sets of one size can stand in for each other too.
      is_alike = count == @counts[set] and @lacks[other] == count and @lacks[set] == count
      if other == set or is_alike { @bans.add((other, :kind(@kinds[bundle]))) }
    }

    @next = List.filled(@counts.size, 0)
    if @has_enough_open() { return true }
  }

  false
}

fn Selection.has_enough_open(self) -> Bool {
  for set, lack in @lacks {
    var open = 0
    for bundle, classes in @bundles {
      if open >= lack { break }
      if @is_open(bundle, set) { open += classes.size }
    }

    if open < lack { return false }
  }

  true
}

// Decides which set each usable class and each source goes to. The held-out sets are numbered from
// 0, and the rest comes after them.
import random { Rng }
import ./allotment { Allotment }
import ./budget { Budget, OutOfDeadEnds }
import ./catalog { Catalog, Positive }
import ./cutting
import ./failures { SearchLimitReached }
import ./links
import ./needs { Needs }
import ./options { Options }
import ./packing
import ./selection { Growth }
import ./spare_sources

// The set of each class and each source in a catalog, if it has one.
pub data Placement { sets: List<Size?>, owners: List<Size?> }

// The number of classes in all the sets.
pub fn Placement.size(self) -> Size { @sets.count(set => set is not none) }

fn Placement.splits(self, group: [Size]) -> Bool {
  group.any(class => @sets[class] != @sets[group[0]])
}

// `counts` adds up to no more than the usable classes.
pub data Request {
  usable: List<Size>,
  lists: List<List<Size>>,
  counts: List<Size>,
  examples: Positive,
  questions: Positive,
}

// Returns none if there's certainly no way.
pub fn place(request: Request, catalog: Catalog, options: Options) -> Placement?
    fails SearchLimitReached {
  var rng = random.new(options.seed)
  groups = links.groups(request.usable, request.lists, catalog)
  found = {
    whole_groups(groups, request.counts, catalog, options.search_limit, edit rng)
      else split_groups(groups, request, catalog, options.search_limit, edit rng)
  } catch OutOfDeadEnds(_) {
    largest = groups.max_by(group => group.size) else panic("a search needs classes")
    fail SearchLimitReached {
      label: catalog.classes[largest[0]].label,
      search_limit: options.search_limit,
    }
  }

  var placement = try found
  set_count = request.counts.size + 1
  spare_sources.hand_out(edit placement.owners, placement.sets, set_count, catalog, edit rng)
  placement
}

// Returns none if there's no way, or if the limit doesn't settle that. No source has an owner yet,
// since only one set has each.
fn whole_groups(
  groups: [List<Size>],
  counts: [Size],
  catalog: Catalog,
  search_limit: Positive,
  edit rng: Rng,
) -> Placement? {
  pieces = packing.pieces_of(groups.map(group => group.size))
  var budget = Budget { dead_ends: search_limit }
  plan = try (packing.pack(pieces, counts, edit budget, edit rng) catch OutOfDeadEnds(_) { none })

  var sets_by_size = Map<Size, List<Size>>()
  for set, own in plan {
    for size, count in own { sets_by_size.get_or_insert(size, []).grow_by(count, set) }
  }

  var shuffled = copy groups, sets = List<Size?>.filled(catalog.classes.size, none)
  rng.shuffle(edit shuffled)
  for group in shuffled {
    set = sets_by_size.get_or_insert(group.size, []).pop() else counts.size
    for class in group { sets[class] = set }
  }

  Placement { sets, owners: List.filled(catalog.sources.size, none) }
}

// Only the sources that a set needs have an owner yet.
fn split_groups(
  groups: [List<Size>],
  request: Request,
  catalog: Catalog,
  search_limit: Positive,
  edit rng: Rng,
) -> Placement? {
  Request { usable, lists, counts, examples, questions } = request
  needs = Needs.new(catalog, usable, examples, questions, edit rng)
  if needs.cannot_be_met(groups, counts) { return none }

  // With only one group to split, there's no choosing among them.
  bundles = links.bundles(usable, lists)
  has_choice = groups.count(group => group.size > 1) > 1
  if has_choice and cutting.cut(groups, bundles, counts, needs, search_limit, rng) is some(cut) {
    return cut
  }

  var budget = Budget { dead_ends: search_limit }
  found = try search(bundles, counts, needs, edit budget, edit rng)
  with_fewer_splits(found, groups, request, needs, edit budget, edit rng) else found
}

// Searches again with only some of the groups that `found` split, first as many as there are
// held-out sets and then twice as many each time. It takes the first way that excludes no more.
fn with_fewer_splits(
  found: Placement,
  groups: [List<Size>],
  request: Request,
  needs: Needs,
  edit budget: Budget,
  edit rng: Rng,
) -> Placement? {
  var split = groups.filter(group => found.splits(group)), allowed = request.counts.size
  while allowed < split.size {
    // A group is kept together in the same way as a list.
    rng.shuffle(edit split)
    var together = groups.filter(group => not found.splits(group))
    together.extend(split[allowed..])
    together.extend(request.lists)
    bundles = links.bundles(request.usable, together)
    other =
      budget.sparingly((edit own) => search(bundles, request.counts, needs, edit own, edit rng))
    if other is some(fewer) and fewer.size() >= found.size() { return other }
    allowed *= 2
  }

  none
}

// Makes up the held-out sets from any of these bundles. Returns none if there's certainly no way.
pub fn search(
  take bundles: List<List<Size>>,
  counts: [Size],
  needs: Needs,
  edit budget: Budget,
  edit rng: Rng,
) -> Placement? {
  classes = bundles.sum(bundle => bundle.size)
  var allotment = try budget.restarting((earlier, edit own) => {
    rng.shuffle(edit bundles)
    if earlier > 0 {
      growth: Growth = if earlier % 2 == 1 { :compact } else { :clustered }
      return allot(bundles, counts, growth, needs, edit own, edit rng)
    }

    // The seed's own order stands, unless it's hard to settle or compact sets lose fewer classes.
    plain = try allot(bundles, counts, :in_order, needs, edit own, edit rng)
    if plain.size() == classes { return some(plain) }
    other = allot(bundles, counts, :compact, needs, edit own, edit rng) catch OutOfDeadEnds(_) {
      none
    }

    if other is some(compact) and compact.size() > plain.size() { other } else { some(plain) }
  })

  var sources = List.filled_by(needs.users.size, source => Size(source))
  rng.shuffle(edit sources)
  allotment.release_spare(sources)
  Placement { sets: allotment.sets, owners: allotment.owners }
}

// Fills the held-out sets, and then puts all the classes that it can in the rest.
fn allot(
  bundles: [List<Size>],
  counts: [Size],
  growth: Growth,
  needs: Needs,
  edit budget: Budget,
  edit rng: Rng,
) -> Allotment? {
  var allotment = Allotment.new(needs)
  if not selection.select(bundles, counts, growth, edit allotment, edit budget, edit rng) {
    return none
  }

  // The easiest go first. A class that can't join the rest now couldn't once it has more classes.
  rest = counts.size
  allotment.give_free(rest)
  waiting = bundles.flat_map(bundle => bundle).filter(class => allotment.sets[class] is none)
  lacks = List.filled_by(allotment.sets.size, class => allotment.lack(class, rest))
  var refused = Set<Size>()
  for class in waiting.sorted_by(class => lacks[class]) {
    kind = needs.kinds[class]
    if not refused.has(kind) and not allotment.add(class, rest, edit budget) { refused.add(kind) }
  }

  allotment
}

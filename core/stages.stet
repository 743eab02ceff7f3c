// Runs the stages of holding out, from the one that loses the fewest items to the one that's sure
// to find the sets if they exist:
//
//   1. Hold out whole groups.
//   2. Cut a line of groups, which splits no more of them than there are held-out sets.
//   3. If that excludes a class, look for cuts that exclude none.
//   4. If the line couldn't be cut, let any group be split, and then try to split fewer.
//
// Each has the whole `search_limit`. Only the last can make the call give up.
import random { Rng }
import ./budget { Budget, OutOfDeadEnds }
import ./catalog { Catalog, Positive }
import ./cutting { Line }
import ./failures { SearchLimitReached }
import ./links
import ./needs { Needs }
import ./options { Options }
import ./packing
import ./placement { Placement }
import ./spare_sources

// `counts` adds up to no more than the usable classes.
pub data Request {
  usable: List<Size>,
  lists: List<List<Size>>,
  counts: List<Size>,
  examples: Positive,
  questions: Positive,
}

// Returns none if there's certainly no way.
pub fn place(request: Request, catalog: Catalog, options: Options) -> Placement?
    fails SearchLimitReached {
  var rng = random.new(options.seed)
  groups = links.groups(request.usable, request.lists, catalog)
  found = run(groups, request, catalog, options.search_limit, edit rng) catch OutOfDeadEnds(_) {
    largest = groups.max_by(group => group.size) else panic("a search needs classes")
    fail SearchLimitReached {
      label: catalog.classes[largest[0]].label,
      search_limit: options.search_limit,
    }
  }

  var placed = try found
  set_count = request.counts.size + 1
  spare_sources.hand_out(edit placed.owners, placed.sets, set_count, catalog, edit rng)
  placed
}

// Only the sources that a set needs have an owner yet.
fn run(
  groups: [List<Size>],
  request: Request,
  catalog: Catalog,
  search_limit: Positive,
  edit rng: Rng,
) -> Placement? {
  Request { usable, lists, counts, examples, questions } = request

  // Stage 1.
  if whole_groups(groups, counts, catalog, search_limit, edit rng) is some(whole) { return whole }

  needs = Needs.new(catalog, usable, examples, questions, edit rng)
  if needs.cannot_be_met(groups, counts) { return none }
  bundles = links.bundles(usable, lists)

  // Stages 2 and 3. With only one group to split, there's no choosing among them.
  if groups.count(group => group.size > 1) > 1 {
    // The line gets a copy of the generator, so that a line that can't be cut has no effect on
    // what stage 4 finds. Advancing it here would change the sets that a seed gives.
    var line = Line.new(groups, bundles, counts, needs, copy rng)
    if line.cut(search_limit) is some(cut) {
      if cut.size() == usable.size { return cut }
      return line.cut_without_excluding(cut, search_limit) else cut
    }
  }

  // Stage 4, whose two searches share one budget.
  var budget = Budget { dead_ends: search_limit }
  found = try placement.search(bundles, counts, needs, edit budget, edit rng)
  with_fewer_splits(found, groups, request, needs, edit budget, edit rng) else found
}

// Returns none if there's no way, or if the limit doesn't settle that. No source has an owner yet,
// since only one set has each.
fn whole_groups(
  groups: [List<Size>],
  counts: [Size],
  catalog: Catalog,
  search_limit: Positive,
  edit rng: Rng,
) -> Placement? {
  pieces = packing.pieces_of(groups.map(group => group.size))
  var budget = Budget { dead_ends: search_limit }
  plan = try (packing.pack(pieces, counts, edit budget, edit rng) catch OutOfDeadEnds(_) { none })

  var sets_by_size = Map<Size, List<Size>>()
  for set, own in plan {
    for size, count in own { sets_by_size.get_or_insert(size, []).grow_by(count, set) }
  }

  var shuffled = copy groups, sets = List<Size?>.filled(catalog.classes.size, none)
  rng.shuffle(edit shuffled)
  for group in shuffled {
    set = sets_by_size.get_or_insert(group.size, []).pop() else counts.size
    for class in group { sets[class] = set }
  }

  Placement { sets, owners: List.filled(catalog.sources.size, none) }
}

// Searches again with only some of the groups that `found` split, first as many as there are
// held-out sets and then twice as many each time. It takes the first way that excludes no more.
fn with_fewer_splits(
  found: Placement,
  groups: [List<Size>],
  request: Request,
  needs: Needs,
  edit budget: Budget,
  edit rng: Rng,
) -> Placement? {
  var split = groups.filter(group => found.splits(group)), allowed = request.counts.size
  while allowed < split.size {
    // A group is kept together in the same way as a list.
    rng.shuffle(edit split)
    var together = groups.filter(group => not found.splits(group))
    together.extend(split[allowed..])
    together.extend(request.lists)
    bundles = links.bundles(request.usable, together)
    other = budget.sparingly(
      (edit own) => placement.search(bundles, request.counts, needs, edit own, edit rng)
    )
    if other is some(fewer) and fewer.size() >= found.size() { return other }
    allowed *= 2
  }

  none
}

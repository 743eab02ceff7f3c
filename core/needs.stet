// What each usable class needs of the sources that it shares with others, so that it can fill both
// sides within one set.
import random { Rng }
import ./both_sides
import ./catalog { Catalog, Positive }

// The number of items that a class has from a source, seen from either end.
pub data Stake { source: Size, size: Size }
pub data User { class: Size, size: Size }

// Classes with equal needs can stand in for each other, so a search only has to try one of them.
pub data Need {
  own: List<Size> = [],      // The sizes of the sources that no other usable class has.
  shared: List<Stake> = [],  // Largest first. It's empty if the class's own sources are enough.
  largest: Size = 0,         // The size of its largest source.
  fewest: Size = 0,          // The fewest of `shared` that could be enough.
}

pub type Needs {
  pub readonly classes: List<Need>,
  pub readonly kinds: List<Size>,  // For each class, a number that those with equal needs share.
  pub readonly users: List<List<User>>,  // For each source, the classes whose `shared` has it.
  examples: Positive,
  questions: Positive,
}

// `rng` decides which of a class's equally good sources are tried first.
pub fn Needs.new(
  catalog: Catalog,
  usable: [Size],
  examples: Positive,
  questions: Positive,
  edit rng: Rng,
) -> Needs {
  var user_counts = List.filled(catalog.sources.size, 0)
  for class in usable {
    for pile in catalog.classes[class].piles { user_counts[pile.source] += 1 }
  }

  var ranks = List.filled_by(catalog.sources.size, source => source)
  rng.shuffle(edit ranks)

  var classes = List.filled(catalog.classes.size, Need {})
  var users = List.filled(catalog.sources.size, List<User>())
  for class in usable {
    // One side can't use more of a source than this.
    stakes = catalog.classes[class].piles.map(pile => {
      Stake { source: pile.source, size: min(pile.items.size, max(examples, questions)) }
    })

    own = stakes.filter(stake => user_counts[stake.source] == 1).map(stake => stake.size)
    var shared = stakes.filter(stake => user_counts[stake.source] > 1)
    shared.sort_by(stake => (-stake.size, ranks[stake.source]))
    fewest = List.filled_by(shared.size, count => count).partition_point(count => {
      not both_sides.can_fill(
        copy own + shared[..count].map(stake => stake.size),
        examples,
        questions,
      )
    })

    if fewest == 0 { shared.clear() }
    for stake in shared { users[stake.source].push(User { class, size: stake.size }) }

    largest = stakes.map(stake => stake.size).max() else panic("a class has items")
    classes[class] = Need { own: own.sorted(), shared, largest, fewest }
  }

  var kind_by_need = Map<Need, Size>()
  kinds = classes.map(need => kind_by_need.get_or_insert(need, kind_by_need.size))
  Needs { classes, kinds, users, examples, questions }
}

// The needs of one group alone, with its classes numbered by their positions. Its sources get new
// numbers too, and the list has the old ones.
pub fn Needs.of_group(self, group: [Size]) -> (Needs, List<Size>) {
  var classes = group.map(class => @classes[class])
  var numbers = Map<Size, Size>(), users = List<List<User>>()
  for class, edit need in classes {
    for edit stake in need.shared {
      stake.source = numbers.get_or_insert(stake.source, numbers.size)
      users.grow_to(numbers.size, [])
      users[stake.source].push(User { class, size: stake.size })
    }
  }

  kinds = group.map(class => @kinds[class])
  (Needs { classes, kinds, users, examples: @examples, questions: @questions }, numbers.keys())
}

// The items that a class has beyond what both sides need, if it has just some of its shared
// sources.
pub fn Needs.spare(self, class: Size, has_source: fn(Size) -> Bool) -> Int {
  need = @classes[class]
  shared = need.shared.sum(stake => if has_source(stake.source) { stake.size } else { 0 })
  need.own.sum() + shared - @examples - @questions
}

// Whether a class with this many spare items can fill both sides, or none if that depends on how
// its sources divide. Filling one side first wastes less than one source.
pub fn Needs.is_surely_met(self, class: Size, spare: Int) -> Bool? {
  if spare < 0 { false } else if spare >= @classes[class].largest - 1 { true } else { none }
}

// Whether a class can fill both sides, if it has just some of its shared sources.
pub fn Needs.is_met(self, class: Size, has_source: fn(Size) -> Bool) -> Bool {
  if @is_surely_met(class, @spare(class, has_source)) is some(answer) { return answer }

  need = @classes[class]
  shared = need.shared.filter(stake => has_source(stake.source)).map(stake => stake.size)
  both_sides.can_fill(need.own + shared, @examples, @questions)
}

// The functions below only count sources. A search would have to try every way of dealing them out
// to find that 20 writers can't give three sets 7 each.

// Whether held-out sets of these sizes certainly can't be taken from these groups.
pub fn Needs.cannot_be_met(self, groups: [List<Size>], counts: [Size]) -> Bool {
  @need_too_many_sources(groups.flat_map(group => group), counts)
    or @need_too_many_groups(groups, counts)
}

// Whether held-out sets of these sizes certainly need more sources than there are.
fn Needs.need_too_many_sources(self, usable: [Size], counts: [Size]) -> Bool {
  rising = usable.map(class => @classes[class].fewest).sorted()
  counts.sum(count => rising[count - 1]) > @users.count(users => not users.is_empty())
}

// Whether held-out sets of these sizes certainly need parts of more groups than can be had, since a
// group only has the sources to be in so many sets.
fn Needs.need_too_many_groups(self, groups: [List<Size>], counts: [Size]) -> Bool {
  var totals = List<Int>(), parts = 0  // `totals` has the sizes of the largest groups, added up.
  for group in groups.sorted_by(each => -each.size) {
    totals.push((totals.last() else 0) + group.size)
    sources = Set.of(group.flat_map(class => @classes[class].shared.map(stake => stake.source)))
    fewest = group.map(class => @classes[class].fewest).min() else panic("a group has classes")
    parts += if fewest == 0 { group.size } else { sources.size / fewest }
  }

  counts.sum(count => totals.partition_point(classes => classes < count) + 1) > parts
}

// Looks among `others` for classes that need more sources than are open to them and to `first`.
// Each is in a different set, so no source can serve two of them. It may miss such a crowd.
pub fn Needs.crowd(
  self,
  first: Size,
  others: [Size],
  sets: [Size?],
  is_open: fn(Size, Size) -> Bool,
) -> List<Size>? {
  var crowd: List<Size> = [first], sources = Set<Size>(), needed = 0, left = copy others
  loop {
    latest = crowd[crowd.size - 1]
    needed += @classes[latest].fewest
    for stake in @classes[latest].shared {
      if is_open(latest, stake.source) { sources.add(stake.source) }
    }

    if needed > sources.size { return crowd }

    // The next is the one whose need most exceeds the new sources that it brings.
    left.retain(other => sets[other] != sets[latest])
    excesses = left.map(other => {
      need = @classes[other]
      need.fewest
        - need.shared.count(stake => not sources.has(stake.source) and is_open(other, stake.source))
    })

    best = try excesses.find_max_by(excess => excess)
    if excesses[best] <= 0 { return none }
    crowd.push(left[best])
  }
}

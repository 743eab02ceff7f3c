// Compares `hold_out` with a slow model, on collections small enough to try everything.
import random
import ../episodes {
  CannotHoldOut, Division, Exclusion, Item, LeftOut, Options, Positive, SearchLimitReached,
  TooFewClasses, hold_out,
}
import ./helpers { Tag, items_from, sets_of, sources_of, tagged_items }
import ./recount { unfillable }

data Case {
  items: List<Item>,
  examples: Positive,
  questions: Positive,
  counts: List<Positive>,
  options: Options,
}

fn Case.run(self) -> Division { hold_out(@items, @examples, @questions, @counts, @options) }

fn labels_of(items: [Item]) -> List<Text> { Set.of(items.map(item => item.label)).keys() }

// The classes that can fill both sides from these items.
fn Case.filling(self, items: [Item]) -> List<Text> {
  unfit = unfillable(items, @examples, @questions)
  labels_of(items).filter(label => not unfit.any(each => each.label == label))
}

// Every way of giving each of `things` things one of `sets` sets.
fn every_way(things: Size, sets: Size) -> List<List<Int>> {
  List.filled_by(sets.pow(things), way => List.filled_by(things, at => way / sets.pow(at) % sets))
}

// For each sharing out of the sources, the classes that each set could then have.
fn Case.sharings(self) -> List<List<List<Text>>> {
  sources = Set.of(@items.map(item => item.source)).keys()
  by_sources = every_way(sources.size, 2).map(kept => {
    @filling(@items.filter(item => kept[sources.find(item.source) else panic("listed")] == 1))
  })

  sharings = every_way(sources.size, @counts.size + 1).map(owners => {
    List.filled_by(@counts.size + 1, set => {
      var kept = 0
      for at, owner in owners { kept += Int(owner == set) << at }
      by_sources[kept]
    })
  })

  Set.of(sharings).keys()
}

fn is_allowed(sets: [List<Text>], sharings: [List<List<Text>>]) -> Bool {
  sharings.any(sharing => {
    List.filled_by(sets.size, at => at).all(at => sets[at].all(label => sharing[at].has(label)))
  })
}

// Every choice of held-out classes that has the right numbers, and keeps the lists together.
fn Case.choices(self, usable: [Text]) -> List<List<List<Text>>> {
  lists = @options.confusable.map(list => list.filter(label => usable.has(label)))
  every_way(usable.size, @counts.size + 1).filter_map(way => {
    var sets = List.filled(@counts.size + 1, List<Text>())
    for at, set in way { sets[set].push(usable[at]) }
    sets.truncate(@counts.size)
    if sets.map(set => Int(set.size)) != @counts.map(count => Int(count)) { return none }
    splits_a_list = sets.any(set => {
      lists.any(list => list.any(label => set.has(label)) and not list.all(label => set.has(label)))
    })

    if splits_a_list { none } else { some(sets) }
  })
}

// Whether no held-out class shares a source with a usable class outside its set.
fn Case.is_whole_groups(self, sets: [List<Text>], usable: [Text]) -> Bool {
  items = @items.filter(item => usable.has(item.label))
  sets.all(set => {
    items.all(a => items.all(b => a.source != b.source or set.has(a.label) == set.has(b.label)))
  })
}

fn Case.expect_items_accounted_for(self, division: Division) {
  sets = sets_of(division)
  var positions = List.filled(sets.size, List<Size>()), left_out = List<LeftOut>()
  for position, item in @items {
    own = sets.find_where(set => set.labels.has(item.label)) else {
      left_out.push(LeftOut { position, reason: :class_excluded })
      continue
    }

    expect sets.count(set => set.labels.has(item.label)) == 1
    expect sets.count(set => sources_of(set).has(item.source)) == 1
    owner = sets.find_where(set => sources_of(set).has(item.source)) else panic("counted")
    if owner == own {
      positions[own].push(position)
    } else if owner == @counts.size {
      left_out.push(LeftOut { position, reason: :source_went_to(:rest) })
    } else {
      left_out.push(LeftOut { position, reason: :source_went_to(:held_out(owner)) })
    }
  }

  expect division.left_out == left_out and sets.map(set => set.positions) == positions
  for set in sets {
    expect set.items == set.positions.map(at => @items[at])
    expect set.labels == labels_of(@items).filter(label => set.labels.has(label))
    expect @filling(set.items).sorted() == set.labels.sorted()
    expect set.confusable
      == @options.confusable.map(list => list.filter(label => set.labels.has(label)))
  }
}

fn Case.expect_true_exclusions(self, division: Division, sharings: [List<List<Text>>]) {
  placed = sets_of(division).map(set => set.labels)
  unfit = unfillable(@items, @examples, @questions)
  missing = labels_of(@items).filter(label => not placed.any(set => set.has(label)))
  expect division.excluded == missing.map(label => {
    if unfit.first_where(each => each.label == label) is some(exclusion) { return exclusion }

    var joined = copy placed
    joined[@counts.size].push(label)
    expect not is_allowed(joined, sharings)

    own = @items.filter(item => item.label == label)
    sources = Set.of(own.map(item => item.source)).size
    Exclusion { label, reason: :sources_taken, items: own.size, sources }
  })
}

// Returns the name of what happened.
fn Case.compare_with_model(self) -> Text {
  usable = @filling(@items)
  needed = @counts.sum(count => Int(count))
  if needed > usable.size {
    excluded = unfillable(@items, @examples, @questions)
    size = usable.size
    expect @run() fails TooFewClasses { needed, usable: size, excluded }
    return "too few"
  }

  sharings = @sharings()
  possible = @choices(usable).filter(sets => is_allowed(sets, sharings))
  division = @run() catch problem {
    if problem is SearchLimitReached(_) { return "gave up" }
    expect problem is CannotHoldOut(_) and possible.is_empty()
    return "cannot"
  }

  held_out = division.held_out.map(set => set.labels)
  expect possible.has(held_out) and @run() == division
  @expect_items_accounted_for(division)
  @expect_true_exclusions(division, sharings)
  if possible.any(sets => @is_whole_groups(sets, usable)) {
    expect @is_whole_groups(held_out, usable)
    expect division.left_out.all(each => not usable.has(@items[each.position].label))
    return "whole groups"
  }

  if division.excluded.any(each => each.reason == :sources_taken) { "taken" } else { "split" }
}

// A few classes on a few sources. Some are copies of others, and some are listed together.
fn crowded_case(seed: Int, search_limit: Positive) -> Case {
  var rng = random.new(seed), classes = List<List<Int>>()
  sources = List.filled_by(rng.between(4, 7), source => source)
  examples = rng.between(1, 2)
  questions = rng.between(1, 1 + rng.below(3))
  for _ in 0..rng.between(3, 6) {
    own = rng.sample(sources, rng.between(2, 2 + rng.below(sources.size - 1)))
    fresh = own.flat_map(source => List.filled(rng.between(1, questions + 1), source))
    classes.push(if rng.chance(0.25) { rng.choice(classes) else fresh } else { fresh })
  }

  var items = items_from(classes)
  rng.shuffle(edit items)
  confusable = List.filled_by(rng.below(5) / 2, _ => rng.sample(labels_of(items), rng.below(4)))
  counts = List.filled_by(
    rng.between(1, if sources.size == 7 { 2 } else { 3 }),
    _ => Positive(1 + rng.below(3) / 2),
  )
  Case { items, examples, questions, counts, options: Options { seed, confusable, search_limit } }
}

test "hold_out succeeds, excludes and refuses exactly when trying everything says that it should" {
  var outcomes = Map<Text, Int>()
  for seed in 0..600 {
    outcomes.increment(crowded_case(seed, 100_000).compare_with_model())
  }

  expect outcomes.keys().sorted() == ["cannot", "split", "taken", "too few", "whole groups"]
  expect outcomes.all((_, count) => count >= 5)
}

test "a search that's cut short never guesses" {
  var outcomes = Map<Text, Int>()
  for seed in 600..1_000 {
    outcomes.increment(crowded_case(seed, 1 + seed % 3).compare_with_model())
  }

  expect outcomes.size == 6 and outcomes["gave up"] >= 5
}

test "holding out from any crowded collection follows the model" (seed: Int) {
  expect crowded_case(seed, 100_000).compare_with_model() != "gave up"
}

type Few = Int where 1 <= it <= 2
type Tags = List<(Tag, Tag)> where it.size <= 30
type Counts = List<Few> where it.size <= 2

test "holding out from any small collection follows the model" (
  tags: Tags,
  examples: Few,
  questions: Few,
  counts: Counts,
  seed: Int,
) {
  items = tagged_items(tags)
  options = Options { seed }
  case = Case { items, examples, questions, counts: counts.map(count => Positive(count)), options }
  expect case.compare_with_model() != "gave up"
}

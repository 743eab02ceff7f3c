// Groups the caller's items by class and source, and says which classes can't be used.
import ./both_sides
import ./collection {
  class_of, fills_both_sides, labels_in, source_sizes, sources_in, usable_classes,
}

pub type Positive = Int where it >= 1

pub data Item {
  id: Text,      // No two items may have the same one.
  label: Text,   // The item's class.
  source: Text,  // What it came from, such as a recording, a writer or a photo shoot.
}

// The items that one class has from one source. They're positions in the caller's list.
pub data Pile { source: Size, items: List<Size> }

// `shared_sources` counts its sources that another class has too.
pub data Class { label: Text, piles: List<Pile>, shared_sources: Size = 0 }

// The numbers of an item's class and source.
pub data Place { class: Size, source: Size }

// Classes and sources are numbered in the order in which they first appear.
pub type Catalog {
  pub readonly classes: List<Class>,
  pub readonly class_by_label: Map<Text, Size>,
  pub readonly sources: List<Text>,
  pub readonly places: List<Place>,  // For each item.
  pub readonly items: ProofOnly<List<Item>>,
}
  claim @classes.map(class => class.label) == labels_in(@items)
  claim is_numbering(@class_by_label, labels_in(@items))
  claim @sources == sources_in(@items)
  claim are_places_of(@places, @items)
  claim every class in @classes {
    are_piles_of(class.piles, class_of(class.label, @items), @sources)
  }

pub data DuplicateId { id: Text }

DuplicateId is Shown {
  fn text(self) -> Text { "more than one item has the id \"{@id}\"" }
}

// Whether `numbers` has just these names, each with its position.
spec fn is_numbering(numbers: Map<Text, Size>, names: [Text]) -> Bool {
  numbers.size == names.size
    and every at, entry in numbers.entry_list() { entry.key == names[at] and entry.value == at }
}

spec fn are_places_of(places: [Place], items: [Item]) -> Bool {
  places.size == items.size and every at, place in places {
    labels_in(items).get(place.class) == items[at].label
      and sources_in(items).get(place.source) == items[at].source
  }
}

// Whether there's a pile of the right size for each source of the class's `own` items.
spec fn are_piles_of(piles: [Pile], own: [Item], sources: [Text]) -> Bool {
  piles.size == sources_in(own).size and every at, pile in piles {
    pile.source < sources.size
      and sources[pile.source] == sources_in(own)[at]
      and pile.items.size == source_sizes(own)[at]
  }
}

pub fn Catalog.of(items: [Item]) -> Catalog {
  claim succeeds == collection.has_different_ids(items)
  claim if fails DuplicateId { id } { items.count(item => item.id == id) >= 2 }
  claim if succeeds { result.items == items }

  var ids = Set<Str>(), source_by_name = Map<Text, Size>(), class_by_label = Map<Text, Size>()
  var classes = List<Class>(), pile_by_class_and_source = Map<(Size, Size), Size>()
  var places = List<Place>()
  for at, item in items {
    spec done = items[..at]

    invariant done.all_distinct(each => each.id)
    invariant every each in done { ids.has(each.id) }
    invariant every id in ids {
      any each in done { each.id == id }
    }

    invariant is_numbering(source_by_name, sources_in(done))
    invariant is_numbering(class_by_label, labels_in(done))
    invariant are_places_of(places, done)
    invariant classes.size == labels_in(done).size
    invariant every id, each in classes { each.label == labels_in(done)[id] }
    invariant every each in classes {
      are_piles_of(each.piles, class_of(each.label, done), sources_in(done))
    }

    invariant every id, each in classes {
      every index, pile in each.piles { pile_by_class_and_source.get((id, pile.source)) == index }
    }

    invariant every key, index in pile_by_class_and_source {
      key.0 < classes.size
        and index < classes[key.0].piles.size
        and classes[key.0].piles[index].source == key.1
    }

    // An item that's listed twice could be its own example.
    if not ids.add(item.id) { fail DuplicateId { id: item.id } }

    proof {
      prove items[..at + 1] == items[..at] + [item]
      collection.one_more_item(items[..at], item)
    }

    source = source_by_name.get_or_insert(item.source, source_by_name.size)
    class = class_by_label.get_or_insert(item.label, classes.size)
    if class == classes.size { classes.push(Class { label: item.label, piles: [] }) }
    places.push(Place { class, source })

    spec before = classes
    prove are_piles_of(
      before[class].piles,
      class_of(item.label, items[..at]),
      sources_in(items[..at + 1]),
    )
    prove every id, each in before {
      id == class
        or (each.label != item.label
          and class_of(each.label, items[..at + 1]) == class_of(each.label, items[..at]))
    }

    prove every id, each in before {
      id == class
        or are_piles_of(
          each.piles,
          class_of(each.label, items[..at + 1]),
          sources_in(items[..at + 1]),
        )
    }

    edit piles = classes[class].piles
    pile = pile_by_class_and_source.get_or_insert((class, source), piles.size)
    if pile == piles.size { piles.push(Pile { source, items: [] }) }
    piles[pile].items.push(at)
    proof one_more_in_pile(
      before[class].piles,
      piles,
      pile,
      class_of(item.label, items[..at]),
      item,
      sources_in(items[..at + 1]),
    )
    prove class_of(item.label, items[..at + 1]) == class_of(item.label, items[..at]) + [item]
  }

  count_shared_sources(edit classes, source_by_name.size)
  Catalog {
    classes,
    class_by_label,
    sources: source_by_name.keys(),
    places,
    items: proof_only(items),
  }
}

fn count_shared_sources(edit classes: [Class], source_count: Size) {
  var classes_per_source = List.filled(source_count, 0)
  for class in classes {
    for pile in class.piles { classes_per_source[pile.source] += 1 }
  }

  for edit class in classes {
    class.shared_sources = class.piles.count(pile => classes_per_source[pile.source] > 1)
  }
}

// The number of items from each of the class's sources.
pub fn Class.sizes(self) -> List<Size> { @piles.map(pile => pile.items.size) }

pub table Reason      | explanation: Str {
  too_few_items       | "it has too few items to fill both sides"
  one_source          | "all its items have one source, which can't be on both sides"
  sources_dont_divide | "no division of its sources gives both sides enough items"
  fits_no_trial       | "any trial with it would have a source on both sides, through another class"
  sources_taken       | "the sources that it needs went to other classes' sets"
}

// Says why a class can't be used, or returns none if it can.
pub fn reason_to_exclude(sizes: [Size], examples: Positive, questions: Positive) -> Reason? {
  claim (result is none) == both_sides.can_be_divided(sizes, examples, questions)
  claim (result == :too_few_items) == (sizes.sum() < examples + questions)
  claim (result == :one_source) == (sizes.sum() >= examples + questions and sizes.size == 1)

  proof both_sides.needs_enough(sizes, examples, questions)
  total = sizes.sum(size => Int(size))
  if examples > total or questions > total - examples { return :too_few_items }
  if both_sides.can_fill(sizes, examples, questions) { return none }
  if sizes.size == 1 { :one_source } else { :sources_dont_divide }
}

pub data Exclusion { label: Text, reason: Reason, items: Size, sources: Size }

Exclusion is Shown {
  fn text(self) -> Text {
    counts = "{@items.with_noun("item", "items")}, {@sources.with_noun("source", "sources")}"
    "{@label} ({counts}): {@reason.explanation}"
  }
}

// Whether its counts are those of its class, and its reason is the first that applies. Of
// `fits_no_trial` and `sources_taken`, this says only that the class could fill both sides alone.
pub spec fn Exclusion.is_true_of(self, items: [Item], examples: Int, questions: Int) -> Bool {
  opaque
  own = class_of(@label, items)
  has_enough = own.size >= examples + questions
  labels_in(items).has(@label)
    and @items == own.size
    and @sources == sources_in(own).size
    and (@reason is :fits_no_trial | :sources_taken) == fills_both_sides(own, examples, questions)
    and (@reason == :too_few_items) == (not has_enough)
    and (@reason == :one_source) == (has_enough and @sources == 1)
}

pub spec fn is_listed(label: Str, excluded: [Exclusion]) -> Bool {
  any exclusion in excluded { exclusion.label == label }
}

// Every class that can't fill both sides is listed, none is listed twice, and each entry is true.
pub spec fn are_exclusions_of(
  excluded: [Exclusion],
  items: [Item],
  examples: Int,
  questions: Int,
) -> Bool {
  (every label in labels_in(items) {
    fills_both_sides(class_of(label, items), examples, questions) or is_listed(label, excluded)
  })
    and excluded.all_distinct(exclusion => exclusion.label)
    and every exclusion in excluded { exclusion.is_true_of(items, examples, questions) }
}

pub spec fn has_reason(excluded: [Exclusion], reason: Reason) -> Bool {
  any exclusion in excluded { exclusion.reason == reason }
}

pub fn Class.exclusion(self, reason: Reason) -> Exclusion {
  Exclusion {
    label: @label,
    reason,
    items: @piles.sum(pile => pile.items.size),
    sources: @piles.size,
  }
}

pub fn Catalog.exclusion_for(
  self,
  id: Size,
  examples: Positive,
  questions: Positive,
) -> Exclusion? {
  require id < @classes.size
  spec label = @classes[id].label
  claim (result is none) == fills_both_sides(class_of(label, @items), examples, questions)
  claim if result is some(exclusion) {
    exclusion.label == label
      and exclusion.is_true_of(@items, examples, questions)
      and exclusion.reason is not (:fits_no_trial | :sources_taken)
  }

  proof counts_class(self, id)
  class = @classes[id]
  class.exclusion(try reason_to_exclude(class.sizes(), examples, questions))
}

// For a class that can fill both sides alone, but that a search has found no place for.
pub fn Catalog.misfit(self, id: Size, reason: Reason) -> Exclusion {
  require id < @classes.size, reason is :fits_no_trial | :sources_taken
  claim result.label == @classes[id].label and result.reason == reason
  claim every examples: Positive {
    every questions: Positive {
      if fills_both_sides(class_of(result.label, @items), examples, questions) {
        result.is_true_of(@items, examples, questions)
      }
    }
  } by {
    both_sides.needs_enough(source_sizes(class_of(result.label, @items)), examples, questions)
  }

  proof counts_class(self, id)
  @classes[id].exclusion(reason)
}

// The classes that can fill both sides.
pub fn Catalog.usable(self, examples: Positive, questions: Positive) -> List<Size> {
  claim result.size == usable_classes(@items, examples, questions)

  var usable = List<Size>()
  for id in 0..@classes.size {
    invariant usable.size == labels_in(@items)[..id]
      .count(label => fills_both_sides(class_of(label, @items), examples, questions))

    if @exclusion_for(id, examples, questions) is none { usable.push(id) }
  }

  usable
}

// The classes that can't fill both sides, along with any others whose sources were `taken`.
pub fn Catalog.exclusions(
  self,
  examples: Positive,
  questions: Positive,
  taken: Set<Size> = Set(),
) -> List<Exclusion> {
  claim are_exclusions_of(result, @items, examples, questions)
  claim not has_reason(result, :fits_no_trial)
  claim if taken.is_empty() { not has_reason(result, :sources_taken) }
  claim if taken.is_empty() {
    result.size == @classes.size - usable_classes(@items, examples, questions)
  }

  var excluded = List<Exclusion>()
  for id in 0..@classes.size {
    spec done = labels_in(@items)[..id]

    invariant every each in excluded { done.has(each.label) }
    invariant every label in done {
      fills_both_sides(class_of(label, @items), examples, questions) or is_listed(label, excluded)
    }

    if @exclusion_for(id, examples, questions) is some(exclusion) {
      excluded.push(exclusion)
    } else if taken.has(id) {
      excluded.push(@misfit(id, :sources_taken))
    }
  }

  excluded
}

proof fn counts_class(catalog: Catalog, id: Int) {
  require 0 <= id < catalog.classes.size

  piles = catalog.classes[id].piles
  own = class_of(catalog.classes[id].label, catalog.items)
  claim piles.map(pile => pile.items.size) == source_sizes(own)
  claim piles.sum(pile => pile.items.size) == own.size and source_sizes(own).sum() == own.size

  collection.sizes_add_up(own)
}

proof fn one_more_in_pile(
  before: [Pile],
  after: [Pile],
  pile: Int,
  own: [Item],
  item: Item,
  sources: [Text],
) {
  require are_piles_of(before, own, sources)
  require 0 <= pile <= before.size, after.size == max(before.size, pile + 1)
  require after[pile].source < sources.size, sources[after[pile].source] == item.source
  require every at, each in before {
    after[at].source == each.source and after[at].items.size == each.items.size + Int(at == pile)
  }

  require if pile == before.size {
    after[pile].items.size == 1 and every each in before { sources[each.source] != item.source }
  }

  claim are_piles_of(after, own + [item], sources)

  collection.one_more_size(own, item)
}

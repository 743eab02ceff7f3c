// Groups the caller's items by class and source, and says which classes can't be used.
import ./split

pub type Positive = Int where it >= 1

pub data Item {
  id: Text,      // No two items may have the same one.
  label: Text,   // The item's class.
  source: Text,  // What it came from, such as a recording, a writer or a photo shoot.
}

// The items that one class has from one source. They're positions in the caller's list.
pub data Pile { source: Size, items: List<Size> }

// `shared_sources` counts its sources that another class has too.
pub data Class { label: Text, piles: List<Pile>, shared_sources: Size = 0 }

// Classes and sources are numbered in the order in which they first appear.
pub data Catalog { classes: List<Class>, class_by_label: Map<Text, Size>, sources: List<Text> }

pub data DuplicateId { id: Text }

DuplicateId is Shown {
  fn text(self) -> Text { "more than one item has the id \"{@id}\"" }
}

pub fn Catalog.of(items: [Item]) -> Catalog {
  var ids = Set<Str>(), source_by_name = Map<Text, Size>(), class_by_label = Map<Text, Size>()
  var classes = List<Class>(), pile_by_class_and_source = Map<(Size, Size), Size>()
  for at, item in items {
    // An item that's listed twice could be its own example.
    if not ids.add(item.id) { fail DuplicateId { id: item.id } }

    source = source_by_name.get_or_insert(item.source, source_by_name.size)
    class = class_by_label.get_or_insert(item.label, classes.size)
    if class == classes.size { classes.push(Class { label: item.label, piles: [] }) }

    edit piles = classes[class].piles
    pile = pile_by_class_and_source.get_or_insert((class, source), piles.size)
    if pile == piles.size { piles.push(Pile { source, items: [] }) }
    piles[pile].items.push(at)
  }

  count_shared_sources(edit classes, source_by_name.size)
  Catalog { classes, class_by_label, sources: source_by_name.keys() }
}

fn count_shared_sources(edit classes: [Class], source_count: Size) {
  var classes_per_source = List.filled(source_count, 0)
  for class in classes {
    for pile in class.piles { classes_per_source[pile.source] += 1 }
  }

  for edit class in classes {
    class.shared_sources = class.piles.count(pile => classes_per_source[pile.source] > 1)
  }
}

// The number of items from each of the class's sources.
pub fn Class.sizes(self) -> List<Size> { @piles.map(pile => pile.items.size) }

pub table Reason      | explanation: Str {
  too_few_items       | "it has too few items to fill both sides"
  one_source          | "all its items have one source, which can't be on both sides"
  sources_dont_divide | "no division of its sources gives both sides enough items"
  fits_no_trial       | "any trial with it would have a source on both sides, through another class"
}

// Says why a class can't be used, or returns none if it can.
pub fn reason_to_exclude(sizes: [Size], examples: Positive, questions: Positive) -> Reason? {
  claim (result is none) == split.can_be_divided(sizes, examples, questions)
  claim if result == :too_few_items { sizes.sum() < examples + questions }
  claim if result == :one_source { sizes.size == 1 }

  proof split.needs_enough(sizes, examples, questions)
  total = sizes.sum(size => Int(size))
  if examples > total or questions > total - examples { return :too_few_items }
  if split.can_fill(sizes, examples, questions) { return none }
  if sizes.size == 1 { :one_source } else { :sources_dont_divide }
}

pub data Exclusion { label: Text, reason: Reason, items: Size, sources: Size }

Exclusion is Shown {
  fn text(self) -> Text {
    counts = "{@items.with_noun("item", "items")}, {@sources.with_noun("source", "sources")}"
    "{@label} ({counts}): {@reason.explanation}"
  }
}

pub fn Class.exclusion(self, reason: Reason) -> Exclusion {
  Exclusion {
    label: @label,
    reason,
    items: @piles.sum(pile => pile.items.size),
    sources: @piles.size,
  }
}

pub fn Class.exclusion_for(self, examples: Positive, questions: Positive) -> Exclusion? {
  @exclusion(try reason_to_exclude(@sizes(), examples, questions))
}

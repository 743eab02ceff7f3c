// Records how evenly everything was used. It counts the finished trials, and not what the sampler
// meant to do.
import ./catalog { Catalog, Exclusion, Item, is_listed }
import ./collection { labels_in, sources_in }
import ./meetings { count_meetings, times_met }
import ./tally { times_asked, times_drawn, times_shown }
import ./trial { Episode }

// How many times something was on each side.
pub data Uses { examples: Size = 0, questions: Size = 0 }

pub fn Uses.total(self) -> Size { @examples + @questions }

fn Uses.add(edit self, other: Uses) {
  @examples += other.examples
  @questions += other.questions
}

// Sums up how many times each of several things was used.
pub data Spread {
  least: Size,
  most: Size,
  unused: Size,  // How many were never used.

  // Jain's index. It's 1 if all were used equally, and 0.25 if a quarter of them shared all the
  // use.
  evenness: F64,
}

// This leaves out `evenness`, which is only tested.
pub spec fn Spread.is_true_of(self, counts: [Int]) -> Bool {
  @unused == counts.count(count => count == 0)
    and (every count in counts { @least <= count <= @most })
    and if counts.size == 0 {
      @least == 0 and @most == 0
    } else {
      counts.has(@least) and counts.has(@most)
    }
}

fn Spread.of(counts: [Size]) -> Spread {
  claim result.is_true_of(counts)

  total = counts.sum(count => F64(count))
  squares = counts.sum(count => F64(count) * F64(count))
  least = counts.min() else 0
  most = counts.max() else 0
  evenness = if least == most { 1.0 } else { total * total / (F64(counts.size) * squares) }
  Spread { least, most, unused: counts.count(count => count == 0), evenness }
}

Spread is Shown {
  fn text(self) -> Text {
    "{@least} to {@most} uses each, {@unused} unused, evenness {@evenness.to_fixed(3)}"
  }
}

// `item_spread` compares the class's items with each other.
pub data ClassUsage { label: Text, trials: Size, uses: Uses, item_spread: Spread }

pub data SourceUsage { source: Text, uses: Uses }

// Only `items` covers the excluded classes. The rest leaves them out, along with their items and
// any source that only they have. Classes and sources are in the order in which they first appear.
pub data Usage {
  items: List<Uses>,  // For each of the caller's items.
  classes: List<ClassUsage>,
  sources: List<SourceUsage>,
  item_spread: Spread,
  class_spread: Spread,  // Of the number of trials that each class was in.
  source_spread: Spread,

  // For each list of confusable classes, the number of trials that had at least two of them.
  confusable_trials: List<Size>,
}

// The uses of those items that pass a test.
pub spec fn uses_where(uses: [Uses], items: [Item], is_counted: fn(Item) -> Bool) -> [Uses] {
  last = uses.last() else return []
  earlier = uses_where(uses[..uses.size - 1], items, is_counted)
  if items.get(uses.size - 1) is some(item) and is_counted(item) {
    earlier + [last]
  } else {
    earlier
  }
}

pub spec fn totals(uses: [Uses]) -> [Int] { uses.map(each => each.examples + each.questions) }

pub spec fn Uses.is_sum_of(self, parts: [Uses]) -> Bool {
  @examples == parts.sum(part => part.examples) and @questions == parts.sum(part => part.questions)
}

pub spec fn class_uses(label: Str, uses: [Uses], items: [Item]) -> [Uses] {
  uses_where(uses, items, item => item.label == label)
}

pub spec fn usable_uses(uses: [Uses], items: [Item], excluded: [Exclusion]) -> [Uses] {
  uses_where(uses, items, item => not is_listed(item.label, excluded))
}

pub spec fn source_uses(source: Str, uses: [Uses], items: [Item]) -> [Uses] {
  uses_where(uses, items, item => item.source == source)
}

pub spec fn has_usable_item(source: Str, items: [Item], excluded: [Exclusion]) -> Bool {
  any item in items {
    item.source == source and not is_listed(item.label, excluded)
  }
}

// The uses of its items, and the trials of its classes and lists, are those of these episodes.
pub spec fn Usage.counts(self, episodes: [Episode], lists: [List<Text>]) -> Bool {
  opaque
  (every at, uses in @items {
    uses.examples == times_shown(at, episodes) and uses.questions == times_asked(at, episodes)
  })
    and (every class in @classes { class.trials == times_drawn(class.label, episodes) })
    and @confusable_trials == lists.map(list => times_met(list, episodes))
}

// It has just the usable classes and their sources, and its totals and spreads follow from the uses
// of the items and the trials of the classes.
pub spec fn Usage.adds_up(self, items: [Item], excluded: [Exclusion]) -> Bool {
  opaque
  @items.size == items.size
    and @classes.map(class => class.label)
      == labels_in(items).filter(label => not is_listed(label, excluded))
    and (every class in @classes {
      own = class_uses(class.label, @items, items)
      class.uses.is_sum_of(own) and class.item_spread.is_true_of(totals(own))
    })
    and @sources.map(each => each.source)
      == sources_in(items).filter(source => has_usable_item(source, items, excluded))
    and (every each in @sources { each.uses.is_sum_of(source_uses(each.source, @items, items)) })
    and @item_spread.is_true_of(totals(usable_uses(@items, items, excluded)))
    and @class_spread.is_true_of(@classes.map(class => class.trials))
    and @source_spread.is_true_of(totals(@sources.map(each => each.uses)))
}

pub fn record(
  episodes: [Episode],
  catalog: Catalog,
  excluded: [Exclusion],
  confusable: [List<Text>],
) -> Usage {
  claim result.adds_up(catalog.items, excluded)
  claim result.counts(episodes, confusable)
  claim every episode in episodes { episode.leaves_out(excluded) }

  items = tally.count_uses(episodes, catalog.places.size)
  trials = tally.count_trials(episodes, catalog)

  // The search isn't proved, so a bug in it could exclude a class that it had already drawn.
  for exclusion in excluded {
    if trials[catalog.class_by_label[exclusion.label]] > 0 { panic("an excluded class was drawn") }
  }

  classes = class_usage(items, trials, catalog, excluded)
  sources = source_usage(items, catalog, excluded)
  item_spread = Spread.of(usable_totals(items, catalog, excluded))
  class_spread = Spread.of(classes.map(class => class.trials))
  source_spread = Spread.of(sources.map(source => source.uses.total()))
  confusable_trials = count_meetings(episodes, confusable)
  Usage { items, classes, sources, item_spread, class_spread, source_spread, confusable_trials }
}

fn usable_by_class(catalog: Catalog, excluded: [Exclusion]) -> List<Bool> {
  claim result == labels_in(catalog.items).map(label => not is_listed(label, excluded))

  excluded_labels = Set.of(excluded.map(exclusion => exclusion.label))
  catalog.classes.map(class => not excluded_labels.has(class.label))
}

fn class_usage(
  uses: [Uses],
  trials: [Size],
  catalog: Catalog,
  excluded: [Exclusion],
) -> List<ClassUsage> {
  proved require uses.size == catalog.items.size
  claim result.map(class => class.label)
    == labels_in(catalog.items).filter(label => not is_listed(label, excluded))
  claim every class in result {
    any id, label in labels_in(catalog.items) {
      class.label == label and trials.get(id) == class.trials
    }
  }

  claim every class in result {
    own = class_uses(class.label, uses, catalog.items)
    class.uses.is_sum_of(own) and class.item_spread.is_true_of(totals(own))
  }

  is_usable = usable_by_class(catalog, excluded)
  var sums = List.filled(catalog.classes.size, Uses {})
  var counts = List.filled(catalog.classes.size, List<Size>())
  for at, place in catalog.places {
    invariant every id, label in labels_in(catalog.items) {
      sums[id].is_sum_of(class_uses(label, uses[..at], catalog.items))
    }

    invariant every id, label in labels_in(catalog.items) {
      counts[id] == totals(class_uses(label, uses[..at], catalog.items))
    }

    sums[place.class].add(uses[at])
    counts[place.class].push(uses[at].total())
  }

  var classes = List<ClassUsage>()
  for id, class in catalog.classes {
    invariant classes.map(each => each.label)
      == labels_in(catalog.items)[..id].filter(label => not is_listed(label, excluded))

    if not is_usable[id] { continue }
    classes.push(ClassUsage {
      label: class.label,
      trials: trials[id],
      uses: sums[id],
      item_spread: Spread.of(counts[id]),
    })
  }

  classes
}

fn source_usage(uses: [Uses], catalog: Catalog, excluded: [Exclusion]) -> List<SourceUsage> {
  proved require uses.size == catalog.items.size
  claim result.map(each => each.source)
    == sources_in(catalog.items).filter(source => has_usable_item(source, catalog.items, excluded))
  claim every each in result {
    each.uses.is_sum_of(source_uses(each.source, uses, catalog.items))
  }

  is_usable = usable_by_class(catalog, excluded)
  var sums = List.filled(catalog.sources.size, Uses {})
  var is_reported = List.filled(catalog.sources.size, false)
  for at, place in catalog.places {
    invariant every id, source in catalog.sources {
      sums[id].is_sum_of(source_uses(source, uses[..at], catalog.items))
    }

    invariant every id, source in catalog.sources {
      is_reported[id] == has_usable_item(source, catalog.items[..at], excluded)
    }

    sums[place.source].add(uses[at])
    if is_usable[place.class] { is_reported[place.source] = true }
  }

  var sources = List<SourceUsage>()
  for id, source in catalog.sources {
    invariant sources.map(each => each.source)
      == catalog.sources[..id].filter(each => has_usable_item(each, catalog.items, excluded))

    if is_reported[id] { sources.push(SourceUsage { source, uses: sums[id] }) }
  }

  sources
}

fn usable_totals(uses: [Uses], catalog: Catalog, excluded: [Exclusion]) -> List<Size> {
  proved require uses.size == catalog.items.size
  claim result == totals(usable_uses(uses, catalog.items, excluded))

  is_usable = usable_by_class(catalog, excluded)
  var counts = List<Size>()
  for at, place in catalog.places {
    invariant counts == totals(usable_uses(uses[..at], catalog.items, excluded))

    if is_usable[place.class] { counts.push(uses[at].total()) }
  }

  counts
}

Usage is Shown {
  fn text(self) -> Text {
    "classes: {@class_spread}\nitems:   {@item_spread}\nsources: {@source_spread}"
  }
}

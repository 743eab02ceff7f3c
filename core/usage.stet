// Records how evenly everything was used. It counts the finished trials, and not what the sampler
// meant to do.
import ./catalog { Catalog, Exclusion }
import ./trial { Episode }

// How many times something was on each side.
pub data Uses { examples: Size = 0, questions: Size = 0 }

pub fn Uses.total(self) -> Size { @examples + @questions }

fn Uses.add(edit self, other: Uses) {
  @examples += other.examples
  @questions += other.questions
}

// Sums up how many times each of several things was used.
pub data Spread {
  least: Size,
  most: Size,
  unused: Size,  // How many were never used.

  // Jain's index. It's 1 if all were used equally, and 0.25 if a quarter of them shared all the
  // use.
  evenness: F64,
}

fn Spread.of(counts: [Size]) -> Spread {
  total = counts.sum(count => F64(count))
  squares = counts.sum(count => F64(count) * F64(count))
  least = counts.min() else 0
  most = counts.max() else 0
  evenness = if least == most { 1.0 } else { total * total / (F64(counts.size) * squares) }
  Spread { least, most, unused: counts.count(count => count == 0), evenness }
}

Spread is Shown {
  fn text(self) -> Text {
    "{@least} to {@most} uses each, {@unused} unused, evenness {@evenness.to_fixed(3)}"
  }
}

// `item_spread` compares the class's items with each other.
pub data ClassUsage { label: Text, trials: Size, uses: Uses, item_spread: Spread }

pub data SourceUsage { source: Text, uses: Uses }

// Only `items` covers the excluded classes. The rest leaves them out, along with their items and
// any source that only they have. Classes and sources are in the order in which they first appear.
pub data Usage {
  items: List<Uses>,  // For each of the caller's items.
  classes: List<ClassUsage>,
  sources: List<SourceUsage>,
  item_spread: Spread,
  class_spread: Spread,  // Of the number of trials that each class was in.
  source_spread: Spread,

  // For each list of confusable classes, the number of trials that had at least two of them.
  confusable_trials: List<Size>,
}

pub fn record(
  episodes: [Episode],
  catalog: Catalog,
  excluded: [Exclusion],
  confusable: [List<Size>],
) -> Usage {
  var items = List.filled(catalog.classes.sum(class => class.sizes().sum()), Uses {})
  var trials = List.filled(catalog.classes.size, Size(0))
  for episode in episodes {
    for part in episode.classes {
      trials[catalog.class_by_label[part.label]] += 1
      for at in part.examples { items[at].examples += 1 }
      for at in part.questions { items[at].questions += 1 }
    }
  }

  excluded_labels = Set.of(excluded.map(exclusion => exclusion.label))
  var classes = List<ClassUsage>(), item_counts = List<Size>(), uses_by_source = Map<Size, Uses>()
  for id, class in catalog.classes {
    if excluded_labels.has(class.label) { continue }
    var uses = Uses {}, counts = List<Size>()
    for pile in class.piles {
      edit source_uses = uses_by_source.get_or_insert(pile.source, Uses {})
      for at in pile.items {
        uses.add(items[at])
        source_uses.add(items[at])
        counts.push(items[at].total())
      }
    }

    item_counts.extend(counts)
    classes.push(ClassUsage {
      label: class.label,
      trials: trials[id],
      uses,
      item_spread: Spread.of(counts),
    })
  }

  sources = uses_by_source.keys()
    .sorted()
    .map(id => SourceUsage { source: catalog.sources[id], uses: uses_by_source[id] })
  item_spread = Spread.of(item_counts)
  class_spread = Spread.of(classes.map(class => class.trials))
  source_spread = Spread.of(sources.map(source => source.uses.total()))
  confusable_trials = count_meetings(episodes, catalog, confusable)
  Usage { items, classes, sources, item_spread, class_spread, source_spread, confusable_trials }
}

fn count_meetings(episodes: [Episode], catalog: Catalog, lists: [List<Size>]) -> List<Size> {
  var lists_by_class = List.filled(catalog.classes.size, List<Size>())
  for at, list in lists {
    for class in list { lists_by_class[class].push(at) }
  }

  var meetings = List.filled(lists.size, Size(0))
  for episode in episodes {
    var present = Map<Size, Int>()
    for part in episode.classes {
      for at in lists_by_class[catalog.class_by_label[part.label]] { present.increment(at) }
    }

    for at, count in present {
      if count >= 2 { meetings[at] += 1 }
    }
  }

  meetings
}

Usage is Shown {
  fn text(self) -> Text {
    "classes: {@class_spread}\nitems:   {@item_spread}\nsources: {@source_spread}"
  }
}

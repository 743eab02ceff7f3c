import random { Rng }
import ../episodes { Division, Episode, Item, Options, Shape, Subset }

// Each class is a label, a colon, and a letter for each item's source, as in "wren:aab".
pub fn items_of(classes: Str) -> List<Item> {
  var items = List<Item>()
  for class in classes.words() {
    (label, sources) = class.cut(':')
    for source in (sources else "").chars {
      items.push(Item { id: "{items.size}", label, source: "{source}" })
    }
  }

  items
}

// The number of sources of each class in such a text.
pub fn source_counts_of(classes: Str) -> List<Size> {
  by_label = items_of(classes).group_by(item => item.label)
  by_label.map((_, own) => Set.of(own.map(item => item.source)).size)
}

// Classes of these sizes, named by their positions, in which every item has a source of its own.
pub fn unrelated_items(sizes: [Int]) -> List<Item> {
  var items = List<Item>()
  for label, size in sizes {
    for _ in 0..size {
      items.push(Item { id: "{items.size}", label: "{label}", source: "{items.size}" })
    }
  }

  items
}

// One class, with sources of these sizes.
pub fn wrens(sizes: [Int]) -> List<Item> {
  var items = List<Item>()
  for source, size in sizes {
    for _ in 0..size {
      items.push(Item { id: "{items.size}", label: "wren", source: "{source}" })
    }
  }

  items
}

pub type Tag = Int where 0 <= it <= 4

// An item for each label and source.
pub fn tagged_items(tags: [(Tag, Tag)]) -> List<Item> {
  List.filled_by(tags.size, at => Item {
    id: "{at}",
    label: "{tags[at].0}",
    source: "{tags[at].1}",
  })
}

// A shape with one example and one question for each class.
pub fn one_each(classes: Int) -> Shape { Shape { classes, examples: 1, questions: 1 } }

pub fn labels(episode: Episode) -> List<Text> { episode.classes.map(part => part.label).sorted() }

pub fn trials_with(label: Str, trials: [Episode]) -> Int {
  trials.count(episode => episode.classes.any(part => part.label == label))
}

// The held-out sets, and then the rest.
pub fn sets_of(division: Division) -> List<Subset> { division.held_out + [division.rest] }

pub fn class_counts(division: Division) -> List<Size> {
  sets_of(division).map(set => set.labels.size)
}

pub fn item_counts(division: Division) -> List<Size> {
  sets_of(division).map(set => set.items.size)
}

pub fn sources_of(set: Subset) -> List<Text> { Set.of(set.items.map(item => item.source)).keys() }

// Each class has an item from each of its sources.
pub fn items_from(sources_by_class: [List<Int>]) -> List<Item> {
  var items = List<Item>()
  for class, sources in sources_by_class {
    for source in sources {
      items.push(Item { id: "{items.size}", label: "{class}", source: "{source}" })
    }
  }

  items
}

// Sites with these numbers of classes. Each class has an item from each of its own site's sources.
pub fn sites(sizes: [Int], sources: Size = 20) -> List<Item> {
  var classes = List<List<Int>>()
  for site, size in sizes {
    classes.grow_by(size, List.filled_by(sources, at => site * sources + at))
  }

  items_from(classes)
}

// Up to five lists of any length, which may overlap or repeat, at any share.
pub fn any_options(classes: Size, edit rng: Rng) -> Options {
  labels = List.filled_by(classes, label => "{label}")
  confusable = List.filled_by(rng.below(6), _ => {
    rng.sample(labels, rng.between(1, if rng.chance(0.5) { 2 } else { classes }))
  })

  confusable_percent = if rng.chance(0.2) { 100 } else { rng.between(0, 100) }
  Options { seed: rng.below(1_000_000), confusable, confusable_percent }
}

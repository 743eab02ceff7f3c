// The words in which claims describe the caller's items. They never run, and use nothing that the
// package works out, so a slip in its index can't change what a claim means.
import ./both_sides
import ./catalog { Item }

// The different names, in the order in which they first appear.
pub spec fn distinct(names: [Text]) -> [Text] {
  claim every name in names { result.has(name) }
  claim every name in result { names.has(name) }
  claim result.all_distinct(name => name)

  last = names.last() else return []
  earlier = distinct(names[..names.size - 1])
  if earlier.has(last) { earlier } else { earlier + [last] }
}

pub spec fn labels_in(items: [Item]) -> [Text] { distinct(items.map(item => item.label)) }

pub spec fn sources_in(items: [Item]) -> [Text] { distinct(items.map(item => item.source)) }

pub spec fn class_of(label: Str, items: [Item]) -> [Item] {
  items.filter(item => item.label == label)
}

// The number of items from each source.
pub spec fn source_sizes(items: [Item]) -> [Int] {
  sources_in(items).map(source => items.count(item => item.source == source))
}

// Whether some division of a class's sources gives both sides enough items.
pub spec fn fills_both_sides(class: [Item], examples: Int, questions: Int) -> Bool {
  both_sides.can_be_divided(source_sizes(class), examples, questions)
}

pub spec fn usable_classes(items: [Item], examples: Int, questions: Int) -> Int {
  labels_in(items).count(label => fills_both_sides(class_of(label, items), examples, questions))
}

pub spec fn has_different_ids(items: [Item]) -> Bool { items.all_distinct(item => item.id) }

pub spec fn has_every_label(items: [Item], lists: [List<Text>]) -> Bool {
  every list in lists {
    every label in list { labels_in(items).has(label) }
  }
}

pub spec fn has_shared_source(items: [Item]) -> Bool {
  any a in items {
    any b in items { a.source == b.source and a.label != b.label }
  }
}

// No class is wasted. If it has enough items from the `shown` sources for its examples, and enough
// from the others for its questions, it counts as usable. This doesn't go by the sizes of its
// sources, so it would expose a slip in the words above.
pub proof fn any_division_will_do(class: [Item], shown: [Text], examples: Int, questions: Int) {
  require class.count(item => shown.has(item.source)) >= examples
  require class.count(item => not shown.has(item.source)) >= questions
  claim fills_both_sides(class, examples, questions)

  divides_sources(class, sources_in(class), shown, examples, questions)
}

proof fn divides_sources(
  class: [Item],
  sources: [Text],
  shown: [Text],
  examples: Int,
  questions: Int,
) {
  require class.count(item => sources.has(item.source) and shown.has(item.source)) >= examples
  require class.count(item => sources.has(item.source) and not shown.has(item.source)) >= questions

  sizes = sources.map(source => class.count(item => item.source == source))
  claim both_sides.can_be_divided(sizes, examples, questions)

  if sources.last() is some(last) {
    rest = sources[..sources.size - 1]
    size = class.count(item => item.source == last)
    if shown.has(last) {
      divides_sources(class, rest, shown, examples - size, questions)
    } else {
      divides_sources(class, rest, shown, examples, questions - size)
    }
  }
}

pub proof fn one_more_item(items: [Item], item: Item) {
  claim labels_in(items + [item])
    == if labels_in(items).has(item.label) {
      labels_in(items)
    } else {
      labels_in(items) + [item.label]
    }

  claim sources_in(items + [item])
    == if sources_in(items).has(item.source) {
      sources_in(items)
    } else {
      sources_in(items) + [item.source]
    }
}

pub proof fn one_more_size(items: [Item], item: Item) {
  claim every at, source in sources_in(items) {
    if source == item.source {
      source_sizes(items + [item])
        == source_sizes(items).with_item_at(at, source_sizes(items)[at] + 1)
    }
  }

  claim if not sources_in(items).has(item.source) {
    source_sizes(items + [item]) == source_sizes(items) + [1]
  }

  one_more_item(items, item)
}

pub proof fn sizes_add_up(items: [Item]) {
  claim source_sizes(items).sum() == items.size

  if items.last() is some(last) {
    earlier = items[..items.size - 1]
    sizes_add_up(earlier)
    one_more_size(earlier, last)
  }
}

// The rules that held-out sets keep, and the checks that they pass before a caller gets them. These
// read only the caller's own items, so they don't depend on how the sets were found.
import ./catalog { Catalog, Exclusion, Item, Positive, is_listed }
import ./collection { class_of, fills_both_sides }
import ./subsets { LeftOut, Subset, position_of }

pub fn check_sizes(sets: [Subset], counts: [Positive]) -> Bool {
  claim if result {
    sets.size == counts.size and every at, set in sets { set.labels.size == counts[at] }
  }

  if sets.size != counts.size { return false }
  for at, set in sets {
    if set.labels.size != counts[at] { return false }
  }

  true
}

// No class and no source is in two sets.
pub spec fn are_apart(sets: [Subset]) -> Bool {
  every i, a in sets {
    every j, b in sets {
      i == j
        or ((every label in a.labels { not b.labels.has(label) }) and every x in a.items {
          every y in b.items { x.source != y.source }
        })
    }
  }
}

pub fn check_apart(sets: [Subset]) -> Bool {
  claim if result { are_apart(sets) }

  var set_by_label = Map<Str, Size>(), set_by_source = Map<Str, Size>()
  for at, set in sets {
    for label in set.labels { set_by_label[label] = at }
    for item in set.items { set_by_source[item.source] = at }
  }

  for at, set in sets {
    if set.labels.any(label => set_by_label.get(label) != at) { return false }
    if set.items.any(item => set_by_source.get(item.source) != at) { return false }
  }

  true
}

// Its items are the caller's, in order, and are of its own classes. Each class can fill both sides
// from them, and the lists are cut down to those classes.
pub spec fn is_sound(
  set: Subset,
  items: [Item],
  examples: Int,
  questions: Int,
  lists: [List<Text>],
) -> Bool {
  is_selection_of(set, items)
    and set.labels.all_distinct(label => label)
    and (every item in set.items { set.labels.has(item.label) })
    and (every label in set.labels {
      fills_both_sides(class_of(label, set.items), examples, questions)
    })
    and set.confusable == lists.map(list => list.filter(label => set.labels.has(label)))
}

pub fn check_set(
  set: Subset,
  items: [Item],
  examples: Positive,
  questions: Positive,
  lists: [List<Text>],
) -> Bool {
  claim if result { is_sound(set, items, examples, questions, lists) }

  var labels = Set<Str>()
  for label in set.labels {
    if not labels.add(label) { return false }
  }

  check_selection(set, items)
    and set.items.all(item => labels.has(item.label))
    and check_filled(set, examples, questions)
    and set.confusable == lists.map(list => list.filter(label => labels.has(label)))
}

spec fn is_selection_of(set: Subset, items: [Item]) -> Bool {
  set.positions.size == set.items.size
    and (every at, position in set.positions {
      position < items.size and items[position] == set.items[at]
    })
    and every at in 1..set.positions.size { set.positions[at - 1] < set.positions[at] }
}

fn check_selection(set: Subset, items: [Item]) -> Bool {
  claim if result { is_selection_of(set, items) }

  if set.positions.size != set.items.size { return false }
  for at, position in set.positions {
    if position >= items.size or items[position] != set.items[at] { return false }
    if at > 0 and set.positions[at - 1] >= position { return false }
  }

  true
}

fn check_filled(set: Subset, examples: Positive, questions: Positive) -> Bool {
  claim if result {
    every label in set.labels {
      fills_both_sides(class_of(label, set.items), examples, questions)
    }
  }

  own = Catalog.of(set.items) catch _ { return false }
  for label in set.labels {
    id = own.class_by_label.get(label) else return false
    if own.exclusion_for(id, examples, questions) is not none { return false }
  }

  true
}

// Each item is in a set or is left out, and never both. Those that are left out are listed once, in
// order, with a true reason. No excluded class is in a set.
pub spec fn accounts_for(
  items: [Item],
  sets: [Subset],
  left_out: [LeftOut],
  excluded: [Exclusion],
) -> Bool {
  (every at in 0..items.size { is_kept(at, sets) != is_left_out(at, left_out) })
    and (every at in 1..left_out.size { left_out[at - 1].position < left_out[at].position })
    and (every each in left_out { is_true(each, items, sets, excluded) })
    and every set in sets {
      every label in set.labels { not is_listed(label, excluded) }
    }
}

spec fn is_kept(position: Int, sets: [Subset]) -> Bool {
  any set in sets { set.positions.has(position) }
}

spec fn is_left_out(position: Int, left_out: [LeftOut]) -> Bool {
  any each in left_out { each.position == position }
}

spec fn is_true(left_out: LeftOut, items: [Item], sets: [Subset], excluded: [Exclusion]) -> Bool {
  item = items.get(left_out.position) else return false
  match left_out.reason {
    :class_excluded => is_listed(item.label, excluded)
    :source_went_to(name) => {
      at = position_of(name, sets.size) else return false
      (any set in sets { set.labels.has(item.label) })
        and not sets[at].labels.has(item.label)
        and any other in sets[at].items { other.source == item.source }
    }
  }
}

pub fn check_accounts(
  items: [Item],
  sets: [Subset],
  left_out: [LeftOut],
  excluded: [Exclusion],
) -> Bool {
  claim if result { accounts_for(items, sets, left_out, excluded) }

  for at in 1..left_out.size {
    if left_out[at - 1].position >= left_out[at].position { return false }
  }

  listed = Set.of(excluded.map(each => each.label))
  check_each_once(items.size, sets, left_out)
    and sets.all(set => set.labels.all(label => not listed.has(label)))
    and check_reasons(left_out, items, sets, excluded)
}

fn check_each_once(count: Size, sets: [Subset], left_out: [LeftOut]) -> Bool {
  claim if result {
    every at in 0..count { is_kept(at, sets) != is_left_out(at, left_out) }
  }

  kept = Set.of(sets.flat_map(set => set.positions))
  lost = Set.of(left_out.map(each => each.position))
  for at in 0..count {
    invariant every done in 0..at { is_kept(done, sets) != is_left_out(done, left_out) }

    if kept.has(at) == lost.has(at) { return false }
  }

  true
}

fn check_reasons(
  left_out: [LeftOut],
  items: [Item],
  sets: [Subset],
  excluded: [Exclusion],
) -> Bool {
  claim if result {
    every each in left_out { is_true(each, items, sets, excluded) }
  }

  if left_out.is_empty() { return true }
  listed = Set.of(excluded.map(each => each.label))
  placed = Set.of(sets.flat_map(set => set.labels))
  labels = sets.map(set => Set.of(set.labels))
  sources = sets.map(set => Set.of(set.items.map(item => item.source)))
  for each in left_out {
    item = items.get(each.position) else return false
    match each.reason {
      :class_excluded => if not listed.has(item.label) { return false }
      :source_went_to(name) => {
        at = position_of(name, sets.size) else return false
        is_elsewhere = placed.has(item.label) and not labels[at].has(item.label)
        if not is_elsewhere or not sources[at].has(item.source) { return false }
      }
    }
  }

  true
}

// If it has one class of a list, it has all of those that can fill both sides.
pub spec fn has_whole_lists(set: Subset, lists: [List<Text>], excluded: [Exclusion]) -> Bool {
  every list in lists {
    (every label in list { not set.labels.has(label) }) or every label in list {
      set.labels.has(label)
        or any each in excluded { each.label == label and each.reason != :sources_taken }
    }
  }
}

pub fn check_lists(sets: [Subset], lists: [List<Text>], excluded: [Exclusion]) -> Bool {
  claim if result {
    every set in sets { has_whole_lists(set, lists, excluded) }
  }

  unusable = Set.of(excluded.filter(each => each.reason != :sources_taken).map(each => each.label))
  sets.all(set => {
    labels = Set.of(set.labels)
    lists.all(list => {
      list.all(label => not labels.has(label))
        or list.all(label => labels.has(label) or unusable.has(label))
    })
  })
}

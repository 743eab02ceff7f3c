// The rule that `avoid_repeats` keeps, and the check that pairs pass before a caller gets them. It
// reads only the caller's own items, so it doesn't depend on how the pairs were dealt.
import ./catalog { Item }
import ./trial { Pair }

// Either item may be the example.
pub spec fn times_paired(a: Int, b: Int, pairs: [Pair]) -> Int {
  pairs.count(pair => {
    pair.is_match
      and ((pair.example == a and pair.question == b) or (pair.example == b and pair.question == a))
  })
}

// No matching pair is drawn twice more than another possible pair of its class. So none is repeated
// while its class has one that hasn't been drawn.
pub spec fn are_spread(pairs: [Pair], items: [Item]) -> Bool {
  every pair in pairs {
    pair.example < items.size
      and are_all_drawn(
        items[pair.example].label,
        times_paired(pair.example, pair.question, pairs) - 1,
        pairs,
        items,
      )
  }
}

// Whether each possible pair of a class is drawn at least this many times.
spec fn are_all_drawn(label: Str, least: Int, pairs: [Pair], items: [Item]) -> Bool {
  every a, first in items {
    every b, second in items {
      if first.label == label and second.label == label and first.source != second.source {
        times_paired(a, b, pairs) >= least
      }
    }
  }
}

pub fn check_spread(pairs: [Pair], items: [Item]) -> Bool {
  claim if result { are_spread(pairs, items) }

  counts = Counts.of(pairs)

  // The most repeats of any pair, for each class that has some.
  var repeats = Map<Str, Int>()
  for at, pair in pairs {
    invariant every done in pairs[..at] {
      done.example < items.size
        and times_paired(done.example, done.question, pairs) - 1
          <= (repeats.get(items[done.example].label) else 0)
    }

    if pair.example >= items.size { return false }
    label = items[pair.example].label
    own = counts.get(pair.example, pair.question) - 1
    if own > (repeats.get(label) else 0) { repeats[label] = own }
  }

  if repeats.is_empty() { return true }
  classes = positions_by_label(items)
  for label, least in repeats {
    class = classes.get(label) else return false
    if not check_class(label, class, least, counts, items) { return false }
  }

  true
}

type Counts { times: Map<(Size, Size), Int>, pairs: ProofOnly<List<Pair>> }
  claim every a: Size {
    every b: Size {
      (@times.get((min(a, b), max(a, b))) else 0) == times_paired(a, b, @pairs)
    }
  }

fn Counts.of(pairs: [Pair]) -> Counts {
  claim result.pairs == pairs

  var times = Map<(Size, Size), Int>()
  for at, pair in pairs {
    invariant every a: Size {
      every b: Size {
        (times.get((min(a, b), max(a, b))) else 0) == times_paired(a, b, pairs[..at])
      }
    }

    if pair.is_match {
      times.increment((min(pair.example, pair.question), max(pair.example, pair.question)))
    }
  }

  Counts { times, pairs: proof_only(pairs) }
}

fn Counts.get(self, a: Size, b: Size) -> Int {
  claim result == times_paired(a, b, @pairs)

  @times.get((min(a, b), max(a, b))) else 0
}

fn positions_by_label(items: [Item]) -> Map<Str, List<Size>> {
  claim every at, item in items { result.get(item.label) is some(class) and class.has(at) }

  var classes = Map<Str, List<Size>>()
  for at, item in items {
    invariant every done, each in items[..at] {
      classes.get(each.label) is some(class) and class.has(done)
    }

    classes.get_or_insert(item.label, []).push(at)
  }

  classes
}

fn check_class(label: Str, class: [Size], least: Int, counts: Counts, items: [Item]) -> Bool {
  proved require every at, item in items { item.label != label or class.has(at) }
  claim if result { are_all_drawn(label, least, counts.pairs, items) }

  // Every possible pair has an item from some other source than this one. Starting from those keeps
  // the work in proportion to the pairs, even if one source has nearly all the items.
  largest = largest_source(class, items)
  class.all(a => {
    items[a].source == largest
      or class.all(b => items[a].source == items[b].source or counts.get(a, b) >= least)
  })
}

fn largest_source(class: [Size], items: [Item]) -> Text {
  var sizes = Map<Str, Int>()
  for at in class { sizes.increment(items[at].source) }
  (sizes.entry_list().max_by(entry => entry.value) else panic("a class has items")).key
}

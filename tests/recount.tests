// Works out a draw's exclusions and its record of use the slow way, from the items and the trials
// alone.
import ../episodes {
  ClassUsage, Exclusion, Item, Options, Reason, SourceUsage, Spread, Usage, Uses,
}

// The items on each side of an episode, a pair or a triplet.
pub data Lineup { examples: List<Size>, questions: List<Size> }

// The classes that can't fill both sides, found by trying every division of their sources.
pub fn unfillable(items: [Item], examples: Int, questions: Int) -> List<Exclusion> {
  Set.of(items.map(item => item.label)).keys().filter_map(label => {
    own = items.filter(item => item.label == label)
    sources = Set.of(own.map(item => item.source))
    var sums: List<Int> = [0]
    for source in sources {
      sums += sums.map(sum => sum + own.count(item => item.source == source))
    }

    if sums.any(sum => sum >= examples and own.size - sum >= questions) { return none }

    reason: Reason = if own.size < examples + questions {
      :too_few_items
    } else if sources.size == 1 {
      :one_source
    } else {
      :sources_dont_divide
    }

    some(Exclusion { label, reason, items: own.size, sources: sources.size })
  })
}

// Compares every field of a record with a recount.
pub fn expect_usage(
  usage: Usage,
  trials: [Lineup],
  items: [Item],
  excluded: [Exclusion],
  options: Options,
) {
  expect usage.items == List.filled_by(items.size, at => uses_where(trials, each => each == at))

  usable = List
    .filled_by(items.size, at => at)
    .filter(at => not excluded.any(each => each.label == items[at].label))
  classes = Set.of(usable.map(at => items[at].label)).keys().map(label => {
    own = usable.filter(at => items[at].label == label)
    ClassUsage {
      label,
      trials: trials.count(trial => labels_in(trial, items).has(label)),
      uses: uses_where(trials, at => items[at].label == label),
      item_spread: spread_of(own.map(at => total(usage.items[at]))),
    }
  })

  sources = Set.of(items.map(item => item.source))
    .keys()
    .filter(source => usable.any(at => items[at].source == source))
    .map(source => SourceUsage {
      source,
      uses: uses_where(trials, at => items[at].source == source),
    })

  expect usage.classes == classes and usage.sources == sources
  expect sources.sum(source => total(source.uses)) == total(uses_where(trials, _ => true))
  expect usage.item_spread == spread_of(usable.map(at => total(usage.items[at])))
  expect usage.class_spread == spread_of(classes.map(class => class.trials))
  expect usage.source_spread == spread_of(sources.map(source => total(source.uses)))
  expect usage.confusable_trials == options.confusable.map(list => {
    trials.count(trial => labels_in(trial, items).count(label => list.has(label)) >= 2)
  })
}

fn labels_in(trial: Lineup, items: [Item]) -> Set<Text> {
  Set.of((trial.examples + trial.questions).map(at => items[at].label))
}

fn uses_where(trials: [Lineup], matches: fn(Size) -> Bool) -> Uses {
  Uses {
    examples: trials.sum(trial => trial.examples.count(matches)),
    questions: trials.sum(trial => trial.questions.count(matches)),
  }
}

fn total(uses: Uses) -> Size { uses.examples + uses.questions }

// The counts are small, so only the division is rounded.
fn spread_of(counts: [Size]) -> Spread {
  sorted = counts.sorted()
  sum = counts.sum()
  squares = counts.sum(count => count * count)
  Spread {
    least: sorted.first() else 0,
    most: sorted.last() else 0,
    unused: sorted.partition_point(count => count == 0),
    evenness: if sum == 0 { 1.0 } else { F64(sum * sum) / F64(counts.size * squares) },
  }
}

// Compares the package with the spec's own words, on collections small enough to try everything.
import random { Rng }
import ../episodes {
  Episode, Item, Options, SearchLimitReached, Shape, SourcesClash, TooFewClasses, draw,
}
import ./helpers { Tag, tagged_items, trials_with }
import ./recount { Lineup, expect_usage, unfillable }

const source_count = 7

// A few classes with few items to spare, which share their sources.
fn crowded_items(shape: Shape, edit rng: Rng) -> List<Item> {
  var items = List<Item>()
  sources = List.filled_by(source_count, source => source)
  for label in 0..rng.between(shape.classes, 6) {
    own = rng.sample(sources, rng.between(2, 5))
    for n in 0..shape.examples + shape.questions + rng.below(4) / 3 {
      source = if n < 2 { own[n] } else { own[rng.below(own.size)] }
      items.push(Item { id: "{items.size}", label: "{label}", source: "{source}" })
    }
  }

  rng.shuffle(edit items)
  items
}

// For each way of giving every source a side, the classes that then have enough on both.
fn fillable_sets(items: [Item], shape: Shape) -> List<List<Text>> {
  labels = Set.of(items.map(item => item.label)).keys()
  List.filled_by(1 << source_count, bits => {
    labels.filter(label => {
      own = items.filter(item => item.label == label)
      shown = own.count(item => (bits >> (item.source.to_int() else panic("a number"))) % 2 == 1)
      shown >= shape.examples and own.size - shown >= shape.questions
    })
  })
}

fn expect_rules(episode: Episode, items: [Item], shape: Shape) {
  expect episode.classes.size == shape.classes
  expect Set.of(episode.classes.map(part => part.label)).size == shape.classes
  for part in episode.classes {
    expect part.examples.size == shape.examples and part.questions.size == shape.questions
    expect (part.examples + part.questions).all(at => items[at].label == part.label)
  }

  examples = episode.classes.flat_map(part => part.examples)
  questions = episode.classes.flat_map(part => part.questions)
  expect Set.of(examples + questions).size == examples.size + questions.size
  expect examples.all(a => questions.all(b => items[a].source != items[b].source))
}

// Returns the name of what happened.
fn compare_with_model(items: [Item], shape: Shape, options: Options) -> Text {
  sets = fillable_sets(items, shape)
  fillable = Set.of(sets.flat_map(set => set))
  possible = Set.of(sets.filter(set => set.size >= shape.classes).flat_map(set => set))
  excluded = unfillable(items, shape.examples, shape.questions)
  needed = shape.classes
  expect draw(items, shape, 0, options).excluded == excluded
  if fillable.size < needed {
    usable = fillable.size
    expect draw(items, shape, 1, options) fails TooFewClasses { needed, usable, excluded }
    return "too few"
  }

  if possible.is_empty() {
    expect draw(items, shape, 1, options) fails SourcesClash { needed }
    return "clash"
  }

  drawn = draw(items, shape, 12, options)
  expect drawn.trials.size == 12
  for episode in drawn.trials { expect_rules(episode, items, shape) }
  lineups = drawn.trials.map(episode => Lineup {
    examples: episode.classes.flat_map(part => part.examples),
    questions: episode.classes.flat_map(part => part.questions),
  })

  expect_usage(drawn.usage, lineups, items, drawn.excluded, options)
  expect drawn.excluded.filter(each => each.reason != :fits_no_trial) == excluded
  expect drawn.usage.classes.all(class => class.trials == trials_with(class.label, drawn.trials))
  expect Set.of(drawn.usage.classes.map(class => class.label)) == possible
  for label in Set.of(items.map(item => item.label)) {
    reasons = drawn.excluded.filter(each => each.label == label).map(each => each.reason)
    if possible.has(label) {
      expect reasons.is_empty() and trials_with(label, drawn.trials) > 0
    } else {
      expect reasons.size == 1 and (reasons[0] == :fits_no_trial) == fillable.has(label)
    }
  }

  if possible.size < fillable.size { "some fit no trial" } else { "drawn" }
}

test "a draw succeeds, excludes and refuses exactly when trying every division says it should" {
  var rng = random.new(1), outcomes = Map<Text, Int>()
  for seed in 0..1_000 {
    shape = Shape {
      classes: rng.between(1, 4),
      examples: rng.between(1, 3),
      questions: rng.between(1, 3),
    }

    outcomes.increment(compare_with_model(crowded_items(shape, edit rng), shape, Options { seed }))
  }

  expect outcomes.size == 4 and outcomes.all((_, count) => count >= 10)
}

test "lists of confusable classes don't change what's possible" {
  var rng = random.new(3)
  shape = Shape { classes: 3, examples: 2, questions: 2 }
  for seed in 0..500 {
    items = crowded_items(shape, edit rng)
    labels = Set.of(items.map(item => item.label)).keys()
    confusable = List.filled_by(2, _ => rng.sample(labels, rng.below(5)))
    _ = compare_with_model(items, shape, Options { seed, confusable })
  }
}

test "a search that's cut short never excludes or refuses what's possible" {
  var rng = random.new(4), outcomes = Map<Text, Int>()
  shape = Shape { classes: 3, examples: 2, questions: 2 }
  for seed in 0..600 {
    items = crowded_items(shape, edit rng)
    possible =
      fillable_sets(items, shape).filter(set => set.size >= shape.classes).flat_map(set => set)
    drawn = draw(items, shape, 12, Options { seed, search_limit: [1, 50, 200][seed % 3] }) catch e {
      if e is SearchLimitReached(_) {
        outcomes.increment("gave up")
      } else {
        expect possible.is_empty()
        outcomes.increment("refused")
      }

      continue
    }

    expect not drawn.excluded.any(each => possible.has(each.label))
    outcomes.increment("drawn")
  }

  expect outcomes.size == 3 and outcomes.all((_, count) => count >= 10)
}

type Few = Int where 1 <= it <= 3
type Tags = List<(Tag, Tag)> where it.size <= 40

test "a draw from any small collection follows the model" (
  tags: Tags,
  classes: Few,
  examples: Few,
  questions: Few,
  seed: Int,
) {
  items = tagged_items(tags)
  _ = compare_with_model(items, Shape { classes, examples, questions }, Options { seed })
}

test "each time a class is drawn, one of its least used items is in the trial" {
  var rng = random.new(2)
  shape = Shape { classes: 2, examples: 1, questions: 2 }
  for seed in 0..100 {
    items = List.filled_by(60, at => {
      Item { id: "{at}", label: "{at % 4}", source: "{rng.below(1 + rng.below(source_count))}" }
    })

    var uses = List.filled(items.size, 0)
    for episode in draw(items, shape, 40, Options { seed }).trials {
      for part in episode.classes {
        drawn = part.examples + part.questions
        least = drawn.map(at => uses[at]).min() else panic("a part has items")
        for at, item in items { expect item.label != part.label or uses[at] >= least }
        for at in drawn { uses[at] += 1 }
      }
    }
  }
}

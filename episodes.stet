// Draws small trials for testing a matcher from labeled items. Each has examples and questions from
// the same few classes, and no source is ever on both sides of one.
//
//     shape = episodes.Shape { classes: 5, examples: 1, questions: 3 }
//     drawn = episodes.draw(items, shape, 1_000)
//
// A trial gives each item as its position in `items`. `hold_out` divides the items into sets that
// share no class and no source, to tune on one and test on another.

pub module

import ./core/audit
import ./core/catalog { Catalog, are_exclusions_of, has_reason }
import ./core/collection { has_different_ids, has_every_label, has_shared_source, usable_classes }
import ./core/confusable
import ./core/episode_search
import ./core/failures
import ./core/options
import ./core/pairs_and_triplets { differing_pairs, matching_pairs, triplets }
import ./core/repeats
import ./core/sampler { Sampler }
import ./core/stages { Request }
import ./core/subsets
import ./core/trial
import ./core/usage

pub type Positive = catalog.Positive
pub type Item = catalog.Item
pub type Shape = trial.Shape
pub type Percent = options.Percent
pub type Options = options.Options

pub type Episode = trial.Episode
pub type Part = trial.Part
pub type Pair = trial.Pair
pub type Triplet = trial.Triplet
pub type Exclusion = catalog.Exclusion
pub type Reason = catalog.Reason

pub type Usage = usage.Usage
pub type ClassUsage = usage.ClassUsage
pub type SourceUsage = usage.SourceUsage
pub type Uses = usage.Uses
pub type Spread = usage.Spread

pub type Division = subsets.Division
pub type Subset = subsets.Subset
pub type SetName = subsets.SetName
pub type LeftOut = subsets.LeftOut
pub type Loss = subsets.Loss

pub type DuplicateId = catalog.DuplicateId
pub type UnknownLabel = confusable.UnknownLabel
pub type TooFewClasses = failures.TooFewClasses
pub type SourcesClash = failures.SourcesClash
pub type SearchLimitReached = failures.SearchLimitReached
pub type CannotHoldOut = failures.CannotHoldOut

pub data Drawn<Trial> { trials: List<Trial>, excluded: List<Exclusion>, usage: Usage }

// No id is repeated, and each label in a confusable list is some item's.
pub spec fn is_well_formed(items: [Item], options: Options) -> Bool {
  has_different_ids(items) and has_every_label(items, options.confusable)
}

// Draws `count` episodes. With a count of 0 it only says which classes can't fill both sides.
pub fn draw(
  items: [Item],
  shape: Shape,
  count: Size,
  options: Options = Options {},
) -> Drawn<Episode>
    fails DuplicateId | UnknownLabel | TooFewClasses | SourcesClash | SearchLimitReached {
  claim if succeeds { result.trials.size == count }
  claim if succeeds {
    every episode in result.trials { episode.is_sound(items, shape) }
  }

  claim if succeeds {
    are_exclusions_of(result.excluded, items, shape.examples, shape.questions)
  }

  claim if succeeds { not has_reason(result.excluded, :sources_taken) }
  claim if succeeds {
    every episode in result.trials { episode.leaves_out(result.excluded) }
  }

  claim if succeeds { result.usage.counts(result.trials, options.confusable) }
  claim if succeeds { result.usage.adds_up(items, result.excluded) }

  spec usable = usable_classes(items, shape.examples, shape.questions)
  claim (fails DuplicateId) == (not has_different_ids(items))
  claim (fails UnknownLabel)
    == (has_different_ids(items) and not has_every_label(items, options.confusable))
  claim (fails TooFewClasses)
    == (is_well_formed(items, options) and count > 0 and usable < shape.classes)
  claim if fails TooFewClasses(few) {
    few.is_true_of(items, shape.classes, shape.examples, shape.questions)
  }

  // This much is checked on every call. That a reported clash is real is only tested.
  claim if fails SourcesClash(_) or fails SearchLimitReached(_) {
    count > 0 and shape.classes >= 2 and has_shared_source(items)
  }

  var sampler = Sampler.new(Catalog.of(items), shape.examples, shape.questions, options)
  var trials = List<Episode>()
  spec fresh = sampler
  for done in 0..count {
    // So only the first episode can fail for lack of classes.
    invariant if done == 0 {
      identical(sampler, fresh)
    } else {
      usable >= shape.classes and sampler.usable() >= shape.classes
    }

    episode = episode_search.next_episode(edit sampler, shape, options.search_limit) catch problem {
      if problem is not TooFewClasses(_) and not shape.could_clash(items) {
        panic("the search missed an episode")
      }

      fail problem
    }

    if not episode.passes_check(items, shape) { panic("an episode broke the rules") }
    trials.push(episode)
  }

  record = usage.record(trials, sampler.catalog, sampler.excluded, options.confusable)
  Drawn { trials, excluded: sampler.excluded, usage: record }
}

// Draws pairs of an example and a question, in a random order. `matching` of them have one class,
// and `differing` have two. Confusable lists favor the same classes in both kinds. With
// `avoid_repeats`, a class gives all its matching pairs before it repeats one.
pub fn draw_pairs(
  items: [Item],
  matching: Size,
  differing: Size,
  options: Options = Options {},
) -> Drawn<Pair> fails DuplicateId | UnknownLabel | TooFewClasses {
  claim if succeeds { result.trials.size == matching + differing }
  claim if succeeds { result.trials.count(pair => pair.is_match) == matching }
  claim if succeeds {
    every pair in result.trials { pair.is_sound(items) }
  }

  claim if succeeds and options.avoid_repeats { repeats.are_spread(result.trials, items) }

  claim if succeeds { are_exclusions_of(result.excluded, items, 1, 1) }
  claim if succeeds { result.excluded.all(each => each.reason != :fits_no_trial) }
  claim if succeeds { not has_reason(result.excluded, :sources_taken) }
  claim if succeeds {
    every pair in result.trials { pair.episode(items).leaves_out(result.excluded) }
  }

  claim if succeeds {
    result.usage.counts(result.trials.map(pair => pair.episode(items)), options.confusable)
  }

  claim if succeeds { result.usage.adds_up(items, result.excluded) }

  // These are its only failures, so it refuses no other request.
  spec needed = if differing > 0 { 2 } else { min(matching, 1) }
  claim (fails DuplicateId) == (not has_different_ids(items))
  claim (fails UnknownLabel)
    == (has_different_ids(items) and not has_every_label(items, options.confusable))
  claim (fails TooFewClasses)
    == (is_well_formed(items, options) and usable_classes(items, 1, 1) < needed)
  claim if fails TooFewClasses(few) { few.is_true_of(items, needed, 1, 1) }

  var sampler = Sampler.new(Catalog.of(items), 1, 1, options)
  sampler.need_classes(if differing > 0 { 2 } else { min(matching, 1) })

  // Each kind has a run of its own, so that each goes round all the classes.
  var episodes = matching_pairs(edit sampler, matching, options.avoid_repeats)
  episodes.append(differing_pairs(edit sampler, differing))
  sampler.rng.shuffle(edit episodes)

  trials =
    episodes.map(episode => trial.Pair.of(episode, items) else panic("a pair broke the rules"))
  if trials.count(pair => pair.is_match) != matching { panic("the wrong number of pairs match") }
  if options.avoid_repeats and not repeats.check_spread(trials, items) {
    panic("a pair was repeated too soon")
  }

  // The record counts the episodes, and they say the same as the trials.
  prove trials.map(pair => pair.episode(items)) == episodes

  record = usage.record(episodes, sampler.catalog, sampler.excluded, options.confusable)
  Drawn { trials, excluded: sampler.excluded, usage: record }
}

// Draws `count` triplets.
pub fn draw_triplets(items: [Item], count: Size, options: Options = Options {}) -> Drawn<Triplet>
    fails DuplicateId | UnknownLabel | TooFewClasses {
  claim if succeeds { result.trials.size == count }
  claim if succeeds {
    every triplet in result.trials { triplet.is_sound(items) }
  }

  claim if succeeds { are_exclusions_of(result.excluded, items, 1, 1) }
  claim if succeeds { result.excluded.all(each => each.reason != :fits_no_trial) }
  claim if succeeds { not has_reason(result.excluded, :sources_taken) }
  claim if succeeds {
    every triplet in result.trials { triplet.episode(items).leaves_out(result.excluded) }
  }

  claim if succeeds {
    result.usage.counts(result.trials.map(triplet => triplet.episode(items)), options.confusable)
  }

  claim if succeeds { result.usage.adds_up(items, result.excluded) }

  // These are its only failures, so it refuses no other request.
  claim (fails DuplicateId) == (not has_different_ids(items))
  claim (fails UnknownLabel)
    == (has_different_ids(items) and not has_every_label(items, options.confusable))
  claim (fails TooFewClasses)
    == (is_well_formed(items, options) and count > 0 and usable_classes(items, 1, 1) < 2)
  claim if fails TooFewClasses(few) { few.is_true_of(items, 2, 1, 1) }

  var sampler = Sampler.new(Catalog.of(items), 1, 1, options)
  if count > 0 { sampler.need_classes(2) }

  episodes = triplets(edit sampler, count)
  trials = episodes.map(
    episode => trial.Triplet.of(episode, items) else panic("a triplet broke the rules")
  )

  // The record counts the episodes, and they say the same as the trials.
  prove trials.map(triplet => triplet.episode(items)) == episodes

  record = usage.record(episodes, sampler.catalog, sampler.excluded, options.confusable)
  Drawn { trials, excluded: sampler.excluded, usage: record }
}

// Divides the items into a held-out set for each of `counts`, with that many classes, and the rest.
// No class and no source is in two sets, and each class can give `examples` and `questions` from
// its own set's items.
pub fn hold_out(
  items: [Item],
  examples: Positive,
  questions: Positive,
  counts: [Positive],
  options: Options = Options {},
) -> Division
    fails DuplicateId | UnknownLabel | TooFewClasses | CannotHoldOut | SearchLimitReached {
  claim if succeeds { result.held_out.size == counts.size }
  claim if succeeds {
    every at, set in result.held_out { set.labels.size == counts[at] }
  }

  claim if succeeds { audit.are_apart(result.sets()) }
  claim if succeeds {
    every set in result.sets() {
      audit.is_sound(set, items, examples, questions, options.confusable)
    }
  }

  claim if succeeds {
    audit.accounts_for(items, result.sets(), result.left_out, result.excluded)
  }

  claim if succeeds {
    every set in result.held_out {
      audit.has_whole_lists(set, options.confusable, result.excluded)
    }
  }

  claim if succeeds {
    are_exclusions_of(result.excluded, items, examples, questions)
  }

  claim if succeeds { not has_reason(result.excluded, :fits_no_trial) }

  claim (fails DuplicateId) == (not has_different_ids(items))
  claim (fails UnknownLabel)
    == (has_different_ids(items) and not has_every_label(items, options.confusable))
  claim (fails TooFewClasses)
    == (is_well_formed(items, options)
      and usable_classes(items, examples, questions) < counts.sum())
  claim if fails TooFewClasses(few) {
    few.is_true_of(items, min(counts.sum(), Int.max_value()), examples, questions)
  }

  index = Catalog.of(items)
  lists = confusable.classes_of(options.confusable, index)
  usable = index.usable(examples, questions)
  needed = counts.sum(count => i128(count))
  if needed > usable.size {
    fail TooFewClasses {
      needed: Int(min(needed, i128(Int.max_value()))),
      usable: usable.size,
      excluded: index.exclusions(examples, questions),
    }
  }

  request = Request { usable, lists, counts: counts.map(count => Size(count)), examples, questions }
  placed = stages.place(request, index, options) else fail CannotHoldOut { counts }
  excluded =
    index.exclusions(examples, questions, Set.of(usable.filter(id => placed.sets[id] is none)))
  (all_sets, left_out) = subsets.assemble(placed, counts.size, items, options.confusable, index)

  var sets = all_sets
  is_right = sets.size == counts.size + 1
    and audit.check_sizes(sets[..counts.size], counts)
    and audit.check_apart(sets)
    and sets.all(set => audit.check_set(set, items, examples, questions, options.confusable))
    and audit.check_accounts(items, sets, left_out, excluded)
    and audit.check_lists(sets[..counts.size], options.confusable, excluded)
  if not is_right { panic("the sets broke the rules") }

  rest = sets.remove(counts.size)
  Division { held_out: sets, rest, excluded, left_out }
}

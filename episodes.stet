// Draws small trials for testing a matcher from labeled items. Each has examples and questions from
// the same few classes, and no source is ever on both sides of one.
//
//     shape = episodes.Shape { classes: 5, examples: 1, questions: 3 }
//     drawn = episodes.draw(items, shape, 1_000)
//
// A trial gives each item as its position in `items`.

pub module

import ./core/catalog { Catalog }
import ./core/confusable
import ./core/sampler { Sampler }
import ./core/trial
import ./core/usage

pub type Positive = catalog.Positive

pub type Item = catalog.Item
pub type Shape = trial.Shape
pub type Percent = confusable.Percent
pub type Options = sampler.Options

pub type Episode = trial.Episode
pub type Part = trial.Part
pub type Exclusion = catalog.Exclusion
pub type Reason = catalog.Reason

pub type Usage = usage.Usage
pub type ClassUsage = usage.ClassUsage
pub type SourceUsage = usage.SourceUsage
pub type Uses = usage.Uses
pub type Spread = usage.Spread

pub type DuplicateId = catalog.DuplicateId
pub type UnknownLabel = confusable.UnknownLabel
pub type TooFewClasses = sampler.TooFewClasses
pub type SourcesClash = sampler.SourcesClash
pub type SearchLimitReached = sampler.SearchLimitReached

pub data Drawn<Trial> { trials: List<Trial>, excluded: List<Exclusion>, usage: Usage }

// Draws `count` episodes. With a count of 0 it only says which classes can't fill both sides.
pub fn draw(
  items: [Item],
  shape: Shape,
  count: Size,
  options: Options = Options {},
) -> Drawn<Episode>
    fails DuplicateId | UnknownLabel | TooFewClasses | SourcesClash | SearchLimitReached {
  claim if succeeds { result.trials.size == count }
  claim if succeeds {
    every episode in result.trials { episode.is_sound(items, shape) }
  }

  var sampler = Sampler.new(Catalog.of(items), shape.examples, shape.questions, options)
  var trials = List<Episode>()
  for _ in 0..count {
    episode = sampler.episode(shape)
    if not episode.passes_check(items, shape) { panic("an episode broke the rules") }
    trials.push(episode)
  }

  Drawn {
    usage: usage.record(trials, sampler.catalog, sampler.excluded, sampler.confusable.lists),
    trials,
    excluded: sampler.excluded,
  }
}

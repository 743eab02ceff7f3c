// Keeps track of a draw of any kind: which classes are usable, and which lists, classes and items
// are due next.
import random { Rng }
import ./catalog { Catalog, Exclusion, Positive, are_exclusions_of, has_reason, is_listed }
import ./collection { has_every_label, usable_classes }
import ./confusable { Confusable }
import ./draft { Draft, Offer }
import ./failures { TooFewClasses }
import ./options { Options }
import ./rotation { Rotation }
import ./sides { Quota }
import ./stock { Stock }
import ./trial { Episode, Part }

pub type Sampler {
  pub readonly catalog: Catalog,
  pub readonly examples: ProofOnly<Positive>,
  pub readonly questions: ProofOnly<Positive>,
  pub readonly excluded: List<Exclusion>,
  pub readonly classes: Rotation,
  pub confusable: Confusable,
  pub rng: Rng,
  stocks: List<Stock>,
}
  claim are_exclusions_of(@excluded, @catalog.items, @examples, @questions)
  claim not has_reason(@excluded, :sources_taken)
  // Each class is either in the rotation or excluded, and never both.
  claim every id, class in @catalog.classes {
    @classes.is_active(id) != is_listed(class.label, @excluded)
  }
  claim every method {
    identical(@catalog, old @catalog)
      and @examples == old @examples
      and @questions == old @questions
  }

// Excludes the classes that can't give this many examples and questions.
pub fn Sampler.new(
  take catalog: Catalog,
  examples: Positive,
  questions: Positive,
  options: Options,
) -> Sampler {
  claim succeeds == has_every_label(catalog.items, options.confusable)
  claim if succeeds {
    result.usable() == usable_classes(catalog.items, examples, questions)
  }

  claim if succeeds { result.excluded.all(each => each.reason != :fits_no_trial) }
  claim if succeeds {
    result.catalog.items == catalog.items
      and result.examples == examples
      and result.questions == questions
  }

  var rng = random.new(options.seed)
  excluded = catalog.exclusions(examples, questions)
  classes = usable_rotation(catalog, excluded, edit rng)
  stocks = List.filled_by(catalog.classes.size, id => Stock.new(id, catalog.classes[id], edit rng))
  confusable =
    Confusable.new(options.confusable, options.confusable_percent, catalog, classes, edit rng)
  Sampler {
    catalog,
    examples: proof_only(examples),
    questions: proof_only(questions),
    excluded,
    classes,
    confusable,
    rng,
    stocks,
  }
}

// A rotation of the classes that aren't excluded.
fn usable_rotation(catalog: Catalog, excluded: [Exclusion], edit rng: Rng) -> Rotation {
  claim result.size() == catalog.classes.size - excluded.size
  claim every id, class in catalog.classes {
    result.is_active(id) != is_listed(class.label, excluded)
  }

  var classes = Rotation.new(List.filled(catalog.classes.size, Size(1)), edit rng)
  for done, exclusion in excluded {
    invariant every id, class in catalog.classes {
      classes.is_active(id) != is_listed(class.label, excluded[..done])
    }

    classes.retire(catalog.class_by_label[exclusion.label])
  }

  classes
}

// The number of classes that haven't been excluded.
pub fn Sampler.usable(self) -> Size { @classes.size() }

// Fails unless this many are usable.
pub fn Sampler.need_classes(self, needed: Int) {
  if @usable() < needed {
    fail TooFewClasses { needed, usable: @usable(), excluded: @excluded }
  }
}

// The usable classes in the order in which they should be tried, as far as the first `count` at
// least.
pub fn Sampler.candidates(self, list: Size?, count: Size) -> List<Size> {
  var candidates = Set<Size>()
  if list is some(id) { candidates.extend(@confusable.first(id, count)) }
  if candidates.size == count { return candidates.keys() }
  for member in @classes.first(count) { _ = candidates.add(member.id) }
  candidates.keys()
}

// What a class can give to a trial with `trial_size` items in all.
pub fn Sampler.offer(self, class: Size, quota: Quota, trial_size: Size) -> Offer {
  @stocks[class].offer(quota, trial_size)
}

// Deals the items of a trial, which was built around `list` if there is one, and notes their use.
pub fn Sampler.deal(edit self, draft: Draft, list: Size?) -> Episode {
  if list is some(id) {
    @confusable.advance(id, draft.offers.map(offer => offer.class), edit @rng)
  }

  var episode = Episode { classes: [] }
  for at, offer in draft.offers {
    episode.classes.push(@stocks[offer.class].deal(draft.handfuls[at], edit @rng))
    @classes.advance(offer.class, 1, edit @rng)
  }

  episode
}

// Notes the use of a class in trials that were dealt some other way. This has to come before any
// `deal`, and those may then only take one item of each class.
pub fn Sampler.count_uses(edit self, class: Size, parts: [Part]) {
  @stocks[class].count_uses(parts, edit @rng)
  @classes.advance(class, parts.size, edit @rng)
}

// For a usable class that turns out to fit no trial.
pub fn Sampler.exclude(edit self, class: Size) {
  @excluded.push(@catalog.misfit(class, :fits_no_trial))
  @classes.retire(class)
  @confusable.retire(class)
}

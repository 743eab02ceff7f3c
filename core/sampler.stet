// Chooses the classes for each trial, starting with those that have been used least.
import random { Rng }
import ./budget { Budget }
import ./catalog { Catalog, Exclusion, Positive, are_exclusions_of, has_reason, is_listed }
import ./collection { has_every_label, usable_classes }
import ./confusable { Confusable }
import ./draft { Draft, Request }
import ./failures { TooFewClasses }
import ./options { Options }
import ./pairing
import ./rotation { Rotation, Seesaw }
import ./sides { Quota }
import ./stock { Stock }
import ./trial { Episode }
import ./turns { Turns }

pub type Sampler {
  pub readonly catalog: Catalog,
  pub readonly examples: ProofOnly<Positive>,
  pub readonly questions: ProofOnly<Positive>,
  pub readonly excluded: List<Exclusion>,
  pub confusable: Confusable,
  stocks: List<Stock>,
  classes: Rotation,
  sides: Seesaw,  // Of the classes in each `contrast`.
  pub rng: Rng,
}
  claim are_exclusions_of(@excluded, @catalog.items, @examples, @questions)
  claim not has_reason(@excluded, :sources_taken)
  // Each class is either in the rotation or excluded, and never both.
  claim every id, class in @catalog.classes {
    @classes.is_active(id) != is_listed(class.label, @excluded)
  }
  claim every method {
    identical(@catalog, old @catalog)
      and @examples == old @examples
      and @questions == old @questions
  }

// Excludes the classes that can't give this many examples and questions.
pub fn Sampler.new(
  take catalog: Catalog,
  examples: Positive,
  questions: Positive,
  options: Options,
) -> Sampler {
  claim succeeds == has_every_label(catalog.items, options.confusable)
  claim if succeeds {
    result.usable() == usable_classes(catalog.items, examples, questions)
  }

  claim if succeeds { result.excluded.all(each => each.reason != :fits_no_trial) }
  claim if succeeds {
    result.catalog.items == catalog.items
      and result.examples == examples
      and result.questions == questions
  }

  var rng = random.new(options.seed)
  excluded = catalog.exclusions(examples, questions)
  classes = usable_rotation(catalog, excluded, edit rng)
  stocks = List.filled_by(catalog.classes.size, id => Stock.new(id, catalog.classes[id], edit rng))
  confusable =
    Confusable.new(options.confusable, options.confusable_percent, catalog, classes, edit rng)
  sides = Seesaw.new(catalog.classes.size)
  Sampler {
    catalog,
    examples: proof_only(examples),
    questions: proof_only(questions),
    excluded,
    confusable,
    stocks,
    classes,
    sides,
    rng,
  }
}

// A rotation of the classes that aren't excluded.
fn usable_rotation(catalog: Catalog, excluded: [Exclusion], edit rng: Rng) -> Rotation {
  claim result.size() == catalog.classes.size - excluded.size
  claim every id, class in catalog.classes {
    result.is_active(id) != is_listed(class.label, excluded)
  }

  var classes = Rotation.new(List.filled(catalog.classes.size, Size(1)), edit rng)
  for done, exclusion in excluded {
    invariant every id, class in catalog.classes {
      classes.is_active(id) != is_listed(class.label, excluded[..done])
    }

    classes.retire(catalog.class_by_label[exclusion.label])
  }

  classes
}

// The number of classes that haven't been excluded.
pub fn Sampler.usable(self) -> Size { @classes.size() }

// Draws `count` trials of one class, with one example and one question. The sampler has to have
// been made for those.
pub fn Sampler.singles(edit self, count: Size) -> List<Episode> {
  claim succeeds == (count == 0 or @usable() >= 1)
  claim if succeeds { result.size == count }
  claim if fails TooFewClasses(few) {
    few.needed == 1 and few.usable == @usable() and few.excluded == @excluded
  }

  claim @usable() == (old self).usable() and @excluded == old @excluded

  @need_classes(min(count, 1))

  var turns = Turns.new(@confusable, edit @rng), episodes = List<Episode>()
  for _ in 0..count {
    invariant @usable() == (old self).usable()

    class = turns.next(@classes, edit @rng)
    episodes.push(@deal_without_search([(class, Quota { examples: 1, questions: 1 })], none))
  }

  episodes
}

// Like `singles`, but a class gives all its pairs before it repeats one. The trials are in order of
// class, and only contrasts with one item of each class may follow them.
pub fn Sampler.varied_singles(edit self, count: Size) -> List<Episode> {
  claim succeeds == (count == 0 or @usable() >= 1)
  claim if succeeds { result.size == count }
  claim if fails TooFewClasses(few) {
    few.needed == 1 and few.usable == @usable() and few.excluded == @excluded
  }

  claim @usable() == (old self).usable() and @excluded == old @excluded

  @need_classes(min(count, 1))

  shares = Turns.new(@confusable, edit @rng).share_out(count, @classes, @catalog, edit @rng)
  var episodes = List<Episode>()
  for class, share in shares {
    if share == 0 { continue }
    parts = pairing.deal(@catalog.classes[class], share, edit @rng)
    @stocks[class].count_uses(parts, edit @rng)
    @classes.advance(class, share, edit @rng)
    for part in take parts { episodes.push(Episode { classes: [part] }) }
  }

  episodes
}

// Draws two classes. The first fills `quota`, which has one question and at most one example, and
// the second gives one example. The sampler has to have been made for one example and one question.
pub fn Sampler.contrast(edit self, quota: Quota) -> Episode {
  claim succeeds == (@usable() >= 2)
  claim @usable() == (old self).usable() and @excluded == old @excluded

  @need_classes(2)
  list = @confusable.next_list()

  // Differing pairs have to keep close to the classes' shares, since the matching ones do.
  is_pair = quota.examples == 0
  candidates = if list is some(id) and is_pair {
    @confusable.neediest_two(id)
  } else {
    @candidates(list, 2)
  }

  // Each class has to be on both sides about equally, however many trials it's in, or it would give
  // the answer away.
  (asked, other) = @sides.order(candidates[0], candidates[1], edit @rng)
  @deal_without_search([(asked, quota), (other, Quota { examples: 1, questions: 0 })], list)
}

pub fn Sampler.shuffle(edit self, edit episodes: [Episode]) { @rng.shuffle(edit episodes) }

// For a trial whose only question is from its first class, so that no classes can clash.
fn Sampler.deal_without_search(edit self, quotas: [(Size, Quota)], list: Size?) -> Episode {
  trial_size = quotas.sum(((_, quota)) => quota.total())
  var draft = Draft.new(), budget = Budget { dead_ends: 0 }
  for (class, quota) in quotas {
    if draft.add(@stocks[class].request(quota, trial_size), edit budget) is not :added {
      panic("a usable class has two sources, and only one can have given the question")
    }
  }

  @deal(draft, list)
}

pub fn Sampler.need_classes(self, needed: Int) {
  if @usable() < needed {
    fail TooFewClasses { needed, usable: @usable(), excluded: @excluded }
  }
}

// The usable classes in the order in which they should be tried, as far as the first `count` at
// least.
pub fn Sampler.candidates(self, list: Size?, count: Size) -> List<Size> {
  var candidates = Set<Size>()
  if list is some(id) { candidates.extend(@confusable.first(id, count)) }
  if candidates.size == count { return candidates.keys() }
  for member in @classes.first(count) { _ = candidates.add(member.id) }
  candidates.keys()
}

// What a class can give to a trial with `trial_size` items in all.
pub fn Sampler.request(self, class: Size, quota: Quota, trial_size: Size) -> Request {
  @stocks[class].request(quota, trial_size)
}

// Deals the items of a trial, which was built around `list` if there is one, and notes their use.
pub fn Sampler.deal(edit self, draft: Draft, list: Size?) -> Episode {
  if list is some(id) {
    @confusable.advance(id, draft.requests.map(request => request.class), edit @rng)
  }

  var episode = Episode { classes: [] }
  for at, request in draft.requests {
    episode.classes.push(@stocks[request.class].deal(draft.shares[at], edit @rng))
    @classes.advance(request.class, 1, edit @rng)
  }

  episode
}

// For a usable class that turns out to fit no trial.
pub fn Sampler.exclude(edit self, class: Size) {
  @excluded.push(@catalog.misfit(class, :fits_no_trial))
  @classes.retire(class)
  @confusable.retire(class)
}

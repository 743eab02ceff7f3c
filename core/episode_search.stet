// Searches for classes that can share an episode, starting with those that are due soonest.
import ./budget { Budget }
import ./catalog { Positive }
import ./draft { Draft }
import ./failures { SearchLimitReached, SourcesClash, TooFewClasses }
import ./sampler { Sampler }
import ./sides { Quota }
import ./trial { Episode, Shape }

// The shape's examples and questions have to be those that the sampler was made for.
pub fn next_episode(edit sampler: Sampler, shape: Shape, search_limit: Positive) -> Episode {
  claim (fails TooFewClasses) == ((old sampler).usable() < shape.classes)
  claim if fails TooFewClasses(few) {
    few.needed == shape.classes
      and few.usable == (old sampler).usable()
      and few.excluded == old sampler.excluded
  }

  claim if succeeds { sampler.usable() >= shape.classes }

  sampler.need_classes(shape.classes)
  var budget = Budget { dead_ends: search_limit }
  var list = if shape.classes >= 2 { sampler.confusable.next_list() } else { none }
  while sampler.usable() >= shape.classes {
    if search(sampler, list, shape, search_limit, edit budget) is some(draft) {
      // Otherwise a class's place would show how much it had been used.
      var episode = sampler.deal(draft, list)
      sampler.rng.shuffle(edit episode.classes)
      return episode
    }

    sampler.exclude(sampler.candidates(list, 1)[0])
    if list is not none { list = sampler.confusable.due_list() }
  }

  fail SourcesClash { needed: shape.classes }
}

// Finds the earliest choice of candidates that includes the first one and can share an episode.
// Returns none if there certainly isn't one.
fn search(
  sampler: Sampler,
  list: Size?,
  shape: Shape,
  search_limit: Positive,
  edit budget: Budget,
) -> Draft? {
  // It doesn't give up while it may still meet a dead end.
  claim if fails { budget.dead_ends == 0 }

  // One hard choice of classes mustn't use up what would have found an easy one. So it only gets
  // more once all the others have been tried.
  var per_choice = search_limit.ceil_div(100)
  loop {
    match try_choices(sampler, list, shape, per_choice, edit budget) {
      :found(draft) => return draft
      :impossible => return none
      :undecided if budget.dead_ends > 0 => per_choice *= 10
      :undecided => {
        label = sampler.catalog.classes[sampler.candidates(list, 1)[0]].label
        fail SearchLimitReached { label, search_limit }
      }
    }
  }
}

type Finding = found(Draft) | impossible | undecided

// Goes through the choices once, and passes over any that takes more than `per_choice` dead ends.
fn try_choices(
  sampler: Sampler,
  list: Size?,
  shape: Shape,
  per_choice: Positive,
  edit budget: Budget,
) -> Finding {
  needed = shape.classes
  quota = Quota { examples: shape.examples, questions: shape.questions }
  var draft = Draft.new(), candidates = sampler.candidates(list, needed)
  var chosen = List<Size>(), next = 0, is_certain = true
  while chosen.size < needed {
    if sampler.usable() - next < needed - chosen.size {
      if chosen.size == 1 { break }
      next = (chosen.pop() else panic("the first class always fits")) + 1
      draft.remove_last()
      continue
    }

    if next == candidates.size { candidates = sampler.candidates(list, 2 * next) }
    admission = budget.lend(per_choice, (edit own) => {
      draft.add(sampler.offer(candidates[next], quota, needed * quota.total()), edit own)
    })

    match admission {
      :added => chosen.push(next)
      :clashes => {}
      :undecided => {
        is_certain = false
        if budget.dead_ends == 0 { break }
      }
    }

    next += 1
  }

  if chosen.size == needed { return :found(draft) }
  if is_certain { :impossible } else { :undecided }
}

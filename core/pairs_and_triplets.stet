// Deals pairs and triplets, each as a small episode. They have only one question, so no classes can
// clash, and there's no search. The sampler has to have been made for one example and one question.
import ./budget { Budget }
import ./draft { Draft }
import ./pairing
import ./rotation { Seesaw }
import ./sampler { Sampler }
import ./shares { Turns, rounded_shares }
import ./sides { Quota }
import ./trial { Episode }

const one_example = Quota { examples: 1, questions: 0 }
const one_question = Quota { examples: 0, questions: 1 }
const one_of_each = Quota { examples: 1, questions: 1 }

// With `avoid_repeats`, these have to come first in a draw, and only differing pairs may follow.
pub fn matching_pairs(edit sampler: Sampler, count: Size, avoid_repeats: Bool) -> List<Episode> {
  proved require count == 0 or sampler.usable() >= 1
  claim result.size == count
  claim sampler.usable() == (old sampler).usable() and sampler.excluded == old sampler.excluded

  var episodes = List<Episode>()
  if avoid_repeats {
    shares =
      rounded_shares(count, sampler.classes, sampler.confusable, sampler.catalog, edit sampler.rng)
    for class, share in shares {
      if share == 0 { continue }
      parts = pairing.deal(sampler.catalog.classes[class], share, edit sampler.rng)
      sampler.count_uses(class, parts)
      for part in take parts { episodes.push(Episode { classes: [part] }) }
    }
  } else {
    var turns = Turns.new(sampler.confusable, edit sampler.rng)
    for _ in 0..count {
      class = turns.next(sampler.classes, edit sampler.rng)
      episodes.push(deal(edit sampler, [(class, one_of_each)], none))
    }
  }

  episodes
}

// In each episode, the first class gives the question and the second the example.
pub fn differing_pairs(edit sampler: Sampler, count: Size) -> List<Episode> {
  proved require count == 0 or sampler.usable() >= 2
  claim result.size == count
  claim sampler.usable() == (old sampler).usable() and sampler.excluded == old sampler.excluded

  // Each class has to be on both sides about equally, or it would give the answer away.
  var seesaw = Seesaw.new(sampler.catalog.classes.size), episodes = List<Episode>()
  for _ in 0..count {
    // A list's pairs have to keep close to the classes' shares, since the matching ones do.
    list = sampler.confusable.next_list()
    due = if list is some(id) {
      sampler.confusable.neediest_two(id)
    } else {
      sampler.candidates(none, 2)
    }

    (asked, shown) = seesaw.order(due[0], due[1], edit sampler.rng)
    episodes.push(deal(edit sampler, [(asked, one_question), (shown, one_example)], list))
  }

  episodes
}

// In each episode, the first class gives the anchor and the positive, and the second the negative.
pub fn triplets(edit sampler: Sampler, count: Size) -> List<Episode> {
  proved require count == 0 or sampler.usable() >= 2
  claim result.size == count
  claim sampler.usable() == (old sampler).usable() and sampler.excluded == old sampler.excluded

  // Each class has to be the anchor about as often as the negative, for the same reason.
  var seesaw = Seesaw.new(sampler.catalog.classes.size), episodes = List<Episode>()
  for _ in 0..count {
    list = sampler.confusable.next_list()
    due = sampler.candidates(list, 2)
    (asked, other) = seesaw.order(due[0], due[1], edit sampler.rng)
    episodes.push(deal(edit sampler, [(asked, one_of_each), (other, one_example)], list))
  }

  episodes
}

// Only the first class may give a question.
fn deal(edit sampler: Sampler, quotas: [(Size, Quota)], list: Size?) -> Episode {
  claim sampler.usable() == (old sampler).usable() and sampler.excluded == old sampler.excluded

  trial_size = quotas.sum(((_, quota)) => quota.total())
  var draft = Draft.new(), budget = Budget { dead_ends: 0 }
  for (class, quota) in quotas {
    if draft.add(sampler.offer(class, quota, trial_size), edit budget) is not :added {
      panic("a usable class has two sources, and only one can have given the question")
    }
  }

  sampler.deal(draft, list)
}

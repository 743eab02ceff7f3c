// What a trial is, and the check that each one passes before a caller gets it. The check reads only
// the caller's own items, so it doesn't depend on how the trial was found.
import ./catalog { Exclusion, Item, Positive, is_listed }
import ./collection { has_shared_source }

// The numbers of examples and questions are for each class.
pub data Shape { classes: Positive, examples: Positive, questions: Positive }

// One class of an episode. Items are given by their positions in the caller's list.
pub data Part { label: Text, examples: List<Size>, questions: List<Size> }

pub data Episode { classes: List<Part> }

pub spec fn Episode.is_sound(self, items: [Item], shape: Shape) -> Bool {
  @classes.size == shape.classes
    and (every part in @classes { part.is_sound(items, shape) })
    and (every i in 0..@classes.size {
      every j in 0..i { @classes[i].label != @classes[j].label }
    })
    and @keeps_sources_apart(items)
}

pub spec fn Part.is_sound(self, items: [Item], shape: Shape) -> Bool {
  @examples.size == shape.examples
    and @questions.size == shape.questions
    and are_different_items_of(@label, @examples, items)
    and are_different_items_of(@label, @questions, items)
}

pub spec fn are_different_items_of(label: Str, positions: [Int], items: [Item]) -> Bool {
  (every at in positions { 0 <= at < items.size and items[at].label == label })
    and every i in 0..positions.size {
      every j in 0..i { positions[i] != positions[j] }
    }
}

// No example shares a source with any question, whether of its own class or another.
pub spec fn Episode.keeps_sources_apart(self, items: [Item]) -> Bool {
  every shown in @classes {
    every asked in @classes {
      every example in shown.examples {
        every question in asked.questions {
          example < items.size
            and question < items.size
            and items[example].source != items[question].source
        }
      }
    }
  }
}

pub spec fn Episode.leaves_out(self, excluded: [Exclusion]) -> Bool {
  every part in @classes { not is_listed(part.label, excluded) }
}

pub spec fn Episode.times_shown(self, at: Int) -> Int {
  @classes.sum(part => part.examples.count(shown => shown == at))
}

pub spec fn Episode.times_asked(self, at: Int) -> Int {
  @classes.sum(part => part.questions.count(asked => asked == at))
}

pub fn Episode.passes_check(self, items: [Item], shape: Shape) -> Bool {
  claim if result { @is_sound(items, shape) }

  @classes.size == shape.classes
    and @classes.all(part => part.passes_check(items, shape))
    and has_different_labels(@classes)
    and has_sources_apart(@classes, items)
}

fn Part.passes_check(self, items: [Item], shape: Shape) -> Bool {
  claim if result { @is_sound(items, shape) }

  @examples.size == shape.examples
    and @questions.size == shape.questions
    and side_passes_check(@label, @examples, items)
    and side_passes_check(@label, @questions, items)
}

fn side_passes_check(label: Str, positions: [Size], items: [Item]) -> Bool {
  claim if result { are_different_items_of(label, positions, items) }

  var seen = Set<Size>()
  for at in positions {
    if at >= items.size or items[at].label != label or not seen.add(at) { return false }
  }

  true
}

fn has_different_labels(parts: [Part]) -> Bool {
  claim if result {
    every i in 0..parts.size {
      every j in 0..i { parts[i].label != parts[j].label }
    }
  }

  var seen = Set<Str>()
  for part in parts {
    if not seen.add(part.label) { return false }
  }

  true
}

fn has_sources_apart(parts: [Part], items: [Item]) -> Bool {
  claim if result { Episode { classes: parts }.keeps_sources_apart(items) }

  var shown = Set<Str>()
  for index, part in parts {
    invariant every done in parts[..index] {
      every at in done.examples { at < items.size and shown.has(items[at].source) }
    }

    if part.examples.any(at => at >= items.size) { return false }
    for at in part.examples { _ = shown.add(items[at].source) }
  }

  parts.all(part => part.questions.all(at => at < items.size and not shown.has(items[at].source)))
}

// Usable classes can only fail to make an episode if it has several, and some share a source.
pub fn Shape.could_clash(self, items: [Item]) -> Bool {
  claim result == (@classes >= 2 and has_shared_source(items))

  if @classes < 2 { return false }
  var label_by_source = Map<Str, Str>()
  for at, item in items {
    invariant every done in items[..at] { label_by_source.get(done.source) == done.label }
    invariant every source, label in label_by_source {
      any done in items[..at] { done.source == source and done.label == label }
    }

    if label_by_source.get_or_insert(item.source, item.label) != item.label { return true }
  }

  false
}

// `is_match` says whether the two items are of the same class.
pub data Pair { example: Size, question: Size, is_match: Bool }

pub spec fn Pair.is_sound(self, items: [Item]) -> Bool {
  @example < items.size
    and @question < items.size
    and @is_match == (items[@example].label == items[@question].label)
    and items[@example].source != items[@question].source
}

pub fn Pair.passes_check(self, items: [Item]) -> Bool {
  claim result == @is_sound(items)

  example = items.get(@example) else return false
  question = items.get(@question) else return false
  @is_match == (example.label == question.label) and example.source != question.source
}

// The record counts a pair as this episode.
pub spec fn Pair.episode(self, items: [Item]) -> Episode {
  shown = items.get(@example)?.label else ""
  asked = items.get(@question)?.label else ""
  if @is_match {
    return Episode {
      classes: [Part { label: asked, examples: [@example], questions: [@question] }],
    }
  }

  Episode {
    classes: [
      Part { label: asked, examples: [], questions: [@question] },
      Part { label: shown, examples: [@example], questions: [] },
    ],
  }
}

// Reads a pair from an episode, if that holds a sound one and nothing else.
pub fn Pair.of(episode: Episode, items: [Item]) -> Pair? {
  claim if result is some(pair) { pair.is_sound(items) and pair.episode(items) == episode }

  asked = try episode.classes.first()
  shown = try episode.classes.last()
  ([example], [question]) = (shown.examples[..], asked.questions[..]) else return none
  pair = Pair { example, question, is_match: episode.classes.size == 1 }
  has_no_more = pair.is_match
    or (episode.classes.size == 2 and asked.examples.is_empty() and shown.questions.is_empty())
  if not has_no_more or not pair.passes_check(items) { return none }
  if items[example].label != shown.label or items[question].label != asked.label { return none }
  pair
}

// The anchor is the question. The positive is an example of its class, and the negative of another.
pub data Triplet { anchor: Size, positive: Size, negative: Size }

pub spec fn Triplet.is_sound(self, items: [Item]) -> Bool {
  @anchor < items.size
    and @positive < items.size
    and @negative < items.size
    and items[@positive].label == items[@anchor].label
    and items[@negative].label != items[@anchor].label
    and items[@positive].source != items[@anchor].source
    and items[@negative].source != items[@anchor].source
}

pub fn Triplet.passes_check(self, items: [Item]) -> Bool {
  claim result == @is_sound(items)

  Pair { example: @positive, question: @anchor, is_match: true }.passes_check(items)
    and Pair { example: @negative, question: @anchor, is_match: false }.passes_check(items)
}

// The record counts a triplet as this episode.
pub spec fn Triplet.episode(self, items: [Item]) -> Episode {
  asked = items.get(@anchor)?.label else ""
  other = items.get(@negative)?.label else ""
  Episode {
    classes: [
      Part { label: asked, examples: [@positive], questions: [@anchor] },
      Part { label: other, examples: [@negative], questions: [] },
    ],
  }
}

// Reads a triplet from an episode, if that holds a sound one and nothing else.
pub fn Triplet.of(episode: Episode, items: [Item]) -> Triplet? {
  claim if result is some(triplet) {
    triplet.is_sound(items) and triplet.episode(items) == episode
  }

  [asked, other] = episode.classes else return none
  Part { examples: [positive], questions: [anchor], .. } = asked else return none
  Part { examples: [negative], questions: [], .. } = other else return none
  triplet = Triplet { anchor, positive, negative }
  if not triplet.passes_check(items) { return none }
  if items[anchor].label != asked.label or items[negative].label != other.label { return none }
  triplet
}

// The ways in which a well-formed request can fail. `DuplicateId` and `UnknownLabel` are with the
// code that reads the items and the lists.
import ./catalog { Exclusion, Item, Positive, are_exclusions_of, has_reason }
import ./collection { usable_classes }

// Fewer classes can fill both sides than a trial needs, or than are to be held out.
pub data TooFewClasses { needed: Int, usable: Size, excluded: List<Exclusion> }

TooFewClasses is Shown {
  fn text(self) -> Text {
    needs = "the request needs {@needed.with_noun("class", "classes")}"
    "{needs}, but {@usable} can be used, with {@excluded.size} excluded"
  }
}

pub spec fn TooFewClasses.is_true_of(
  self,
  items: [Item],
  classes: Int,
  examples: Int,
  questions: Int,
) -> Bool {
  @needed == classes
    and @usable == usable_classes(items, examples, questions)
    and are_exclusions_of(@excluded, items, examples, questions)
    and not has_reason(@excluded, :sources_taken)
}

// There are enough usable classes, but every choice of them would put a source on both sides.
pub data SourcesClash { needed: Int }

SourcesClash is Shown {
  fn text(self) -> Text {
    "no {@needed} classes can share a trial and keep its sources apart"
  }
}

// The search found no trial that has this class, though there may be one. From `hold_out`, the sets
// weren't settled, and this class is in the largest group of linked ones.
pub data SearchLimitReached { label: Text, search_limit: Int }

SearchLimitReached is Shown {
  fn text(self) -> Text {
    "the search involving \"{@label}\" wasn't settled within a search_limit of {@search_limit}"
  }
}

// There are enough usable classes, but no choice of classes and sources gives these held-out sets.
pub data CannotHoldOut { counts: List<Positive> }

CannotHoldOut is Shown {
  fn text(self) -> Text {
    "no choice of classes and sources gives held-out sets of {@counts} classes"
  }
}

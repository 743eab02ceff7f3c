// The sets that `hold_out` returns, and how they're put together from a placement.
import ./catalog { Catalog, Exclusion, Item }
import ./placement { Placement }

// One set. `items` and `confusable` can be given straight to a draw.
pub data Subset {
  labels: List<Text> = [],
  items: List<Item> = [],
  positions: List<Size> = [],         // Where each of `items` is in the caller's list.
  confusable: List<List<Text>> = [],  // The caller's lists, each cut down to `labels`.
}

// A held-out set is named by its position in `held_out`.
pub type SetName = held_out(Size) | rest

pub type Loss = class_excluded | source_went_to(SetName)

// An item that's in no set, by its position in the caller's list.
pub data LeftOut { position: Size, reason: Loss }

pub data Division {
  held_out: List<Subset>,
  rest: Subset,
  excluded: List<Exclusion>,
  left_out: List<LeftOut>,
}

// The held-out sets, and then the rest.
pub spec fn Division.sets(self) -> [Subset] { @held_out + [@rest] }

// The position of a set among all `count` of them.
pub fn position_of(name: SetName, count: Size) -> Size? {
  match name {
    :held_out(at) => if at < count - 1 { some(at) } else { none }
    :rest => Size.of(count - 1)
  }
}

// Returns the held-out sets and then the rest, and the items that are in none of them.
pub fn assemble(
  placement: Placement,
  held_out: Size,
  items: [Item],
  lists: [List<Text>],
  catalog: Catalog,
) -> (List<Subset>, List<LeftOut>) {
  var sets = List.filled(held_out + 1, Subset { confusable: List.filled(lists.size, []) })
  for id, class in catalog.classes {
    if placement.sets[id] is some(set) { sets[set].labels.push(class.label) }
  }

  for at, list in lists {
    for label in list {
      if placement.sets[catalog.class_by_label[label]] is some(set) {
        sets[set].confusable[at].push(label)
      }
    }
  }

  var left_out = List<LeftOut>()
  for position, place in catalog.places {
    set = placement.sets[place.class] else {
      left_out.push(LeftOut { position, reason: :class_excluded })
      continue
    }

    owner = placement.owners[place.source] else panic("a placed class's source has a set")
    if owner == set {
      sets[set].items.push(items[position])
      sets[set].positions.push(position)
    } else {
      name: SetName = if owner == held_out { :rest } else { :held_out(owner) }
      left_out.push(LeftOut { position, reason: :source_went_to(name) })
    }
  }

  (sets, left_out)
}

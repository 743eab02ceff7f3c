// The checks are proved to let nothing wrong through, so these try the rules themselves on
// mistakes.
import ../episodes { Division, Options, hold_out }
import ../tests/helpers { items_of, sets_of }

// The wren and the tit are held out, the robin loses its first item, and the owl is excluded.
const items = items_of("wren:ab tit:ab robin:acd owl:c")
const lists: List<List<Text>> = [["wren", "owl", "tit"]]

fn sound() -> Division { hold_out(items, 1, 1, [2], Options { confusable: lists }) }

test "a class or a source in two sets is caught" {
  var sets = sets_of(sound())
  expect check_apart(sets)
  if each(true, false) { sets[1].labels.push("wren") } else { sets[1].items.push(items[4]) }
  expect not check_apart(sets)
}

test "a set that's wrong in itself is caught" {
  var set = copy sound().held_out[0]
  expect check_set(set, items, 1, 1, lists) and not check_set(set, items, 1, 2, lists)
  match each(0..5) {
    0 => set.labels.push("wren")
    1 => set.labels.push("robin")
    2 => set.confusable[0].push("owl")
    3 => set.items.swap(0, 1)
    else => {
      set.items.swap(0, 1)
      set.positions.swap(0, 1)
    }
  }

  expect not check_set(set, items, 1, 1, lists)
}

test "an item that's lost, listed twice or given a false reason is caught" {
  division = sound()
  var left_out = copy division.left_out
  expect check_accounts(items, sets_of(division), left_out, division.excluded)
  match each(0..6) {
    0 => left_out.truncate(1)
    1 => left_out.push(left_out[1])
    2 => left_out.insert(0, LeftOut { position: 0, reason: :source_went_to(:rest) })
    3 => left_out[0].reason = :class_excluded
    4 => left_out[0].reason = :source_went_to(:rest)
    else => left_out[1].reason = :source_went_to(:rest)
  }

  expect not check_accounts(items, sets_of(division), left_out, division.excluded)
}

test "half a list is caught" {
  division = sound()
  expect check_lists(division.held_out, lists, division.excluded)
  expect not check_lists(division.held_out, [["wren", "robin"]], division.excluded)
}

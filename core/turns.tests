fn after_passing(shares: [Size], pairs: [i128], listed: [Size], lists_share: Size) -> List<Size> {
  var after = copy shares
  usable = List.filled_by(shares.size, class => Size(class)).sorted_by(class => shares[class])
  pass_on(edit after, usable, pairs, Set.of(listed), lists_share)
  after
}

test "a turn only passes between classes whose shares are about equal" {
  expect after_passing([5, 4], [1, 9], [0, 1], 9) == [4, 5]
  expect after_passing([6, 4], [1, 9], [0, 1], 10) == [5, 5]
  expect after_passing([7, 4], [1, 9], [0, 1], 11) == [7, 4]
  expect after_passing([4, 4], [1, 9], [0, 1], 8) == [4, 4]
  expect after_passing([7, 1, 6], [1, 9, 9], [0, 1, 2], 14) == [6, 1, 7]
}

test "a turn only passes if that saves a repeat" {
  expect after_passing([5, 4], [5, 9], [], 0) == [5, 4]
  expect after_passing([5, 4], [1, 4], [], 0) == [5, 4]
}

test "the lists keep their share" {
  expect after_passing([5, 5, 4, 4], [1, 1, 9, 9], [0, 1], 10) == [5, 5, 4, 4]
  expect after_passing([5, 5, 4, 4], [1, 1, 9, 9], [0, 1], 9)[..2].sum() == 9
}

test "unlisted classes stay within one turn of each other" {
  expect after_passing([6, 6, 5, 4], [1, 1, 9, 1], [0, 1], 0) == [6, 6, 5, 4]
  expect after_passing([3, 3, 5, 4], [9, 9, 9, 1], [0, 1], 0) == [3, 3, 5, 4]
  expect after_passing([3, 4, 4, 4], [9, 9, 9, 1], [0, 1], 0) == [4, 4, 4, 3]
}

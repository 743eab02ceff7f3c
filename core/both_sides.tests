test "a source can't be divided between the sides" {
  expect not can_fill([100], 1, 1)
  expect not can_fill([3, 3, 2], 4, 4)
  expect can_fill([3, 3, 2], 5, 3)
}

test "the division that works needn't be the one that starts with the largest sources" {
  expect can_fill([3, 3, 2, 2, 2], 6, 6)
}

test "a side that needs nothing is already full" {
  expect can_fill([], 0, 0) and can_fill([4], 0, 4) and not can_fill([], 0, 1)
}

type Small = Int where 0 <= it <= 7
type Sizes = List<Small> where it.size <= 8

test "can_fill agrees with trying every division" (sizes: Sizes) {
  var sums: List<Int> = [0]
  for size in sizes { sums += sums.map(sum => sum + size) }
  total = sizes.sum(size => Int(size))
  for examples in 0..=12 {
    for questions in 0..=12 {
      expected = sums.any(sum => sum >= examples and total - sum >= questions)
      expect can_fill(sizes.map(size => Size(size)), examples, questions) == expected
    }
  }
}

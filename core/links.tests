import ../tests/helpers { items_of }

test "lists that share a class make one bundle" {
  expect bundles([0, 1, 2, 3, 4, 5], [[0, 1], [], [4, 3], [1, 2]]) == [[0, 1, 2], [3, 4], [5]]
}

test "a group is linked by both sources and lists" {
  catalog = Catalog.of(items_of("wren:ab robin:bc owl:de tit:fg jay:gh"))
  expect groups([0, 1, 2, 3, 4], [], catalog) == [[0, 1], [2], [3, 4]]
  expect groups([0, 1, 2, 3, 4], [[1, 2]], catalog) == [[0, 1, 2], [3, 4]]
}

test "a class that isn't usable links nothing" {
  catalog = Catalog.of(items_of("wren:ab owl:bc robin:cd"))
  expect groups([0, 2], [[0, 1], [1, 2]], catalog) == [[0], [2]]
}

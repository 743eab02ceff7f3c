const items: List<Item> = [
  Item { id: "a", label: "wren", source: "dawn" },
  Item { id: "b", label: "robin", source: "dusk" },
  Item { id: "c", label: "wren", source: "dusk" },
  Item { id: "d", label: "wren", source: "dawn" },
]

test "items are grouped by class and source, and a source keeps its number across classes" {
  catalog = Catalog.of(items)
  expect catalog.sources == ["dawn", "dusk"]
  expect catalog.classes == [
    Class {
      label: "wren",
      piles: [Pile { source: 0, items: [0, 3] }, Pile { source: 1, items: [2] }],
      shared_sources: 1,
    },
    Class { label: "robin", piles: [Pile { source: 1, items: [1] }], shared_sources: 1 },
  ]
}

test "an id can't be used twice, even in another class" {
  twin = Item { id: "a", label: "owl", source: "night" }
  expect Catalog.of(items + [twin]) fails DuplicateId { id: "a" }
}

test "each way of falling short has its own reason" {
  expect reason_to_exclude([2, 1], 2, 2) == :too_few_items
  expect reason_to_exclude([9], 2, 2) == :one_source
  expect reason_to_exclude([8, 1], 2, 2) == :sources_dont_divide
  expect reason_to_exclude([2, 2], 2, 2) is none
}

test "an exclusion reads as a sentence" {
  exclusion = Catalog.of(items).classes[1].exclusion(:too_few_items)
  expect "{exclusion}" == "robin (1 item, 1 source): it has too few items to fill both sides"
}

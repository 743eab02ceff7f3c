import ./catalog { Item }
import ./trial { Part }

test "a spread has the extremes, the number unused and Jain's index" {
  expect Spread.of([3, 3]) == Spread { least: 3, most: 3, unused: 0, evenness: 1.0 }
  expect Spread.of([0, 8, 0, 0]) == Spread { least: 0, most: 8, unused: 3, evenness: 0.25 }
  expect "{Spread.of([1, 2])}" == "1 to 2 uses each, 0 unused, evenness 0.900"
}

test "no use at all is even" {
  expect Spread.of([]) == Spread { least: 0, most: 0, unused: 0, evenness: 1.0 }
  expect Spread.of([0, 0]) == Spread { least: 0, most: 0, unused: 2, evenness: 1.0 }
}

test "an excluded class doesn't count against evenness" {
  catalog = Catalog.of([
    Item { id: "0", label: "owl", source: "night" },
    Item { id: "1", label: "wren", source: "dawn" },
    Item { id: "2", label: "wren", source: "dusk" },
  ])

  episode = Episode { classes: [Part { label: "wren", examples: [1], questions: [2] }] }
  usage = record([episode], catalog, [catalog.classes[0].exclusion(:too_few_items)], [])
  expect usage.items == [Uses {}, Uses { examples: 1 }, Uses { questions: 1 }]
  expect usage.classes.map(class => class.label) == ["wren"]
  expect usage.sources.map(source => source.source) == ["dawn", "dusk"]
  even = Spread { least: 1, most: 1, unused: 0, evenness: 1.0 }
  expect usage.item_spread == even and usage.class_spread == even and usage.source_spread == even
}

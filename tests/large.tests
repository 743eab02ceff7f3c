// Draws from collections that are too large for the model, and whose classes share their sources.
import random
import ../episodes { Shape, draw }
import ./helpers { items_from }

test "when every writer wrote every letter, the items are still used evenly" {
  items = items_from(List.filled(500, List.filled_by(20, writer => writer)))
  usage = draw(items, Shape { classes: 20, examples: 1, questions: 5 }, 500).usage
  expect usage.class_spread.least == 20 and usage.class_spread.most == 20
  expect usage.item_spread.least >= 5 and usage.item_spread.most <= 7
}

test "classes with overlapping writers and no item to spare all get into trials" {
  var rng = random.new(1)
  writers = List.filled_by(60, writer => writer)
  items = items_from(List.filled_by(100, _ => rng.sample(writers, 20)))
  drawn = draw(items, Shape { classes: 10, examples: 5, questions: 15 }, 20)
  expect drawn.excluded.is_empty() and drawn.usage.item_spread.unused == 0
}

test "a hard choice of classes is drawn when there's no other" {
  var rng = random.new(1)
  writers = List.filled_by(60, writer => writer)
  items = items_from(List.filled_by(14, _ => rng.sample(writers, 20)))
  expect draw(items, Shape { classes: 14, examples: 5, questions: 15 }, 3) succeeds
}

import random
import ./catalog { Catalog, Item }
import ../tests/helpers { wrens }

type PileSize = Int where 1 <= it <= 5
type PileSizes = List<PileSize> where 2 <= it.size <= 6

// The example and the question of each pair.
fn pairs_of(items: [Item], count: Size, seed: Int) -> List<(Size, Size)> {
  var rng = random.new(seed)
  deal(Catalog.of(items).classes[0], count, edit rng)
    .map(part => { (part.examples[0], part.questions[0]) })
}

test "each pair is the least used item with a pair left, and its least used partner" (
  sizes: PileSizes,
  count: u8,
  seed: Int,
) {
  items = wrens(sizes.map(size => Int(size)))

  // These have each pair in both orders.
  var possible = List<(Size, Size)>(), left = List<(Size, Size)>()
  for a, first in items {
    for b, second in items {
      if first.source != second.source { possible.push((a, b)) }
    }
  }

  expect possible_pairs(Catalog.of(items).classes[0]) == possible.size / 2

  var uses = List.filled(items.size, 0)
  for (example, question) in pairs_of(items, count, seed) {
    if left.is_empty() { left = copy possible }
    expect left.has((example, question))
    expect [(example, question), (question, example)].any(((first, second)) => {
      left.all(((a, b)) => uses[first] <= uses[a] and (a != first or uses[second] <= uses[b]))
    })

    left.retain(pair => pair != (example, question) and pair != (question, example))
    uses[example] += 1
    uses[question] += 1
  }
}

test "two sources take turns on each side" (seed: Int) {
  expect pairs_of(wrens([9, 2]), 40, seed).count(((example, _)) => example < 9) == 20
}

test "any pair may come first, either way round" {
  items = wrens([3, 1, 1])
  expect Set.of(List.filled_by(300, seed => pairs_of(items, 1, seed)[0])).size == 14
}

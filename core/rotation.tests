import random

type Few = Int where 1 <= it <= 6

test "no member starts a round until all have finished the one before" (
  sizes: List<Few>,
  seed: Int,
) {
  var rng = random.new(seed)
  var rotation = Rotation.new(sizes.map(size => Size(size)), edit rng)
  for round in 1..=3 {
    for _ in 0..sizes.sum(size => Int(size)) {
      rotation.advance(rotation.first(1)[0].id, 1, edit rng)
    }

    expect rotation.members.all(member => member.turns == round * member.size)
  }
}

test "the order changes from round to round" {
  var rng = random.new(1), orders = Set<List<Size>>()
  var rotation = Rotation.new([1, 1, 1], edit rng)
  for _ in 0..100 {
    order = rotation.first(3).map(member => member.id)
    for id in order { rotation.advance(id, 1, edit rng) }
    _ = orders.add(order)
  }

  expect orders.size == 6
}

test "a retired member is never due" {
  var rng = random.new(1)
  var rotation = Rotation.new([1, 1], edit rng)
  rotation.retire(0)
  expect rotation.size() == 1 and rotation.first(5).map(member => member.id) == [1]
}

test "a deck deals its cards evenly, and none twice in a hand" (hands: List<Few>, seed: Int) {
  var rng = random.new(seed), deck = Deck.new([0, 1, 2, 3, 4, 5]), uses = [0; 6]
  for count in hands {
    hand = deck.deal(count, edit rng)
    expect Set.of(hand).size == count
    for card in hand { uses[card] += 1 }
    expect uses.all(a => uses.all(b => a - b <= 1))
  }
}

test "two members take turns to go first, and either may start" {
  var rng = random.new(1), seesaw = Seesaw.new(2), starts = 0
  for _ in 0..100 {
    (first, second) = seesaw.order(0, 1, edit rng)
    expect seesaw.order(0, 1, edit rng) == (second, first)
    if first == 0 { starts += 1 }
  }

  expect 35 <= starts <= 65
}

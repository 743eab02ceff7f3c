import random
import ./both_sides
import ./catalog { Catalog, Item, Positive }
import ../tests/helpers { items_from, items_of }

// Every class has to be usable.
fn allotment_of(catalog: Catalog, examples: Positive, questions: Positive) -> Allotment {
  var rng = random.new(1)
  usable = List.filled_by(catalog.classes.size, class => Size(class))
  Allotment.new(Needs.new(catalog, usable, examples, questions, edit rng))
}

// Whether each class that's in a set fills two examples and two questions from these sources.
fn fills_all(catalog: Catalog, sets: [Size?], has_source: fn(Size, Size) -> Bool) -> Bool {
  for class, placed in sets {
    set = placed else continue
    piles = catalog.classes[class].piles.filter(pile => has_source(set, pile.source))
    if not both_sides.can_fill(piles.map(pile => pile.items.size), 2, 2) { return false }
  }

  true
}

test "a class gives up a source that it can replace, and so on down a chain" {
  var allotment = allotment_of(Catalog.of(items_of("a:1pq b:2qr c:3rs d:4p e:5s")), 1, 1)
  var budget = Budget { dead_ends: 0 }
  expect allotment.add(0, 0, edit budget) and allotment.add(1, 1, edit budget)
  expect allotment.add(2, 2, edit budget)

  (first, last) = each((3, 4), (4, 3))
  expect allotment.add(first, 3, edit budget)
  budget.dead_ends = 10
  expect not allotment.add(last, 3, edit budget)
}

test "a class is added exactly when some sharing out of the sources allows it" {
  var rng = random.new(1), outcomes = Map<Bool, Int>()
  for _ in 0..200 {
    var items = List<Item>()
    for label in 0..6 {
      for source in rng.sample([0, 1, 2, 3, 4, 5, 6], rng.between(4, 6)) {
        for _ in 0..rng.between(1, 3) {
          items.push(Item { id: "{items.size}", label: "{label}", source: "{source}" })
        }
      }
    }

    catalog = Catalog.of(items)
    var allotment = allotment_of(catalog, 2, 2), budget = Budget { dead_ends: 10_000 }
    for class in 0..6 {
      set = rng.below(3)
      var sets = copy allotment.sets
      sets[class] = set
      is_possible = List.filled_by(3.pow(7), way => way).any(way => {
        fills_all(catalog, sets, (owner, source) => way / 3.pow(source) % 3 == owner)
      })

      before = copy allotment
      expect allotment.add(class, set, edit budget) == is_possible
      expect allotment.sets == if is_possible { sets } else { before.sets }
      expect is_possible or allotment.owners == before.owners
      expect fills_all(catalog, allotment.sets, (owner, source) => {
        allotment.owners[source] == owner or allotment.needs.users[source].size <= 1
      })

      outcomes.increment(is_possible)
    }
  }

  expect outcomes.size == 2 and outcomes.all((_, count) => count >= 100)
}

// There are more classes than `attention`, and the sets need nearly all the sources between them.
test "among hundreds of classes on a few sources, one is added exactly when the sources allow it" {
  (set_count, source_count, needed) = each((2, 12, 4), (2, 12, 5), (3, 9, 2), (3, 9, 3))
  var rng = random.new(each(0..4))
  sources = List.filled_by(source_count, source => source)
  classes = List.filled_by(300, _ => rng.sample(sources, source_count - rng.below(5)))
  var allotment = allotment_of(Catalog.of(items_from(classes)), 1, needed - 1)

  // The sharings out that still fill every class that's been added.
  var ways = List.filled_by(set_count.pow(source_count), way => {
    sources.map(source => way / set_count.pow(source) % set_count)
  })

  var budget = Budget { dead_ends: 1_000_000 }
  for class, own in classes {
    set = rng.below(set_count)
    left = ways.filter(owners => own.count(source => owners[source] == set) >= needed)
    expect allotment.add(class, set, edit budget) == not left.is_empty()
    if not left.is_empty() { ways = left }
  }

  for class, placed in allotment.sets {
    if placed is some(set) { expect allotment.suits(class, set) }
  }

  expect 50 < allotment.size() < 300
}

test "a set keeps only the sources that it needs" {
  var allotment = allotment_of(Catalog.of(items_of("a:pq b:pqrs c:rs")), 1, 1)
  var budget = Budget { dead_ends: 0 }
  for class in 0..3 { expect allotment.add(class, 0, edit budget) }
  allotment.remove(0)
  allotment.release_spare([0, 1, 2, 3])
  expect allotment.owners == [none, none, 0, 0]
}

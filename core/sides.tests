import random

// A class that needs an example and a question, and has one item from each of two sources.
fn opposed(a: Size, b: Size) -> Demand {
  supplies = [a, b].map(source => Supply { source, size: 1, leaning: :example })
  Demand { quota: Quota { examples: 1, questions: 1 }, supplies }
}

fn verdict(demands: [Demand], dead_ends: Size) -> Verdict {
  var budget = Budget { dead_ends }
  divide(demands, edit budget)
}

fn meets(demands: [Demand], side_of: fn(Size) -> Side?) -> Bool {
  demands.all(demand => Side.all.all(side => {
    given = demand.supplies.filter(supply => side_of(supply.source) == side)
    given.sum(supply => Int(supply.size)) >= demand.quota.on(side)
  }))
}

test "a ring of classes can be divided only if its length is even" {
  expect verdict([opposed(0, 1), opposed(1, 2), opposed(2, 3), opposed(3, 0)], 9) is :divided(_)
  expect verdict([opposed(0, 1), opposed(1, 2), opposed(2, 0)], 9) is :impossible
}

test "a search that runs out doesn't call the demands impossible" {
  expect verdict([opposed(0, 1), opposed(1, 2), opposed(2, 0)], 1) is :undecided
}

test "a class by itself meets no dead ends" {
  supplies = List.filled_by(5, source => {
    Supply { source, size: if source < 2 { 3 } else { 2 }, leaning: :example }
  })

  expect verdict([Demand { quota: Quota { examples: 6, questions: 6 }, supplies }], 0)
    is :divided(_)
}

test "unrelated classes don't multiply the dead ends" {
  unrelated = List.filled_by(50, n => opposed(10 + 2 * n, 11 + 2 * n))
  expect verdict(unrelated + [opposed(0, 1), opposed(1, 2), opposed(2, 0)], 9) is :impossible
}

test "dividing agrees with trying every side for every source" {
  var rng = random.new(1), divided = 0
  sources = List.filled_by(8, source => Size(source))
  for _ in 0..2_000 {
    demands = List.filled_by(rng.between(2, 5), _ => {
      supplies = rng.sample(sources, rng.between(3, 6)).map(source => {
        Supply { source, size: rng.between(1, 3), leaning: Side.all[rng.below(2)] }
      })

      // Each class could be filled alone, with little to spare, so it's the sharing that decides.
      cut = rng.below(supplies.size)
      examples = supplies[..cut].sum(supply => supply.size)
      questions = supplies[cut..].sum(supply => supply.size) - rng.below(2)
      Demand { quota: Quota { examples, questions }, supplies }
    })

    var is_possible = false
    for bits in 0..256 {
      if meets(demands, source => Side.all[(bits >> source) & 1]) { is_possible = true }
    }

    if is_possible {
      :divided(sides) = verdict(demands, 256) else panic("a division was missed")
      expect meets(demands, source => sides.get(source))
      divided += 1
    } else {
      expect verdict(demands, 256) is :impossible
    }
  }

  // Both answers have to be common for this to test anything.
  expect 500 <= divided <= 1_500
}

import random
import ./budget { Budget }
import ./catalog { Catalog }
import ./draft { Draft }
import ../tests/helpers { wrens }

// A class with sources of these sizes.
fn stock_of(sizes: [Size], edit rng: Rng) -> Stock {
  Stock.new(0, Catalog.of(wrens(sizes.map(size => Int(size)))).classes[0], edit rng)
}

fn Stock.deal_alone(edit self, quota: Quota, edit rng: Rng) -> Part {
  var draft = Draft.new(), budget = Budget { dead_ends: 0 }
  expect draft.add(@offer(quota, quota.total()), edit budget) == :added
  @deal(draft.handfuls[0], edit rng)
}

// Deals from a class with sources of these sizes, and returns how often each item was on each side.
fn uses_after(deals: Size, sizes: [Size], quota: Quota) -> List<Quota> {
  var rng = random.new(1), uses = List.filled(sizes.sum(), Quota { examples: 0, questions: 0 })
  var stock = stock_of(sizes, edit rng)
  for _ in 0..deals {
    part = stock.deal_alone(quota, edit rng)
    for at in part.examples { uses[at].examples += 1 }
    for at in part.questions { uses[at].questions += 1 }
  }

  uses
}

test "items with sources of their own are used equally, and take turns on each side" {
  uses = uses_after(100, [1; 20], Quota { examples: 1, questions: 3 })
  expect uses.all(use => use.total() == 20 and 4 <= use.examples <= 6)
}

test "a large source gives more items than a small one, so that their items are used equally" {
  uses = uses_after(100, [20, 10, 5, 3, 2], Quota { examples: 2, questions: 2 })
  expect uses.all(use => 9 <= use.total() <= 11)
}

test "two sources swap sides" {
  uses = uses_after(100, [6, 6], Quota { examples: 1, questions: 5 })
  expect uses.all(use => use.total() == 50)
}

type Position = Int where 0 <= it < 8
type Earlier = List<(Position, Position)> where it.size <= 40

test "uses elsewhere count, so that the least used item still goes first" (
  earlier: Earlier,
  seed: Int,
) {
  var rng = random.new(seed)
  var stock = stock_of([4, 1, 3], edit rng)
  parts = earlier.map(((a, b)) => Part { label: "wren", examples: [a], questions: [b] })
  stock.count_uses(parts, edit rng)

  var uses = List.filled_by(8, at => earlier.sum(((a, b)) => Int(a == at) + Int(b == at)))
  for _ in 0..100 {
    at = stock.deal_alone(Quota { examples: 0, questions: 1 }, edit rng).questions[0]
    expect uses.min() == uses[at]
    uses[at] += 1
  }
}

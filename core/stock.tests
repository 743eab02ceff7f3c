import random
import ./catalog { Catalog, Item }
import ./draft { Draft }
import ./sides { Budget }

// Deals from a class with sources of these sizes, and returns how often each item was on each side.
fn uses_after(deals: Size, sizes: [Size], quota: Quota) -> List<Quota> {
  var items = List<Item>()
  for source, size in sizes {
    for _ in 0..size {
      items.push(Item { id: "{items.size}", label: "wren", source: "{source}" })
    }
  }

  var rng = random.new(1), uses = List.filled(items.size, Quota { examples: 0, questions: 0 })
  var stock = Stock.new(0, Catalog.of(items).classes[0], edit rng)
  for _ in 0..deals {
    var draft = Draft.new(), budget = Budget { dead_ends: 0 }
    expect draft.add(stock.request(quota, quota.total()), edit budget) == :added
    part = stock.deal(draft.shares[0], edit rng)
    for at in part.examples { uses[at].examples += 1 }
    for at in part.questions { uses[at].questions += 1 }
  }

  uses
}

test "items with sources of their own are used equally, and take turns on each side" {
  uses = uses_after(100, [1; 20], Quota { examples: 1, questions: 3 })
  expect uses.all(use => use.total() == 20 and 4 <= use.examples <= 6)
}

test "a large source gives more items than a small one, so that their items are used equally" {
  uses = uses_after(100, [20, 10, 5, 3, 2], Quota { examples: 2, questions: 2 })
  expect uses.all(use => 9 <= use.total() <= 11)
}

test "two sources swap sides" {
  uses = uses_after(100, [6, 6], Quota { examples: 1, questions: 5 })
  expect uses.all(use => use.total() == 50)
}

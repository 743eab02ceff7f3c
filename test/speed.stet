// Checks that a draw takes about as long whichever way its lists overlap.
import episodes { Item, Options, Shape }

const classes = 10_001

// One list for each class but the first, with the classes that `members` gives for its position.
fn lists(members: fn(Int) -> List<Int>) -> Options {
  Options { confusable: List.filled_by(classes - 1, at => members(at).map(class => "{class}")) }
}

type Kind = triplets | pairs | episodes

fn time(kind: Kind, items: [Item], options: Options) -> Duration {
  start = Clock.monotonic()
  shape = Shape { classes: 5, examples: 1, questions: 1 }
  match kind {
    :triplets => _ = episodes.draw_triplets(items, 500_000, options)
    :pairs => _ = episodes.draw_pairs(items, 100_000, 100_000, options)
    :episodes => _ = episodes.draw(items, shape, 100_000, options)
  }

  Clock.monotonic() - start
}

fn main() -> u8 {
  items = List.filled_by(classes * 5, at => Item { id: "{at}", label: "{at / 5}", source: "{at}" })
  chain = lists(at => [at, at + 1])
  overlaps = [
    ("one class in every list", lists(at => [0, at + 1])),
    ("two classes in every list", lists(at => [at + 1, 1, 0])),
    ("ten classes that share the lists out", lists(at => [at % 10, at + 1])),
    ("one class in long lists", lists(at => [0] + List.filled_by(20, next => max(at - next, 1)))),
  ]

  var status: u8 = 0
  for kind in Kind.all {
    var usual = time(kind, items, chain)
    for (title, options) in overlaps {
      // The machine may have got busier, so if a draw is slow, both are timed again.
      is_quick = [1, 2, 3].any(attempt => {
        if attempt > 1 { usual = time(kind, items, chain) }
        own = time(kind, items, options)
        Console.print("{kind.name}, {title}: {own.ms()} ms, against {usual.ms()} for a chain")
        own <= usual * 2
      })

      if not is_quick { status = 1 }
    }
  }

  status
}

// Times large draws and divisions, and prints how even they were.
import episodes { Item, Options, Positive, Shape, Usage }
import random

// Makes classes of `size` items. `source_of` is given a class and an item's place in it.
fn collection(classes: Int, size: Int, source_of: fn(Int, Int) -> Int) -> List<Item> {
  List.filled_by(classes * size, at => {
    Item { id: "{at}", label: "{at / size}", source: "{source_of(at / size, at % size)}" }
  })
}

fn timed<E>(title: Str, draw: fn() -> Usage fails E) fails E {
  start = Clock.monotonic()
  usage = draw()
  Console.print("{title}: {(Clock.monotonic() - start).ms()} ms\n{usage}\n")
}

fn time_avoiding_repeats(title: Str, items: [Item], matching: Size, differing: Size = 0) {
  timed("{title}, avoiding repeats", () => {
    episodes.draw_pairs(items, matching, differing, Options { avoid_repeats: true }).usage
  })
}

fn time_holding_out(
  title: Str,
  items: [Item],
  each_side: Positive,
  counts: [Positive],
  options: Options = Options {},
) {
  start = Clock.monotonic()
  outcome = {
    division = episodes.hold_out(items, each_side, each_side, counts, options)
    "{division.excluded.size} classes excluded, {division.left_out.size} items left out"
  } catch e {
    "{e}"
  }

  Console.print("{title}: {(Clock.monotonic() - start).ms()} ms\n{outcome}\n")
}

fn shape(classes: Int, examples: Int, questions: Int) -> Shape {
  Shape { classes, examples, questions }
}

fn main() {
  photos = collection(1_000, 1_000, (class, at) => class * 1_000 + at)
  timed("a million photos, no trials", () => episodes.draw(photos, shape(5, 5, 15), 0).usage)
  timed("photos, 10,000 of 5 classes", () => episodes.draw(photos, shape(5, 5, 15), 10_000).usage)
  timed("photos, 100 of 1,000 classes", () => episodes.draw(photos, shape(1_000, 5, 15), 100).usage)
  timed("photos, 500,000 pairs", () => episodes.draw_pairs(photos, 250_000, 250_000).usage)
  timed("photos, 500,000 triplets", () => episodes.draw_triplets(photos, 500_000).usage)

  time_avoiding_repeats("photos, 500,000 pairs", photos, 250_000, 250_000)
  time_avoiding_repeats("two huge classes", collection(2, 100_000, (_, at) => at), 200_000)
  time_avoiding_repeats("every pair of 400 items", collection(1, 400, (_, at) => at), 79_800)
  time_avoiding_repeats("every pair of 2,000 items", collection(1, 2_000, (_, at) => at), 1_999_000)
  time_avoiding_repeats("two sources, twice over", collection(1, 1_000, (_, at) => at % 2), 500_000)

  // Nearly all the items have one source, so nearly none can be paired with each other.
  lopsided = collection(2, 100_000, (_, at) => min(at, 2))
  time_avoiding_repeats("lopsided classes", lopsided, 1_000_000, 100_000)

  // Twenty writers each wrote every letter once.
  letters = collection(1_600, 20, (_, at) => at)
  timed("letters, 8,000 of 20 classes", () => episodes.draw(letters, shape(20, 1, 5), 8_000).usage)
  timed("letters, none to spare", () => episodes.draw(letters, shape(20, 5, 15), 8_000).usage)

  // Each bird was taped by a few of 50 people, and the first few people taped the most.
  var rng = random.new(1)
  songs = collection(500, 30, (_, _) => rng.below(1 + rng.below(1 + rng.below(50))) / 2)
  timed("songs, 10,000 of 10 classes", () => episodes.draw(songs, shape(10, 5, 15), 10_000).usage)
  timed("songs, 200 of 100 classes", () => episodes.draw(songs, shape(100, 5, 15), 200).usage)

  // Each product was in just two of 40 shoots, so that classes often clash.
  products = collection(2_000, 10, (class, at) => (class + at % 2 * (1 + class / 40 % 39)) % 40)
  timed(
    "products, 5,000 of 30 classes",
    () => episodes.draw(products, shape(30, 3, 3), 5_000).usage,
  )

  // Each site has five species, and each species shares a recorder with the next.
  sites = collection(1_000, 10, (class, at) => class / 5 * 6 + class % 5 + at % 2)
  timed("sites, 20 of 1,000 classes", () => episodes.draw(sites, shape(1_000, 2, 2), 20).usage)

  // A shop's 24,000 articles fall into 12 categories, within which they're easily confused.
  articles = collection(24_000, 5, (class, at) => class * 5 + at)
  options = Options {
    confusable: List.filled_by(12, list => List.filled_by(2_000, at => "{list * 2_000 + at}")),
  }

  timed(
    "articles, 100,000 triplets",
    () => episodes.draw_triplets(articles, 100_000, options).usage,
  )

  // Each word was written by 20 of 60 people, and a trial needs all of them.
  writers = List.filled_by(60, at => at)
  teams = List.filled_by(300, _ => rng.sample(writers, 20))
  words = collection(300, 20, (class, at) => teams[class][at])
  timed("words, 200 of 10 classes", () => episodes.draw(words, shape(10, 5, 15), 200).usage)
  timed("words, 20 of 20 classes", () => episodes.draw(words, shape(20, 5, 15), 20).usage)

  time_holding_out("photos, 100 and 100 held out", photos, 5, [100, 100])
  time_holding_out("letters, 200 and 200 held out", letters, 3, [200, 200])
  time_holding_out("articles, two categories held out", articles, 1, [2_000, 2_000], options)
  time_holding_out("articles, 4,800 sets held out", articles, 1, List.filled(4_800, 5))
  time_holding_out("words, needing half their writers", words, 5, [30, 30])

  // Each site has ten classes, and 20 sources of its own.
  fields = collection(50_000, 20, (class, at) => class / 10 * 20 + at)
  time_holding_out(
    "a million at 5,000 sites, 1,000 sets held out",
    fields,
    1,
    List.filled(1_000, 45),
  )

  // Each class shares its 20 sources with its neighbors.
  ring = collection(10_000, 100, (class, at) => (class + at / 5) % 10_000)
  time_holding_out("a million in a ring, 1,000 and 1,000 held out", ring, 5, [1_000, 1_000])
  time_holding_out("a million in a ring, 100 sets held out", ring, 5, List.filled(100, 100))

  start = Clock.monotonic()
  _ = episodes.draw(words, shape(60, 5, 15), 1) catch e {
    Console.print("words, 60 classes: {(Clock.monotonic() - start).ms()} ms\n{e}")
  }
}

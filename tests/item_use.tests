// Follows the rotation of each class's items, a trial at a time.
import random { Rng }
import ../episodes { Item, Options, Pair, Shape, draw, draw_pairs, draw_triplets }
import ./helpers { items_of, unrelated_items }
import ./recount { unfillable }

// Four usable classes of uneven sizes, whose sources are shared and uneven too.
fn uneven_items(edit rng: Rng) -> List<Item> {
  classes = List.filled_by(4, label => {
    more = List.filled_by(rng.below(12), _ => "{rng.below(1 + rng.below(5))}")
    "{label}:0{rng.between(1, 4)}{more.join("")}"
  })

  items_of(classes.join(" "))
}

fn some_options(edit rng: Rng) -> Options {
  Options {
    seed: rng.below(1_000_000),
    confusable: [["0", "1"], ["0", "2"]],
    confusable_percent: 25 * rng.below(3),
  }
}

// The uses of each item so far.
type ItemUses { items: List<Item>, uses: List<Int> }

fn ItemUses.new(items: [Item]) -> ItemUses { ItemUses { items, uses: List.filled(items.size, 0) } }

// Whether no item of its class has had fewer uses, apart from any that share `rival`'s source.
fn ItemUses.is_due(self, chosen: Size, rival: Size? = none) -> Bool {
  for at, item in @items {
    if rival is some(other) and item.source == @items[other].source { continue }
    if item.label == @items[chosen].label and @uses[at] < @uses[chosen] { return false }
  }

  true
}

// Two items of a class are a least used one, and the least used of those from other sources.
fn ItemUses.are_due(self, a: Size, b: Size) -> Bool {
  (@is_due(a) and @is_due(b, rival: a)) or (@is_due(b) and @is_due(a, rival: b))
}

test "each triplet takes the least used items that keep its sources apart" (seed: Int) {
  var rng = random.new(seed)
  items = uneven_items(edit rng)
  var so_far = ItemUses.new(items)
  for triplet in draw_triplets(items, 150, some_options(edit rng)).trials {
    expect so_far.are_due(triplet.anchor, triplet.positive)
    expect so_far.is_due(triplet.negative, rival: triplet.anchor)
    for at in [triplet.anchor, triplet.positive, triplet.negative] { so_far.uses[at] += 1 }
  }

  expect not so_far.uses.has(0)
}

fn pairs_besides(dealt: [Pair], take pairs: List<Pair>) -> List<Pair> {
  for pair in dealt {
    _ = pairs.swap_remove(pairs.find(pair) else panic("a pair was lost"))
  }

  pairs
}

// Pairs are shuffled once they're all dealt, the matching ones first. So this finds the order in
// which they were dealt by drawing one more each time.
fn pairs_as_dealt(items: [Item], matching: Size, differing: Size, options: Options) -> List<Pair> {
  var dealt = List<Pair>()
  for count in 1..=matching + differing {
    pairs = draw_pairs(items, min(count, matching), max(count - matching, 0), options).trials
    dealt.push(pairs_besides(dealt, pairs)[0])
  }

  dealt
}

test "each pair takes the least used items that keep its sources apart" {
  var rng = random.new(1)
  for _ in 0..40 {
    items = uneven_items(edit rng)
    var so_far = ItemUses.new(items)
    matching = 20 * rng.below(4)
    for pair in pairs_as_dealt(items, matching, 60 - matching, some_options(edit rng)) {
      if pair.is_match {
        expect so_far.are_due(pair.question, pair.example)
      } else {
        expect so_far.is_due(pair.question) and so_far.is_due(pair.example, rival: pair.question)
      }

      for at in [pair.question, pair.example] { so_far.uses[at] += 1 }
    }
  }
}

test "a differing pair takes the least used items, after matching ones that avoided repeats" {
  var rng = random.new(1)
  for _ in 0..40 {
    items = uneven_items(edit rng)
    options = Options { ..some_options(edit rng), avoid_repeats: true }
    matching = rng.below(150)
    var so_far = ItemUses.new(items), dealt = List<Pair>()
    for differing in 0..20 {
      for pair in pairs_besides(dealt, draw_pairs(items, matching, differing, options).trials) {
        if differing > 0 {
          expect so_far.is_due(pair.question) and so_far.is_due(pair.example, rival: pair.question)
        }

        for at in [pair.question, pair.example] { so_far.uses[at] += 1 }
        dealt.push(pair)
      }
    }
  }
}

type ClassSize = Int where 2 <= it <= 20
type ClassSizes = List<ClassSize> where 2 <= it.size <= 6

test "pairs and triplets keep classes, and a class's unrelated items, within one use" (
  sizes: ClassSizes,
  matching: u8,
  count: u8,
  seed: Int,
) {
  items = unrelated_items(sizes.map(size => Int(size)))
  pairs = draw_pairs(items, matching, count, Options { seed })
  triplets = draw_triplets(items, count, Options { seed })
  for usage in [pairs.usage, triplets.usage] {
    expect usage.class_spread.most - usage.class_spread.least <= 1
    expect usage.classes.all(class => class.item_spread.most - class.item_spread.least <= 1)
  }
}

test "classes that share no source stay within one trial, however lopsided each is" (
  count: u8,
  seed: Int,
) {
  items = items_of("wren:aaaaaaaab owl:ccd jay:eeffgg tit:hijk")
  shape = Shape { classes: 3, examples: 1, questions: 2 }
  spread = draw(items, shape, count, Options { seed }).usage.class_spread
  expect spread.most - spread.least <= 1
}

test "a source of one item is in every trial of a class that has just one other" {
  shape = Shape { classes: 1, examples: 1, questions: 1 }
  uses = draw(items_of("wren:aaaaaaaaab"), shape, 100).usage.items.map(each => each.total())
  expect uses[..9].all(count => 11 <= count <= 12) and uses[9] == 100
}

test "in pairs and triplets, every item gets turns on both sides" {
  items = items_of("wren:aaaabc owl:abb jay:cd")
  usage = each(
    draw_pairs(items, 90, 0).usage,
    draw_pairs(items, 0, 180).usage,
    draw_triplets(items, 90).usage,
  )
  expect usage.items.all(uses => uses.examples > 0 and uses.questions > 0)
}

test "a small source gives its share of the anchors" {
  items = items_of(each("wren:aaaabc owl:abb jay:cd", "wren:aaaab owl:cdd jay:ef"))
  usage = draw_triplets(items, 3_000, Options { seed: each(0..3) }).usage

  // A third of a triplet's items are anchors.
  expect usage.items.all(uses => 25 <= 100 * uses.questions / uses.total() <= 41)
}

test "a stray item isn't the example in every trial, when larger sources could give it" {
  items = items_of("wren:{"abc".repeat(30)}d")
  usage = draw(items, Shape { classes: 1, examples: 1, questions: 15 }, 91).usage

  // That's 16 uses for each item.
  expect usage.items[90].total() <= 17
}

// Whether the class could have filled both sides with items that have all had fewer uses than this.
fn ItemUses.is_overused(self, chosen: Size, shape: Shape) -> Bool {
  var fresher = List<Item>()
  for at, item in @items {
    if item.label == @items[chosen].label and @uses[at] < @uses[chosen] { fresher.push(item) }
  }

  not fresher.is_empty() and unfillable(fresher, shape.examples, shape.questions).is_empty()
}

// A usable class with sources of its own, of very different sizes.
fn lopsided_wren(shape: Shape, edit rng: Rng) -> Text {
  more = ["c", "d", "e"].map(source => source.repeat(rng.below(1 + rng.below(12))))
  shown = "a".repeat(shape.examples + rng.below(20))
  asked = "b".repeat(shape.questions + rng.below(20))
  "wren:{shown}{asked}{more.join("")}"
}

fn expect_no_wren_overused(items: [Item], shape: Shape, seed: Int) {
  var so_far = ItemUses.new(items)
  for episode in draw(items, shape, 30, Options { seed }).trials {
    wrens = episode.classes.filter(part => part.label == "wren")
    drawn = wrens.flat_map(part => part.examples + part.questions)
    expect not drawn.any(at => so_far.is_overused(at, shape))
    for at in drawn { so_far.uses[at] += 1 }
  }
}

test "an item isn't drawn while less used ones could fill both sides" (seed: Int) {
  var rng = random.new(seed)
  shape = Shape { classes: 1, examples: rng.between(1, 6), questions: rng.between(1, 6) }
  expect_no_wren_overused(items_of(lopsided_wren(shape, edit rng)), shape, seed)
}

// Six classes, each of which shares a source with the next, so that they often have to change
// sides.
fn chain(size: Int) -> Text {
  List.filled_by(6, n => "{n}:" + "{n}{n + 1}".repeat(size)).join(" ")
}

test "a class keeps its least used items when unrelated classes change sides" {
  items = items_of("wren:aaaaaaaaaaabbbbbbbcceeee {chain(4)}")
  expect_no_wren_overused(items, Shape { classes: 7, examples: 4, questions: 4 }, 65_024)
}

test "no item is overused because of unrelated classes, whatever its class's sources" (seed: Int) {
  var rng = random.new(seed)
  size = rng.between(2, 6)
  shape = Shape { classes: 7, examples: size, questions: size }
  expect_no_wren_overused(items_of("{lopsided_wren(shape, edit rng)} {chain(size)}"), shape, seed)
}

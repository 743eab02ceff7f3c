// Deals one class's matching pairs, so that none comes up again until all the others have.
import random { Rng }
import sorted { SortedSet }
import ./catalog { Class }
import ./rotation { Seesaw }
import ./trial { Part }

// Each pair is the least used item that has a pair left, and the least used item that it's still to
// be paired with. Once no pair is left, they're all available again.
pub fn deal(class: Class, count: Size, edit rng: Rng) -> List<Part> {
  require class.piles.size >= 2
  claim result.size == count

  var pairing = Pairing.new(class), sides = Seesaw.new(class.piles.size), parts = List<Part>()
  for _ in 0..count {
    (a, b) = pairing.next(edit rng)
    (shown, asked) = if sides.order(a.pile, b.pile, edit rng).0 == a.pile { (a, b) } else { (b, a) }
    parts.push(Part { label: class.label, examples: [shown.item], questions: [asked.item] })
  }

  parts
}

// The number of different pairs that keep their sources apart.
pub fn possible_pairs(class: Class) -> i128 {
  sizes = class.sizes()
  total = sizes.sum()
  sizes.sum(size => i128(size) * (total - size)) / 2
}

// `partners` counts the items that it's still to be paired with.
data Card { item: Size, pile: Size, uses: Size = 0, jitter: u64 = 0, partners: Size = 0 }

// A card's uses, its jitter, which settles a tie, and its position. The least is due first.
type Rank = (Size, u64, Size)

// Only cards that have partners are queued. Each pile has its own queue, so that looking for a
// partner never has to step over the many items that may share a card's source.
type Pairing {
  cards: List<Card>,
  pile_sizes: List<Size>,
  queues: List<SortedSet<Rank>>,
  fronts: SortedSet<Rank>,   // The first of each queue.
  dealt: Set<(Size, Size)>,  // Since all the pairs were last available.
}

fn Pairing.new(class: Class) -> Pairing {
  var cards = List<Card>()
  for pile, each in class.piles {
    for item in each.items { cards.push(Card { item, pile }) }
  }

  queues = List.filled_by(class.piles.size, _ => SortedSet<Rank>.new())
  Pairing { cards, pile_sizes: class.sizes(), queues, fronts: SortedSet.new(), dealt: Set() }
}

fn Pairing.next(edit self, edit rng: Rng) -> (Card, Card) {
  if @fronts.is_empty() {
    @dealt.clear()
    for at in 0..@cards.size {
      @requeue(at, @cards[at].uses, @cards.size - @pile_sizes[@cards[at].pile], edit rng)
    }
  }

  (_, _, first) = @fronts.first() else panic("a usable class has a pair")
  second = @partner_for(first)
  _ = @dealt.add(unordered(first, second))
  for at in [first, second] {
    @requeue(at, @cards[at].uses + 1, @cards[at].partners - 1, edit rng)
  }

  (@cards[first], @cards[second])
}

fn Pairing.partner_for(self, first: Size) -> Size {
  var best: Rank? = none
  for front in @fronts.iter() {
    if best is some(found) and found < front { break }
    pile = @cards[front.2].pile
    if pile == @cards[first].pile { continue }

    for rank in @queues[pile].iter() {
      if best is some(found) and found < rank { break }
      if not @dealt.has(unordered(first, rank.2)) {
        best = rank
        break
      }
    }
  }

  (best else panic("a queued card has a partner")).2
}

fn Pairing.requeue(edit self, at: Size, uses: Size, partners: Size, edit rng: Rng) {
  edit card = @cards[at]
  edit queue = @queues[card.pile]
  if queue.first() is some(front) { _ = @fronts.remove(front) }
  _ = queue.remove((card.uses, card.jitter, at))

  card = Card { ..card, uses, jitter: rng.next(), partners }
  if partners > 0 { _ = queue.add((card.uses, card.jitter, at)) }
  if queue.first() is some(front) { _ = @fronts.add(front) }
}

fn unordered(a: Size, b: Size) -> (Size, Size) { (min(a, b), max(a, b)) }

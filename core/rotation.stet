// Hands out turns so that whatever has been used least goes next, with ties settled at random.
import random { Rng }
import sorted { SortedSet }

// How finely turns are ordered within one round.
const ticks_per_round = 1 << 24

// A member of a rotation. It gets `size` turns in each round, spread evenly through it.
pub data Member { id: Size, size: Size, turns: Size, jitter: Int }

// When a turn is due, where the next turn is 0 ahead. Every turn of one round comes before every
// turn of the next.
pub fn Member.due(self, ahead: Size = 0) -> Int {
  ((@turns + ahead) * ticks_per_round + @jitter) / @size
}

pub type Rotation { members: List<Member>, queue: SortedSet<(Int, Size)> }

// The members' ids are their positions in `sizes`.
pub fn Rotation.new(sizes: [Size], edit rng: Rng) -> Rotation {
  var rotation = Rotation { members: [], queue: SortedSet.new() }
  for id, size in sizes {
    member = Member { id, size, turns: 0, jitter: rng.below(ticks_per_round) }
    _ = rotation.queue.add((member.due(), id))
    rotation.members.push(member)
  }

  rotation
}

// The number of members that haven't been retired.
pub fn Rotation.size(self) -> Size { @queue.size() }

// Returns the `count` members that are due soonest, in order, or all of them if there are fewer.
pub fn Rotation.first(self, count: Size) -> List<Member> {
  var first = List<Member>()
  for (_, id) in @queue.iter() {
    if first.size == count { break }
    first.push(@members[id])
  }

  first
}

pub fn Rotation.has(self, id: Size) -> Bool { @queue.has((@members[id].due(), id)) }

pub fn Rotation.advance(edit self, id: Size, turns: Size, edit rng: Rng) {
  @retire(id)
  edit member = @members[id]
  member.turns += turns
  member.jitter = rng.below(ticks_per_round)
  _ = @queue.add((member.due(), id))
}

pub fn Rotation.retire(edit self, id: Size) {
  if not @queue.remove((@members[id].due(), id)) { panic("a retired member has no turns") }
}

// Deals items as from a deck of cards, which is shuffled again when it runs out.
pub type Deck { cards: List<Size>, next: Size }

pub fn Deck.new(take cards: List<Size>) -> Deck { Deck { cards, next: 0 } }

// Returns `count` different cards.
pub fn Deck.deal(edit self, count: Size, edit rng: Rng) -> List<Size> {
  require count <= @cards.size

  var hand = List<Size>()
  start = @next
  for _ in 0..count {
    // If the deck ran out during this hand, the hand's first cards are the ones from `start` on.
    end = if @next < start { start } else { @cards.size }
    @cards.swap(@next, rng.between(@next, end - 1))
    hand.push(@cards[@next])
    @next = (@next + 1) % @cards.size
  }

  hand
}

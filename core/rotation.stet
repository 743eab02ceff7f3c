// Hands out turns so that whatever has been used least goes next, with ties settled at random.
import random { Rng }
import sorted { SortedMap }
import ./options { Percent }

// How finely turns are ordered within one round.
const ticks_per_round = 1 << 24

// A member of a rotation. It gets `size` turns in each round, spread evenly through it.
pub data Member { id: Size, size: Size, turns: Size, jitter: Int }

// When a turn is due, where the next turn is 0 ahead. Every turn of one round comes before every
// turn of the next.
pub fn Member.due(self, ahead: Size = 0) -> Int {
  ((@turns + ahead) * ticks_per_round + @jitter) / @size
}

// The round that its next turn is in, counting from 0.
pub fn Member.round(self) -> Int { @turns / @size }

// How many of its next `size` turns are in this round or an earlier one.
pub fn Member.turns_due_by(self, round: Int) -> Size {
  ((round + 1) * @size - @turns).clamp(0, @size)
}

// The queue is a SortedMap since a SortedSet has no claims.
pub type Rotation { members: List<Member>, queue: SortedMap<(Int, Size), ()> }
  claim @queue.is_valid()
  // No member is in the queue twice.
  claim every a in @queue.entries() {
    every b in @queue.entries() { a.key.1 != b.key.1 or a.key == b.key }
  }

// Whether this is a member that hasn't been retired.
pub spec fn Rotation.is_active(self, id: Int) -> Bool {
  opaque
  any entry in @queue.entries() { entry.key.1 == id }
}

// The members' ids are their positions in `sizes`.
pub fn Rotation.new(sizes: [Size], edit rng: Rng) -> Rotation {
  claim result.size() == sizes.size
  claim every id: Size { result.is_active(id) == (id < sizes.size) }

  var rotation = Rotation { members: [], queue: SortedMap.new() }
  for id, size in sizes {
    invariant rotation.size() == id
    invariant every other: Size { rotation.is_active(other) == (other < id) }

    member = Member { id, size, turns: 0, jitter: rng.below(ticks_per_round) }
    _ = rotation.queue.put((member.due(), id), ())
    rotation.members.push(member)
  }

  rotation
}

// The number of members that haven't been retired.
pub fn Rotation.size(self) -> Size { @queue.size }

// Returns the `count` members that are due soonest, in order, or all of them if there are fewer.
pub fn Rotation.first(self, count: Size) -> List<Member> {
  var first = List<Member>()
  for entry in @queue.iter() {
    if first.size == count { break }
    first.push(@members[entry.key.1])
  }

  first
}

pub fn Rotation.has(self, id: Size) -> Bool { @queue.has((@members[id].due(), id)) }

pub fn Rotation.advance(edit self, id: Size, turns: Size, edit rng: Rng) {
  claim @size() == (old self).size()
  claim every other: Size { @is_active(other) == (old self).is_active(other) }

  @retire(id)
  edit member = @members[id]
  member.turns += turns
  member.jitter = rng.below(ticks_per_round)
  _ = @queue.put((member.due(), id), ())
}

pub fn Rotation.retire(edit self, id: Size) {
  claim (old self).is_active(id) and @size() == (old self).size() - 1
  claim every other: Size {
    @is_active(other) == (other != id and (old self).is_active(other))
  }

  if @queue.remove((@members[id].due(), id)) is none { panic("a retired member has no turns") }
}

// Spreads a share of the trials evenly through a draw, and rounds it up.
pub type Pace {
  pub readonly percent: Percent,
  owed: Int = 0,  // In hundredths of a trial.
}

pub fn Pace.new(percent: Percent) -> Pace { Pace { percent } }

// Whether the next trial is one of them.
pub fn Pace.next(edit self) -> Bool {
  @owed += @percent
  if @owed <= 0 { return false }
  @owed -= 100
  true
}

// Decides which of two members goes first, so that each is first about as often as second, however
// many turns it has. A member's lead is how many more times it has been first.
pub type Seesaw { leads: List<Int> }

pub fn Seesaw.new(members: Size) -> Seesaw { Seesaw { leads: List.filled(members, 0) } }

// A tie is settled at random, so that the order of the arguments decides nothing.
pub fn Seesaw.order(edit self, a: Size, b: Size, edit rng: Rng) -> (Size, Size) {
  is_a_first = if @leads[a] == @leads[b] { rng.chance(0.5) } else { @leads[a] < @leads[b] }
  (first, second) = if is_a_first { (a, b) } else { (b, a) }
  @leads[first] += 1
  @leads[second] -= 1
  (first, second)
}

// Deals items as from a deck of cards, which is shuffled again when it runs out.
pub type Deck { cards: List<Size>, next: Size }

pub fn Deck.new(take cards: List<Size>) -> Deck { Deck { cards, next: 0 } }

// Returns `count` different cards.
pub fn Deck.deal(edit self, count: Size, edit rng: Rng) -> List<Size> {
  require count <= @cards.size

  var hand = List<Size>()
  start = @next
  for _ in 0..count {
    // If the deck ran out during this hand, the hand's first cards are the ones from `start` on.
    end = if @next < start { start } else { @cards.size }
    @cards.swap(@next, rng.between(@next, end - 1))
    hand.push(@cards[@next])
    @next = (@next + 1) % @cards.size
  }

  hand
}

// `ahead` has the number of rounds that a card is to sit out. At the start of a round, this counts
// those cards as dealt, and returns the number of turns that they've missed.
pub fn Deck.skip(edit self, edit ahead: Map<Size, Int>) -> Size {
  var skipped = 0
  while @next == 0 {
    for at in 0..@cards.size {
      if edit ahead.get(@cards[at]) is some(rounds) and rounds > 0 {
        rounds -= 1
        @cards.swap(@next, at)
        @next += 1
      }
    }

    skipped += @next
    if @next < @cards.size { break }
    @next = 0
  }

  skipped
}

// Remembers which of one class's items are due, and deals them.
import random { Rng }
import ./catalog { Class }
import ./draft { Handful, Offer }
import ./rotation { Deck, Member, Rotation }
import ./sides { Demand, Quota, Side, Supply }
import ./trial { Part }

// The rotation has a member for each pile.
pub type Stock {
  class: Size,
  label: Text,
  shared_sources: Size,
  piles: List<StockPile>,
  rotation: Rotation,
  dealt: Quota,  // The total of its piles'.
  // Each item's uses elsewhere, less the turns that it has sat out for them.
  ahead: Map<Size, Int>,
}

// `dealt` counts the items that have gone to each side.
data StockPile { source: Size, deck: Deck, dealt: Quota }

pub fn Stock.new(id: Size, class: Class, edit rng: Rng) -> Stock {
  piles = class.piles.map(pile => {
    StockPile {
      source: pile.source,
      deck: Deck.new(pile.items),
      dealt: Quota { examples: 0, questions: 0 },
    }
  })

  Stock {
    class: id,
    label: class.label,
    shared_sources: class.shared_sources,
    piles,
    rotation: Rotation.new(class.sizes(), edit rng),
    dealt: Quota { examples: 0, questions: 0 },
    ahead: Map(),
  }
}

// Has each item sit out a turn for each of its uses in `parts`, which were dealt some other way.
// This has to come before any deal, and those may only take one item of a pile at a time.
pub fn Stock.count_uses(edit self, parts: [Part], edit rng: Rng) {
  require @dealt.total() == 0

  for part in parts {
    for item in part.examples + part.questions { @ahead.increment(item) }
  }

  for id in 0..@piles.size {
    @rotation.advance(id, @piles[id].deck.skip(edit @ahead), edit rng)
  }
}

// Offers the piles that are due soonest, for a trial with `trial_size` items in all.
pub fn Stock.offer(self, quota: Quota, trial_size: Size) -> Offer {
  // The other classes can only take shared sources, and no more of them than they have items. So
  // this many piles leave a free source for each item that's needed, and more would never help.
  contested = min(@shared_sources, trial_size - quota.total())
  members = @rotation.first(quota.total() + contested)
  supplies = members.map(member => {
    Supply { source: @piles[member.id].source, size: member.size, leaning: @leaning(member) }
  })

  Offer { class: @class, demand: Demand { quota, supplies }, piles: members }
}

// The side on which a pile has had less than its share. The jitter is random, and settles a tie.
// The share goes by all that the class has dealt, and not by this trial's quota, since a class
// also gives examples to the triplets in which it's the negative.
fn Stock.leaning(self, member: Member) -> Side {
  own = @piles[member.id].dealt
  surplus = own.examples * @dealt.questions - own.questions * @dealt.examples
  if surplus < 0 or (surplus == 0 and member.jitter % 2 == 0) { :example } else { :question }
}

pub fn Stock.deal(edit self, handfuls: [Handful], edit rng: Rng) -> Part {
  var part = Part { label: @label, examples: [], questions: [] }
  for handful in handfuls {
    edit pile = @piles[handful.pile]
    hand = pile.deck.deal(handful.count, edit rng)
    match handful.side {
      :example => {
        part.examples.extend(hand)
        pile.dealt.examples += handful.count
      }
      :question => {
        part.questions.extend(hand)
        pile.dealt.questions += handful.count
      }
    }

    skipped = if @ahead.is_empty() { 0 } else { pile.deck.skip(edit @ahead) }
    @rotation.advance(handful.pile, handful.count + skipped, edit rng)
  }

  @dealt.examples += part.examples.size
  @dealt.questions += part.questions.size
  part
}

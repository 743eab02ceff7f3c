// Decides which class gives each matching pair. The classes get the same shares of them as of the
// places in a run of differing pairs, or a class would show which kind of pair it's in.
import random { Rng }
import ./catalog { Catalog }
import ./confusable { Confusable, Pace }
import ./pairing
import ./rotation { Rotation }
import ./shares

// The lists' turns go round their classes, which get one for each list that they're in. Going round
// each list by itself would let a class's odd turns add up. The rotation's ids are positions in
// `listed`.
pub type Turns {
  pace: Pace,
  memberships: List<Size>,
  listed: List<Size>,
  rotation: Rotation,
  waiting: List<Size> = [],
}

pub fn Turns.new(confusable: Confusable, edit rng: Rng) -> Turns {
  memberships = confusable.memberships
  listed =
    List.filled_by(memberships.size, class => Size(class)).filter(class => memberships[class] > 0)
  rotation = Rotation.new(listed.map(class => memberships[class]), edit rng)
  Turns { pace: confusable.pace, memberships, listed, rotation }
}

// The caller has to advance the class that this returns.
pub fn Turns.next(edit self, classes: Rotation, edit rng: Rng) -> Size {
  if not @pace.next() { return @next_ordinary(classes) }

  at = @rotation.first(1)[0].id
  @rotation.advance(at, 1, edit rng)
  @listed[at]
}

fn Turns.next_ordinary(edit self, classes: Rotation) -> Size {
  // These are chosen two at a time, since a class can only fill one of a differing pair's places,
  // however far the lists have left it behind. Both get a trial, so none loses its turn.
  if @waiting.is_empty() { @waiting = classes.first(2).map(member => member.id) }
  @waiting.remove(0)
}

// How many of `count` matching pairs each class is to give, in a draw that avoids repeats. That's
// its exact share, rounded up or down, so a class with the pairs for its share never repeats one.
pub fn Turns.share_out(
  take self,
  count: Size,
  take classes: Rotation,
  catalog: Catalog,
  edit rng: Rng,
) -> List<Size> {
  claim result.sum() == count

  // Dealing the turns only comes near the shares, but it shows which are due to be rounded up.
  var dealt = List.filled(catalog.classes.size, 0)
  for _ in 0..count {
    class = @next(classes, edit rng)
    classes.advance(class, 1, edit rng)
    dealt[class] += 1
  }

  // The shuffle settles ties.
  var usable = classes.first(classes.size()).map(member => member.id)
  rng.shuffle(edit usable)

  percent = @pace.percent
  var turns = List.filled(catalog.classes.size, Size(0)), claimants = List<Claimant>()
  var owed_to_lists = (count * percent).ceil_div(100)
  for at, share in shares.exact_shares(count, usable.map(class => @memberships[class]), percent) {
    class = usable[at]
    is_listed = @memberships[class] > 0
    turns[class] = share.rounded_down
    if is_listed { owed_to_lists -= share.rounded_down }
    if share.rounded_up > share.rounded_down {
      has_pair = share.rounded_up <= pairing.possible_pairs(catalog.classes[class])
      claimants.push(Claimant {
        class,
        is_listed,
        has_pair,
        lead: dealt[class] - share.rounded_down,
      })
    }
  }

  for class in round_up(claimants, count - turns.sum(), max(owed_to_lists, 0)) { turns[class] += 1 }
  turns
}

// A class whose share isn't a whole number. `has_pair` says whether it could take the odd turn
// without a repeat, and `lead` is how many turns it was dealt beyond the whole ones.
data Claimant { class: Size, is_listed: Bool, has_pair: Bool, lead: Int }

// Chooses the `count` classes that get an odd turn, of which at least `listed` are in a list. Those
// that have a pair for it go first, and then those that lead.
fn round_up(claimants: [Claimant], count: Size, listed: Size) -> List<Size> {
  require listed <= count <= claimants.size, listed <= claimants.count(each => each.is_listed)
  claim result.size == count

  // A seed's pairs depend on the order of ties, which is backward for the second kind.
  order = claimants.filter(each => each.has_pair).sorted_by(each => -each.lead)
    + claimants.filter(each => not each.has_pair).sorted_by(each => each.lead).reversed()
  var chosen = Set.of(order.filter(each => each.is_listed)[..listed].map(each => each.class))
  for each in order { chosen.add(each.class) }
  copy chosen.keys()[..count]
}

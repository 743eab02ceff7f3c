// Decides which class gives each matching pair. The classes get the same shares of them as of the
// places in a run of differing pairs, or a class would show which kind of pair it's in.
import random { Rng }
import ./catalog { Catalog }
import ./confusable { Confusable }
import ./pairing
import ./rotation { Rotation, Seesaw }

// It has its own lists and seesaw, so that the differing pairs still have their whole share.
pub type Turns { confusable: Confusable, sides: Seesaw, waiting: List<Size> }

pub fn Turns.new(take confusable: Confusable, take sides: Seesaw) -> Turns {
  Turns { confusable, sides, waiting: [] }
}

// The caller has to advance the class that this returns.
pub fn Turns.next(edit self, classes: Rotation, edit rng: Rng) -> Size {
  @next_from_list(edit rng) else @next_ordinary(classes)
}

// Returns none if the next turn isn't a list's.
fn Turns.next_from_list(edit self, edit rng: Rng) -> Size? {
  list = try @confusable.next_list()

  // It's the class that would give a differing pair's question.
  due = @confusable.first(list, 2)
  @confusable.advance(list, due, edit rng)
  @sides.order(due[0], due[1], edit rng).0
}

fn Turns.next_ordinary(edit self, classes: Rotation) -> Size {
  // These are chosen two at a time, since a class can only fill one of a differing pair's places,
  // however far the lists have left it behind. Both get a trial, so none loses its turn.
  if @waiting.is_empty() { @waiting = classes.first(2).map(member => member.id) }
  @waiting.remove(0)
}

// How many of `count` matching pairs each class is to give, in a draw that avoids repeats.
pub fn Turns.share_out(
  take self,
  count: Size,
  take classes: Rotation,
  catalog: Catalog,
  edit rng: Rng,
) -> List<Size> {
  claim result.sum() == count

  // The lists go first, so that a class doesn't get ordinary turns just for being late in its list.
  var from_lists = List<Size>()
  for _ in 0..count {
    if @next_from_list(edit rng) is some(class) { from_lists.push(class) }
  }

  var shares = List.filled(catalog.classes.size, Size(0))
  for turn in 0..count {
    class = from_lists.get(turn) else @next_ordinary(classes)
    classes.advance(class, 1, edit rng)
    shares[class] += 1
  }

  // The shuffle settles ties.
  var usable = classes.first(classes.size()).map(member => member.id)
  rng.shuffle(edit usable)
  usable.sort_by(class => shares[class])
  pairs = catalog.classes.map(class => pairing.possible_pairs(class))
  pass_on(edit shares, usable, pairs, @confusable.listed(), from_lists.size)
  shares
}

// Equal shares may come out a turn over or under, and that alone shouldn't cause a repeat. So a
// class with more turns than `pairs` passes one to a class with a pair to spare and one or two
// turns fewer. Passing more would let a class give the answer away. `usable` is in order of share.
fn pass_on(
  edit shares: [Size],
  usable: [Size],
  pairs: [i128],
  listed: Set<Size>,
  lists_share: Size,
) {
  claim shares.sum() == (old shares).sum()

  neediest = usable.first_where(class => shares[class] < pairs[class]) else return

  // Unlisted classes have to stay within one turn of each other, at `low` or one more.
  unlisted = usable.filter(class => not listed.has(class)).map(class => shares[class])
  low = max(min(shares[neediest], unlisted.first() else 0), (unlisted.last() else 0) - 1)

  // These are the unlisted and the listed ones, with the fewest turns last.
  var takers = [List<Size>(), List<Size>()]
  for _, class in reverse usable {
    if shares[class] < pairs[class] and (listed.has(class) or shares[class] == low) {
      takers[Int(listed.has(class))].push(class)
    }
  }

  // The listed classes can only lose the turns that they have beyond the lists' share.
  var surplus = listed.keys().sum(class => shares[class]) - lists_share
  for giver in usable {
    if shares[giver] <= pairs[giver] or (not listed.has(giver) and shares[giver] == low) {
      continue
    }

    own = Int(listed.has(giver))
    for kind in [own, 1 - own] {
      while takers[kind].last() is some(taker) and shares[taker] < shares[giver] - 2 {
        _ = takers[kind].pop()
      }

      taker = takers[kind].last() else continue
      if shares[taker] >= shares[giver] or surplus + kind - own < 0 { continue }

      shares[giver] -= 1
      shares[taker] += 1
      surplus += kind - own
      _ = takers[kind].pop()
      break
    }
  }
}

// Decides which class gives each matching pair. The classes get the same shares of them as of the
// places in a run of differing pairs, or a class would show which kind of pair it's in.
import random { Rng }
import ./catalog { Catalog }
import ./confusable { Confusable }
import ./rotation { Rotation, Seesaw }

// It has its own lists and seesaw, so that the differing pairs still have their whole share.
pub type Turns { confusable: Confusable, sides: Seesaw, waiting: List<Size> }

pub fn Turns.new(take confusable: Confusable, take sides: Seesaw) -> Turns {
  Turns { confusable, sides, waiting: [] }
}

// The caller has to advance the class that this returns.
pub fn Turns.next(edit self, classes: Rotation, edit rng: Rng) -> Size {
  if @confusable.next_list() is some(list) {
    // It's the class that would give a differing pair's question.
    due = @confusable.first(list, 2)
    @confusable.advance(list, due, edit rng)
    return @sides.order(due[0], due[1], edit rng).0
  }

  // These are chosen two at a time, since a class can only fill one of a differing pair's places,
  // however far the lists have left it behind. Both get a trial, so none loses its turn.
  if @waiting.is_empty() { @waiting = classes.first(2).map(member => member.id) }
  @waiting.remove(0)
}

// How many of `count` matching pairs each class is to give.
pub fn Turns.share_out(
  take self,
  count: Size,
  take classes: Rotation,
  catalog: Catalog,
  edit rng: Rng,
) -> List<Size> {
  claim result.sum() == count

  var shares = List.filled(catalog.classes.size, Size(0))
  for _ in 0..count {
    class = @next(classes, edit rng)
    classes.advance(class, 1, edit rng)
    shares[class] += 1
  }

  shares
}

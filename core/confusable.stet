// Decides which trials are built around a list of easily confused classes, and which list is next.
import random { Rng }
import ./catalog { Catalog }
import ./rotation { Rotation }

pub type Percent = Int where 0 <= it <= 100

// A list of easily confused classes has a label that no item has.
pub data UnknownLabel { label: Text }

UnknownLabel is Shown {
  fn text(self) -> Text {
    "\"{@label}\" is listed as confusable, but no item has that label"
  }
}

// The rotation has a member for each list. A list gets a turn for each of its usable classes, so
// that those in a long list are drawn as often as those in a short one.
pub type Confusable {
  pub readonly lists: List<List<Size>>,
  rotation: Rotation,
  percent: Percent,
  owed: Int,  // In hundredths of a trial.
}

pub fn Confusable.new(
  labels: [List<Text>],
  percent: Percent,
  catalog: Catalog,
  classes: Rotation,
  edit rng: Rng,
) -> Confusable {
  lists = labels.map(list => {
    // Ignoring a misspelled label would quietly make the test easier.
    ids = list.map(label => catalog.class_by_label.get(label) else fail UnknownLabel { label })
    classes.among(Set.of(ids).keys())
  })

  // An empty list needs a size, and is retired when its turn comes.
  rotation = Rotation.new(lists.map(list => Size(max(list.size, 1))), edit rng)
  Confusable { lists, rotation, percent, owed: 0 }
}

// Returns the classes that the next trial should favor, which is none for an ordinary trial. `room`
// is the number of classes in the trial.
pub fn Confusable.next(edit self, room: Int, classes: Rotation, edit rng: Rng) -> List<Size> {
  if room < 2 { return [] }
  @owed += @percent
  if @owed <= 0 { return [] }
  @owed -= 100

  while @rotation.first(1) is [list] {
    usable = classes.among(@lists[list.id])
    if usable.size >= 2 {
      @rotation.advance(list.id, min(usable.size, room), edit rng)
      return usable
    }

    @rotation.retire(list.id)
  }

  []
}

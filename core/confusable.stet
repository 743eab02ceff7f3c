// Decides which trials are built around a list of easily confused classes, and which list is next.
import random { Rng }
import ./catalog { Catalog }
import ./collection { has_every_label, labels_in }
import ./options { Percent }
import ./rotation { Pace, Rotation }

// How many of a list's classes `neediest_two` compares, so that a long list doesn't slow it down.
const compared = 16

// A list of easily confused classes has a label that no item has.
pub data UnknownLabel { label: Text }

UnknownLabel is Shown {
  fn text(self) -> Text {
    "\"{@label}\" is listed as confusable, but no item has that label"
  }
}

// Each list's classes, by their numbers.
pub fn classes_of(lists: [List<Text>], catalog: Catalog) -> List<List<Size>> {
  claim succeeds == has_every_label(catalog.items, lists)
  claim if fails UnknownLabel { label } {
    lists.any(list => list.has(label)) and not labels_in(catalog.items).has(label)
  }

  // Ignoring a misspelled label would quietly make the test easier.
  lists.map(list => {
    list.map(label => catalog.class_by_label.get(label) else fail UnknownLabel { label })
  })
}

// A list's usable classes, which take turns in its trials. The rotation's ids are positions in
// `classes`.
type Roster { classes: List<Size>, positions: Map<Size, Size>, rotation: Rotation }

fn Roster.new(take classes: List<Size>, edit rng: Rng) -> Roster {
  var positions = Map<Size, Size>()
  for at, class in classes { positions[class] = at }
  rotation = Rotation.new(List.filled(classes.size, Size(1)), edit rng)
  Roster { classes, positions, rotation }
}

// The rotation has a member for each list. A list gets a turn for each of its usable classes, so
// that those in a long list are drawn as often as those in a short one.
pub type Confusable {
  rosters: List<Roster>,
  rotation: Rotation,
  pace: Pace,

  // For each class, the lists with two usable classes that had it at the start, and the turns that
  // it has had in all of them.
  memberships: List<Size>,
  turns: List<Size>,
}

pub fn Confusable.new(
  lists: [List<Text>],
  percent: Percent,
  catalog: Catalog,
  usable: Rotation,
  edit rng: Rng,
) -> Confusable {
  claim succeeds == has_every_label(catalog.items, lists)
  claim if fails UnknownLabel { label } {
    lists.any(list => list.has(label)) and not labels_in(catalog.items).has(label)
  }

  rosters = classes_of(lists, catalog).map(classes => {
    Roster.new(Set.of(classes).keys().filter(class => usable.has(class)), edit rng)
  })

  // An empty list needs a size, and is retired when its turn comes.
  rotation = Rotation.new(rosters.map(roster => Size(max(roster.classes.size, 1))), edit rng)
  var memberships = List.filled(catalog.classes.size, Size(0))
  for roster in rosters {
    if roster.classes.size < 2 { continue }
    for class in roster.classes { memberships[class] += 1 }
  }

  pace = Pace.new(if memberships.sum() > 0 { percent } else { 0 })
  Confusable { rosters, rotation, pace, memberships, turns: List.filled(catalog.classes.size, 0) }
}

// The share of trials that come from the lists. It's 0 if no list has two usable classes.
pub fn Confusable.percent(self) -> Percent { @pace.percent }

// The number of lists that give a class turns.
pub fn Confusable.lists_with(self, class: Size) -> Size { @memberships[class] }

// The classes that have any.
pub fn Confusable.listed(self) -> List<Size> {
  List.filled_by(@memberships.size, class => Size(class)).filter(class => @lists_with(class) > 0)
}

// Returns the list that the next trial should be built around, or none for an ordinary trial.
pub fn Confusable.next_list(edit self) -> Size? {
  if @pace.next() { @due_list() } else { none }
}

// The list that's due soonest, of those that still have two usable classes.
pub fn Confusable.due_list(edit self) -> Size? {
  while @rotation.first(1) is [list] {
    if @rosters[list.id].rotation.size() >= 2 { return list.id }
    @rotation.retire(list.id)
  }

  none
}

// The first `count` classes of a list, in the order in which they're due.
pub fn Confusable.first(self, list: Size, count: Size) -> List<Size> {
  // One class can't be confused with anything.
  require @rosters[list].rotation.size() >= 2

  roster = @rosters[list]
  roster.rotation.first(count).map(member => roster.classes[member.id])
}

// Two classes that are due in a list. A tie goes to those that have had least from all their lists.
// Settled at random, it could put the same class a turn ahead in each of many lists.
pub fn Confusable.neediest_two(self, list: Size) -> List<Size> {
  roster = @rosters[list]
  var due = roster.rotation.first(compared)
  due.sort_by(member => {
    class = roster.classes[member.id]
    (member.turns, F64(@turns[class]) / F64(@memberships[class]))
  })

  due[..2].map(member => roster.classes[member.id])
}

// Notes the classes of a trial that was built around a list.
pub fn Confusable.advance(edit self, list: Size, classes: [Size], edit rng: Rng) {
  edit roster = @rosters[list]
  positions = classes.filter_map(class => roster.positions.get(class))
  for at in positions {
    roster.rotation.advance(at, 1, edit rng)
    @turns[roster.classes[at]] += 1
  }

  @rotation.advance(list, positions.size, edit rng)
}

pub fn Confusable.retire(edit self, class: Size) {
  for edit roster in @rosters {
    if roster.positions.get(class) is some(at) { roster.rotation.retire(at) }
  }
}

// Keeps classes in sets, and gives each set enough sources for all its classes to fill both sides.
//
// Adding a class may mean moving sources between sets. That's NP-hard, so it's a backtracking
// search with a limit, and within that limit it's exact. It starts from the sources as they stand,
// and only looks at the classes that its moves leave short.
import random { Rng }
import ./catalog { Catalog, Positive }
import ./demands { Demands }
import ./sides { Budget }

pub type Allotment {
  pub readonly demands: Demands,
  pub readonly sets: List<Size?>,    // For each class.
  pub readonly owners: List<Size?>,  // For each source.

  // For each class in a set, the items that it has there beyond what both sides need.
  spare: List<Int>,

  // The search's choices so far, and for each source, the positions of those that are about it.
  choices: List<Choice> = [],
  choices_by_source: List<List<Size>>,
}

// A source was given to a set, or else denied to it. If there was no other way, `culprits` has the
// positions of the earlier choices that are to blame.
data Choice { source: Size, set: Size, is_given: Bool, owner_before: Size?, culprits: Set<Size>? }

pub fn Allotment.new(take demands: Demands) -> Allotment {
  Allotment {
    sets: List.filled(demands.classes.size, none),
    owners: List.filled(demands.users.size, none),
    spare: List.filled(demands.classes.size, 0),
    choices_by_source: List.filled(demands.users.size, []),
    demands,
  }
}

// The number of classes in all the sets.
pub fn Allotment.size(self) -> Size { @sets.count(set => set is not none) }

// Whether a class could join a set with no source moving.
fn Allotment.suits(self, class: Size, set: Size) -> Bool {
  @demands.is_met(class, source => @owners[source] == set)
}

// Roughly how many more items a class would need in a set. It's 0 only if the set suits it.
pub fn Allotment.lack(self, class: Size, set: Size) -> Int {
  if @suits(class, set) { return 0 }
  max(1, -@demands.spare(class, source => @owners[source] == set))
}

// Puts a class in a set. If no sharing out of the sources allows that, it changes nothing and
// returns false. If the dead ends run out, the allotment is of no more use.
pub fn Allotment.add(edit self, class: Size, set: Size, edit budget: Budget) -> Bool {
  @sets[class] = set
  @spare[class] = @demands.spare(class, source => @owners[source] == set)
  if @repair(class, edit budget) { return true }
  @remove(class)
  false
}

// The same, for several classes or none of them.
pub fn Allotment.add_all(edit self, classes: [Size], set: Size, edit budget: Budget) -> Bool {
  if classes.all(class => @add(class, set, edit budget)) { return true }
  for class in classes { @remove(class) }
  false
}

// Its set keeps the sources, until another needs them.
pub fn Allotment.remove(edit self, class: Size) { @sets[class] = none }

// Takes from each set the sources that it can do without, in this order.
pub fn Allotment.release_spare(edit self, sources: [Size]) {
  for source in sources {
    if @harm(source) == 0 { @move(source, none) }
  }
}

fn Allotment.set_of(self, class: Size) -> Size { @sets[class] else panic("the class is in a set") }

fn Allotment.is_short(self, class: Size) -> Bool {
  not (@demands.is_surely_met(class, @spare[class]) else @suits(class, @set_of(class)))
}

// The number of classes that would be short if this source left its set.
fn Allotment.harm(self, source: Size) -> Size {
  owner = @owners[source] else return 0
  @demands.users[source].count(user => {
    if @sets[user.class] != owner { return false }
    not (@demands.is_surely_met(user.class, @spare[user.class] - user.size)
      else @demands.is_met(user.class, other => other != source and @owners[other] == owner))
  })
}

fn Allotment.move(edit self, source: Size, owner: Size?) {
  before = replace(edit @owners[source], owner)
  for user in @demands.users[source] {
    set = @sets[user.class] else continue
    if before == set { @spare[user.class] -= user.size }
    if owner == set { @spare[user.class] += user.size }
  }
}

// Moves sources until no class is short, given that only this one may be. Returns false, with every
// source back where it was, if there's no way.
fn Allotment.repair(edit self, newcomer: Size, edit budget: Budget) -> Bool {
  // Only the newcomer, and the classes of a set that has lost a source, can be short.
  var suspects: List<Size> = [newcomer], suspects_before = List<List<Size>>()
  var has_counted = false
  loop {
    short = Set.of(suspects.filter(class => @is_short(class))).keys()
    class = short.min_by(each => @room(each)) else break
    set = @set_of(class)
    if @demands.is_met(class, source => @bar(source, set) is none) {
      source = @best_source(class)
      is_forced = not @demands.is_met(class, other => other != source and @bar(other, set) is none)
      culprits = if is_forced { some(@bars(class)) } else { none }
      suspects = short + @users_in_owner(source)
      suspects_before.push(short)
      @choose(Choice { source, set, is_given: true, owner_before: @owners[source], culprits })
    } else {
      // Counting takes longer than most repairs, so it waits for the first dead end.
      is_hopeless = not replace(edit has_counted, true) and @demands.is_crowded(newcomer, @sets)
      if not @back_up(if is_hopeless { Set() } else { @bars(class) }) { return false }
      budget.spend()
      suspects_before.truncate(@choices.size)
      suspects = suspects_before[@choices.size - 1]
    }
  }

  while @choices.pop() is some(choice) { @choices_by_source[choice.source].clear() }
  true
}

fn Allotment.users_in_owner(self, source: Size) -> List<Size> {
  owner = @owners[source] else return []
  @demands.users[source].filter_map(user => if @sets[user.class] == owner {
    user.class
  } else {
    none
  })
}

// The position of the earliest choice that keeps a source from a set.
fn Allotment.bar(self, source: Size, set: Size) -> Size? {
  for at in @choices_by_source[source] {
    if @choices[at].is_given != (@choices[at].set == set) { return at }
  }

  none
}

// The choices that keep a class from any of its sources.
fn Allotment.bars(self, class: Size) -> Set<Size> {
  set = @set_of(class)
  Set.of(@demands.classes[class].shared.filter_map(stake => @bar(stake.source, set)))
}

// The class with the least room chooses first, so that a dead end shows up early. A stuck one has
// none.
fn Allotment.room(self, class: Size) -> Int {
  set = @set_of(class)
  is_stuck = not @demands.is_met(class, source => @bar(source, set) is none)
  if is_stuck { -1 } else { @demands.spare(class, source => @bar(source, set) is none) }
}

// Of the sources that a short class could still get, the first that harms the fewest classes.
fn Allotment.best_source(self, class: Size) -> Size {
  set = @set_of(class)
  var best: (Size, Size)? = none
  for stake in @demands.classes[class].shared {
    if @owners[stake.source] == set or @bar(stake.source, set) is not none { continue }
    harm = @harm(stake.source)
    if harm == 0 { return stake.source }
    if best is not some((_, least)) or harm < least { best = (stake.source, harm) }
  }

  (best else panic("a class that's short but not stuck has a source to get")).0
}

fn Allotment.choose(edit self, take choice: Choice) {
  if choice.is_given { @move(choice.source, choice.set) }
  @choices_by_source[choice.source].push(@choices.size)
  @choices.push(choice)
}

// Goes back to the latest culprit that had another way, and takes that. Skipping the blameless
// choices keeps unrelated classes from multiplying the work. Returns false if there's none.
fn Allotment.back_up(edit self, take culprits: Set<Size>) -> Bool {
  while @choices.pop() is some(choice) {
    _ = @choices_by_source[choice.source].pop()
    if choice.is_given { @move(choice.source, choice.owner_before) }
    if not culprits.swap_remove(@choices.size) { continue }

    if choice.culprits is some(earlier) {
      culprits.add_all(earlier)
    } else {
      @choose(Choice { ..choice, is_given: false, culprits })
      return true
    }
  }

  false
}

// Keeps classes in sets, and gives each set enough sources for all its classes to fill both sides.
//
// Adding a class may mean moving sources between sets. That's NP-hard, so it's a backtracking
// search with a limit, and within that limit it's exact. It starts from the sources as they stand,
// and only looks at the classes that its moves leave short.
import ./budget { Budget, OutOfDeadEnds }
import ./needs { Needs }

// How many classes a step of the search compares. It changes how soon a dead end is found, but
// never the answer. Without it, moving a source that thousands of classes need would slow every
// later step.
const attention = 64

pub type Allotment {
  pub readonly needs: Needs,
  pub readonly sets: List<Size?>,    // For each class.
  pub readonly owners: List<Size?>,  // For each source.

  // For each class in a set, the items that it has there beyond what both sides need.
  spare: List<Int>,

  // The search's choices so far, and for each source, the positions of those that are about it.
  choices: List<Choice> = [],
  choices_by_source: List<List<Size>>,
}

// A source was given to a set, or else denied to it. If there was no other way, `culprits` has the
// positions of the earlier choices that are to blame.
data Choice { source: Size, set: Size, is_given: Bool, owner_before: Size?, culprits: Set<Size>? }

pub fn Allotment.new(take needs: Needs) -> Allotment {
  Allotment {
    sets: List.filled(needs.classes.size, none),
    owners: List.filled(needs.users.size, none),
    spare: List.filled(needs.classes.size, 0),
    choices_by_source: List.filled(needs.users.size, []),
    needs,
  }
}

// The number of classes in all the sets.
pub fn Allotment.size(self) -> Size { @sets.count(set => set is not none) }

// Whether a class could join a set with no source moving.
fn Allotment.suits(self, class: Size, set: Size) -> Bool {
  @needs.is_met(class, source => @owners[source] == set)
}

// Roughly how many more items a class would need in a set. It's 0 only if the set suits it.
pub fn Allotment.lack(self, class: Size, set: Size) -> Int {
  if @suits(class, set) { return 0 }
  max(1, -@needs.spare(class, source => @owners[source] == set))
}

// Puts a class in a set. If no sharing out of the sources allows that, it changes nothing and
// returns false. If the dead ends run out, the allotment is of no more use.
pub fn Allotment.add(edit self, class: Size, set: Size, edit budget: Budget) -> Bool {
  @sets[class] = set
  @spare[class] = @needs.spare(class, source => @owners[source] == set)

  // Looking through all its rivals takes longer than most repairs, so that waits for a dead end.
  var nothing = Budget { dead_ends: 0 }
  is_added = @repair(class, edit nothing) catch OutOfDeadEnds(_) {
    _ = @back_up(Set())
    if @blame(class, @rivals(class)) is none {
      budget.spend()
      @repair(class, edit budget)
    } else {
      false
    }
  }

  if not is_added { @remove(class) }
  is_added
}

// The same, for several classes or none of them.
pub fn Allotment.add_all(edit self, classes: [Size], set: Size, edit budget: Budget) -> Bool {
  if classes.all(class => @add(class, set, edit budget)) { return true }
  for class in classes { @remove(class) }
  false
}

// Its set keeps the sources, until another needs them.
pub fn Allotment.remove(edit self, class: Size) { @sets[class] = none }

// Gives a set every source that has no owner.
pub fn Allotment.give_free(edit self, set: Size) {
  for source in 0..@owners.size {
    if @owners[source] is none { @move(source, set) }
  }
}

// Takes from each set the sources that it can do without, in this order.
pub fn Allotment.release_spare(edit self, sources: [Size]) {
  for source in sources {
    if @dependents(source).is_empty() { @move(source, none) }
  }
}

fn Allotment.set_of(self, class: Size) -> Size { @sets[class] else panic("the class is in a set") }

fn Allotment.is_short(self, class: Size) -> Bool {
  not (@needs.is_surely_met(class, @spare[class]) else @suits(class, @set_of(class)))
}

// The classes that couldn't fill both sides without this source, in the set that has it.
fn Allotment.dependents(self, source: Size) -> List<Size> {
  owner = @owners[source] else return []
  @needs.users[source].filter_map(user => {
    if @sets[user.class] != owner { return none }
    can_spare = @needs.is_surely_met(user.class, @spare[user.class] - user.size)
      else @needs.is_met(user.class, other => other != source and @owners[other] == owner)
    if can_spare { none } else { some(user.class) }
  })
}

fn Allotment.move(edit self, source: Size, owner: Size?) {
  before = replace(edit @owners[source], owner)
  for user in @needs.users[source] {
    set = @sets[user.class] else continue
    if before == set { @spare[user.class] -= user.size }
    if owner == set { @spare[user.class] += user.size }
  }
}

// Moves sources until no class is short, given that only this one may be. Returns false, with every
// source back where it was, if there's no way.
fn Allotment.repair(edit self, newcomer: Size, edit budget: Budget) -> Bool {
  // For each choice, the classes that it left short. No others can be, apart from the newcomer.
  var victims: List<List<Size>> = [[newcomer]], recent = List<Size>()
  while @tightest(victims) is some(class) {
    recent.retain(other => other != class)
    recent.push(class)
    if recent.size > attention { _ = recent.remove(0) }

    if @blame(class, recent) is some(culprits) {
      if not @back_up(culprits) { return false }
      budget.spend()
      victims.truncate(@choices.size)
      victims.push([])
      continue
    }

    source = @best_source(class)
    is_forced = not @needs.is_met(class, other => other != source and @is_open(class, other))
    culprits = if is_forced { some(@bars([class])) } else { none }
    victims.push(@dependents(source))
    @choose(Choice {
      source,
      set: @set_of(class),
      is_given: true,
      owner_before: @owners[source],
      culprits,
    })
  }

  while @choices.pop() is some(choice) { @choices_by_source[choice.source].clear() }
  true
}

// The classes in any set that share a source with this one.
fn Allotment.rivals(self, class: Size) -> List<Size> {
  users = @needs.classes[class].shared.flat_map(stake => @needs.users[stake.source])
  Set.of(users.map(user => user.class).filter(other => @sets[other] is not none)).keys()
}

// The position of the earliest choice that keeps a source from a set.
fn Allotment.bar(self, source: Size, set: Size) -> Size? {
  for at in @choices_by_source[source] {
    if @choices[at].is_given != (@choices[at].set == set) { return at }
  }

  none
}

fn Allotment.is_open(self, class: Size, source: Size) -> Bool {
  @bar(source, @set_of(class)) is none
}

// The choices that keep these classes from any of their sources.
fn Allotment.bars(self, classes: [Size]) -> Set<Size> {
  Set.of(classes.flat_map(class => {
    @needs.classes[class].shared.filter_map(stake => @bar(stake.source, @set_of(class)))
  }))
}

fn Allotment.is_stuck(self, class: Size) -> Bool {
  not @needs.is_met(class, source => @is_open(class, source))
}

// If a class is stuck, alone or in a crowd with some of `others`, returns the choices to blame.
fn Allotment.blame(self, class: Size, others: [Size]) -> Set<Size>? {
  if @is_stuck(class) { return @bars([class]) }
  @bars(try @needs.crowd(class, others, @sets, (each, source) => @is_open(each, source)))
}

// Of the latest classes that are still short, the one with the least room. It chooses first, so
// that a dead end shows up early. Returns none if no class is short.
fn Allotment.tightest(self, victims: [List<Size>]) -> Size? {
  var short = Set<Size>()
  for at, classes in reverse victims {
    for class in classes {
      // All of the last choice's are looked at, since any of them may be stuck.
      if short.size >= attention and at < victims.size - 1 { break }
      if @is_short(class) { short.add(class) }
    }
  }

  short.keys().min_by(class => {
    if @is_stuck(class) { -1 } else { @needs.spare(class, source => @is_open(class, source)) }
  })
}

// Of the sources that a short class could still get, the first that harms the fewest classes.
fn Allotment.best_source(self, class: Size) -> Size {
  set = @set_of(class)
  var best: (Size, Size)? = none
  for stake in @needs.classes[class].shared {
    if @owners[stake.source] == set or not @is_open(class, stake.source) { continue }
    harm = @dependents(stake.source).size
    if harm == 0 { return stake.source }
    if best is not some((_, least)) or harm < least { best = (stake.source, harm) }
  }

  (best else panic("a class that's short but not stuck has a source to get")).0
}

fn Allotment.choose(edit self, take choice: Choice) {
  if choice.is_given { @move(choice.source, choice.set) }
  @choices_by_source[choice.source].push(@choices.size)
  @choices.push(choice)
}

// Goes back to the latest culprit that had another way, and takes that. Skipping the blameless
// choices keeps unrelated classes from multiplying the work. Returns false if there's none.
fn Allotment.back_up(edit self, take culprits: Set<Size>) -> Bool {
  while @choices.pop() is some(choice) {
    _ = @choices_by_source[choice.source].pop()
    if choice.is_given { @move(choice.source, choice.owner_before) }
    if not culprits.swap_remove(@choices.size) { continue }

    if choice.culprits is some(earlier) {
      culprits.add_all(earlier)
    } else {
      @choose(Choice { ..choice, is_given: false, culprits })
      return true
    }
  }

  false
}

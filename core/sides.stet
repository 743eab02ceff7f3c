// Finds a side for each source, so that several classes can all fill their quotas.
//
// When classes share sources this is NP-hard, so it's a backtracking search with a limit. Within
// that limit it's exact.
import ./both_sides
import ./budget { Budget }

pub type Side = example | question

pub fn Side.opposite(self) -> Side {
  if self is :example { :question } else { :example }
}

// A number of items for each side.
pub data Quota { examples: Size, questions: Size }

pub fn Quota.total(self) -> Size { @examples + @questions }

pub fn Quota.on(self, side: Side) -> Size {
  if side is :example { @examples } else { @questions }
}

// What's still needed after a side has been given `count` items.
pub fn Quota.after(self, side: Side, count: Size) -> Quota {
  match side {
    :example => Quota { ..self, examples: max(@examples - count, 0) }
    :question => Quota { ..self, questions: max(@questions - count, 0) }
  }
}

// The side that can use more of `count` items, or `leaning` if there's nothing in it.
pub fn Quota.better_side(self, count: Size, leaning: Side) -> Side {
  other = leaning.opposite()
  if min(count, @on(other)) > min(count, @on(leaning)) { other } else { leaning }
}

// What one source can give to one class.
pub data Supply { source: Size, size: Size, leaning: Side }

// What one class needs. Its supplies have different sources, and earlier ones are tried first.
pub data Demand { quota: Quota, supplies: List<Supply> }

pub fn Demand.sources(self) -> List<Size> { @supplies.map(supply => supply.source) }

// The side of each source that has one.
pub type Sides = Map<Size, Side>

// What's still needed once the sources that have a side have given all they can, and the supplies
// of the others.
pub fn Demand.after(self, sides: Sides) -> Demand {
  var lack = @quota, free = List<Supply>()
  for supply in @supplies {
    if sides.get(supply.source) is some(side) {
      lack = lack.after(side, supply.size)
    } else {
      free.push(supply)
    }
  }

  Demand { quota: lack, supplies: free }
}

pub fn Demand.can_be_met(self) -> Bool {
  both_sides.can_fill(@supplies.map(supply => supply.size), @quota.examples, @quota.questions)
}

pub type Verdict = divided(Sides) | impossible | undecided

// Looks for sides that meet every demand. Sources that aren't needed are left without one.
pub fn divide(demands: [Demand], edit budget: Budget) -> Verdict {
  var search = Search { sides: Map(), choices: [] }
  var demands_by_source = Map<Size, List<Size>>()
  for at, demand in demands {
    for supply in demand.supplies { demands_by_source.get_or_insert(supply.source, []).push(at) }
  }

  var outlooks = demands.map(demand => demand.outlook(search.sides))
  loop {
    changed = if outlooks.find_where(outlook => outlook is :stuck) is some(stuck) {
      budget.spend() catch _ { return :undecided }
      search.back_up(demands[stuck]) else return :impossible
    } else {
      (source, side) = tightest(outlooks) else return :divided(search.sides)
      search.choose(source, side)
      List.filled(1, source)
    }

    for at in Set.of(changed.flat_map(source => demands_by_source[source])) {
      outlooks[at] = demands[at].outlook(search.sides)
    }
  }
}

// How a demand stands, given the sides so far.
type Outlook = met | stuck | open(Opening)

// The choice that a demand would make next, and the number of sources that it has to choose from.
data Opening { source: Size, side: Side, free_sources: Size }

fn Demand.outlook(self, sides: Sides) -> Outlook {
  Demand { quota: lack, supplies: free } = @after(sides)
  if lack.total() == 0 { return :met }

  next = free.first() else return :stuck
  rest = free[1..].map(supply => supply.size)
  better = lack.better_side(next.size, next.leaning)
  for side in [better, better.opposite()] {
    left = lack.after(side, next.size)
    if both_sides.can_fill(rest, left.examples, left.questions) {
      return :open(Opening { source: next.source, side, free_sources: free.size })
    }
  }

  :stuck
}

// The demand with the fewest sources left chooses first, so that a dead end shows up early. Returns
// none if every demand is met.
fn tightest(outlooks: [Outlook]) -> (Size, Side)? {
  openings = outlooks.filter_map(outlook => if outlook is :open(opening) { opening } else { none })
  opening = try openings.min_by(candidate => candidate.free_sources)
  (opening.source, opening.side)
}

type Search { sides: Sides, choices: List<Choice> }

// Once a source's first side has failed, `culprits` has the earlier sources that were to blame.
data Choice { source: Size, side: Side, culprits: Set<Size>? }

fn Search.choose(edit self, source: Size, side: Side, take culprits: Set<Size>? = none) {
  @sides[source] = side
  @choices.push(Choice { source, side, culprits })
}

// Goes back to the latest choice that's to blame for a stuck demand and has a side left to try, and
// takes that side. Skipping the blameless ones keeps unrelated classes from multiplying the work.
// Returns the sources that changed, or none if there's nothing left to try.
fn Search.back_up(edit self, stuck: Demand) -> List<Size>? {
  var culprits = Set.of(stuck.sources().filter(source => @sides.has(source)))
  var changed = List<Size>()
  while @choices.pop() is some(choice) {
    _ = @sides.swap_remove(choice.source)
    changed.push(choice.source)
    if not culprits.swap_remove(choice.source) { continue }

    if choice.culprits is some(earlier) {
      culprits.add_all(earlier)
    } else {
      @choose(choice.source, choice.side.opposite(), culprits)
      return changed
    }
  }

  none
}

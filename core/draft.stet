// Builds one trial a class at a time, and decides how many items each source gives to which side.
import ./budget { Budget }
import ./rotation { Member }
import ./sides { Demand, Side, Sides, Supply, divide }

// What a class can give to a trial. For each of its demand's supplies, `piles` says when those
// items are due. The pile that's due soonest comes first.
pub data Offer { class: Size, demand: Demand, piles: List<Member> }
  where piles.size == demand.supplies.size

// Some items of one pile, for one side.
pub data Handful { pile: Size, side: Side, count: Size }

pub type Draft {
  pub readonly offers: List<Offer>,
  pub readonly handfuls: List<List<Handful>>,  // For each offer.
  sides: Sides,
}

pub fn Draft.new() -> Draft { Draft { offers: [], handfuls: [], sides: Map() } }

// A class `clashes` if it certainly can't be in a trial with the others.
pub type Admission = added | clashes | undecided

pub fn Draft.add(edit self, take offer: Offer, edit budget: Budget) -> Admission {
  // Usually the class fits around the sides that the others have chosen.
  if offer.fill(edit @sides) is some(handfuls) {
    @offers.push(offer)
    @handfuls.push(handfuls)
    return :added
  }

  linked = @linked_to(offer.demand)
  demands = [offer.demand] + linked.map(at => @offers[at].demand)
  new_sides = match divide(demands, edit budget) {
    :impossible => return :clashes
    :undecided => return :undecided
    :divided(found) => found
  }

  for source in demands.flat_map(demand => demand.sources()) { @sides.swap_remove(source) }
  for source, side in new_sides { @sides[source] = side }

  @offers.push(offer)
  @handfuls.push([])
  for at in linked + [@offers.size - 1] {
    @handfuls[at] = @offers[at].fill(edit @sides) else panic("the division meets every demand")
  }

  :added
}

// The positions of the offers that share a source with a demand, directly or through each other.
// Only they can be in its way.
fn Draft.linked_to(self, demand: Demand) -> List<Size> {
  var unvisited = Map<Size, List<Size>>()
  for at, offer in @offers {
    for supply in offer.demand.supplies { unvisited.get_or_insert(supply.source, []).push(at) }
  }

  var linked = Set<Size>(), sources = demand.sources()
  while sources.pop() is some(source) {
    sharers = unvisited.swap_remove(source) else continue
    for at in sharers {
      if linked.add(at) { sources += @offers[at].demand.sources() }
    }
  }

  linked.keys().sorted()
}

// The class's sources keep their sides. That's harmless, since `add` starts over if they're in the
// way.
pub fn Draft.remove_last(edit self) {
  _ = @offers.pop()
  _ = @handfuls.pop()
}

// Fills the quota with the least used items that can do it, and gives a side to each source that it
// uses. It never moves a source that has a side, so it may fall short. Then it changes nothing.
fn Offer.fill(self, edit sides: Sides) -> List<Handful>? {
  offer = try @least_used(sides)
  if offer.fill_greedily(edit sides) is some(handfuls) { return handfuls }

  var budget = Budget { dead_ends: 0 }
  :divided(new_sides) = divide([offer.demand.after(sides)], edit budget)
    else panic("a class by itself meets no dead ends")
  for source, side in new_sides { sides[source] = side }
  offer.fill_greedily(edit sides) else panic("the division meets the demand")
}

// Offers just the items that are due by the earliest round whose items can fill both sides, or
// returns none if even all of them can't. Otherwise the sources that are due could all go to one
// side, and leave the other to a small source that's far ahead of its turn.
fn Offer.least_used(self, sides: Sides) -> Offer? {
  var round = @piles[0].round()
  loop {
    offer = @due_by(round)
    if offer.demand.after(sides).can_be_met() { return offer }

    waiting = try @piles.first_where(pile => pile.turns_due_by(round) < pile.size)
    round = max(round + 1, waiting.round())
  }
}

fn Offer.due_by(self, round: Int) -> Offer {
  piles = @piles[..@piles.partition_point(pile => pile.round() <= round)]
  supplies = List.filled_by(piles.size, at => {
    Supply { ..@demand.supplies[at], size: piles[at].turns_due_by(round) }
  })

  Offer { class: @class, demand: Demand { quota: @demand.quota, supplies }, piles }
}

// Gives each side the items that are due soonest. This may miss a division that would do, and then
// it changes nothing.
fn Offer.fill_greedily(self, edit sides: Sides) -> List<Handful>? {
  var local = @demand.supplies.map(supply => sides.get(supply.source).map(side => side))
  @place_most_due(edit local)

  var handfuls = List<Handful>(), used = List<(Size, Side)>()
  for side in Side.all {
    counts = try @soonest(@demand.quota.on(side), at => local[at] != side.opposite())
    for at, count in counts {
      local[at] = side
      handfuls.push(Handful { pile: @piles[at].id, side, count })
      used.push((@demand.supplies[at].source, side))
    }
  }

  for (source, side) in used { sides[source] = side }
  handfuls
}

// Looks at the items that would be taken if sides didn't matter, and places their sources so that
// as many of them as possible can be.
fn Offer.place_most_due(self, edit local: List<Side?>) {
  wanted = @soonest(@demand.quota.total(), _ => true) else return
  var lack = @demand.quota
  for at, count in wanted {
    if local[at] is some(side) { lack = lack.after(side, count) }
  }

  for at, count in wanted {
    if local[at] is not none { continue }
    side = lack.better_side(count, @demand.supplies[at].leaning)
    local[at] = side
    lack = lack.after(side, count)
  }
}

// Finds the `count` items that are due soonest in the allowed piles. Returns how many are in the
// pile at each position, in order, or none if there are too few.
fn Offer.soonest(self, count: Size, is_allowed: fn(Size) -> Bool) -> Map<Size, Size>? {
  var next = Heap<(Int, Size)>()
  for at, pile in @piles {
    // The piles are in order, so a later one can't have any of the soonest items.
    if next.size == count { break }
    if is_allowed(at) { next.push((pile.due(), at), (a, b) => a < b) }
  }

  var counts = Map<Size, Size>()
  for _ in 0..count {
    (_, at) = try next.pop((a, b) => a < b)
    edit taken = counts.get_or_insert(at, 0)
    taken += 1
    if taken < @demand.supplies[at].size { next.push((@piles[at].due(taken), at), (a, b) => a < b) }
  }

  counts
}

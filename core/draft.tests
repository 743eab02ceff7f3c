import ./sides { Quota }

// Each pile is a source, a size and the rounds that it has had, and its id is its source.
fn offer(examples: Size, questions: Size, piles: [(Size, Size, Size)]) -> Offer {
  supplies = piles.map(((source, size, _)) => Supply { source, size, leaning: :example })
  Offer {
    class: 0,
    demand: Demand { quota: Quota { examples, questions }, supplies },
    piles: piles.map(((id, size, rounds)) => Member { id, size, turns: rounds * size, jitter: 0 }),
  }
}

fn Draft.try_add(edit self, take offer: Offer) -> Admission {
  var budget = Budget { dead_ends: 100 }
  @add(offer, edit budget)
}

fn Draft.piles_on(self, side: Side) -> List<List<Size>> {
  @handfuls.map(
    handfuls => handfuls.filter(handful => handful.side == side).map(handful => handful.pile)
  )
}

test "the least used source goes to the side that can take more of it" {
  var draft = Draft.new()
  expect draft.try_add(offer(1, 5, [(0, 10, 0), (1, 10, 1)])) == :added
  expect draft.handfuls[0] == [
    Handful { pile: 1, side: :example, count: 1 },
    Handful { pile: 0, side: :question, count: 5 },
  ]
}

test "a class follows the side that another gave to their shared source" {
  var draft = Draft.new()
  _ = draft.try_add(offer(1, 1, [(0, 1, 0), (1, 1, 0)]))
  expect draft.try_add(offer(1, 1, [(1, 1, 0), (2, 1, 0)])) == :added
  expect draft.piles_on(:example) == [[0], [2]] and draft.piles_on(:question) == [[1], [1]]
}

test "a source's later items wait behind another source's first" {
  var draft = Draft.new()
  _ = draft.try_add(offer(2, 0, [(0, 2, 0), (1, 2, 0)]))
  expect draft.piles_on(:example) == [[0, 1]]
}

test "a due source takes the side that a shared one leaves open" {
  var draft = Draft.new()
  _ = draft.try_add(offer(1, 1, [(0, 1, 0), (1, 1, 0)]))
  _ = draft.try_add(offer(1, 1, [(0, 1, 0), (2, 1, 0), (3, 1, 5)]))
  expect draft.piles_on(:example) == [[0], [0]] and draft.piles_on(:question) == [[1], [2]]
}

test "earlier classes change sides to make room" {
  var draft = Draft.new()
  _ = draft.try_add(offer(1, 1, [(0, 1, 0), (1, 1, 0)]))
  _ = draft.try_add(offer(1, 1, [(2, 1, 0), (3, 1, 0)]))
  expect draft.try_add(offer(1, 1, [(0, 1, 0), (2, 1, 0)])) == :added
  expect draft.piles_on(:example) == [[0], [3], [0]]
    and draft.piles_on(:question) == [[1], [2], [2]]
}

test "a class that clashes changes nothing, and fits once its rival is removed" {
  var draft = Draft.new()
  _ = draft.try_add(offer(1, 1, [(0, 1, 0), (1, 1, 0)]))
  _ = draft.try_add(offer(1, 1, [(1, 1, 0), (2, 1, 0)]))
  before = copy draft
  third = offer(1, 1, [(0, 1, 0), (2, 1, 0)])
  expect draft.try_add(third) == :clashes and draft == before
  draft.remove_last()
  expect draft.try_add(third) == :added
}

test "making room for a class leaves an unrelated one as it was" {
  var draft = Draft.new()
  _ = draft.try_add(offer(2, 2, [(10, 2, 0), (11, 1, 0), (12, 1, 0)]))
  _ = draft.try_add(offer(1, 3, [(20, 3, 0), (21, 3, 0), (22, 3, 0), (23, 3, 0)]))
  before = copy draft.handfuls
  _ = draft.try_add(offer(1, 1, [(0, 1, 0), (1, 1, 0)]))
  _ = draft.try_add(offer(1, 1, [(2, 1, 0), (3, 1, 0)]))
  expect draft.try_add(offer(1, 1, [(0, 1, 0), (2, 1, 0)])) == :added
  expect draft.handfuls[..2] == before
}

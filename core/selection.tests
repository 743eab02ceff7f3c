import ./catalog { Catalog }
import ./needs { Needs }
import ../tests/helpers { items_of, source_counts_of }

// Each class's set, or "-", with one example and one question.
fn selected(
  classes: Str,
  bundles: [List<Size>],
  counts: [Size],
  growth: Growth = :in_order,
) -> Text? {
  // The bundles have every class, and each is usable.
  require source_counts_of(classes).size == bundles.sum(bundle => bundle.size)
  require source_counts_of(classes).all(count => count >= 2)

  var rng = random.new(1), budget = Budget { dead_ends: 100 }
  usable = bundles.flat_map(bundle => bundle)
  var allotment = Allotment.new(Needs.new(Catalog.of(items_of(classes)), usable, 1, 1, edit rng))
  if not select(bundles, counts, growth, edit allotment, edit budget, edit rng) { return none }
  allotment.sets.map(placed => if placed is some(set) { "{set}" } else { "-" }).join("")
}

test "the sets take turns with the first bundles that fit" {
  expect selected("a:pq b:pq c:rs d:tu", [[0], [1], [2], [3]], [2, 1]) == "001-"
  expect selected("a:pq b:rs c:tu d:vw", [[3], [2], [1], [0]], [2, 1]) == "-010"
}

test "a class that leaves another set nothing is taken back" {
  expect selected("hub:qr a:pq b:rs", [[0], [1], [2]], [1, 1]) == "-01"
  expect selected("hub:qr a:pq b:qs", [[0], [1], [2]], [1, 1]) is none
}

test "a bundle is passed over if the numbers couldn't be made up with it" {
  expect selected("a:pq b:pq c:pq d:pq e:pq", [[0], [1, 2], [3, 4]], [4]) == "-0000"
  expect selected("a:pq b:pq c:pq d:pq", [[0, 1], [2, 3]], [3]) is none
}

test "a bundle that only partly fits leaves nothing behind" {
  expect selected("a:pq b:rs c:pt d:uv e:wx", [[0], [1, 2], [3, 4]], [1, 2]) == "0--11"
}

test "a compact set first takes the classes that need no more sources" {
  expect selected("a:pq b:qr c:rs d:pq", [[0], [1], [2], [3]], [2]) == "00--"
  expect selected("a:pq b:qr c:rs d:pq", [[0], [1], [2], [3]], [2], :compact) == "0--0"
}

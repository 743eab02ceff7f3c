import ../tests/helpers { items_of, source_counts_of }

// Each source's set, or "-".
fn handed_out(classes: Str, sets: [Size?], needed: [(Size, Size)]) -> List<Text> {
  require source_counts_of(classes).size == sets.size
  require needed.all(
    ((source, _)) => source < Set.of(items_of(classes).map(item => item.source)).size
  )

  catalog = Catalog.of(items_of(classes))
  var owners = List<Size?>.filled(catalog.sources.size, none), rng = random.new(1)
  for (source, set) in needed { owners[source] = set }
  hand_out(edit owners, sets, 2, catalog, edit rng)
  owners.map(owner => if owner is some(set) { "{set}" } else { "-" })
}

test "a source only goes to a set whose classes have it" {
  expect handed_out("a:pq b:rs c:st", [0, 1, none], []).join("") == "0011-"
}

test "the sets get sources in proportion to their classes" {
  owners = handed_out("a:pqrstu b:pqrstu c:pqrstu", [0, 1, 1], [])
  expect owners.sorted().join("") == "001111"
}

test "a set keeps what it needs, and that counts towards its share" {
  owners = handed_out("a:pqrstu b:pqrstu c:pqrstu", [0, 1, 1], [(0, 0), (1, 0), (2, 0)])
  expect owners.join("") == "000111"
}

test "the sources that only one set has count towards its share" {
  expect handed_out("a:pqwxyz b:pqrs", [0, 1], []).join("") == "11000011"
}

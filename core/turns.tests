// Each class is a digit for its lead, with "p" if it has a pair for an odd turn and "l" if it's in
// a list.
fn rounded_up(classes: Str, count: Size, listed: Size) -> List<Size> {
  var claimants = List<Claimant>()
  for class in classes.words() {
    claimants.push(Claimant {
      class: claimants.size,
      is_listed: class.has('l'),
      has_pair: class.has('p'),
      lead: Int(class.has('1')),
    })
  }

  round_up(claimants, count, listed).sorted()
}

test "an odd turn stays with the class that was dealt it, unless moving it saves a repeat" {
  expect rounded_up("0p 1p 0p", 1, 0) == [1]
  expect rounded_up("0 1 0", 1, 0) == [1]
  expect rounded_up("0 1 0p", 1, 0) == [2]
  expect rounded_up("0 1l 0p", 2, 0) == [1, 2]
}

test "the lists keep their share" {
  expect rounded_up("1l 1l 0p 0p", 2, 2) == [0, 1]
  expect rounded_up("1l 0l 0p 0p", 2, 1) == [0, 2]
  expect rounded_up("1l 0pl 1p", 1, 1) == [1]
}

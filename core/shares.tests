fn rounded(count: Size, memberships: [Size], percent: Percent) -> Text {
  shares = exact_shares(count, memberships, percent)
  shares.map(share => "{share.rounded_down}-{share.rounded_up}").join(" ")
}

test rounded {
  7, [], 0                         => ""
  7, [0], 0                        => "7-7"
  7, [0, 0, 0], 0                  => "2-3 2-3 2-3"
  8, [2, 1, 1, 0], 100             => "4-4 2-2 2-2 0-0"
  35, [2, 2, 2, 1, 0], 50          => "7-7 7-7 7-7 7-7 7-7"
  15, [2, 2, 1, 0, 0, 0, 0, 0], 50 => "3-3 3-3 1-2 1-2 1-2 1-2 1-2 1-2"
}

test "the only unlisted class gets no more than half of the ordinary pairs" {
  expect rounded(1_000, [1, 1, 0], 70) == "425-425 425-425 150-150"
}

// Each class is a digit for its lead, with "p" if it has a pair for an odd turn and "l" if it's in
// a list.
fn rounded_up(classes: Str, count: Size, listed: Size) -> List<Size> {
  var claimants = List<Claimant>()
  for class in classes.words() {
    claimants.push(Claimant {
      class: claimants.size,
      is_listed: class.has('l'),
      has_pair: class.has('p'),
      lead: Int(class.has('1')),
    })
  }

  round_up(claimants, count, listed).sorted()
}

test "an odd turn stays with the class that was dealt it, unless moving it saves a repeat" {
  expect rounded_up("0p 1p 0p", 1, 0) == [1]
  expect rounded_up("0 1 0", 1, 0) == [1]
  expect rounded_up("0 1 0p", 1, 0) == [2]
  expect rounded_up("0 1l 0p", 2, 0) == [1, 2]
}

test "the lists keep their share" {
  expect rounded_up("1l 1l 0p 0p", 2, 2) == [0, 1]
  expect rounded_up("1l 0l 0p 0p", 2, 1) == [0, 2]
  expect rounded_up("1l 0pl 1p", 1, 1) == [1]
}

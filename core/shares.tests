fn rounded(count: Size, memberships: [Size], percent: Percent) -> Text {
  shares = exact_shares(count, memberships, percent)
  shares.map(share => "{share.rounded_down}-{share.rounded_up}").join(" ")
}

test rounded {
  7, [], 0                         => ""
  7, [0], 0                        => "7-7"
  7, [0, 0, 0], 0                  => "2-3 2-3 2-3"
  8, [2, 1, 1, 0], 100             => "4-4 2-2 2-2 0-0"
  35, [2, 2, 2, 1, 0], 50          => "7-7 7-7 7-7 7-7 7-7"
  15, [2, 2, 1, 0, 0, 0, 0, 0], 50 => "3-3 3-3 1-2 1-2 1-2 1-2 1-2 1-2"
}

test "the only unlisted class gets no more than half of the ordinary pairs" {
  expect rounded(1_000, [1, 1, 0], 70) == "425-425 425-425 150-150"
}

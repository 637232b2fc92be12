test "shares are in proportion to length" {
  expect apportion(30_000, [10_000, 30_000, 20_000]) == [5_000, 15_000, 10_000]
  expect apportion(7, [1]) == [7]
  expect apportion(0, [5, 9]) == [0, 0]
}

test "leftovers go to the longest hops, and not to those that lost most by rounding" {
  expect apportion(10, [19, 51, 30]) == [1, 6, 3]  // from 1.9, 5.1 and 3.0
  expect apportion(10, [19, 42, 39]) == [1, 5, 4]  // from 1.9, 4.2 and 3.9
  expect apportion(2, [1, 2, 3, 4]) == [0, 0, 1, 1]
}

test "of equally long hops, the earlier gets a leftover first" {
  expect apportion(11, [7, 7, 7]) == [4, 4, 3]
  expect apportion(1, [1, 7, 7]) == [0, 1, 0]
}

test "the largest objective can be shared along the longest route" {
  shares = apportion(31_535_999_999, List.filled(500, Weight(1_000_000)))
  expect shares[498] == 63_072_000 and shares[499] == 63_071_999
}

test "a longer hop never gets a smaller share" (
  objective: Total,
  first: Weight,
  rest: List<Weight>,
) {
  lengths = [first] + rest
  shares = apportion(objective, lengths)
  expect shares.sum() == objective
  for a, length in lengths {
    for b, other in lengths {
      if length > other { expect shares[a] >= shares[b] }
    }
  }
}

test "shares are in proportion to length" {
  expect apportion(30_000, [10_000, 30_000, 20_000]) == [5_000, 15_000, 10_000]
  expect apportion(7, [1]) == [7]
  expect apportion(0, [5, 9]) == [0, 0]
}

test "leftovers go to the longest hops, and not to those that lost most by rounding" {
  expect apportion(10, [19, 51, 30]) == [1, 6, 3]  // from 1.9, 5.1 and 3.0
  expect apportion(10, [19, 42, 39]) == [1, 5, 4]  // from 1.9, 4.2 and 3.9
  expect apportion(2, [1, 2, 3, 4]) == [0, 0, 1, 1]
}

test "of equally long hops, the earlier gets a leftover first" {
  expect apportion(11, [7, 7, 7]) == [4, 4, 3]
  expect apportion(1, [1, 7, 7]) == [0, 1, 0]
}

test "the largest objective can be shared along the longest route" {
  shares = apportion(31_535_999_999, List.filled(500, Weight(1_000_000)))
  expect shares[498] == 63_072_000 and shares[499] == 63_071_999
}

test "a longer hop never gets a smaller share" (
  objective: Total,
  first: Weight,
  rest: List<Weight>,
) {
  lengths = [first] + rest
  shares = apportion(objective, lengths)
  expect shares.sum() == objective
  for a, length in lengths {
    for b, other in lengths {
      if length > other { expect shares[a] >= shares[b] }
    }
  }
}

test "a fixed share comes off the objective, and the other hops share the rest by length" {
  expect allot(100, [:by_length(40), :fixed(40), :by_length(20)]) == [40, 40, 20]
  expect allot(100, [:fixed(0), :by_length(20), :by_length(40)]) == [0, 33, 67]
  expect allot(100, [:by_length(7), :fixed(100)]) == [0, 100]
  expect allot(100, [:fixed(30), :fixed(70)]) == [30, 70]
}

test "a fixed share gets no leftover" {
  expect allot(12, [:fixed(1), :by_length(7), :by_length(7), :by_length(7)]) == [1, 4, 4, 3]
}

test "fixed shares can't be over the objective, or leave some of it to nobody" {
  expect can_allot(100, [:fixed(60), :fixed(40), :by_length(1)])
  expect not can_allot(100, [:fixed(60), :fixed(41), :by_length(1)])
  expect can_allot(100, [:fixed(60), :fixed(40)])
  expect not can_allot(100, [:fixed(60), :fixed(each(39, 41))])
  expect not can_allot(100, [:fixed(0)])
}

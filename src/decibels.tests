import big { Nat }

fn power(base: Int, exponent: Size) -> Nat { Nat.from_u64(u64(base)).pow(exponent) }

// With both sides raised to the 100th power, this takes only whole numbers.
test "each mantissa is the exact power ratio, rounded down" {
  for tenths in 0..100 {
    exact = power(10, tenths + 17 * 100)
    expect power(mantissa(tenths), 100).compare(exact) <= 0
    expect power(mantissa(tenths) + 1, 100).compare(exact) > 0
  }
}

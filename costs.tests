test weight {
  0      => 32_768
  128    => 46_341
  255    => 65_359
  256    => 65_536
  16_256 => 0x5a82_8000_0000_0000_0000
}

test "a guess is never too low, and never more than two ticks too high" {
  for ticks in 0..64 * 256 - 3 {
    expect ticks <= ticks_above(weight(ticks) - 1) <= ticks + 2
    expect ticks + 1 <= ticks_above(weight(ticks)) <= ticks + 3
  }
}

test "each cost of a zero has a one within two ticks of the ideal" {
  expect all_costs.map(costs => Int(costs.zero)) == List.filled_by(249, index => 256 - index)
  for costs in all_costs {
    chance_of_one = 1.0 - F64(2).pow(-F64(costs.zero) / 256.0)
    ideal = -256.0 * chance_of_one.log2()
    expect ideal <= F64(costs.one) < ideal + 2.0
  }
}

test "items that average 1 are best in a Rice code" {
  expect best_code(1000, 1000, all_costs)
    == ArithmeticCode { low_bits: 0, costs: Costs { zero: 256, one: 256 } }
}

test "a million eight-digit numbers' gaps, worked by hand" {
  // A zero has a chance of 2^(-8 / 256), so a one has 0.021428, which is worth 1419.4 ticks.
  code = best_code(1_000_000, 99_999_999, all_costs)
  expect code == ArithmeticCode { low_bits: 1, costs: Costs { zero: 8, one: 1420 } }
  expect code.most_ticks(1_000_000, 99_999_999) == 1_000_000 * (1420 + 256) + 49_999_999 * 8
}

test "the tables keep to their share of the memory beside a buffer" {
  // test/footprint/measure.c leaves them this much.
  expect mantissas.size * 2 + logarithms.size + all_costs.size * 4 <= 1800
}

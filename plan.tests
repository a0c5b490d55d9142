import ./helpers { PlanKind }

test "a million eight-digit numbers, worked by hand" {
  plan = Plan.new(1_000_000, 0, 99_999_999)
  expect plan.low_bits == 6

  // There are 7 bits for each number and 1,562,499 zeros. Then come 3 words of padding, and 32 bits
  // for each arrival, of which there are 3,907 or just one.
  expect plan.bytes() == 1_085_968
  expect plan.least_bytes() == 1_070_344
}

test "an ordinary plan's sizes in a crowded range" {
  plan = Plan.new(1_000_000, 0, 900_000)
  expect plan.bytes() == 253_152 and plan.least_bytes() == 237_528
}

test "a million 32-bit numbers fit in 2 MB, and 64-bit ones in 6 MB" {
  expect Plan.new(1_000_000, 0, 0xffff_ffff).bytes() < 2_000_000
  expect Plan.new(1_000_000, Int.min_value(), Int.max_value()).bytes() < 6_000_000
}

test "the largest count can be planned for" {
  plan = Plan.new(1 << 56, Int.min_value(), Int.max_value())
  expect plan.low_bits == 7
  expect plan.least_bytes() == 10 * (1 << 53) + 32
}

test "a range has to hold a number" {
  expect Plan.new(5, 1, 0) fails :empty_range
  expect Plan.new(5, 1, 1).low_bits == 0
}

test "a count below 0 or above 2^56 is refused, and the caller goes on" {
  kind = each(PlanKind.all)
  for count in [-1, Int.min_value(), 72_057_594_037_927_937] {
    expect kind.plan(count, 0, 9) fails :bad_count(refused) and refused == count
  }

  for count in [0, 72_057_594_037_927_936] { expect kind.plan(count, 0, 9).count == count }
}

test "a bad count is refused before a reversed range, and its message gives the limits" {
  kind = each(PlanKind.all)
  expect kind.plan(-1, 9, 0) fails :bad_count(-1)
  expect kind.plan(1, 9, 0) fails :empty_range
  expect "{PlanError.bad_count(-1)}" == "the count is -1, but has to be from 0 to 72057594037927936"
}

test "a budget is kept to, or refused with what it would take" {
  plan = Plan.new(1_000_000, 0, 99_999_999)
  expect plan.with_bytes(2_000_007).bytes() == 2_000_000
  expect plan.with_bytes(1_070_344).bytes() == 1_070_344
  expect plan.with_bytes(1_070_343) fails :too_few_bytes(1_070_344)
  expect plan.with_bytes(-1) fails :too_few_bytes(1_070_344)
}

test "no other Rice code has a shorter worst case" (count: Size, span: u64, other: LowBits) {
  chosen = best_low_bits(count, span)
  expect i128(count) * chosen + i128(span >> chosen) <= i128(count) * other + i128(span >> other)
}

test "a tight plan for a million eight-digit numbers, worked by hand" {
  plan = Plan.tight(1_000_000, 0, 99_999_999)
  expect plan.least_bytes() <= 1_022_089 and plan.bytes() <= 1_038_000

  // There are 1,676 ticks for each number and 8 for each of 49,999,999 zeros, which is 8,109,375
  // bits. The padding and the arrivals are as in the ordinary plan.
  expect plan.bytes() == 1_029_328
  expect plan.least_bytes() == 1_013_704
  expect plan.with_bytes(1_013_704).bytes() == 1_013_704
  expect plan.with_bytes(1_013_703) fails :too_few_bytes(1_013_704)
}

test "a tight plan is small in crowded ranges too" {
  expect Plan.tight(1_000_000, 0, 100).least_bytes() <= 441
  expect Plan.tight(1_000_000, 0, 100).bytes() <= 4400
  expect Plan.tight(1_000_000, 0, 65_535).least_bytes() <= 45_103
  expect Plan.tight(1_000_000, 5, 5).least_bytes() <= 256
  expect Plan.tight(1_000_000, Int.min_value(), Int.max_value()).least_bytes() <= 5_746_034
}

test "a plan keeps its least budget when it's given another" {
  plan = Plan.tight(1_000_000, 0, 100).with_bytes(1007)
  expect plan.bytes() == 1000 and plan.least_bytes() == 216
  expect plan.with_bytes(216).bytes() == 216
  expect plan.with_bytes(215) fails :too_few_bytes(216)
}

test "a tight plan's range has to hold a number" { expect Plan.tight(5, 5, 4) fails :empty_range }

test "a tight plan is never larger than an ordinary one" (count: Size, a: Int, b: Int) {
  usual = Plan.new(count, min(a, b), max(a, b))
  tight = Plan.tight(count, min(a, b), max(a, b))
  expect tight.bytes() <= usual.bytes() and tight.least_bytes() <= usual.least_bytes()
}

test arrival_bits {
  0                     => 1
  1                     => 1
  2                     => 2
  255                   => 8
  256                   => 16
  0xffff_ffff           => 32
  0x1_0000_0000         => 64
  0xffff_ffff_ffff_ffff => 64
}

// The base-2 logarithm of C(count + span, count), over 8. It's a slow sum, and shares nothing with
// the proof in proofs/floor.stet.
fn floor_bytes(count: Int, span: u64) -> F64 {
  (fewer, more) = if span < count { (Int(span), F64(count)) } else { (count, F64(span)) }
  var bits = 0.0
  for done in 1..=fewer { bits += (1.0 + more / F64(done)).log2() }
  bits / 8.0
}

test "the floors of the showpiece and of a million percentages" {
  expect floor_bytes(1_000_000, 99_999_999).to_fixed(1) == "1011716.2"
  expect floor_bytes(1_000_000, 100).to_fixed(1) == "183.5"
}

test "a tight plan's least budget is from the floor to 1% and 256 bytes above it" {
  count = each(0, 1, 30, 1000, 50_000, 1_000_000_000)
  var span = u64(0)
  while min(i128(span), count) <= 200_000 {
    floor = floor_bytes(count, span)
    plan = Plan.tight(count, Int.min_value(), Int(i128(span) + Int.min_value()))
    expect floor <= F64(plan.least_bytes()) <= 1.01 * floor + 256.0
    span = span.checked_add(span / 3 + 1) else break
  }
}

test "how many numbers a plan for a million keeps as gaps" {
  (highest, most) = each((100, 5), (900_000, 432_727))
  plan = Plan.tight(1_000_000, 0, highest)
  expect can_hold(plan, most) and not can_hold(plan, most + 1)
}

test "in a plan for up to a billion, counts wait for a number to every 64 values" (
  size: u32,
  width: u32,
  shift: u8,
) {
  count = Int(size) % 1_000_000_001
  highest = (Int(width) >> (shift % 32)) % (count + 1)
  plan = Plan.tight(count, 0, highest)
  if plan.coding is :counts(_) { expect can_hold(plan, highest / 64) }
}

// The floor is the size below which no method could hold every list. This file is only for proofs,
// and shows that some arithmetic code always comes within 1% of it.
//
// A long list can be cut into blocks of a few hundred items, all with about the same mean. The
// list's floor is at least the sum of theirs, and its cost is at most the sum of theirs. So it's
// enough to check one block for each narrow band of means, which the build does.

import ../costs { ArithmeticCode, Costs, all_costs, is_no_worse, ticks_per_bit }
import ../plan { Plan }

// How many sorted lists of `count` offsets up to `span` there are, which is C(count + span, count).
// A list either ends in `span` or doesn't reach it.
pub spec fn sorted_lists(count: Int, span: Int) -> Int {
  opaque

  claim result >= 1
  decreases max(count, 0) + max(span, 0)

  if count <= 0 or span <= 0 { return 1 }
  sorted_lists(count - 1, span) + sorted_lists(count, span - 1)
}

// Whether `bits` is at most 1.01 times the base-2 logarithm of that, plus `spare`.
pub spec fn is_near_floor(bits: Int, spare: Int, count: Int, span: Int) -> Bool {
  1 << ((max(bits - spare, 0) * 100 + 100) / 101) <= sorted_lists(count, span)
}

// ---- Counting lists ----

proof fn lists_are_symmetric(count: Int, span: Int) {
  require count >= 0, span >= 0
  claim sorted_lists(count, span) == sorted_lists(span, count)
  decreases count + span

  if count > 0 and span > 0 {
    lists_are_symmetric(count - 1, span)
    lists_are_symmetric(count, span - 1)
  }
}

// This is the usual product for a binomial coefficient.
proof fn one_more_item(count: Int, span: Int) {
  require count >= 1, span >= 0
  claim sorted_lists(count, span) * count == sorted_lists(count - 1, span) * (count + span)
  decreases count + span

  if span > 0 {
    one_more_item(count, span - 1)
    if count > 1 { one_more_item(count - 1, span) }
  }
}

proof fn lists_grow(count: Int, span: Int, more: Int, wider: Int) {
  require 0 <= count <= more, 0 <= span <= wider
  claim sorted_lists(count, span) <= sorted_lists(more, wider)
  decreases more + wider

  if count < more {
    lists_grow(count, span, more - 1, wider)
  } else if span < wider {
    lists_grow(count, span, more, wider - 1)
  }
}

// Any two lists join into a different longer one.
proof fn lists_join(count: Int, span: Int, more: Int, wider: Int) {
  require count >= 0, span >= 0, more >= 0, wider >= 0
  claim sorted_lists(count, span) * sorted_lists(more, wider)
    <= sorted_lists(count + more, span + wider)
  decreases more + wider

  if more > 0 and wider > 0 {
    lists_join(count, span, more - 1, wider)
    lists_join(count, span, more, wider - 1)
  }
}

proof fn floors_add_up(count: Int, span: Int, bits: Int, blocks: Int) {
  require count >= 0, span >= 0, bits >= 0, blocks >= 0, 1 << bits <= sorted_lists(count, span)
  claim 1 << (blocks * bits) <= sorted_lists(blocks * count, blocks * span)
  decreases blocks

  if blocks > 0 {
    others = blocks - 1
    floors_add_up(count, span, bits, others)
    lists_join(others * count, others * span, count, span)
    shift_of_sum(others * bits, bits)
  }
}

proof fn products_rise(a: Int, above_a: Int, b: Int, above_b: Int) {
  require 0 <= a <= above_a, 0 <= b <= above_b
  claim a * b <= above_a * above_b
}

// Returns the floor in whole bits, or a little less.
fn floor_bits(count: Int, span: i128) -> Int {
  require 0 <= count <= 1000, 0 <= span <= 1 << 75
  claim result >= 0, 1 << result <= sorted_lists(count, span)

  var lists = i128(1), bits = 0
  for done in 0..count {
    // The number of lists so far is at least `lists << bits`.
    invariant 1 <= lists < 1 << 40, bits >= 0, lists * (1 << bits) <= sorted_lists(done, span)

    proof product_is_below(lists, 1 << bits, done + 1, span)
    lists = lists * (span + done + 1) / (done + 1)
    while lists >= 1 << 40 {
      decreases lists

      lists >>= 8
      bits += 8
    }
  }

  last = u64(lists).bit_width() - 1
  proof shift_is_below(lists, last, bits)
  bits + last
}

proof fn product_is_below(lists: Int, scale: Int, count: Int, span: Int) {
  spec product = lists * (span + count) / count

  require lists >= 1,
    scale >= 1,
    count >= 1,
    span >= 0,
    lists * scale <= sorted_lists(count - 1, span)

  claim lists <= product <= lists * (span + count), product * scale <= sorted_lists(count, span)

  one_more_item(count, span)
  products_rise(lists * scale, sorted_lists(count - 1, span), span + count, span + count)
}

proof fn shift_is_below(number: Int, shift: Int, bits: Int) {
  require number >= 0, shift >= 0, bits >= 0
  claim (number >> shift) * (1 << (bits + shift)) <= number * (1 << bits)
}

// ---- Checking each band of means ----

// The bits that a code may take beyond 1.01 times the floor. The last block is only partly used.
const spare_bits = 1700

// A mean is counted in parts of this size.
const parts = 1024

// Whether some code is near the floor for lists of that size and total, even with one more item.
spec fn has_near_code(choices: [Costs], size: Int, total: Int) -> Bool {
  opaque

  any costs in choices {
    any low_bits in 0..64 { is_near(ArithmeticCode { low_bits, costs }, size, total) }
  }
}

spec fn is_near(code: ArithmeticCode, size: Int, total: Int) -> Bool {
  opaque

  is_near_floor(code.longest(size + 1, total) / ticks_per_bit, spare_bits, size, total)
}

// A block of `size` items, whose total is from `least` to `most`, and whose floor is `bits` or
// more.
spec fn is_good_block(code: ArithmeticCode, size: Int, least: Int, most: Int, bits: Int) -> Bool {
  ticks = code.longest(size, most) + code.costs.zero
  size >= 1
    and 0 <= least <= most
    and bits >= 0
    and 1 << bits <= sorted_lists(size, least)
    and ticks <= spare_bits * ticks_per_bit
    and ticks * 100 <= bits * ticks_per_bit * 101
}

proof fn costs_add_up(code: ArithmeticCode, size: Int, total: Int, blocks: Int) {
  require total >= 0, blocks >= 0
  claim code.longest(blocks * size, blocks * total)
    <= blocks * (code.longest(size, total) + code.costs.zero)
  decreases blocks

  if blocks > 0 {
    others = blocks - 1
    costs_add_up(code, size, total, others)
    code.bounds_nearly_add_up(others * size, others * total, size, total)
  }
}

proof fn blocks_are_near(
  code: ArithmeticCode,
  block: Int,
  least: Int,
  most: Int,
  bits: Int,
  size: Int,
  total: Int,
) {
  spec blocks = size / block

  require is_good_block(code, block, least, most, bits), size >= 0
  require total * block >= size * least, total * block <= (size + 1) * most

  claim is_near(code, size, total)

  floors_add_up(block, least, bits, blocks)
  lists_grow(blocks * block, blocks * least, size, total)
  costs_add_up(code, block, most, blocks + 1)
  code.bound_grows(size + 1, total, (blocks + 1) * block, (blocks + 1) * most)
}

// Whether some code is near the floor for every list whose mean is from `low` up to `high` parts.
spec fn covers(choices: [Costs], low: Int, high: Int) -> Bool {
  opaque

  every size: Size {
    every total: u64 {
      if size * low <= total * parts < size * high { has_near_code(choices, size, total) }
    }
  }
}

fn check_band(choices: [Costs], low: i128, high: i128) -> Bool {
  require parts <= low <= high <= parts << 65
  claim if result { covers(choices, low, high) }

  // These are only guesses, at a block that just fits in the spare bits and at its best low bits.
  width = u64(min(low / parts, u64.max_value())).bit_width()
  block = spare_bits / (width + 2)
  low_bits = u64(high / parts / 50).bit_width()

  least = low * block / parts
  most = (high * block + parts - 1) / parts
  bits = floor_bits(block, least)
  for costs in choices {
    ticks =
      i128(block) * (costs.one + low_bits * ticks_per_bit) + ((most >> low_bits) + 1) * costs.zero
    if ticks <= spare_bits * ticks_per_bit and ticks * 100 <= bits * ticks_per_bit * 101 {
      spec code = ArithmeticCode { low_bits, costs }
      prove is_good_block(code, block, least, most, bits)
      proof band_is_covered(choices, code, block, least, most, bits, low, high)
      return true
    }
  }

  false
}

proof fn band_is_covered(
  choices: [Costs],
  code: ArithmeticCode,
  block: Int,
  least: Int,
  most: Int,
  bits: Int,
  low: Int,
  high: Int,
) {
  require is_good_block(code, block, least, most, bits), choices.has(code.costs)
  require least * parts <= low * block, 0 <= high * block <= most * parts
  claim covers(choices, low, high)

  prove every size: Size {
    every total: u64 {
      if size * low <= total * parts < size * high { has_near_code(choices, size, total) }
    }
  } by {
    if size * low <= total * parts < size * high {
      products_rise(size * low, total * parts, block, block)
      blocks_are_near(code, block, least, most, bits, size, total)
    }
  }
}

proof fn bands_join(choices: [Costs], low: Int, middle: Int, high: Int) {
  claim covers(choices, low, low)
  claim if covers(choices, low, middle) and covers(choices, middle, high) {
    covers(choices, low, high)
  }
}

// The means from 1 up to `reach` parts have been checked.
type Checked { reach: i128 }
  claim covers(all_costs, parts, @reach)

const checked = check_every_band()

fn check_every_band() -> Checked {
  proof bands_join(all_costs, parts, parts, parts)
  var done = Checked { reach: parts }
  while parts <= done.reach < parts << 64 {
    decreases (parts << 65) - done.reach

    // A band can be wider where each item takes more bits.
    next = done.reach + done.reach * (u64(done.reach / parts).bit_width() + 1) / 600
    if not check_band(all_costs, done.reach, next) { break }
    done = Checked { reach: next }
  }

  done
}

// The shortest code is near the floor, if any is. A plan's list has `size` items or one more.
proof fn shortest_is_near(choices: [Costs], ticks: Int, items: Int, size: Size, total: u64) {
  require choices.size > 0, size <= items <= size + 1, is_no_worse(ticks, choices, items, total)
  require size == 0 or has_near_code(choices, size, total)
  claim is_near_floor(ticks / ticks_per_bit, spare_bits, size, total)
}

proof fn best_plan_is_near(plan: Plan, choices: [Costs], reach: Int) {
  spec span = plan.highest - plan.lowest

  require plan.beats_every_code(choices), choices.size > 0
  require covers(choices, parts, reach), reach >= parts << 64

  claim is_near_floor(plan.least_bytes() * 8, 256 * 8, plan.count, span)

  size = min(plan.count, span)
  total = max(plan.count, span)
  ticks = (plan.longest(plan.count) - 1) * ticks_per_bit + 1

  shortest_is_near(
    choices,
    ticks,
    if span < plan.count { size + 1 } else { size },
    Size(size),
    u64(total),
  )
  lists_are_symmetric(plan.count, span)
}

pub proof fn plan_is_near(plan: Plan) {
  require plan.beats_every_code(all_costs)
  claim is_near_floor(plan.least_bytes() * 8, 256 * 8, plan.count, plan.highest - plan.lowest)

  best_plan_is_near(plan, all_costs, checked.reach)
}

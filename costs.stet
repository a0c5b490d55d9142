// Chooses an arithmetic code, which is what a tight plan uses in place of a Rice code.
//
// An item is still `item >> low_bits` zeros, a one, and its low bits. But a zero may cost a small
// part of a bit, and a one several bits to make up for it. These costs are fixed, and are counted
// in ticks, so the size of a list is as easy to bound as it is with a Rice code.

part proofs/costs

import ./plan { LowBits }

internal const ticks_per_bit = 256
internal const ticks_per_word = 64 * ticks_per_bit

// Low bits take over where a zero would be cheaper than this, which wastes under half a percent.
const cheapest_zero = 8
const dearest_one = 8 * ticks_per_bit

// This is 2^15 times 2^(index / 256).
const mantissas = powers_of_two()

fn powers_of_two() -> [u16; ticks_per_bit] {
  var table = [u16(0); ticks_per_bit]
  for index in 0..ticks_per_bit {
    power = F64(2).pow(15.0 + F64(index) / F64(ticks_per_bit))
    table[index] = u16(power.round().to_int_clamped(1, 0xffff))
  }

  table
}

// How many values a code may have once it has cost this many ticks. Each bit doubles it.
internal spec fn weight_at(ticks: Int) -> Int {
  opaque

  claim result > 0

  if ticks < 0 {
    1
  } else {
    mantissas[ticks % ticks_per_bit] * (1 << (ticks / ticks_per_bit))
  }
}

internal inline fn weight(ticks: Int) -> i128 {
  require 0 <= ticks < ticks_per_word
  claim result == weight_at(ticks), result < 1 << 79

  i128(mantissas[ticks % ticks_per_bit]) << (ticks / ticks_per_bit)
}

// For the 8 bits after a number's highest, the last mantissa that such a number can reach.
const logarithms = last_mantissas()

fn last_mantissas() -> [u8; 256] {
  var table = [u8(0); 256]
  for index in 0..ticks_per_bit {
    for bits in 0..256 {
      if mantissas[index] >> 7 <= 256 + bits { table[bits] = u8(index) }
    }
  }

  table
}

// Guesses the fewest ticks whose weight is above a number. It may be a tick or two too many.
internal inline fn ticks_above(number: i128) -> Size {
  require 0 <= number < 1 << 79

  width = u64(number >> 15).bit_width()
  if width == 0 { return 0 }
  (width - 1) * ticks_per_bit + logarithms[u8.wrap(number >> (width + 6))] + 1
}

// What a zero and a one cost, in ticks.
pub type Costs { pub readonly zero: u16, pub readonly one: u16 }
  where cheapest_zero <= zero <= ticks_per_bit <= one <= dearest_one
  claim every ticks in 0..ticks_per_bit { leaves_room(ticks, @zero, @one) }

// Whether the codes that end in a zero and those that end in a one fit side by side.
internal spec fn leaves_room(ticks: Int, zero: Int, one: Int) -> Bool {
  weight_at(ticks) + weight_at(ticks + one - zero) <= weight_at(ticks + one)
}

fn always_leaves_room(zero: Int, one: Int) -> Bool {
  require 0 <= zero <= one <= dearest_one
  claim if result {
    every ticks in 0..ticks_per_bit { leaves_room(ticks, zero, one) }
  }

  for ticks in 0..ticks_per_bit {
    if weight(ticks) + weight(ticks + one - zero) > weight(ticks + one) { return false }
  }

  true
}

// Each cost of a zero, with the cheapest one that goes with it.
internal const all_costs = cheapest_costs()

fn cheapest_costs() -> List<Costs> {
  var found = List<Costs>(), zero = ticks_per_bit
  for one in ticks_per_bit..=dearest_one {
    while zero >= cheapest_zero and always_leaves_room(zero, one) {
      found.push(Costs { zero: u16(zero), one: u16(one) })
      zero -= 1
    }
  }

  found
}

internal data ArithmeticCode { low_bits: LowBits, costs: Costs }

// The most ticks that `size` items can cost, if they add up to `total`.
internal spec fn ArithmeticCode.longest(self, size: Int, total: Int) -> Int {
  opaque

  size * (@costs.one + @low_bits * ticks_per_bit) + (total >> @low_bits) * @costs.zero
}

internal fn ArithmeticCode.most_ticks(self, size: Size, total: u64) -> i128 {
  claim result == @longest(size, total), 0 <= result < 1 << 73

  i128(size) * (@costs.one + @low_bits * ticks_per_bit) + i128(total >> @low_bits) * @costs.zero
}

// Whether no code with any of these costs has a worst case of fewer ticks.
internal spec fn is_no_worse(ticks: Int, choices: [Costs], size: Int, total: Int) -> Bool {
  every costs in choices {
    every low_bits in 0..64 {
      ticks <= ArithmeticCode { low_bits, costs }.longest(size, total)
    }
  }
}

// The code with the shortest worst case for such a list.
internal fn best_code(size: Size, total: u64, choices: [Costs]) -> ArithmeticCode {
  require choices.size > 0
  claim is_no_worse(result.longest(size, total), choices, size, total)

  var best = with_best_low_bits(choices[0], size, total)
  for costs in choices {
    code = with_best_low_bits(costs, size, total)
    if code.most_ticks(size, total) < best.most_ticks(size, total) { best = code }
  }

  best
}

fn with_best_low_bits(costs: Costs, size: Size, total: u64) -> ArithmeticCode {
  claim every low_bits in 0..64 {
    result.longest(size, total) <= ArithmeticCode { low_bits, costs }.longest(size, total)
  }

  var best = ArithmeticCode { low_bits: 0, costs }
  for low_bits in 1..64 {
    code = ArithmeticCode { low_bits, costs }
    if code.most_ticks(size, total) < best.most_ticks(size, total) { best = code }
  }

  best
}

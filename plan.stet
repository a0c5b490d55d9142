// Chooses the code for a list, and works out how much memory the list can need.
//
// A number is held as its offset from the lowest one allowed, and the sorted offsets are held as
// the gaps between them. A gap's Rice code has `gap >> low_bits` zeros, a one, and the gap's low
// bits. The gaps add up to at most the span, so however they fall, there are at most
// `span >> low_bits` zeros in the whole list.
//
// A tight plan uses an arithmetic code (costs.stet), whose size is bounded in the same way. If the
// range has no more values than the count, it codes how many there are of each value instead,
// once it has enough numbers (early_gaps.stet).

import ./costs { ArithmeticCode, Costs, all_costs, best_code, is_no_worse, ticks_per_bit }
import ./early_gaps

pub type LowBits = Int where 0 <= it <= 63

// The bits that a number takes while it waits to be merged. None of these straddles two words.
pub type ArrivalBits = Int where 1 <= it <= 64 and it.is_power_of_two()

// The codes and the arrivals may each end in a part of a word, and the writer stores whole words.
internal const padding_words = 3

// A plan can state more memory than this, but no sorter can be made from it.
internal const max_words = 1 << 56

// This is the greatest Size, which is what a sorter counts its numbers in.
const max_count = 1 << 56

// A plan from `Plan.new` has room to take in the longest list in this many batches or fewer.
const default_batches = 256

pub type PlanError = empty_range | too_few_bytes(least: Int) | bad_count(count: Int)

PlanError is Shown {
  fn text(self) -> Text {
    match self {
      :empty_range => "the lowest number is above the highest"
      :too_few_bytes(least) => "that count and range need at least {least} bytes"
      :bad_count(count) => "the count is {count}, but has to be from 0 to {max_count}"
    }
  }
}

// Rice codes for the gaps, or an arithmetic code for the gaps or for each value's count.
pub type Coding = rice | gaps(Costs) | counts(Costs)

pub type Plan {
  pub readonly count: Size,
  pub readonly lowest: Int,
  pub readonly highest: Int,
  pub readonly low_bits: LowBits,
  pub readonly words: Int,
  pub readonly coding: Coding = :rice,
} where lowest <= highest
  // Whatever the budget, there's room for the longest codes and one arrival.
  claim @words * 64 >= @longest(@count) + min(@count, 1) * @arrival_bits() + padding_words * 64

  // Its sizes fit in an Int.
  claim @words * 8 <= Int.max_value()
  claim 0 <= @longest(@count) <= @count * 64 + 1
  claim if @coding is :counts(_) { @highest - @lowest < @count }

// The most bits that `stored` numbers can take in this plan's code.
internal spec fn Plan.longest(self, stored: Int) -> Int {
  longest_in(@coding, @low_bits, stored, @highest - @lowest)
}

spec fn longest_in(coding: Coding, low_bits: LowBits, count: Int, span: Int) -> Int {
  match coding {
    :rice => longest_rice_codes(count, span, low_bits)
    :gaps(costs) => whole_bits(ArithmeticCode { low_bits, costs }.longest(count, span))
    :counts(costs) => whole_bits(ArithmeticCode { low_bits, costs }.longest(span + 1, count))
  }
}

spec fn whole_bits(ticks: Int) -> Int { (ticks + ticks_per_bit - 1) / ticks_per_bit }

// The most bits that the Rice codes of `count` offsets up to `greatest` can take.
internal spec fn longest_rice_codes(count: Int, greatest: Int, low_bits: LowBits) -> Int {
  count * (low_bits + 1) + (greatest >> low_bits)
}

// The size of a plain array of `count` offsets up to `greatest`, in the narrowest integer type.
spec fn array_bytes(count: Int, greatest: Int) -> Int {
  if greatest <= 0xff { return count }
  if greatest <= 0xffff { return count * 2 }
  if greatest <= 0xffff_ffff { count * 4 } else { count * 8 }
}

// Plans for up to `count` numbers, each from `lowest` to `highest` inclusive.
pub fn Plan.new(count: Int, lowest: Int, highest: Int) -> Plan fails PlanError {
  claim if count < 0 or count > max_count {
    fails :bad_count(refused) and refused == count
  } else if lowest > highest {
    fails :empty_range
  } else {
    succeeds
  }

  claim if succeeds {
    result.count == count and result.lowest == lowest and result.highest == highest
  }

  claim if succeeds { result.coding == :rice and result.has_default_budget() }
  claim if succeeds { result.least_batch() * default_batches >= count }

  // From 100 numbers up, it's smaller than an array of any integer type that can hold the range.
  claim if succeeds and count >= 100 { result.bytes() < array_bytes(count, highest - lowest) }

  // It asks for no more than the longest codes, one batch, and 32 bytes.
  claim if succeeds {
    result.bytes() * 8
      < longest_rice_codes(count, highest - lowest, result.low_bits)
        + (count + 255) / 256 * result.arrival_bits()
        + 32 * 8
  }

  // No other Rice code has a shorter worst case.
  claim if succeeds {
    every other: LowBits {
      longest_rice_codes(count, highest - lowest, result.low_bits)
        <= longest_rice_codes(count, highest - lowest, other)
    }
  }

  if count < 0 or count > max_count { fail :bad_count(count) }
  if lowest > highest { fail :empty_range }
  span = distance(lowest, highest)
  low_bits = best_low_bits(count, span)

  // Some code takes 5 bits less for each number than the array does, and this one is no longer.
  spec longest = longest_rice_codes(count, span, low_bits)
  prove longest <= longest_rice_codes(count, span, 2),
    longest <= longest_rice_codes(count, span, 10)
  prove longest <= longest_rice_codes(count, span, 26),
    longest <= longest_rice_codes(count, span, 58)
  bits = most_bits(:rice, low_bits, count, span)
  words = words_needed(Int(bits), span, count.ceil_div(default_batches))
  Plan { count, lowest, highest, low_bits, words }
}

// Plans for the same lists as `Plan.new`, in close to the least memory that any method could use.
// Its merges take longer.
pub fn Plan.tight(count: Int, lowest: Int, highest: Int) -> Plan fails PlanError {
  claim if count < 0 or count > max_count {
    fails :bad_count(refused) and refused == count
  } else if lowest > highest {
    fails :empty_range
  } else {
    succeeds
  }

  claim if succeeds {
    result.count == count and result.lowest == lowest and result.highest == highest
  }

  claim if succeeds { result.least_batch() * default_batches >= count }

  // Neither budget is larger than the ordinary plan's.
  claim if succeeds and Plan.new(count, lowest, highest) returns usual {
    result.bytes() <= usual.bytes() and result.least_bytes() <= usual.least_bytes()
  }

  // The default adds only one batch to the least, rounded up to a word.
  claim if succeeds {
    (result.bytes() - result.least_bytes()) * 8 < (count + 255) / 256 * result.arrival_bits() + 64
  }

  claim if succeeds { result.beats_every_code(all_costs) }

  Plan.new(count, lowest, highest).tightened(all_costs)
}

// Returns a default plan with the best code that has any of these costs, if that beats its own.
fn Plan.tightened(self, choices: [Costs]) -> Plan {
  require choices.size > 0
  proved require @coding == :rice, @has_default_budget()
  claim result.count == @count, result.lowest == @lowest, result.highest == @highest
  claim result.has_default_budget(), result.longest(@count) <= @longest(@count)
  claim result.beats_every_code(choices)

  span = @span()
  is_crowded = span < @count
  (size, total) = if is_crowded { (Int(span) + 1, u64(@count)) } else { (@count, span) }
  code = best_code(size, total, choices)
  coding: Coding = if is_crowded { :counts(code.costs) } else { :gaps(code.costs) }
  bits = most_bits(coding, code.low_bits, @count, span)
  if bits >= most_bits(:rice, @low_bits, @count, span) { return self }

  words = words_needed(Int(bits), span, @count.ceil_div(default_batches))
  Plan { ..self, low_bits: code.low_bits, words, coding }
}

spec fn Plan.has_default_budget(self) -> Bool {
  batch = (@count + default_batches - 1) / default_batches
  @words == (@longest(@count) + batch * @arrival_bits() + 63) / 64 + padding_words
}

// Whether no arithmetic code with any of these costs would take fewer whole bits.
internal spec fn Plan.beats_every_code(self, choices: [Costs]) -> Bool {
  opaque

  span = @highest - @lowest
  ticks = (@longest(@count) - 1) * ticks_per_bit + 1
  if span < @count {
    is_no_worse(ticks, choices, span + 1, @count)
  } else {
    is_no_worse(ticks, choices, @count, span)
  }
}

// The size of the sorter's one buffer.
pub fn Plan.bytes(self) -> Int { @words * 8 }

// The smallest budget that `with_bytes` accepts. It leaves room for one arrival at a time.
pub fn Plan.least_bytes(self) -> Int {
  claim result <= @bytes()
  claim result * 8 < @longest(@count) + @arrival_bits() + 32 * 8

  words_needed(Int(@most_bits(@count)), @span(), min(@count, 1)) * 8
}

// Returns the same plan with a buffer of `budget` bytes, rounded down to a multiple of 8. A larger
// buffer takes larger batches, and so needs fewer merges.
pub fn Plan.with_bytes(self, budget: Int) -> Plan fails PlanError {
  claim fails == (budget < @least_bytes())
  claim if fails { fails :too_few_bytes(least) and least == @least_bytes() }
  claim if succeeds { budget - 8 < result.bytes() <= budget }
  claim if succeeds { identical(result, Plan { ..self, words: result.words }) }
  claim terminates

  least = @least_bytes()
  if budget < least { fail :too_few_bytes(least) }
  Plan { ..self, words: budget / 8 }
}

internal fn Plan.span(self) -> u64 {
  claim result == @highest - @lowest

  distance(@lowest, @highest)
}

internal fn Plan.arrival_bits(self) -> ArrivalBits { arrival_bits(@span()) }

// The same as `longest`, for the code that runs.
internal fn Plan.most_bits(self, stored: Size) -> i128 {
  claim result == @longest(stored), result >= 0

  most_bits(@coding, @low_bits, stored, @span())
}

// How many arrivals a batch can always have. That's as many as fit beside the longest codes, and no
// more than early gaps leave of the count.
pub spec fn Plan.least_batch(self) -> Int {
  claim result >= min(@count, 1)

  fitting = ((@words - padding_words) * 64 - @longest(@count)) / @arrival_bits()
  if @coding is :counts(_) { min(fitting, @count - early_gaps.reserved(self)) } else { fitting }
}

// The difference may be too large for an Int.
fn distance(low: Int, high: Int) -> u64 {
  require low <= high

  u64(i128(high) - i128(low))
}

// Each low bit costs a bit for each number, and saves half of the zeros.
fn best_low_bits(count: Size, span: u64) -> LowBits {
  claim every other in 0..64 {
    longest_rice_codes(count, span, result) <= longest_rice_codes(count, span, other)
  }

  var best: LowBits = 0, fewest_bits = i128(span)
  for low_bits in 1..64 {
    invariant fewest_bits + count == longest_rice_codes(count, span, best)

    bits = i128(count) * low_bits + i128(span >> low_bits)
    if bits < fewest_bits { (best, fewest_bits) = (low_bits, bits) }
  }

  best
}

fn arrival_bits(span: u64) -> ArrivalBits {
  claim span < 1 << result
  claim result == 1 or span >= 1 << (result / 2)

  var bits: ArrivalBits = 1
  while bits < span.bit_width() { bits *= 2 }
  bits
}

fn most_bits(coding: Coding, low_bits: LowBits, count: Size, span: u64) -> i128 {
  proved require if coding is :counts(_) { span < 1 << 56 }
  claim result == longest_in(coding, low_bits, count, span), result >= 0

  ticks = match coding {
    :rice => return i128(count) * (low_bits + 1) + (span >> low_bits)
    :gaps(costs) => ArithmeticCode { low_bits, costs }.most_ticks(count, span)
    :counts(costs) => ArithmeticCode { low_bits, costs }.most_ticks(Int(span) + 1, u64(count))
  }

  (ticks + ticks_per_bit - 1) / ticks_per_bit
}

// Returns the words for codes of this many bits, with a batch waiting beside them.
fn words_needed(code_bits: Int, span: u64, batch: Size) -> Int {
  proved require 0 <= code_bits <= (1 << 62) + 1, batch <= 1 << 48

  (code_bits + batch * arrival_bits(span)).ceil_div(64) + padding_words
}

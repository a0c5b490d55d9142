// The format of the Rice codes, as claims speak of it. None of it is built.
//
// The code for a gap is `gap >> low_bits` zeros, a one, and then the gap's low bits, lowest first.

import ./bits {
  after_lowest_one, bit_at, bits_between, first_bits, fits_in, is_window, lowest_one,
  width_is_enough,
}
import ./lists { is_ascending, last_or, rises_from }
import ../plan { LowBits }
import ../ring { low_mask }

pub spec fn zeros_in(gap: u64, low_bits: LowBits) -> Int {
  opaque

  claim result >= 0

  gap >> low_bits
}

pub spec fn code_size(gap: u64, low_bits: LowBits) -> Int { zeros_in(gap, low_bits) + 1 + low_bits }

pub spec fn code_bit(gap: u64, low_bits: LowBits, index: Int) -> Bool {
  zeros = zeros_in(gap, low_bits)
  if index <= zeros { index == zeros } else { has_bit(gap, index - zeros - 1) }
}

pub spec fn code_of(gap: u64, low_bits: LowBits) -> [Bool] {
  opaque

  claim result.size == code_size(gap, low_bits)
  claim every index in 0..result.size { result[index] == code_bit(gap, low_bits, index) }

  range_list(0, code_size(gap, low_bits)).map(index => code_bit(gap, low_bits, index))
}

pub spec fn gap_between(low: u64, high: u64) -> u64 {
  if low <= high { u64(high - low) } else { 0 }
}

// The codes of some offsets, when the one before them is `previous`.
pub spec fn encoded(offsets: [u64], previous: u64, low_bits: LowBits) -> [Bool] {
  claim result.size >= offsets.size

  if offsets.size == 0 { return [] }
  code_of(gap_between(previous, offsets[0]), low_bits) + encoded(offsets[1..], offsets[0], low_bits)
}

// Whether the bits from `start` up to `end` are exactly the codes of a sorted list.
pub spec fn holds_codes(
  words: [u64],
  start: Int,
  end: Int,
  offsets: [u64],
  previous: u64,
  low_bits: LowBits,
) -> Bool {
  opaque

  claim if result {
    0 <= start <= end <= words.size * 64
      and (start == end) == (offsets.size == 0)
      and end - start == encoded(offsets, previous, low_bits).size
      and rises_from(offsets, previous)
  }

  0 <= start <= end <= words.size * 64
    and rises_from(offsets, previous)
    and bits_between(words, start, end) == encoded(offsets, previous, low_bits)
}

pub spec fn has_code_at(words: [u64], start: Int, gap: u64, low_bits: LowBits) -> Bool {
  opaque

  every position in start..start + code_size(gap, low_bits) {
    bit_at(words, position) == code_bit(gap, low_bits, position - start)
  }
}

pub proof fn codes_join(a: [u64], b: [u64], previous: u64, low_bits: LowBits) {
  claim encoded(a + b, previous, low_bits)
    == encoded(a, previous, low_bits) + encoded(b, last_or(a, previous), low_bits)
  decreases a.size

  if a.size > 0 { codes_join(a[1..], b, a[0], low_bits) }
}

pub proof fn splitting_adds_no_zeros(a: u64, b: u64, both: u64, low_bits: LowBits) {
  require a + b == both
  claim zeros_in(a, low_bits) + zeros_in(b, low_bits) <= zeros_in(both, low_bits)
}

// No sorted list takes more bits than a plan allows for.
pub proof fn codes_are_bounded(offsets: [u64], previous: u64, low_bits: LowBits) {
  spec greatest = last_or(offsets, previous)

  require rises_from(offsets, previous)

  claim encoded(offsets, previous, low_bits).size
    <= offsets.size * (low_bits + 1) + zeros_in(gap_between(previous, greatest), low_bits)

  decreases offsets.size

  if offsets.size > 0 {
    codes_are_bounded(offsets[1..], offsets[0], low_bits)
    splitting_adds_no_zeros(
      gap_between(previous, offsets[0]),
      gap_between(offsets[0], greatest),
      gap_between(previous, greatest),
      low_bits,
    )
  }
}

// ---- Reading ----

pub proof fn first_code(
  words: [u64],
  start: Int,
  end: Int,
  offsets: [u64],
  previous: u64,
  low_bits: LowBits,
) {
  spec gap = gap_between(previous, offsets[0])
  spec next = start + code_size(gap, low_bits)

  require offsets.size > 0, holds_codes(words, start, end, offsets, previous, low_bits)

  claim previous <= offsets[0], has_code_at(words, start, gap, low_bits)
  claim holds_codes(words, next, end, offsets[1..], offsets[0], low_bits)
}

// A window that starts among a code's zeros has its lowest one where the code does.
pub proof fn finds_the_one(
  window: u64,
  words: [u64],
  position: Int,
  count: Int,
  start: Int,
  gap: u64,
  low_bits: LowBits,
) {
  spec zeros_left = start + zeros_in(gap, low_bits) - position

  require has_code_at(words, start, gap, low_bits), is_window(window, words, position, count)
  require start <= position, zeros_left >= 0

  claim if zeros_left < count {
    window.trailing_zeros() == zeros_left
  } else {
    window.trailing_zeros() >= count
  }

  claim (window.trailing_zeros() == 64) == (window == 0)

  prove if zeros_left < count { has_bit(window, zeros_left) }
}

// A code's zeros, and a window that starts after its one, give its gap.
pub proof fn finds_the_gap(
  rest: u64,
  words: [u64],
  count: Int,
  start: Int,
  gap: u64,
  low_bits: LowBits,
) {
  spec zeros = zeros_in(gap, low_bits)

  require has_code_at(words, start, gap, low_bits), low_bits <= count
  require is_window(rest, words, start + zeros + 1, count)

  claim zeros == gap >> low_bits
    and zeros << low_bits <= gap
    and (u64(zeros) <<% low_bits) | (rest & low_mask(low_bits)) == gap

  unfold has_code_at(words, start, gap, low_bits)
}

// ---- Reading a run of codes ----

pub proof fn code_in_window(
  window: u64,
  words: [u64],
  start: Int,
  count: Int,
  end: Int,
  offsets: [u64],
  previous: u64,
  low_bits: LowBits,
) {
  spec zeros = window.trailing_zeros()
  spec size = zeros + 1 + low_bits

  require holds_codes(words, start, end, offsets, previous, low_bits)
  require is_window(window, words, start, count), size <= count <= end - start

  claim offsets.size > 0
    and offsets[0]
      == previous + ((u64(zeros) <<% low_bits) | ((window >> zeros >> 1) & low_mask(low_bits)))
    and holds_codes(words, start + size, end, offsets[1..], offsets[0], low_bits)
    and (low_bits > 0 or offsets[0] == previous + zeros)

  gap = gap_between(previous, offsets[0])
  first_code(words, start, end, offsets, previous, low_bits)
  finds_the_one(window, words, start, count, start, gap, low_bits)
  finds_the_gap(window >> zeros >> 1, words, low_bits, start, gap, low_bits)
}

// With no low bits, each one ends a code and each zero adds 1 to the offset.
pub proof fn dense_run(
  window: u64,
  words: [u64],
  start: Int,
  count: Int,
  end: Int,
  offsets: [u64],
  previous: u64,
) {
  spec size = window.bit_width()
  spec ones = window.count_ones()

  require holds_codes(words, start, end, offsets, previous, 0)
  require is_window(window, words, start, count),
    fits_in(window, count),
    0 <= count <= min(end - start, 63)

  claim ones <= size <= count
    and ones <= offsets.size
    and fits_in(window, size)
    and last_or(offsets[..ones], previous) == previous + size - ones
    and holds_codes(
      words,
      start + size,
      end,
      offsets[ones..],
      last_or(offsets[..ones], previous),
      0,
    )

  decreases count

  width_is_enough(window, count)
  if window != 0 {
    zeros = window.trailing_zeros()
    rest = window >> (zeros + 1)
    lowest_one(window)
    after_lowest_one(window, zeros)
    code_in_window(window, words, start, count, end, offsets, previous, 0)
    width_is_enough(rest, count - zeros - 1)
    dense_run(rest, words, start + zeros + 1, count - zeros - 1, end, offsets[1..], offsets[0])
  }
}

// What lies between two places in the codes is the codes of the offsets between them.
pub proof fn run_is_codes(
  bits: u64,
  words: [u64],
  start: Int,
  size: Int,
  end: Int,
  offsets: [u64],
  count: Int,
  previous: u64,
  low_bits: LowBits,
) {
  spec last = last_or(offsets[..count], previous)

  require 0 <= count <= offsets.size, size >= 0, is_window(bits, words, start, size)
  require holds_codes(words, start, end, offsets, previous, low_bits)
  require holds_codes(words, start + size, end, offsets[count..], last, low_bits)

  claim first_bits(bits, size) == encoded(offsets[..count], previous, low_bits)

  codes_join(offsets[..count], offsets[count..], previous, low_bits)
}

// ---- Writing ----

pub proof fn zeros_are_high_bits(gap: u64, low_bits: LowBits) {
  claim zeros_in(gap, low_bits) == gap >> low_bits
}

// A code's last few zeros, its one and its low bits go in one word.
pub proof fn end_of_code(word: u64, gap: u64, low_bits: LowBits, zeros: Int) {
  spec size = zeros + 1 + low_bits

  require 0 <= zeros <= zeros_in(gap, low_bits), size <= 64
  require word == (((gap & low_mask(low_bits)) <<% 1) | 1) <<% zeros

  claim first_bits(word, size) == code_of(gap, low_bits)[zeros_in(gap, low_bits) - zeros..]
  claim fits_in(word, size)
}

pub proof fn one_more_code(offsets: [u64], offset: u64, low_bits: LowBits) {
  spec previous = last_or(offsets, 0)

  require is_ascending(offsets), previous <= offset

  claim is_ascending(offsets + [offset])
  claim encoded(offsets + [offset], 0, low_bits)
    == encoded(offsets, 0, low_bits) + code_of(gap_between(previous, offset), low_bits)
}

pub proof fn more_codes(offsets: [u64], more: [u64], later: [u64], low_bits: LowBits) {
  spec previous = last_or(offsets, 0)

  require is_ascending(offsets), rises_from(more + later, previous)

  claim is_ascending(offsets + more)
  claim encoded(offsets + more, 0, low_bits)
    == encoded(offsets, 0, low_bits) + encoded(more, previous, low_bits)

  codes_join(offsets, more, 0, low_bits)
}

// How claims speak of the bits in a list of words, and some facts about them. None of it is built.

import ./lists { differ_only_in }

// A word's lowest bit comes first. Any position outside the words counts as a zero.
pub spec fn bit_at(words: [u64], position: Int) -> Bool {
  0 <= position < words.size * 64 and has_bit(words[position / 64], position % 64)
}

pub spec fn bits_between(words: [u64], start: Int, end: Int) -> [Bool] {
  opaque

  claim result.size == max(end - start, 0)
  claim every index in 0..result.size { result[index] == bit_at(words, start + index) }

  range_list(start, end).map(position => bit_at(words, position))
}

// The lowest `count` bits of a word.
pub spec fn first_bits(word: u64, count: Int) -> [Bool] {
  opaque

  claim result.size == max(count, 0)
  claim every index in 0..result.size { result[index] == has_bit(word, index) }

  range_list(0, count).map(index => has_bit(word, index))
}

pub proof fn same_bits_are_equal(a: u64, b: u64) {
  require every bit in 0..64 { has_bit(a, bit) == has_bit(b, bit) }
  claim a == b by bits
}

// Two words that are joined and shifted give the 64 bits that start in the first.
pub proof fn joined_bit(low: u64, high: u64, shift: Int, bit: Int) {
  require 0 <= shift < 64, 0 <= bit < 64
  claim has_bit((low >> shift) | ((high <<% 1) <<% (63 - shift)), bit)
    == if shift + bit < 64 {
      has_bit(low, shift + bit)
    } else {
      has_bit(high, shift + bit - 64)
    } by bits
}

// Whether a word's lowest `count` bits are the ones at a position.
pub spec fn is_window(word: u64, words: [u64], position: Int, count: Int) -> Bool {
  count <= 64 and every bit in 0..count { has_bit(word, bit) == bit_at(words, position + bit) }
}

pub proof fn shifted_bit(word: u64, shift: Int, bit: Int) {
  require 0 <= shift < 64, 0 <= bit < 64
  claim has_bit(word >> shift, bit) == has_bit(word, shift + bit) by bits
}

pub proof fn masked_bit(word: u64, mask: u64, bit: Int) {
  require 0 <= bit < 64
  claim has_bit(word & mask, bit) == (has_bit(word, bit) and has_bit(mask, bit)) by bits
}

pub proof fn window_moves(word: u64, words: [u64], position: Int, count: Int, shift: Int) {
  require is_window(word, words, position, count), 0 <= shift < 64
  claim is_window(word >> shift, words, position + shift, count - shift)

  prove every bit in 0..count - shift {
    has_bit(word >> shift, bit) == bit_at(words, position + shift + bit)
  } by {
    shifted_bit(word, shift, bit)
  }
}

pub proof fn lowest_one(word: u64) {
  claim (word.trailing_zeros() == 64) == (word == 0) by bits
  claim word == 0 or has_bit(word, word.trailing_zeros()) by bits
  claim every bit in 0..64 {
    if has_bit(word, bit) { word.trailing_zeros() <= bit }
  } by bits
}

pub proof fn bits_split(words: [u64], start: Int, middle: Int, end: Int) {
  require start <= middle <= end
  claim bits_between(words, start, end)
    == bits_between(words, start, middle) + bits_between(words, middle, end)
}

// Bits stay as they are if the words that change all come before them.
pub proof fn later_bits_stay(
  after: [u64],
  before: [u64],
  first: Int,
  last: Int,
  start: Int,
  end: Int,
) {
  require differ_only_in(after, before, first, last), last * 64 <= start
  claim bits_between(after, start, end) == bits_between(before, start, end)
}

// Whether all but a word's lowest `count` bits are zeros.
pub spec fn fits_in(word: u64, count: Int) -> Bool {
  every bit in 0..64 { bit < count or not has_bit(word, bit) }
}

proof fn appended_bit(pending: u64, shift: Int, bits: u64, bit: Int) {
  require 0 <= shift < 64, 0 <= bit < 64
  claim has_bit(pending | (bits <<% shift), bit)
    == (has_bit(pending, bit) or has_bit(bits, bit - shift)) by bits
  claim has_bit(bits >> 1 >> (63 - shift), bit) == has_bit(bits, bit + 64 - shift) by bits
}

// Some bits go after the `shift` that are pending in a word, and any that don't fit spill over.
pub proof fn bits_are_appended(
  word: u64,
  spilled: u64,
  pending: u64,
  shift: Int,
  bits: u64,
  count: Int,
) {
  spec all = first_bits(pending, shift) + first_bits(bits, count)

  require 0 <= shift < 64, 0 <= count <= 64, fits_in(pending, shift), fits_in(bits, count)
  require word == pending | (bits <<% shift), spilled == bits >> 1 >> (63 - shift)

  claim if shift + count >= 64 {
    all == first_bits(word, 64) + first_bits(spilled, shift + count - 64)
      and fits_in(spilled, shift + count - 64)
  } else {
    all == first_bits(word, shift + count) and fits_in(word, shift + count)
  }

  claim if count == 0 { word == pending }

  prove every bit in 0..64 {
    has_bit(word, bit)
      == if bit < shift { has_bit(pending, bit) } else { has_bit(bits, bit - shift) }
  } by {
    appended_bit(pending, shift, bits, bit)
  }

  prove every bit in 0..64 { has_bit(spilled, bit) == has_bit(bits, bit + 64 - shift) } by {
    appended_bit(pending, shift, bits, bit)
  }

  if count == 0 { same_bits_are_equal(word, pending) }
}

pub proof fn word_is_appended(words: [u64], start: Int, index: Int, word: u64) {
  spec after = words.with_item_at(index, word)

  require 0 <= index < words.size, start <= index * 64

  claim bits_between(after, start, index * 64) == bits_between(words, start, index * 64)
  claim bits_between(after, start, index * 64 + 64)
    == bits_between(words, start, index * 64) + first_bits(word, 64)

  prove bits_between(after, index * 64, index * 64 + 64) == first_bits(word, 64)
  bits_split(after, start, index * 64, index * 64 + 64)
}

pub proof fn window_is_cut(word: u64, mask: u64, words: [u64], position: Int, count: Int) {
  require is_window(word, words, position, count),
    every bit in 0..64 { has_bit(mask, bit) == (bit < count) }
  claim is_window(word & mask, words, position, count), fits_in(word & mask, count)

  prove every bit in 0..64 {
    has_bit(word & mask, bit) == (bit < count and has_bit(word, bit))
  } by {
    masked_bit(word, mask, bit)
  }
}

pub proof fn width_is_enough(word: u64, count: Int) {
  require 0 <= count <= 64
  claim fits_in(word, count) == (word.bit_width() <= count) by bits
  claim fits_in(word, word.bit_width()) by bits
}

proof fn halving_drops_a_bit(word: u64) {
  claim word.count_ones() == (word >> 1).count_ones() + Int(word & 1) by bits
}

proof fn shift_drops_a_bit(word: u64, shift: Int) {
  require 0 <= shift < 63
  claim (word >> (shift + 1)).count_ones()
    == (word >> shift).count_ones() - Int(has_bit(word, shift))

  prove word >> (shift + 1) == word >> shift >> 1 by bits

  halving_drops_a_bit(word >> shift)
}

proof fn shift_drops_zeros(word: u64, shift: Int) {
  require 0 <= shift < 64, every bit in 0..shift { not has_bit(word, bit) }
  claim (word >> shift).count_ones() == word.count_ones()
  decreases shift

  if shift > 0 {
    shift_drops_zeros(word, shift - 1)
    shift_drops_a_bit(word, shift - 1)
  }
}

pub proof fn after_lowest_one(word: u64, zeros: Int) {
  require 0 <= zeros < 63, zeros == word.trailing_zeros()
  claim (word >> (zeros + 1)).bit_width() == word.bit_width() - zeros - 1 by bits
  claim (word >> (zeros + 1)).count_ones() == word.count_ones() - 1 by {
    lowest_one(word)
    shift_drops_zeros(word, zeros)
    shift_drops_a_bit(word, zeros)
  }
}

// Turning a ring moves the bits before word `index` to its end.
pub proof fn bits_move_to_end(words: [u64], index: Int, start: Int, end: Int) {
  spec distance = (words.size - index) * 64

  require 0 <= index <= words.size, 0 <= start <= end <= index * 64

  claim bits_between(words[index..] + words[..index], start + distance, end + distance)
    == bits_between(words, start, end)
}

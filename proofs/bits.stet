// How claims speak of the bits in a list of words, and some facts about them. None of it is built.

// A word's lowest bit comes first. Any position outside the words counts as a zero.
pub spec fn bit_at(words: [u64], position: Int) -> Bool {
  0 <= position < words.size * 64 and has_bit(words[position / 64], position % 64)
}

pub spec fn bits_between(words: [u64], start: Int, end: Int) -> [Bool] {
  opaque

  claim result.size == max(end - start, 0)
  claim every index in 0..result.size { result[index] == bit_at(words, start + index) }

  range_list(start, end).map(position => bit_at(words, position))
}

// The lowest `count` bits of a word.
pub spec fn first_bits(word: u64, count: Int) -> [Bool] {
  opaque

  claim result.size == max(count, 0)
  claim every index in 0..result.size { result[index] == has_bit(word, index) }

  range_list(0, count).map(index => has_bit(word, index))
}

pub proof fn same_bits_are_equal(a: u64, b: u64) {
  require every bit in 0..64 { has_bit(a, bit) == has_bit(b, bit) }
  claim a == b by bits
}

// Whether a word's lowest `count` bits are the ones at a position.
pub spec fn is_window(word: u64, words: [u64], position: Int, count: Int) -> Bool {
  count <= 64 and every bit in 0..count { has_bit(word, bit) == bit_at(words, position + bit) }
}

pub proof fn lowest_one(word: u64) {
  claim (word.trailing_zeros() == 64) == (word == 0) by bits
  claim word == 0 or has_bit(word, word.trailing_zeros()) by bits
  claim every bit in 0..64 {
    if has_bit(word, bit) { word.trailing_zeros() <= bit }
  } by bits
}

// Whether all but a word's lowest `count` bits are zeros.
pub spec fn fits_in(word: u64, count: Int) -> Bool {
  every bit in 0..64 { bit < count or not has_bit(word, bit) }
}

// Some bits go after the `shift` that are pending in a word, and any that don't fit spill over.
pub proof fn bits_are_appended(
  word: u64,
  spilled: u64,
  pending: u64,
  shift: Int,
  bits: u64,
  count: Int,
) {
  spec all = first_bits(pending, shift) + first_bits(bits, count)

  require 0 <= shift < 64, 0 <= count <= 64, fits_in(pending, shift), fits_in(bits, count)
  require word == pending | (bits <<% shift), spilled == bits >> 1 >> (63 - shift)

  claim if shift + count >= 64 {
    all == first_bits(word, 64) + first_bits(spilled, shift + count - 64)
      and fits_in(spilled, shift + count - 64)
  } else {
    all == first_bits(word, shift + count) and fits_in(word, shift + count)
  }

  claim if count == 0 { word == pending }
}

pub proof fn width_is_enough(word: u64, count: Int) {
  require 0 <= count <= 64
  claim fits_in(word, count) == (word.bit_width() <= count) by bits
  claim fits_in(word, word.bit_width()) by bits
}

proof fn shift_drops_a_bit(word: u64, shift: Int) {
  require 0 <= shift < 63
  claim (word >> (shift + 1)).count_ones()
    == (word >> shift).count_ones() - Int(has_bit(word, shift))
}

proof fn shift_drops_zeros(word: u64, shift: Int) {
  require 0 <= shift < 64, every bit in 0..shift { not has_bit(word, bit) }
  claim (word >> shift).count_ones() == word.count_ones()
  decreases shift

  if shift > 0 {
    shift_drops_zeros(word, shift - 1)
    shift_drops_a_bit(word, shift - 1)
  }
}

pub proof fn after_lowest_one(word: u64, zeros: Int) {
  require 0 <= zeros < 63, zeros == word.trailing_zeros()
  claim (word >> (zeros + 1)).bit_width() == word.bit_width() - zeros - 1 by bits
  claim (word >> (zeros + 1)).count_ones() == word.count_ones() - 1 by {
    lowest_one(word)
    shift_drops_zeros(word, zeros)
    shift_drops_a_bit(word, zeros)
  }
}

// Turning a ring moves the bits before word `index` to its end.
pub proof fn bits_move_to_end(words: [u64], index: Int, start: Int, end: Int) {
  spec distance = (words.size - index) * 64

  require 0 <= index <= words.size, 0 <= start <= end <= index * 64

  claim bits_between(words[index..] + words[..index], start + distance, end + distance)
    == bits_between(words, start, end)
}

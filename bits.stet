// How claims speak of the bits in a list of words, and some facts about them. None of it is built.

// A word's lowest bit comes first. Any position outside the words counts as a zero.
pub spec fn bit_at(words: [u64], position: Int) -> Bool {
  0 <= position < words.size * 64 and has_bit(words[position / 64], position % 64)
}

pub spec fn bits_between(words: [u64], start: Int, end: Int) -> [Bool] {
  opaque

  claim result.size == max(end - start, 0)
  claim every index in 0..result.size { result[index] == bit_at(words, start + index) }

  range_list(start, end).map(position => bit_at(words, position))
}

// The lowest `count` bits of a word.
pub spec fn first_bits(word: u64, count: Int) -> [Bool] {
  opaque

  claim result.size == max(count, 0)
  claim every index in 0..result.size { result[index] == has_bit(word, index) }

  range_list(0, count).map(index => has_bit(word, index))
}

pub proof fn same_bits_are_equal(a: u64, b: u64) {
  require every bit in 0..64 { has_bit(a, bit) == has_bit(b, bit) }
  claim a == b by bits
}

// Two words that are joined and shifted give the 64 bits that start in the first.
pub proof fn joined_bit(low: u64, high: u64, shift: Int, bit: Int) {
  require 0 <= shift < 64, 0 <= bit < 64
  claim has_bit((low >> shift) | ((high <<% 1) <<% (63 - shift)), bit)
    == if shift + bit < 64 {
      has_bit(low, shift + bit)
    } else {
      has_bit(high, shift + bit - 64)
    } by bits
}

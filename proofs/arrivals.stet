part of arrivals

proof fn field_is_in_one_word(index: Int, size: Int, bits: ArrivalBits) {
  require 0 <= index < size
  claim 0 <= index * bits, index * bits + bits <= size * bits
  claim (index * bits) % 64 + bits <= 64
}

spec fn with_field(word: u64, shift: Int, bits: ArrivalBits, value: u64) -> u64 {
  require 0 <= shift < 64

  (word & ~(low_mask(bits) <<% shift)) | (value <<% shift)
}

proof fn small_value_bit(value: u64, bits: ArrivalBits, bit: Int) {
  require value <= low_mask(bits), 0 <= bit < 64
  claim bit < bits or not has_bit(value, bit) by bits
}

proof fn field_in_word(word: u64, shift: Int, other: Int, bits: ArrivalBits, value: u64) {
  spec mask = low_mask(bits)

  require 0 <= shift <= 64 - bits, 0 <= other <= 64 - bits, value <= mask
  require shift == other or shift + bits <= other or other + bits <= shift

  claim (with_field(word, shift, bits, value) >> other) & mask
    == if shift == other { value } else { (word >> other) & mask }

  changed = with_field(word, shift, bits, value)
  expected = if shift == other { value } else { (word >> other) & mask }
  prove every bit in 0..64 {
    has_bit((changed >> other) & mask, bit) == has_bit(expected, bit)
  } by {
    small_value_bit(value, bits, bit)
    if bit < bits {
      if other + bit >= shift { small_value_bit(value, bits, other + bit - shift) }
    }
  }

  same_bits_are_equal((changed >> other) & mask, expected)
}

proof fn field_is_replaced(words: [u64], at: Int, other: Int, bits: ArrivalBits, value: u64) {
  require 0 <= at < words.size * 64, 0 <= other, value <= low_mask(bits)
  require at % 64 + bits <= 64, other % 64 + bits <= 64
  require at == other or at + bits <= other or other + bits <= at
  claim field_at(
    words.with_item_at(at / 64, with_field(words[at / 64], at % 64, bits, value)),
    other,
    bits,
  ) == if at == other { value } else { field_at(words, other, bits) }

  if at / 64 == other / 64 {
    field_in_word(words[at / 64], at % 64, other % 64, bits, value)
  }
}

// The arrivals stay as they are if the words that change all come after them.
internal proof fn Arrivals.are_undisturbed(self, after: [u64], before: [u64]) {
  require differ_only_in(after, before, @words(), before.size)
  claim @offsets(after) == @offsets(before)
}

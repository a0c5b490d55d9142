// A circular buffer of 64-bit words.
//
// Words and bits are numbered from the ring's origin, so other modules see a straight line, and
// only this one knows where the memory wraps. A word's lowest bit comes first.

import ./proofs/bits { is_window }

internal type Ring { words: List<u64>, origin: Size } where origin < words.size

// The words as other modules see them.
internal spec fn Ring.contents(self) -> [u64] {
  opaque

  claim result.size == @size(), 1 <= result.size <= 1 << 48

  @words[@origin..] + @words[..@origin]
}

internal fn Ring.new(size: Int) -> Ring {
  require size >= 1
  claim result.size() == size

  Ring { words: List.filled(size, u64(0)), origin: 0 }
}

internal fn Ring.size(self) -> Size { @words.size }

internal inline fn Ring.word(self, index: Int) -> u64 {
  proved require 0 <= index < @size()
  claim result == @contents()[index]

  @words[@place(index)]
}

internal inline fn Ring.set_word(edit self, index: Int, word: u64) {
  proved require 0 <= index < @size()
  claim @contents() == (old self).contents().with_item_at(index, word)

  @words[@place(index)] = word
}

// Returns the 64 bits that start at a bit's position. Any that are past the end mean nothing.
internal inline fn Ring.bits_at(self, position: Int) -> u64 {
  proved require 0 <= position <= @size() * 64
  claim is_window(result, @contents(), position, min(64, @size() * 64 - position))

  place = @place(position >> 6)
  next = if place + 1 == @words.size { 0 } else { place + 1 }
  shift = position & 63
  window = (@words[place] >> shift) | ((@words[next] <<% 1) <<% (63 - shift))

  window
}

// Makes word `index` the first, so that the words before it become the last. No word is moved.
internal fn Ring.turn(edit self, index: Int) {
  proved require 0 <= index <= @size()
  spec before = (old self).contents()
  claim @contents() == before[index..] + before[..index]

  @origin = @place(index)
}

// Puts the words from `start` up to `end` in the opposite order.
internal fn Ring.reverse(edit self, start: Size, end: Size) {
  spec before = (old self).contents()

  proved require start <= end <= @size()
  claim @size() == before.size
  claim every index in 0..before.size {
    @contents()[index] == before[if start <= index < end { start + end - 1 - index } else { index }]
  }

  for step in 0..(end - start) / 2 {
    invariant every index in 0..before.size {
      is_moved = start <= index < start + step or end - step <= index < end
      @contents()[index] == before[if is_moved { start + end - 1 - index } else { index }]
    }

    first = @word(start + step)
    @set_word(start + step, @word(end - 1 - step))
    @set_word(end - 1 - step, first)
  }
}

inline fn Ring.place(self, index: Int) -> Int {
  place = @origin + index
  if place >= @words.size { place - @words.size } else { place }
}

// Returns a word whose lowest `count` bits are ones.
internal inline fn low_mask(count: Int) -> u64 {
  require 0 <= count <= 64
  claim result == (1 << count) - 1
  claim every bit in 0..64 { has_bit(result, bit) == (bit < count) }

  if count == 64 { u64.max_value() } else { (u64(1) << count) - 1 }
}

// A circular buffer of 64-bit words.
//
// Words and bits are numbered from the ring's origin, so other modules see a straight line, and
// only this one knows where the memory wraps. A word's lowest bit comes first.

pub type Ring { words: List<u64>, origin: Size }

pub fn Ring.new(size: Int) -> Ring { Ring { words: List.filled(size, u64(0)), origin: 0 } }

pub fn Ring.size(self) -> Size { @words.size }

pub inline fn Ring.word(self, index: Int) -> u64 { @words[@place(index)] }

pub inline fn Ring.set_word(edit self, index: Int, word: u64) { @words[@place(index)] = word }

// Returns the 64 bits that start at a bit's position.
pub inline fn Ring.bits_at(self, position: Int) -> u64 {
  place = @place(position >> 6)
  next = if place + 1 == @words.size { 0 } else { place + 1 }
  shift = position & 63
  (@words[place] >> shift) | ((@words[next] <<% 1) <<% (63 - shift))
}

// Makes word `index` the first, so that the words before it become the last. No word is moved.
pub fn Ring.turn(edit self, index: Int) { @origin = @place(index) }

inline fn Ring.place(self, index: Int) -> Int {
  place = @origin + index
  if place >= @words.size { place - @words.size } else { place }
}

// Returns a word whose lowest `count` bits are ones.
pub inline fn low_mask(count: Int) -> u64 {
  require 0 <= count <= 64

  if count == 64 { u64.max_value() } else { (u64(1) << count) - 1 }
}

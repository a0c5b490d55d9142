// Writes and reads a sorted list of offsets in a ring, as Rice codes for the gaps between them.
//
// The code for a gap is `gap >> low_bits` zeros, a one, and then the gap's low bits, lowest first.
// The first gap is measured from 0.

import ./plan { LowBits }
import ./ring { Ring, low_mask }

pub type Reader {
  low_bits: LowBits,
  end: Int,
  pub readonly position: Int,    // This is the first bit that hasn't been read.
  pub readonly offset: u64 = 0,  // This is the last offset that was read.
}

// Reads the codes from bit `start` up to bit `end`.
pub fn Reader.new(low_bits: LowBits, start: Int, end: Int) -> Reader {
  Reader { low_bits, end, position: start }
}

// Moves `offset` on to the next in the list, or returns false if there are no more.
pub inline fn Reader.advance(edit self, ring: Ring) -> Bool {
  if @position >= @end { return false }

  start = @position
  var window = ring.bits_at(@position)
  while window == 0 {
    @position += 64
    window = ring.bits_at(@position)
  }

  skip = window.trailing_zeros()
  @position += skip + 1
  zeros = @position - 1 - start

  // The low bits are nearly always in the same window as the one before them.
  rest = if skip + @low_bits < 64 { window >> skip >> 1 } else { ring.bits_at(@position) }
  @position += @low_bits
  @offset += (u64(zeros) << @low_bits) | (rest & low_mask(@low_bits))
  true
}

// Each method is given `unread`, the first bit ahead of the writer that's still needed, and panics
// rather than touch the word that holds it.
pub type Writer {
  low_bits: LowBits,
  pub readonly position: Int,
  pub readonly offset: u64 = 0,  // This is the last offset that was written.
  pending: u64 = 0,              // These are the bits before `position` in its word.
}

pub fn Writer.new(low_bits: LowBits, first_word: Int) -> Writer {
  Writer { low_bits, position: first_word * 64 }
}

// Writes the next offset in the list, which can't be less than the last.
pub inline fn Writer.write(edit self, edit ring: Ring, offset: u64, unread: Int) {
  gap = offset - @offset
  @offset = offset

  var zeros = Int(gap >> @low_bits)
  while zeros + @low_bits >= 64 {
    run = min(zeros, 64)
    @put(edit ring, 0, run, unread)
    zeros -= run
  }

  code = (((gap & low_mask(@low_bits)) <<% 1) | 1) <<% zeros
  @put(edit ring, code, zeros + 1 + @low_bits, unread)
}

// Stores the last few bits, if they spilled over into a new word.
pub inline fn Writer.finish(edit self, edit ring: Ring, unread: Int) {
  @put(edit ring, 0, 0, unread)
}

// Appends `count` bits, up to 64. The rest of `bits` has to be zero.
inline fn Writer.put(edit self, edit ring: Ring, bits: u64, count: Int, unread: Int) {
  require @position >> 6 < unread >> 6

  // Storing the word whether or not it's full is quicker than a branch that can't be predicted.
  shift = @position & 63
  word = @pending | (bits <<% shift)
  ring.set_word(@position >> 6, word)
  spilled = bits >> 1 >> (63 - shift)
  @pending = if shift + count >= 64 { spilled } else { word }
  @position += count
}

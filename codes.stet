// Writes and reads a sorted list of offsets in a ring, as Rice codes for the gaps between them.
// rice.stet defines the format. The first gap is measured from 0.

import ./bits { is_window, window_moves }
import ./plan { LowBits }
import ./rice {
  code_size, finds_the_gap, finds_the_one, first_code, gap_between, holds_codes, zeros_in,
}
import ./ring { Ring, low_mask }

pub type Reader {
  pub readonly low_bits: LowBits,
  pub readonly end: Int,
  pub readonly position: Int,                // This is the first bit that hasn't been read.
  pub readonly offset: u64 = 0,              // This is the last offset that was read.
  pub readonly ahead: ProofOnly<List<u64>>,  // These are the offsets that haven't been read.
}

// Whether a ring with these words still holds all that the reader has yet to read.
pub spec fn Reader.can_read(self, words: [u64]) -> Bool {
  holds_codes(words, @position, @end, @ahead, @offset, @low_bits)
}

// Reads the codes of `offsets`, from bit `start` up to bit `end`.
pub fn Reader.new(
  low_bits: LowBits,
  start: Int,
  end: Int,
  offsets: ProofOnly<List<u64>>,
) -> Reader {
  Reader { low_bits, end, position: start, ahead: offsets }
}

// Moves `offset` on to the next in the list, or returns false if there are no more.
pub inline fn Reader.advance(edit self, ring: Ring) -> Bool {
  spec words = ring.contents()

  proved require @can_read(words)
  claim @can_read(words), @low_bits == old @low_bits, @end == old @end
  claim result == ((old @ahead).size > 0)
  claim if result {
    old @ahead == [@offset] + @ahead
      and old @offset <= @offset
      and @position == old @position + code_size(gap_between(old @offset, @offset), @low_bits)
  } else {
    identical(self, old self)
  }

  if @position >= @end { return false }

  spec gap = gap_between(@offset, @ahead[0])
  proof first_code(words, @position, @end, @ahead, @offset, @low_bits)
  start = @position
  var window = ring.bits_at(@position)
  proof finds_the_one(window, words, start, min(64, words.size * 64 - start), start, gap, @low_bits)
  while window == 0 {
    invariant start <= @position <= start + zeros_in(gap, @low_bits)
    invariant is_window(window, words, @position, min(64, words.size * 64 - @position))
    invariant window.trailing_zeros() == min(64, start + zeros_in(gap, @low_bits) - @position)
    invariant (window.trailing_zeros() == 64) == (window == 0)
    decreases @end - @position

    @position += 64
    window = ring.bits_at(@position)
    proof finds_the_one(
      window,
      words,
      @position,
      min(64, words.size * 64 - @position),
      start,
      gap,
      @low_bits,
    )
  }

  skip = window.trailing_zeros()
  spec known = min(64, words.size * 64 - @position)
  proof window_moves(window, words, @position, known, skip)
  proof window_moves(window >> skip, words, @position + skip, known - skip, 1)
  @position += skip + 1
  zeros = @position - 1 - start

  // The low bits are nearly always in the same window as the one before them.
  rest = if skip + @low_bits < 64 { window >> skip >> 1 } else { ring.bits_at(@position) }
  proof finds_the_gap(rest, words, @low_bits, start, gap, @low_bits)
  prove zeros == zeros_in(gap, @low_bits), u64(zeros) << @low_bits == u64(zeros) <<% @low_bits
  @position += @low_bits
  @offset += (u64(zeros) << @low_bits) | (rest & low_mask(@low_bits))
  prove @offset == @ahead[0]
  @ahead = proof_only(@ahead[1..])
  true
}

// Some whole codes as they lie in the ring, and whether more may follow before a limit.
data Run { bits: u64, size: Int, may_continue: Bool }

// Reads the codes that lie within the next 63 bits, as long as their offsets don't exceed `limit`.
inline fn Reader.read_run(edit self, ring: Ring, limit: u64) -> Run {
  available = min(@end - @position, 63)
  window = ring.bits_at(@position) & low_mask(available)

  // Dense lists have no low bits and up to 63 codes in a window, which can be added up at once.
  if @low_bits == 0 {
    size = window.bit_width()
    distance = u64(size - window.count_ones())
    if distance <= limit - @offset {
      @position += size
      @offset += distance
      return Run { bits: window, size, may_continue: size > 0 }
    }
  }

  mask = low_mask(@low_bits)
  var rest = window, bits_left = available, distance_left = limit - @offset, is_at_limit = false
  loop {
    zeros = rest.trailing_zeros()
    code_size = zeros + 1 + @low_bits
    if code_size > bits_left { break }
    gap = (u64(zeros) <<% @low_bits) | ((rest >> zeros >> 1) & mask)
    if gap > distance_left {
      is_at_limit = true
      break
    }

    rest >>= code_size
    bits_left -= code_size
    distance_left -= gap
  }

  size = available - bits_left
  @position += size
  @offset = limit - distance_left
  Run { bits: window & low_mask(size), size, may_continue: size > 0 and not is_at_limit }
}

// Each method is given the reader that the writer is chasing, and panics rather than touch the word
// that it has reached.
pub type Writer {
  low_bits: LowBits,
  pub readonly position: Int,
  pub readonly offset: u64 = 0,  // This is the last offset that was written.
  pending: u64 = 0,              // These are the bits before `position` in its word.
}

pub fn Writer.new(low_bits: LowBits, first_word: Int) -> Writer {
  Writer { low_bits, position: first_word * 64 }
}

// Writes the next offset in the list, which can't be less than the last.
pub inline fn Writer.write(edit self, edit ring: Ring, offset: u64, reader: Reader) {
  gap = offset - @offset
  @offset = offset

  var zeros = Int(gap >> @low_bits)
  while zeros + @low_bits >= 64 {
    run = min(zeros, 64)
    @put(edit ring, 0, run, reader)
    zeros -= run
  }

  code = (((gap & low_mask(@low_bits)) <<% 1) | 1) <<% zeros
  @put(edit ring, code, zeros + 1 + @low_bits, reader)
}

// Copies codes from the reader unchanged, which is quicker than writing them anew. It stops before
// an offset above `limit`, or a code of 64 bits or more.
pub inline fn Writer.copy_up_to(edit self, edit ring: Ring, edit reader: Reader, limit: u64) {
  // A code only means the same to both if they measure its gap from the same offset.
  require @offset == reader.offset, reader.offset <= limit

  loop {
    run = reader.read_run(ring, limit)
    @put(edit ring, run.bits, run.size, reader)
    if not run.may_continue { break }
  }

  @offset = reader.offset
}

// Stores the last few bits, if they spilled over into a new word.
pub inline fn Writer.finish(edit self, edit ring: Ring, reader: Reader) {
  @put(edit ring, 0, 0, reader)
}

// Appends `count` bits, up to 64. The rest of `bits` has to be zero.
inline fn Writer.put(edit self, edit ring: Ring, bits: u64, count: Int, reader: Reader) {
  require @position >> 6 < reader.position >> 6

  // Storing the word whether or not it's full is quicker than a branch that can't be predicted.
  shift = @position & 63
  word = @pending | (bits <<% shift)
  ring.set_word(@position >> 6, word)
  spilled = bits >> 1 >> (63 - shift)
  @pending = if shift + count >= 64 { spilled } else { word }
  @position += count
}

// Writes and reads a sorted list of offsets in a ring, as Rice codes for the gaps between them.
// proofs/rice_format.stet defines the format. The first gap is measured from 0.

import ./plan { LowBits }
import ./proofs/bits { bits_are_appended, bits_between, first_bits, fits_in, is_window }
import ./proofs/lists { differ_only_in, is_ascending, last_or }
import ./proofs/rice_format {
  code_in_window, code_of, code_size, dense_run, encoded, end_of_code, finds_the_gap, finds_the_one,
  first_code, gap_between, holds_codes, more_codes, one_more_code, run_is_codes, zeros_in,
}
import ./ring { Ring, low_mask }

internal type Reader {
  pub readonly low_bits: LowBits,
  pub readonly end: Int,
  pub readonly position: Int,                // This is the first bit that hasn't been read.
  pub readonly offset: u64 = 0,              // This is the last offset that was read.
  pub readonly ahead: ProofOnly<List<u64>>,  // These are the offsets that haven't been read.
}

// Whether a ring with these words still holds all that the reader has yet to read.
internal spec fn Reader.can_read(self, words: [u64]) -> Bool {
  holds_codes(words, @position, @end, @ahead, @offset, @low_bits)
}

internal proof fn Reader.is_undisturbed(self, after: [u64], before: [u64], first_word: Int) {
  require @can_read(before), differ_only_in(after, before, first_word, @position / 64)
  claim @can_read(after)
}

// Reads the codes of `offsets`, from bit `start` up to bit `end`.
internal fn Reader.new(
  low_bits: LowBits,
  start: Int,
  end: Int,
  offsets: ProofOnly<List<u64>>,
) -> Reader {
  Reader { low_bits, end, position: start, ahead: offsets }
}

// Moves `offset` on to the next in the list, or returns false if there are no more.
internal inline fn Reader.advance(edit self, ring: Ring) -> Bool {
  spec words = ring.contents()

  proved require @can_read(words)
  claim @can_read(words), @low_bits == old @low_bits, @end == old @end
  claim result == ((old @ahead).size > 0)
  claim if result {
    old @ahead == [@offset] + @ahead
      and old @offset <= @offset
      and @position == old @position + code_size(gap_between(old @offset, @offset), @low_bits)
  } else {
    identical(self, old self)
  }

  if @position >= @end { return false }

  spec gap = gap_between(@offset, @ahead[0])
  proof first_code(words, @position, @end, @ahead, @offset, @low_bits)
  start = @position
  var window = ring.bits_at(@position)
  proof finds_the_one(window, words, start, min(64, words.size * 64 - start), start, gap, @low_bits)
  while window == 0 {
    invariant is_window(window, words, @position, min(64, words.size * 64 - @position))
    invariant window.trailing_zeros() == min(64, start + zeros_in(gap, @low_bits) - @position)
    decreases @end - @position

    @position += 64
    window = ring.bits_at(@position)
    proof finds_the_one(
      window,
      words,
      @position,
      min(64, words.size * 64 - @position),
      start,
      gap,
      @low_bits,
    )
  }

  skip = window.trailing_zeros()
  @position += skip + 1
  zeros = @position - 1 - start

  // The low bits are nearly always in the same window as the one before them.
  rest = if skip + @low_bits < 64 { window >> skip >> 1 } else { ring.bits_at(@position) }
  proof finds_the_gap(rest, words, @low_bits, start, gap, @low_bits)
  prove zeros == zeros_in(gap, @low_bits), u64(zeros) << @low_bits == u64(zeros) <<% @low_bits
  @position += @low_bits
  @offset += (u64(zeros) << @low_bits) | (rest & low_mask(@low_bits))
  prove @offset == @ahead[0]
  @ahead = proof_only(@ahead[1..])
  true
}

// Some whole codes as they lie in the ring, and whether more may follow before a limit.
data Run { bits: u64, size: Int, may_continue: Bool, offsets: ProofOnly<List<u64>> }

// Reads the codes that lie within the next 63 bits, as long as their offsets don't exceed `limit`.
inline fn Reader.read_run(edit self, ring: Ring, limit: u64) -> Run {
  spec words = ring.contents()

  proved require @can_read(words), @offset <= limit
  claim @can_read(words), @low_bits == old @low_bits, @end == old @end
  claim old @ahead == result.offsets + @ahead
  claim @offset == last_or(result.offsets, old @offset), @offset <= limit
  claim 0 <= result.size < 64, @position == old @position + result.size
  claim fits_in(result.bits, result.size)
  claim first_bits(result.bits, result.size) == encoded(result.offsets, old @offset, @low_bits)
  claim if result.may_continue { result.size > 0 }

  available = min(@end - @position, 63)
  next_bits = ring.bits_at(@position)
  window = next_bits & low_mask(available)

  // Dense lists have no low bits and up to 63 codes in a window, which can be added up at once.
  if @low_bits == 0 {
    proof dense_run(window, words, @position, available, @end, @ahead, @offset)
    size = window.bit_width()
    distance = u64(size - window.count_ones())
    if distance <= limit - @offset {
      spec count = window.count_ones()
      proof run_is_codes(window, words, @position, size, @end, @ahead, count, @offset, @low_bits)
      run = Run { bits: window, size, may_continue: size > 0, offsets: proof_only(@ahead[..count]) }
      @position += size
      @offset += distance
      @ahead = proof_only(@ahead[count..])
      return run
    }
  }

  mask = low_mask(@low_bits)
  var rest = window, bits_left = available, distance_left = limit - @offset, is_at_limit = false
  spec var taken = 0
  loop {
    invariant limit - distance_left == last_or(@ahead[..taken], @offset)

    // The bits that are left start with the code after the ones that were taken.
    invariant is_window(rest, words, @position + available - bits_left, bits_left)
    invariant holds_codes(
      words,
      @position + available - bits_left,
      @end,
      @ahead[taken..],
      last_or(@ahead[..taken], @offset),
      @low_bits,
    )
    decreases bits_left

    zeros = rest.trailing_zeros()
    size_of_code = zeros + 1 + @low_bits
    if size_of_code > bits_left { break }
    proof code_in_window(
      rest,
      words,
      @position + available - bits_left,
      bits_left,
      @end,
      @ahead[taken..],
      last_or(@ahead[..taken], @offset),
      @low_bits,
    )
    gap = (u64(zeros) <<% @low_bits) | ((rest >> zeros >> 1) & mask)
    if gap > distance_left {
      is_at_limit = true
      break
    }

    rest >>= size_of_code
    bits_left -= size_of_code
    distance_left -= gap
    spec taken += 1
  }

  size = available - bits_left
  bits = window & low_mask(size)
  proof run_is_codes(bits, words, @position, size, @end, @ahead, taken, @offset, @low_bits)
  run = Run {
    bits,
    size,
    may_continue: size > 0 and not is_at_limit,
    offsets: proof_only(@ahead[..taken]),
  }

  @position += size
  @offset = limit - distance_left
  @ahead = proof_only(@ahead[taken..])
  run
}

// Each method is given the reader that the writer is chasing, and panics rather than touch the word
// that it has reached.
internal type Writer {
  pub readonly low_bits: LowBits,
  pub readonly position: Int,
  pub readonly offset: u64 = 0,        // This is the last offset that was written.
  pending: u64 = 0,                    // These are the bits before `position` in its word.
  pub readonly start: ProofOnly<Int>,  // This is the position of the first code.
  pub readonly written: ProofOnly<List<u64>> = proof_only([]),
}
  claim 0 <= @start <= @position, @start % 64 == 0, fits_in(@pending, @position % 64)

// The bits that have been put so far. The last few may not be in the ring's words yet.
spec fn Writer.output(self, words: [u64]) -> [Bool] {
  bits_between(words, @start, @position - @position % 64) + first_bits(@pending, @position % 64)
}

// Whether the output so far is exactly the codes of `written`, which is sorted.
internal spec fn Writer.has_written(self, words: [u64]) -> Bool {
  is_ascending(@written)
    and @offset == last_or(@written, 0)
    and @output(words) == encoded(@written, 0, @low_bits)
}

// Whether the writer can put `count` more bits, and still be a whole word behind the reader.
internal spec fn Writer.has_room(self, count: Int, reader: Reader, words: [u64]) -> Bool {
  @position + count + 64 <= reader.position <= words.size * 64
}

internal fn Writer.new(low_bits: LowBits, first_word: Size) -> Writer {
  claim result.low_bits == low_bits, result.offset == 0, result.written.size == 0
  claim result.position == first_word * 64, result.start == result.position

  Writer { low_bits, position: first_word * 64, start: proof_only(first_word * 64) }
}

// Writes the next offset in the list, which can't be less than the last.
internal inline fn Writer.write(edit self, edit ring: Ring, offset: u64, reader: Reader) {
  spec before = (old ring).contents()
  spec size = code_size(gap_between(old @offset, offset), old @low_bits)

  proved require @has_written(before), @offset <= offset, @has_room(size, reader, before)
  claim @has_written(ring.contents()), @written == old @written + [offset], @offset == offset
  claim @position == old @position + size, @start == old @start, @low_bits == old @low_bits
  claim differ_only_in(ring.contents(), before, @start / 64, reader.position / 64)

  spec earlier = @output(before)
  gap = offset - @offset
  spec whole = code_of(gap, @low_bits)

  var zeros = Int(gap >> @low_bits)
  while zeros + @low_bits >= 64 {
    invariant @output(ring.contents()) == earlier + whole[..zeros_in(gap, @low_bits) - zeros]
    decreases zeros

    run = min(zeros, 64)
    @put(edit ring, 0, run, reader)
    zeros -= run
  }

  code = (((gap & low_mask(@low_bits)) <<% 1) | 1) <<% zeros
  proof end_of_code(code, gap, @low_bits, zeros)
  @put(edit ring, code, zeros + 1 + @low_bits, reader)
  prove @output(ring.contents()) == earlier + whole
  proof one_more_code(@written, offset, @low_bits)
  @offset = offset
  @written = proof_only(@written + [offset])
}

// Copies codes from the reader unchanged, which is quicker than writing them anew. It stops before
// an offset above `limit`, or a code of 64 bits or more.
internal inline fn Writer.copy_up_to(edit self, edit ring: Ring, edit reader: Reader, limit: u64) {
  spec before = (old ring).contents()

  // A code only means the same to both if they measure its gap from the same offset.
  require @offset == reader.offset, reader.offset <= limit
  proved require @low_bits == reader.low_bits
  proved require @has_written(before), reader.can_read(before), @has_room(0, reader, before)
  claim @has_written(ring.contents()), reader.can_read(ring.contents())
  claim @written + reader.ahead == old @written + old reader.ahead
  claim last_or(reader.ahead, reader.offset) == last_or(old reader.ahead, old reader.offset)
  claim @offset == reader.offset, @offset <= limit
  claim reader.position - @position == old reader.position - old @position,
    @position >= old @position
  claim @start == old @start,
    @low_bits == old @low_bits,
    reader.low_bits == @low_bits,
    reader.end == old reader.end
  claim differ_only_in(ring.contents(), before, @start / 64, reader.position / 64)

  loop {
    invariant @written + reader.ahead == old @written + old reader.ahead
    invariant reader.position - @position == old reader.position - old @position,
      @position >= old @position
    decreases reader.end - reader.position

    spec words = ring.contents()
    run = reader.read_run(ring, limit)
    @put(edit ring, run.bits, run.size, reader)
    proof reader.is_undisturbed(ring.contents(), words, @start / 64)
    proof more_codes(@written, run.offsets, reader.ahead, @low_bits)
    @offset = reader.offset
    @written = proof_only(@written + run.offsets)
    if not run.may_continue { break }
  }
}

// Stores the last few bits, if they spilled over into a new word.
internal inline fn Writer.finish(edit self, edit ring: Ring, reader: Reader) {
  proved require @has_written(ring.contents()), @has_room(0, reader, ring.contents())
  claim holds_codes(ring.contents(), @start, @position, @written, 0, @low_bits)
  claim identical(self, old self), ring.size() == (old ring).size()

  @put(edit ring, 0, 0, reader)
}

// Appends `count` bits, up to 64. This is the only store that a merge makes.
inline fn Writer.put(edit self, edit ring: Ring, bits: u64, count: Int, reader: Reader) {
  spec before = (old ring).contents()

  require @position >> 6 < reader.position >> 6
  proved require 0 <= count <= 64, fits_in(bits, count), @has_room(count, reader, before)

  // It changes no word that the reader has yet to finish, and none before the first code.
  claim differ_only_in(ring.contents(), before, @start / 64, reader.position / 64)
  claim @output(ring.contents()) == (old self).output(before) + first_bits(bits, count)
  claim @position == old @position + count
  claim if count == 0 {
    @pending == old @pending and ring.contents()[@position / 64] == @pending
  }

  // Storing the word whether or not it's full is quicker than a branch that can't be predicted.
  shift = @position & 63
  word = @pending | (bits <<% shift)
  ring.set_word(@position >> 6, word)
  spilled = bits >> 1 >> (63 - shift)
  proof bits_are_appended(word, spilled, @pending, shift, bits, count)
  @pending = if shift + count >= 64 { spilled } else { word }
  @position += count
}

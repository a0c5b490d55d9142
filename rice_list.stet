// Keeps a sorted list in Rice codes, and merges each batch into it, in the ring that holds both.
//
//   before   | arrivals | headroom | old codes                 |
//   during   | arrivals | new codes  W->   R-> old codes       |
//   after    | arrivals | new codes                     | free |
//   turned   | free            | new codes                     |
//
// The writer gains on the reader with each arrival. `rice_batch_room` keeps a batch small enough
// that it never catches up.

import ./arrivals { Arrivals }
import ./lookahead { Lookahead }
import ./plan { LowBits }
import ./proofs/bits { bits_move_to_end }
import ./proofs/lists { differ_only_in, is_ascending, last_or }
import ./proofs/rice_format {
  code_size, gap_between, holds_codes, splitting_adds_no_zeros, zeros_in,
}
import ./rice_codes { Reader, Writer }
import ./ring { Ring }

// A list starts at the beginning of a word, and ends in the ring's last word.
internal data RiceList {
  low_bits: LowBits,
  bits: Int = 0,
  greatest: u64 = 0,
  offsets: ProofOnly<List<u64>> = proof_only([]),
}

internal spec fn RiceList.first_word(self, words: [u64]) -> Int { words.size - (@bits + 63) / 64 }

// Whether a ring with these words holds the list.
internal spec fn RiceList.is_in(self, words: [u64]) -> Bool {
  start = @first_word(words) * 64
  holds_codes(words, start, start + @bits, @offsets, 0, @low_bits)
    and @greatest == last_or(@offsets, 0)
}

internal fn RiceList.reader(self, ring: Ring) -> Reader {
  proved require @is_in(ring.contents())
  claim result.can_read(ring.contents()), result.ahead == @offsets, result.offset == 0
  claim result.low_bits == @low_bits, result.position == @first_word(ring.contents()) * 64

  start = (ring.size() - @bits.ceil_div(64)) * 64
  Reader.new(@low_bits, start, start + @bits, @offsets)
}

// Returns the new list. The arrivals' words are then free. No offset may be above `span`.
internal simd fn merge(
  edit ring: Ring,
  list: RiceList,
  arrivals: Arrivals,
  span: ProofOnly<u64>,
) -> RiceList {
  spec before = (old ring).contents()
  spec batch = arrivals.offsets(before)

  proved require list.is_in(before), list.greatest <= span
  proved require is_ascending(batch), every offset in batch { offset <= span }

  // The headroom is a word, and the most that the batch can add to the codes.
  proved require (list.first_word(before) - arrivals.words()) * 64
    >= 64
      + arrivals.size * (list.low_bits + 1)
      + zeros_in(gap_between(list.greatest, span), list.low_bits)

  claim result.is_in(ring.contents()), is_permutation(result.offsets, list.offsets + batch)
  claim result.greatest <= span, result.low_bits == list.low_bits, ring.size() == (old ring).size()

  var chase = Chase.new(ring, list, arrivals.words(), span)
  for index in 0..arrivals.size {
    invariant chase.is_sound(ring.contents(), list), chase.span == span
    invariant chase.writer.start == arrivals.words() * 64
    invariant differ_only_in(ring.contents(), before, arrivals.words(), before.size)
    invariant chase.spare_bits(list) >= (arrivals.size - index) * (list.low_bits + 1)
    invariant chase.writer.offset == if index == 0 { 0 } else { batch[index - 1] }
    invariant is_permutation(chase.offsets(), list.offsets + batch[..index])

    proof arrivals.are_undisturbed(ring.contents(), before)
    arrival = arrivals.get(ring, index)
    prove arrival == batch[index], batch[..index + 1] == batch[..index] + [arrival]
    chase.move_old_up_to(edit ring, arrival, proof_only(list))
    chase.insert(edit ring, arrival, proof_only(list))
  }

  chase.move_old_up_to(edit ring, list.greatest, proof_only(list))
  chase.finish(edit ring, list, arrivals.words())
}

// A writer that follows a reader of the old list around the ring.
type Chase { source: Lookahead<Reader>, writer: Writer, span: ProofOnly<u64> }

// Every offset that's in the new list, or still has to move there from the old.
spec fn Chase.offsets(self) -> [u64] {
  if @source.has_offset {
    @writer.written + [@source.reader.offset] + @source.reader.ahead
  } else {
    @writer.written
  }
}

// Whether the ring holds both the new codes so far and the old ones that are still to be read.
spec fn Chase.is_sound(self, words: [u64], list: RiceList) -> Bool {
  @writer.has_written(words)
    and @source.reader.can_read(words)
    and @writer.low_bits == list.low_bits
    and @source.reader.low_bits == list.low_bits
    and @writer.offset <= @span
    and list.greatest <= @span
    and if @source.has_offset {
      @writer.offset <= @source.reader.offset <= list.greatest
        and last_or(@source.reader.ahead, @source.reader.offset) == list.greatest
    }
}

// How far the writer is behind the reader, beyond a word, the code that the reader holds, and the
// zeros that arrivals could yet add. Only those above the old list add any.
spec fn Chase.spare_bits(self, list: RiceList) -> Int {
  owed = if @source.has_offset {
    code_size(gap_between(@writer.offset, @source.reader.offset), list.low_bits)
      + zeros_in(gap_between(list.greatest, @span), list.low_bits)
  } else {
    zeros_in(gap_between(@writer.offset, @span), list.low_bits)
  }

  @source.reader.position - @writer.position - 64 - owed
}

inline fn Chase.new(ring: Ring, list: RiceList, first_word: Size, span: ProofOnly<u64>) -> Chase {
  spec words = ring.contents()

  proved require list.is_in(words), list.greatest <= span
  claim result.is_sound(words, list), result.offsets() == list.offsets, result.span == span
  claim result.writer.start == first_word * 64, result.writer.offset == 0
  claim result.spare_bits(list)
    == (list.first_word(words) - first_word) * 64
      - 64
      - zeros_in(gap_between(list.greatest, span), list.low_bits)

  var reader = list.reader(ring)
  has_offset = reader.advance(ring)
  source = Lookahead { reader, has_offset }
  Chase { source, writer: Writer.new(list.low_bits, first_word), span }
}

// Moves the old offsets up to `limit` into the new list. The writer gains nothing on the reader.
inline fn Chase.move_old_up_to(edit self, edit ring: Ring, limit: u64, list: ProofOnly<RiceList>) {
  spec before = (old ring).contents()

  proved require @is_sound(before, list), @spare_bits(list) >= 0
  claim @is_sound(ring.contents(), list), @offsets() == (old self).offsets()
  claim @spare_bits(list) == (old self).spare_bits(list)
  claim @writer.offset <= max(limit, old @writer.offset),
    not @source.has_offset or limit < @source.reader.offset
  claim @writer.start == old @writer.start, @span == old @span
  claim differ_only_in(ring.contents(), before, @writer.start / 64, before.size)

  while @source.has_offset and @source.reader.offset <= limit {
    decreases @source.reader.end - @source.reader.position + Int(@source.has_offset)

    @move_run(edit ring, limit, list)
  }
}

// Writes the offset that the reader holds, whose gap may have been split, and copies those after
// it.
inline fn Chase.move_run(edit self, edit ring: Ring, limit: u64, list: ProofOnly<RiceList>) {
  spec before = (old ring).contents()

  proved require @is_sound(before, list),
    @spare_bits(list) >= 0,
    @source.has_offset,
    @source.reader.offset <= limit
  claim @is_sound(ring.contents(), list), @offsets() == (old self).offsets()
  claim @spare_bits(list) == (old self).spare_bits(list)
  claim @writer.offset <= limit, @writer.start == old @writer.start, @span == old @span
  claim differ_only_in(ring.contents(), before, @writer.start / 64, before.size)
  claim @source.reader.end == old @source.reader.end,
    @source.reader.position >= old @source.reader.position + Int(@source.has_offset)

  @writer.write(edit ring, @source.reader.offset, @source.reader)
  proof @source.reader.is_undisturbed(ring.contents(), before, @writer.start / 64)
  @writer.copy_up_to(edit ring, edit @source.reader, limit)
  @source.has_offset = @source.reader.advance(ring)
}

// An arrival splits a gap in two, which adds a one and some low bits but never a zero.
inline fn Chase.insert(edit self, edit ring: Ring, arrival: u64, list: ProofOnly<RiceList>) {
  spec before = (old ring).contents()

  proved require @is_sound(before, list), @spare_bits(list) >= list.low_bits + 1
  proved require @writer.offset <= arrival <= @span,
    not @source.has_offset or arrival < @source.reader.offset
  claim @is_sound(ring.contents(), list),
    is_permutation(@offsets(), (old self).offsets() + [arrival])
  claim @spare_bits(list) >= (old self).spare_bits(list) - (list.low_bits + 1)
  claim @writer.offset == arrival, @writer.start == old @writer.start, @span == old @span
  claim differ_only_in(ring.contents(), before, @writer.start / 64, before.size)

  spec next: u64 = if @source.has_offset { @source.reader.offset } else { @span }
  proof splitting_adds_no_zeros(
    gap_between(@writer.offset, arrival),
    gap_between(arrival, next),
    gap_between(@writer.offset, next),
    list.low_bits,
  )
  @writer.write(edit ring, arrival, @source.reader)
  proof @source.reader.is_undisturbed(ring.contents(), before, @writer.start / 64)
}

// Stores the last bits, and turns the ring so that the new list is at its end.
inline fn Chase.finish(edit self, edit ring: Ring, list: RiceList, first_word: Size) -> RiceList {
  proved require @is_sound(ring.contents(), list), @spare_bits(list) >= 0, not @source.has_offset
  proved require @writer.start == first_word * 64
  claim result.is_in(ring.contents()), result.offsets == (old self).offsets()
  claim result.greatest <= old @span,
    result.low_bits == list.low_bits,
    ring.size() == (old ring).size()

  @writer.finish(edit ring, @source.reader)
  end_word = @writer.position.ceil_div(64)
  proof bits_move_to_end(ring.contents(), end_word, @writer.start, @writer.position)
  ring.turn(end_word)
  RiceList {
    ..list,
    bits: @writer.position - first_word * 64,
    greatest: @writer.offset,
    offsets: @writer.written,
  }
}

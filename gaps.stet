// Keeps a sorted list of offsets on a stack, as the gaps between them. The first is from 0.
//
//   before   | arrivals | free           | lowest … highest |
//   during   | arrivals | new  W->   R-> old                |
//   merged   | free          | highest … lowest             |
//   after    | free          | lowest … highest             |
//
// A merge takes two passes, since each one leaves the stack upside down.

import ./arrivals { Arrivals }
import ./costs { ticks_per_word }
import ./lookahead { Lookahead }
import ./proofs/lists { differ_only_in, is_ascending }
import ./ring { Ring }
import ./stack { Stack, Writer }

// The offsets that have these gaps, when the one before them is `previous`.
internal spec fn offsets_of(gaps: [u64], previous: Int) -> [Int] {
  opaque

  claim result.size == gaps.size, is_ascending(result)
  claim every offset in result { previous <= offset <= previous + gaps.sum() }

  if gaps.size == 0 { return [] }
  [previous + gaps[0]] + offsets_of(gaps[1..], previous + gaps[0])
}

proof fn one_more_gap(gaps: [u64], gap: u64, previous: Int) {
  claim offsets_of(gaps + [gap], previous)
    == offsets_of(gaps, previous) + [previous + gaps.sum() + gap]
  decreases gaps.size

  if gaps.size > 0 { one_more_gap(gaps[1..], gap, previous + gaps[0]) }
}

internal data Reader { stack: Stack, offset: u64 = 0 }

// The offsets that haven't been read.
internal spec fn Reader.ahead(self) -> [Int] { offsets_of(@stack.items, @offset) }

internal spec fn Reader.greatest(self) -> Int { @offset + @stack.items.sum() }

internal spec fn Reader.can_read(self, words: [u64]) -> Bool {
  @stack.is_in(words) and @greatest() <= u64.max_value()
}

// Moves `offset` on to the next in the list, or returns false if there are no more.
internal inline fn Reader.advance(edit self, ring: Ring) -> Bool {
  proved require @can_read(ring.contents())
  claim @can_read(ring.contents()), @stack.code == old @stack.code
  claim @greatest() == (old self).greatest(), @offset >= old @offset
  claim result == ((old self).ahead().size > 0)
  claim if result { @stack.cost() < old @stack.cost() }
  claim if result { (old self).ahead() == [@offset] + @ahead() } else { identical(self, old self) }

  if @stack.is_empty(ring) { return false }
  @offset += @stack.pop(ring)
  true
}

// Starts to read a list for a merge, holding its first offset.
internal inline fn look_ahead(stack: Stack, ring: Ring) -> Lookahead<Reader> {
  proved require Reader { stack }.can_read(ring.contents())

  var reader = Reader { stack }
  has_offset = reader.advance(ring)
  Lookahead { reader, has_offset }
}

// The old offsets that a merge has yet to write.
internal spec fn unwritten(source: Lookahead<Reader>) -> [Int] {
  if source.has_offset { [Int(source.reader.offset)] + source.reader.ahead() } else { [] }
}

// Whether none of those is below `offset`. If it holds no offset, then it has read them all.
internal spec fn has_none_below(source: Lookahead<Reader>, offset: Int) -> Bool {
  if source.has_offset { offset <= source.reader.offset } else { source.reader.stack.size() == 0 }
}

// Returns the new list. The arrivals' words are then free. No offset may be above `span`.
internal simd fn merge(
  edit ring: Ring,
  stack: Stack,
  arrivals: Arrivals,
  span: ProofOnly<u64>,
) -> Stack {
  spec before = (old ring).contents()
  spec batch = arrivals.offsets(before)
  spec held = offsets_of(stack.items, 0)

  proved require stack.is_in(before), stack.items.sum() <= span
  proved require is_ascending(batch), every offset in batch { offset <= span }

  // The longest that the new list can be fits beside the arrivals.
  proved require stack.code.longest(held.size + batch.size, span)
    <= (before.size - arrivals.words()) * ticks_per_word

  claim result.is_in(ring.contents()), is_permutation(offsets_of(result.items, 0), held + batch)
  claim result.items.sum() <= span, result.code == stack.code, ring.size() == (old ring).size()

  proof stack.code.bound_grows(0, 0, held.size + batch.size, span)
  var source = look_ahead(stack, ring)
  var writer = Writer.new(stack.code, arrivals.words(), ring)
  var index = 0, previous = u64(0)
  var arrival = if arrivals.size > 0 { arrivals.get(ring, 0) } else { 0 }
  while source.has_offset or index < arrivals.size {
    spec reader = source.reader

    invariant reader.can_read(ring.contents()), writer.has_written(ring.contents())
    invariant reader.stack.code == stack.code, writer.code == stack.code
    invariant writer.start == arrivals.words(), 0 <= index <= arrivals.size
    invariant differ_only_in(ring.contents(), before, arrivals.words(), before.size)

    // What's written and what's left of the old list are all the offsets so far.
    invariant is_permutation(
      offsets_of(writer.written, 0) + unwritten(source),
      held + batch[..index],
    )
    invariant previous == writer.written.sum(), previous <= span, reader.greatest() <= span
    invariant has_none_below(source, previous)
    invariant index == batch.size or (arrival == batch[index] and previous <= arrival)
    decreases (arrivals.size - index, Int(source.has_offset), source.reader.stack.cost())

    is_old = index >= arrivals.size or (source.has_offset and source.reader.offset <= arrival)
    offset = if is_old { source.reader.offset } else { arrival }
    proof one_more_gap(writer.written, offset - previous, 0)
    prove writer.written.size + unwritten(source).size == held.size + index
    proof stack.code.bound_grows(
      writer.written.size + 1 + reader.stack.size(),
      offset + reader.stack.items.sum(),
      held.size + batch.size,
      span,
    )
    writer.push(edit ring, offset - previous, proof_only(source.reader.stack))
    previous = offset
    if is_old {
      source.has_offset = source.reader.advance(ring)
    } else {
      prove batch[..index + 1] == batch[..index] + [offset]
      index += 1
      proof arrivals.are_undisturbed(ring.contents(), before)
      if index < arrivals.size { arrival = arrivals.get(ring, index) }
    }
  }

  prove writer.written.size == held.size + batch.size
  proof stack.code.bound_grows(writer.written.size, previous, held.size + batch.size, span)
  writer.finish_in_order(edit ring)
}

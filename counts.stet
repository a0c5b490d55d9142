// Keeps a sorted list of offsets on a stack, as how many there are of 0, of 1, and so on up to the
// greatest. That suits a crowded range, where most gaps would be 0.
//
// A merge goes as it does in gaps.stet, but takes a step for each value and not for each number.

import ./arrivals { Arrivals }
import ./costs { ticks_per_word }
import ./gaps
import ./lookahead { Lookahead }
import ./proofs/lists { differ_only_in, is_ascending }
import ./ring { Ring }
import ./stack { Stack, Writer }

internal spec fn copies(offset: Int, count: Int) -> [Int] {
  opaque

  claim result.size == max(count, 0), every each in result { each == offset }

  range_list(0, count).map(_ => offset)
}

// The offsets that have these counts, from `first` up.
internal spec fn offsets_of(counts: [u64], first: Int) -> [Int] {
  opaque

  claim result.size == counts.sum(), is_ascending(result)
  claim every offset in result { first <= offset < first + counts.size }

  if counts.size == 0 { return [] }
  copies(first, counts[0]) + offsets_of(counts[1..], first + 1)
}

proof fn one_more_count(counts: [u64], count: u64, first: Int) {
  claim offsets_of(counts + [count], first)
    == offsets_of(counts, first) + copies(first + counts.size, count)
  decreases counts.size

  if counts.size > 0 { one_more_count(counts[1..], count, first + 1) }
}

// It has popped `popped` counts, and has `left` of the last one's offsets still to give.
internal data Reader { stack: Stack, popped: u64 = 0, left: u64 = 0 }

// The offsets that haven't been read.
internal spec fn Reader.ahead(self) -> [Int] {
  copies(@popped - 1, @left) + offsets_of(@stack.items, @popped)
}

internal spec fn Reader.can_read(self, words: [u64]) -> Bool {
  @stack.is_in(words) and @popped + @stack.size() <= u64.max_value() and (@left == 0 or @popped > 0)
}

// Returns the next offset in the list, if there is one.
internal inline fn Reader.next(edit self, ring: Ring) -> u64? {
  proved require @can_read(ring.contents())
  claim @can_read(ring.contents())
  claim if result is some(offset) {
    (old self).ahead() == [offset] + @ahead()
  } else {
    (old self).ahead().size == 0 and @ahead().size == 0
  }

  while @left == 0 {
    invariant @can_read(ring.contents()), @ahead() == (old self).ahead()
    decreases @stack.cost()

    if @stack.is_empty(ring) { return none }
    @left = @stack.pop(ring)
    @popped += 1
  }

  prove copies(@popped - 1, @left) == [@popped - 1] + copies(@popped - 1, @left - 1)
  @left -= 1
  @popped - 1
}

// What's left of the old list, which a merge takes one value at a time.
type Source = counts(Stack) | gaps(Lookahead<gaps.Reader>)

inline fn Source.stack(self) -> Stack {
  match self {
    :counts(stack) => stack
    :gaps(source) => source.reader.stack
  }
}

// The old offsets that are left, once those below `offset` have been taken.
spec fn Source.unwritten(self, offset: Int) -> [Int] {
  opaque

  match self {
    :counts(stack) => offsets_of(stack.items, offset)
    :gaps(source) => gaps.unwritten(source)
  }
}

// Whether all that's left is from `offset` up, and below `values`.
spec fn Source.lies_between(self, offset: Int, values: Int) -> Bool {
  match self {
    :counts(stack) => offset + stack.size() <= values
    :gaps(source) =>
      offset <= values and source.reader.greatest() < values and gaps.has_none_below(source, offset)
  }
}

// How many items it may have beyond one for each value, since each old number has a gap of its own.
spec fn Source.extra_items(self) -> Int {
  match self {
    :counts(_) => 0
    :gaps(source) => gaps.unwritten(source).size
  }
}

inline fn Source.is_empty(self, ring: Ring, offset: ProofOnly<u64>) -> Bool {
  proved require @stack().is_in(ring.contents())
  claim if result { @unwritten(offset).size == 0 }

  match self {
    :counts(stack) => stack.is_empty(ring)
    :gaps(source) => not source.has_offset
  }
}

// Takes the old offsets that are equal to `offset`, and returns how many there were.
inline fn Source.next_count(edit self, ring: Ring, offset: u64, values: ProofOnly<Size>) -> u64 {
  spec all = (old self).unwritten(offset)

  proved require @stack().is_in(ring.contents()), @lies_between(offset, values), offset < values
  proved require all.size <= 1 << 56
  claim @stack().is_in(ring.contents()), @stack().code == (old self).stack().code
  claim @lies_between(offset + 1, values), @extra_items() <= (old self).extra_items()
  claim all == copies(offset, result) + @unwritten(offset + 1)

  // These bound the code of what's left.
  claim offset + @stack().size() < values + @extra_items()
  claim offset + @stack().size() + @stack().items.sum() < values + @unwritten(offset + 1).size

  match edit self {
    :counts(stack) => if stack.is_empty(ring) { 0 } else { stack.pop(ring) }
    :gaps(source) => count_run(edit source, ring, offset)
  }
}

// Returns the new list. The arrivals' words are then free. Every offset has to be below `values`.
internal simd fn merge(
  edit ring: Ring,
  stack: Stack,
  arrivals: Arrivals,
  values: ProofOnly<Size>,
) -> Stack {
  spec before = (old ring).contents()
  spec batch = arrivals.offsets(before)
  spec held = offsets_of(stack.items, 0)

  proved require stack.is_in(before), stack.size() <= values, held.size <= 1 << 56
  proved require is_ascending(batch), every offset in batch { offset < values }

  // The longest that the new list can be fits beside the arrivals.
  proved require stack.code.longest(values, held.size + batch.size)
    <= (before.size - arrivals.words()) * ticks_per_word

  claim result.is_in(ring.contents()), is_permutation(offsets_of(result.items, 0), held + batch)
  claim result.size() <= values, result.code == stack.code, ring.size() == (old ring).size()

  merge_from(edit ring, :counts(stack), arrivals, values)
}

// The same, but the old list is held as gaps. The new one is held as counts, in the same code.
internal simd fn merge_from_gaps(
  edit ring: Ring,
  stack: Stack,
  arrivals: Arrivals,
  values: ProofOnly<Size>,
) -> Stack {
  spec before = (old ring).contents()
  spec batch = arrivals.offsets(before)
  spec held = gaps.offsets_of(stack.items, 0)

  proved require stack.is_in(before), stack.items.sum() < values, held.size <= 1 << 56
  proved require is_ascending(batch), every offset in batch { offset < values }

  // Nearly all of the counts may be written before the first gap is read, so both have to fit.
  proved require stack.code.longest(values + held.size, batch.size)
    <= (before.size - arrivals.words()) * ticks_per_word

  claim result.is_in(ring.contents()), is_permutation(offsets_of(result.items, 0), held + batch)
  claim result.size() <= values, result.code == stack.code, ring.size() == (old ring).size()

  source = gaps.look_ahead(stack, ring)
  merge_from(edit ring, :gaps(source), arrivals, values)
}

// It's inline so that each caller gets a loop for its own kind of source, with no choice to make at
// each step.
inline fn merge_from(
  edit ring: Ring,
  start: Source,
  arrivals: Arrivals,
  values: ProofOnly<Size>,
) -> Stack {
  spec before = (old ring).contents()
  spec batch = arrivals.offsets(before)
  spec held = start.unwritten(0)
  spec code = start.stack().code
  spec most_items = values + start.extra_items()
  spec most_total = held.size + batch.size - start.extra_items()

  proved require start.stack().is_in(before)
  proved require start.lies_between(0, values), held.size <= 1 << 56
  proved require is_ascending(batch), every offset in batch { offset < values }
  proved require code.longest(most_items, most_total)
    <= (before.size - arrivals.words()) * ticks_per_word
  claim result.is_in(ring.contents()), is_permutation(offsets_of(result.items, 0), held + batch)
  claim result.size() <= values, result.code == code, ring.size() == (old ring).size()

  var source = start, writer = Writer.new(start.stack().code, arrivals.words(), ring)
  var index = 0, offset = u64(0)
  while not source.is_empty(ring, proof_only(offset)) or index < arrivals.size {
    // Both lists are in one code. The proof can do without this, but the loop is quicker with it.
    invariant source.stack().code == code, writer.code == code

    // What's written and what's left of the old list are all the offsets so far.
    invariant is_permutation(
      offsets_of(writer.written, 0) + source.unwritten(offset),
      held + batch[..index],
    )
    invariant source.extra_items() <= start.extra_items()
    invariant offset == writer.written.size, source.lies_between(offset, values)
    invariant index == batch.size or offset <= batch[index]
    decreases u64.max_value() - offset

    proof arrivals.are_undisturbed(ring.contents(), before)
    end = run_end(arrivals, ring, index, offset)
    old_count = source.next_count(ring, offset, values)
    count = old_count + u64(end - index)
    prove copies(offset, count) == copies(offset, old_count) + batch[index..end]
    prove batch[..end] == batch[..index] + batch[index..end]
    proof one_more_count(writer.written, count, 0)
    proof code.items_cost_more(
      offset + 1 + source.stack().size(),
      writer.written.sum() + count + source.stack().items.sum(),
      most_items,
      most_total,
    )
    writer.push(edit ring, count, proof_only(source.stack()))
    index = end
    offset += 1
  }

  proof code.items_cost_more(offset, held.size + batch.size, most_items, most_total)
  writer.finish_in_order(edit ring)
}

// Moves the reader past the old offsets that are equal to `offset`, and returns how many there
// were.
inline fn count_run(edit source: Lookahead<gaps.Reader>, ring: Ring, offset: u64) -> u64 {
  spec all = gaps.unwritten(old source)

  proved require source.reader.can_read(ring.contents()), all.size <= 1 << 56
  proved require gaps.has_none_below(source, offset)
  claim source.reader.can_read(ring.contents()),
    source.reader.stack.code == old source.reader.stack.code
  claim source.reader.greatest() == (old source.reader).greatest()
  claim all == copies(offset, result) + gaps.unwritten(source)
  claim gaps.has_none_below(source, offset + 1)

  var count = u64(0)
  while source.has_offset and source.reader.offset == offset {
    invariant all == copies(offset, count) + gaps.unwritten(source)
    decreases (Int(source.has_offset), source.reader.stack.cost())

    source.has_offset = source.reader.advance(ring)
    count += 1
  }

  count
}

// Returns where the arrivals from `start` on stop being equal to `offset`.
inline fn run_end(arrivals: Arrivals, ring: Ring, start: Int, offset: u64) -> Int {
  spec batch = arrivals.offsets(ring.contents())

  proved require 0 <= start <= arrivals.size, arrivals.words() <= ring.size()
  claim start <= result <= batch.size, every index in start..result { batch[index] == offset }
  claim result == batch.size or batch[result] != offset

  var end = start
  while end < arrivals.size and arrivals.get(ring, end) == offset { end += 1 }
  end
}

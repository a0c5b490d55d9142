// The offsets that have been merged so far, in whichever code they're in.

import ./arrivals { Arrivals }
import ./costs { ArithmeticCode }
import ./counts
import ./early_gaps
import ./gaps
import ./plan { Plan }
import ./proofs/lists { differ_only_in, is_ascending, widened, widening_keeps_items }
import ./proofs/rice_format { codes_are_bounded, gap_between, zeros_are_high_bits }
import ./rice_codes
import ./rice_list { RiceList }
import ./ring { Ring }
import ./room {
  arithmetic_batch_fits, arithmetic_batch_room, rice_batch_fits, rice_batch_room,
  smaller_arithmetic_batch_fits, smaller_rice_batch_fits,
}
import ./stack { Stack }

// A plan that codes counts has `early_gaps` and then `counts`. Any other keeps to one case.
internal type Held = rice(RiceList) | gaps(Stack) | early_gaps(Stack) | counts(Stack)

internal spec fn Held.offsets(self) -> [Int] {
  opaque

  match self {
    :rice(list) => list.offsets
    :gaps(stack) | :early_gaps(stack) => gaps.offsets_of(stack.items, 0)
    :counts(stack) => counts.offsets_of(stack.items, 0)
  }
}

// Whether a ring with these words ends with the list.
internal spec fn Held.is_in(self, words: [u64]) -> Bool {
  opaque

  match self {
    :rice(list) => list.is_in(words)
    :gaps(stack) | :early_gaps(stack) | :counts(stack) => stack.is_in(words)
  }
}

internal spec fn Held.first_word(self, words: [u64]) -> Int {
  opaque

  match self {
    :rice(list) => list.first_word(words)
    :gaps(stack) | :early_gaps(stack) | :counts(stack) => words.size - stack.words()
  }
}

// Whether it's in the plan's code, and within its span.
internal spec fn Held.keeps_to(self, plan: Plan) -> Bool {
  opaque

  match self {
    :rice(list) =>
      plan.coding is :rice and list.low_bits == plan.low_bits and list.greatest <= plan.span()
    :gaps(stack) => plan.coding == :gaps(stack.code.costs)
      and stack.code.low_bits == plan.low_bits
      and stack.items.sum() <= plan.span()
    :early_gaps(stack) => early_gaps.keep_to(stack, plan)
    :counts(stack) => plan.coding == :counts(stack.code.costs)
      and stack.code.low_bits == plan.low_bits
      and stack.size() <= plan.span() + 1
  }
}

// Whether a batch of this size can wait beside the list, and then be merged in place.
internal spec fn Held.can_merge(self, plan: Plan, batch: Int) -> Bool {
  opaque

  match self {
    :rice(list) => rice_batch_fits(plan, batch, list.bits, list.greatest)
    :gaps(_) | :counts(_) => arithmetic_batch_fits(plan, @offsets().size, batch)
    :early_gaps(_) => arithmetic_batch_fits(plan, early_gaps.reserved(plan), batch)
  }
}

internal fn Held.new(plan: Plan, ring: Ring) -> Held {
  claim result.is_in(ring.contents()), result.keeps_to(plan), result.offsets().size == 0

  low_bits = plan.low_bits
  match plan.coding {
    :rice => :rice(RiceList { low_bits })
    :gaps(costs) => :gaps(Stack.new(ArithmeticCode { low_bits, costs }))
    :counts(costs) => :early_gaps(Stack.new(ArithmeticCode { low_bits, costs }))
  }
}

// Returns how many arrivals can wait beside its `stored` offsets.
internal fn Held.batch_room(self, plan: Plan, stored: Size, ring: Ring) -> Int {
  proved require @is_in(ring.contents()), @keeps_to(plan), ring.size() == plan.words
  proved require stored == @offsets().size, stored <= plan.count
  claim result >= min(plan.count - stored, plan.least_batch()), @can_merge(plan, result)

  match self {
    :rice(list) => {
      proof codes_are_bounded(list.offsets, 0, list.low_bits)
      rice_batch_room(plan, stored, list.bits, list.greatest)
    }
    :gaps(_) | :counts(_) => arithmetic_batch_room(plan, stored)
    :early_gaps(_) => arithmetic_batch_room(plan, early_gaps.reserved(plan))
  }
}

// Returns the list with the sorted arrivals in it, `size` in all. Their words are then free.
internal fn Held.merged(self, edit ring: Ring, arrivals: Arrivals, plan: Plan, size: Size) -> Held {
  spec before = (old ring).contents()
  spec batch = arrivals.offsets(before)

  proved require @is_in(before), @keeps_to(plan), @can_merge(plan, arrivals.size)
  proved require size == @offsets().size + arrivals.size
  proved require before.size == plan.words, arrivals.bits == plan.arrival_bits()
  proved require is_ascending(batch), every offset in batch { offset <= plan.span() }
  claim result.is_in(ring.contents()), result.keeps_to(plan), ring.size() == (old ring).size()
  claim is_permutation(result.offsets(), @offsets() + batch)

  match self {
    :rice(list) => {
      proof zeros_are_high_bits(gap_between(list.greatest, plan.span()), list.low_bits)
      merged = rice_list.merge(edit ring, list, arrivals, proof_only(plan.span()))
      proof widening_keeps_items(merged.offsets, list.offsets + batch)
      prove widened(list.offsets + batch) == @offsets() + batch
      :rice(merged)
    }
    :gaps(stack) => :gaps(gaps.merge(edit ring, stack, arrivals, proof_only(plan.span())))
    :early_gaps(stack) => early_gaps.merge(edit ring, stack, arrivals, plan, size)
    :counts(stack) => :counts(counts.merge(edit ring, stack, arrivals, proof_only(plan.span() + 1)))
  }
}

// Any part of a batch can be merged too, and lies before the list.
internal proof fn Held.smaller_batch_can_merge(
  self,
  plan: Plan,
  batch: Int,
  room: Int,
  words: [u64],
) {
  require @is_in(words), @keeps_to(plan), words.size == plan.words
  require 0 <= batch <= room, @can_merge(plan, room)
  claim @can_merge(plan, batch), batch * plan.arrival_bits() <= @first_word(words) * 64
  claim @first_word(words) <= words.size

  stored = @offsets().size
  match self {
    :rice(list) => smaller_rice_batch_fits(plan, batch, room, list.bits, list.greatest)
    :gaps(stack) => {
      smaller_arithmetic_batch_fits(plan, stored, batch, room)
      stack.is_bounded(words)
      stack.code.bound_grows(stored, stack.items.sum(), stored + batch, plan.span())
    }
    :early_gaps(stack) => {
      smaller_arithmetic_batch_fits(plan, early_gaps.reserved(plan), batch, room)
      early_gaps.stay_in_reserve(stack, plan, batch, words)
    }
    :counts(stack) => {
      smaller_arithmetic_batch_fits(plan, stored, batch, room)
      stack.code.bound_grows(stack.size(), stored, plan.span() + 1, stored + batch)
    }
  }
}

internal proof fn Held.is_in_order(self, plan: Plan, words: [u64]) {
  require @is_in(words), @keeps_to(plan)
  claim is_ascending(@offsets()), every offset in @offsets() { offset <= plan.span() }
}

// The list stays as it is if the words that change all come before it.
internal proof fn Held.is_undisturbed(self, after: [u64], before: [u64], words: Int) {
  require @is_in(before), differ_only_in(after, before, 0, words), words <= @first_word(before)
  claim @is_in(after)

  match self {
    :rice(_) => {}
    :gaps(stack) | :early_gaps(stack) | :counts(stack) =>
      stack.is_undisturbed(after, before, 0, words)
  }
}

// Reads the list, lowest first, and leaves it as it is.
internal type Cursor = rice(rice_codes.Reader) | gaps(gaps.Reader) | counts(counts.Reader)

// The offsets that haven't been read.
internal spec fn Cursor.ahead(self) -> [Int] {
  opaque

  match self {
    :rice(reader) => reader.ahead
    :gaps(reader) => reader.ahead()
    :counts(reader) => reader.ahead()
  }
}

internal spec fn Cursor.can_read(self, words: [u64]) -> Bool {
  opaque

  match self {
    :rice(reader) => reader.can_read(words)
    :gaps(reader) => reader.can_read(words)
    :counts(reader) => reader.can_read(words)
  }
}

internal fn Held.cursor(self, ring: Ring, plan: ProofOnly<Plan>) -> Cursor {
  proved require @is_in(ring.contents()), @keeps_to(plan)
  claim result.can_read(ring.contents()), result.ahead() == @offsets()

  match self {
    :rice(list) => :rice(list.reader(ring))
    :gaps(stack) | :early_gaps(stack) => :gaps(gaps.Reader { stack })
    :counts(stack) => :counts(counts.Reader { stack })
  }
}

internal inline fn Cursor.next(edit self, ring: Ring) -> u64? {
  proved require @can_read(ring.contents())
  claim @can_read(ring.contents())
  claim if result is some(offset) {
    (old self).ahead() == [offset] + @ahead()
  } else {
    (old self).ahead().size == 0 and @ahead().size == 0
  }

  match edit self {
    :rice(reader) => if reader.advance(ring) { reader.offset } else { none }
    :gaps(reader) => if reader.advance(ring) { reader.offset } else { none }
    :counts(reader) => reader.next(ring)
  }
}

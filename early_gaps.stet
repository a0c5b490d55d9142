// A plan that codes counts keeps its list as gaps at first, and one merge later turns it into
// counts. This file has the whole of that rule.
//
// Counts take a step for every value in the range, even one that no number has, and gaps take a
// step for every number. So gaps are far quicker while there are few numbers for the range. They're
// written at the costs that were chosen for the counts, though, and would outgrow the buffer.
//
// The merge that turns them into counts needs room for both at once. So the gaps get the room that
// `reserved` numbers would add to the counts, and the list stays as gaps while their ends fit in
// that. In a plan for a million, it's 5 numbers if they're from 0 to 100, and 432,727 if they're
// from 0 to 900,000.

import ./arrivals { Arrivals }
import ./costs { ArithmeticCode, ticks_per_bit }
import ./counts
import ./gaps
import ./held { Held }
import ./plan { Plan }
import ./proofs/lists { is_ascending }
import ./ring { Ring }
import ./room { arithmetic_batch_fits }
import ./stack { Stack }

// How many numbers' room is reserved for the gaps. A batch can only have the rest of the count, so
// a larger share would keep gaps for longer, and a smaller one would allow larger batches. Half
// serves both. A large budget can still take a whole list in two merges. And in a plan for up to a
// billion, counts don't start until there's a number for every 64 values, so their steps are few.
internal fn reserved(plan: Plan) -> Size { plan.count / 2 }

// Whether a list of this many numbers is still kept as gaps.
internal fn can_hold(plan: Plan, size: Size) -> Bool {
  claim if result { size <= reserved(plan) }

  :counts(costs) = plan.coding else return false
  code = ArithmeticCode { low_bits: plan.low_bits, costs }
  code.most_ticks(size, 0) <= code.most_ticks(0, u64(reserved(plan)))
}

// Whether these gaps are in the plan's code, within its span, and few enough to be kept as gaps.
internal spec fn keep_to(stack: Stack, plan: Plan) -> Bool {
  plan.coding == :counts(stack.code.costs)
    and stack.code.low_bits == plan.low_bits
    and stack.items.sum() <= plan.span()
    and stack.size() <= plan.count
    and can_hold(plan, stack.size())
}

// Returns the list with the sorted arrivals in it, `size` in all. It's in counts if that's too many
// to be kept as gaps.
internal inline fn merge(
  edit ring: Ring,
  stack: Stack,
  arrivals: Arrivals,
  plan: Plan,
  size: Size,
) -> Held {
  spec before = (old ring).contents()
  spec batch = arrivals.offsets(before)

  proved require stack.is_in(before), keep_to(stack, plan), size == stack.size() + arrivals.size
  proved require arithmetic_batch_fits(plan, reserved(plan), arrivals.size)
  proved require before.size == plan.words, arrivals.bits == plan.arrival_bits()
  proved require is_ascending(batch), every offset in batch { offset <= plan.span() }
  claim result.is_in(ring.contents()), result.keeps_to(plan), ring.size() == (old ring).size()
  claim is_permutation(result.offsets(), gaps.offsets_of(stack.items, 0) + batch)

  if can_hold(plan, size) {
    proof reserve_is_enough(plan, stack.code, size, arrivals.size)
    :early_gaps(gaps.merge(edit ring, stack, arrivals, proof_only(plan.span())))
  } else {
    proof reserve_is_enough(plan, stack.code, stack.size(), arrivals.size)
    :counts(counts.merge_from_gaps(edit ring, stack, arrivals, proof_only(plan.span() + 1)))
  }
}

// The room for the reserved numbers and a batch holds the gaps, an item for every value, and that
// batch.
proof fn reserve_is_enough(plan: Plan, code: ArithmeticCode, size: Size, batch: Int) {
  spec ticks = plan.longest(reserved(plan) + batch) * ticks_per_bit

  require plan.coding == :counts(code.costs), plan.low_bits == code.low_bits
  require can_hold(plan, size), batch >= 0

  claim code.longest(plan.span() + 1 + size, batch) <= ticks
  claim code.longest(size, plan.span()) <= ticks

  code.bounds_add_up(plan.span() + 1, batch, 0, reserved(plan))
  code.items_cost_more(size, plan.span(), plan.span() + 1 + size, batch)
}

// The gaps take no more of the ring than the counts of the reserved numbers and a batch could.
internal proof fn stay_in_reserve(stack: Stack, plan: Plan, batch: Int, words: [u64]) {
  require stack.is_in(words), keep_to(stack, plan), batch >= 0
  claim stack.words() * 64 <= plan.longest(reserved(plan) + batch)

  stack.is_bounded(words)
  stack.code.bound_grows(stack.size(), stack.items.sum(), stack.size(), plan.span())
  reserve_is_enough(plan, stack.code, stack.size(), batch)
}

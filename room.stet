// Works out how large the next batch may be. It has to fit beside the list while it waits, and its
// merge mustn't let the writer catch up with the reader. So the batches shrink as the ring fills.

import ./costs { ArithmeticCode, ticks_per_bit }
import ./plan { LowBits, Plan, longest_rice_codes, max_words, padding_words }

// ---- Rice codes ----

// Returns how many arrivals can wait beside the Rice codes of `stored` offsets, which take
// `code_bits` and end at `greatest`.
internal fn rice_batch_room(plan: Plan, stored: Size, code_bits: Int, greatest: u64) -> Int {
  require plan.coding is :rice, plan.words <= max_words
  require stored <= plan.count, greatest <= plan.span()
  require 0 <= code_bits <= stored * (plan.low_bits + 1) + Int(greatest >> plan.low_bits)

  claim never panics
  claim result >= min(plan.count - stored, plan.least_batch())
  claim rice_batch_fits(plan, result, code_bits, greatest)

  proof zeros_add_up(greatest, plan.span(), plan.low_bits)
  new_zeros = Int((plan.span() - greatest) >> plan.low_bits)

  // One word is for the end of the arrivals, and one keeps the writer out of the reader's word.
  free_bits = (plan.words - code_bits.ceil_div(64) - 2) * 64 - new_zeros
  free_bits / (plan.arrival_bits() + plan.low_bits + 1)
}

// An arrival splits a gap in two, which adds a one and some low bits but never a zero. Only
// arrivals above `greatest` add zeros, and those can't reach past the span.
internal spec fn rice_batch_fits(plan: Plan, batch: Int, code_bits: Int, greatest: u64) -> Bool {
  rice_headroom(plan, batch, code_bits)
    >= 64 + longest_rice_codes(batch, plan.highest - plan.lowest - greatest, plan.low_bits)
}

// The bits between a batch of arrivals and the codes, each of which takes whole words.
spec fn rice_headroom(plan: Plan, batch: Int, code_bits: Int) -> Int {
  (plan.words - (batch * plan.arrival_bits() + 63) / 64 - (code_bits + 63) / 64) * 64
}

internal proof fn smaller_rice_batch_fits(
  plan: Plan,
  batch: Int,
  room: Int,
  code_bits: Int,
  greatest: u64,
) {
  require 0 <= batch <= room, rice_batch_fits(plan, room, code_bits, greatest)
  claim rice_batch_fits(plan, batch, code_bits, greatest)
}

proof fn zeros_add_up(greatest: u64, span: u64, low_bits: LowBits) {
  require greatest <= span
  claim (greatest >> low_bits) + ((span - greatest) >> low_bits) <= span >> low_bits
}

// ---- Arithmetic codes ----

// Returns how many arrivals can wait beside the arithmetic code of `stored` numbers. That's as
// many as would fit if they all added their most to it, or else as many as fit beside the longest.
internal fn arithmetic_batch_room(plan: Plan, stored: Size) -> Int {
  require plan.words <= max_words, stored <= plan.count
  claim never panics
  claim result >= min(plan.count - stored, plan.least_batch())
  claim arithmetic_batch_fits(plan, stored, result)

  proof longest_grows(plan, stored, plan.count)
  usable = (plan.words - padding_words) * 64
  free_now = usable - Int(plan.most_bits(stored))
  free_at_end = usable - Int(plan.most_bits(plan.count))
  arrival_bits = plan.arrival_bits()
  room = max(free_now / (arrival_bits + bits_per_number(plan)), free_at_end / arrival_bits)
  batch = min(room, plan.count - stored)
  proof longest_grows(plan, stored, stored + batch)
  proof longest_grows(plan, stored + batch, plan.count)
  batch
}

// Whether a batch fits beside the longest code that merging it could make.
internal spec fn arithmetic_batch_fits(plan: Plan, stored: Int, batch: Int) -> Bool {
  stored + batch <= plan.count
    and plan.longest(stored + batch) + batch * plan.arrival_bits() <= (plan.words - 1) * 64
}

internal proof fn smaller_arithmetic_batch_fits(plan: Plan, stored: Int, batch: Int, room: Int) {
  require stored >= 0, 0 <= batch <= room, arithmetic_batch_fits(plan, stored, room)
  claim arithmetic_batch_fits(plan, stored, batch)

  longest_grows(plan, stored + batch, stored + room)
}

// The most bits that one more number can add to `Plan.longest`.
fn bits_per_number(plan: Plan) -> Int {
  claim 1 <= result <= 72

  match plan.coding {
    :rice => plan.low_bits + 1
    :gaps(costs) => plan.low_bits + Int(costs.one).ceil_div(ticks_per_bit)
    :counts(_) => 1
  }
}

proof fn longest_grows(plan: Plan, fewer: Int, more: Int) {
  require 0 <= fewer <= more
  claim 0 <= plan.longest(fewer) <= plan.longest(more)
  claim plan.longest(more) <= plan.longest(fewer) + (more - fewer) * bits_per_number(plan)

  span = plan.highest - plan.lowest
  match plan.coding {
    :rice => {}
    :gaps(costs) => {
      prove (more - fewer) * (costs.one + plan.low_bits * ticks_per_bit)
        <= (more - fewer) * bits_per_number(plan) * ticks_per_bit
    }
    :counts(costs) => {
      ArithmeticCode { low_bits: plan.low_bits, costs }.growth_is_bounded(
        span + 1,
        fewer,
        0,
        more - fewer,
      )
    }
  }
}

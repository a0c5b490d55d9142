// Laws about the package, which are only here to be proved.

import ./gapsort { Sorter }
import ./plan { LowBits, Plan, longest_codes, max_words }

spec fn code_size(gap: Int, low_bits: LowBits) -> Int { (gap >> low_bits) + 1 + low_bits }

// The bits that the codes of some offsets take, when the one before them is `previous`.
spec fn coded_size(offsets: [u64], previous: u64, low_bits: LowBits) -> Int {
  if offsets.size == 0 { return 0 }
  code_size(offsets[0] - previous, low_bits) + coded_size(offsets[1..], offsets[0], low_bits)
}

// Whether the offsets are in order, from `low` up to at most `high`.
spec fn rises(offsets: [u64], low: Int, high: Int) -> Bool {
  claim if result { low <= high }

  if offsets.size == 0 {
    low <= high
  } else {
    low <= offsets[0] and rises(offsets[1..], offsets[0], high)
  }
}

proof fn splitting_adds_no_zeros(a: Int, b: Int, low_bits: LowBits) {
  require a >= 0, b >= 0
  claim (a >> low_bits) + (b >> low_bits) <= (a + b) >> low_bits
}

// No sorted list takes more bits than a plan allows for.
pub proof fn codes_are_bounded(offsets: [u64], previous: u64, greatest: u64, low_bits: LowBits) {
  require rises(offsets, previous, greatest)
  claim 0
    <= coded_size(offsets, previous, low_bits)
    <= longest_codes(offsets.size, greatest - previous, low_bits)

  if offsets.size > 0 {
    codes_are_bounded(offsets[1..], offsets[0], greatest, low_bits)
    splitting_adds_no_zeros(offsets[0] - previous, greatest - offsets[0], low_bits)
  }
}

// A model of the merge, which follows only `lead`: how many bits the reader is ahead of the writer.
// The reader has already read the code for `stored[0]`, and the writer last wrote `written`. It
// says whether the writer stays a whole word behind, to the end.
spec fn stays_behind(
  stored: [u64],
  batch: [u64],
  written: u64,
  lead: Int,
  low_bits: LowBits,
) -> Bool {
  decreases stored.size + batch.size

  if lead < 64 { return false }
  if stored.size > 0 and (batch.size == 0 or stored[0] <= batch[0]) {
    left = lead - code_size(stored[0] - written, low_bits)
    gained = if stored.size > 1 { code_size(stored[1] - stored[0], low_bits) } else { 0 }
    left >= 64 and stays_behind(stored[1..], batch, stored[0], left + gained, low_bits)
  } else if batch.size > 0 {
    stays_behind(
      stored,
      batch[1..],
      batch[0],
      lead - code_size(batch[0] - written, low_bits),
      low_bits,
    )
  } else {
    true
  }
}

// It's enough to lead by the code that the reader holds, and the most that the batch can add.
proof fn lead_is_enough(
  stored: [u64],
  batch: [u64],
  written: u64,
  greatest: u64,
  span: u64,
  lead: Int,
  low_bits: LowBits,
) {
  require rises(batch, written, span), greatest <= span
  require if stored.size > 0 {
    rises(stored, written, greatest)
      and stored[stored.size - 1] == greatest
      and lead
        >= 64
          + code_size(stored[0] - written, low_bits)
          + longest_codes(batch.size, span - greatest, low_bits)
  } else {
    lead >= 64 + longest_codes(batch.size, span - written, low_bits)
  }

  claim stays_behind(stored, batch, written, lead, low_bits)
  decreases stored.size + batch.size

  if stored.size > 0 and (batch.size == 0 or stored[0] <= batch[0]) {
    left = lead - code_size(stored[0] - written, low_bits)
    gained = if stored.size > 1 { code_size(stored[1] - stored[0], low_bits) } else { 0 }
    lead_is_enough(stored[1..], batch, stored[0], greatest, span, left + gained, low_bits)
  } else if batch.size > 0 {
    next = if stored.size > 0 { stored[0] } else { span }
    splitting_adds_no_zeros(batch[0] - written, next - batch[0], low_bits)
    left = lead - code_size(batch[0] - written, low_bits)
    lead_is_enough(stored, batch[1..], batch[0], greatest, span, left, low_bits)
  }
}

// Whatever a sorter holds, it has room for another number up to its count, and no batch that it has
// room for lets the model's writer reach the reader.
pub proof fn every_list_fits(plan: Plan, stored: [u64], batch: [u64]) {
  spec greatest = stored.last() else 0
  spec bits = coded_size(stored, 0, plan.low_bits)
  spec first_code = if stored.size > 0 { code_size(stored[0], plan.low_bits) } else { 0 }

  require plan.words <= max_words, stored.size <= plan.count, greatest <= plan.span()
  require rises(stored, 0, greatest), rises(batch, 0, plan.span())

  claim if stored.size < plan.count { plan.batch_room(stored.size, bits, greatest) >= 1 }
  claim if batch.size <= plan.batch_room(stored.size, bits, greatest) {
    stays_behind(stored, batch, 0, plan.headroom(batch.size, bits) + first_code, plan.low_bits)
  }

  codes_are_bounded(stored, 0, greatest, plan.low_bits)
  if batch.size <= plan.batch_room(stored.size, bits, greatest) {
    lead = plan.headroom(batch.size, bits) + first_code
    lead_is_enough(stored, batch, 0, greatest, plan.span(), lead, plan.low_bits)
  }
}

// `each_sorted` can't claim this itself, since its caller's closure may allocate.
pub fn reading_never_allocates(edit sorter: Sorter) {
  claim never allocates

  sorter.each_sorted(_ => {})
}

// Sorts a list of integers in less memory than the list itself would take.
//
//   var sorter = Sorter.new(Plan.new(1_000_000, 0, 99_999_999))
//   for number in numbers { sorter.add(number) }
//   for number in sorter.into_sorted() { … }

pub module

import ./arrivals { Arrivals }
import ./codes { Reader }
import ./merge { Coded, merge }
import ./plan
import ./ring { Ring }

pub type Plan = plan.Plan
pub type PlanError = plan.PlanError
pub type LowBits = plan.LowBits

pub type Refusal = out_of_range(number: Int) | full(count: Size)

Refusal is Shown {
  fn text(self) -> Text {
    match self {
      :out_of_range(number) => "{number} is outside the declared range"
      :full(count) => "there are more numbers than the declared count of {count}"
    }
  }
}

// It's unique so that a caller can't copy it by accident, which would double the memory.
pub unique type Sorter {
  pub readonly plan: Plan,
  pub readonly size: Size = 0,    // how many numbers have been added
  pub readonly merges: Size = 0,  // how many batches have been merged
  ring: Ring,
  coded: Coded,
  arrivals: Arrivals,
  batch_room: Int,
}
  // The buffer has exactly the promised bytes, and keeps them.
  claim @ring.size() * 8 == @plan.bytes()

// Allocates `plan.bytes()`, which is all that the sorter will ever allocate.
pub fn Sorter.new(plan: Plan) -> Sorter {
  Sorter {
    plan,
    ring: Ring.new(plan.words),
    coded: Coded { low_bits: plan.low_bits },
    arrivals: Arrivals.new(plan.arrival_bits()),
    batch_room: plan.batch_room(0, 0, 0),
  }
}

// Adds a number, or refuses it and changes nothing. Most calls only store it, but one that finds
// the free space used up first merges the batch, in a pass over all the numbers.
pub fn Sorter.add(edit self, number: Int) fails Refusal {
  claim succeeds == (@plan.lowest <= number <= @plan.highest and old @size < @plan.count)
  claim if fails { identical(self, old self) } else { @size == old @size + 1 }
  claim identical(@plan, old @plan)
  claim never allocates

  if number < @plan.lowest or number > @plan.highest { fail :out_of_range(number) }
  if @size >= @plan.count { fail :full(@plan.count) }

  if @arrivals.size >= @batch_room { @merge_arrivals() }
  @arrivals.push(edit @ring, u64(i128(number) - @plan.lowest))
  @size += 1
}

// Calls `visit` with each number so far, lowest first, and stops if it fails. The numbers stay in
// the sorter, so you can read them again or add more.
pub fn Sorter.each_sorted<E>(edit self, visit: fn(Int) fails E) fails E {
  if @arrivals.size > 0 { @merge_arrivals() }
  var reader = @coded.reader(@ring)
  while reader.advance(@ring) { visit(number_at(@plan.lowest, reader.offset)) }
}

// Turns the sorter into an iterator over its numbers, lowest first.
pub fn Sorter.into_sorted(take self) -> Numbers {
  claim never allocates

  if @arrivals.size > 0 { @merge_arrivals() }
  reader = @coded.reader(@ring)
  Numbers { reader, lowest: @plan.lowest, ring: take @ring }
}

fn Sorter.merge_arrivals(edit self) {
  @arrivals.sort(edit @ring)
  @coded = merge(edit @ring, @coded, @arrivals, proof_only(@plan.span()))
  @arrivals.clear()
  @batch_room = @plan.batch_room(@size, @coded.bits, @coded.greatest)
  @merges += 1
}

// Decodes the numbers one at a time, from the buffer that it took over from the sorter.
pub unique type Numbers { ring: Ring, reader: Reader, lowest: Int }

pub Numbers is Iterator {
  fn next(edit self) -> Int? {
    claim never allocates

    if @reader.advance(@ring) { number_at(@lowest, @reader.offset) } else { none }
  }
}

fn number_at(lowest: Int, offset: u64) -> Int { Int(i128(lowest) + i128(offset)) }

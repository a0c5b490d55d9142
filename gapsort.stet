// Sorts a list of integers in less memory than the list itself would take.
//
//   var sorter = Sorter.new(Plan.new(1_000_000, 0, 99_999_999))
//   for number in numbers { sorter.add(number) }
//   for number in sorter.into_sorted() { … }
//
// `Plan.tight` in place of `Plan.new` takes less memory, and more time. `into_highest_first` in
// place of `into_sorted` gives the opposite order.

pub module

// This line isn't enough to keep within the 10 KB of stack that README.md promises. It allows a
// recursion whose depth is proved, and Stet then wants about 100 KB of stack to be free. So the
// sorter's calls also `claim never panics`, which allows no recursion at all.
must not panic

part proofs/sorter

import ./arrivals { Arrivals }
import ./backward { BackwardCursor }
import ./costs
import ./held { Cursor, Held }
import ./plan
import ./proofs/lists { has_one_order, in_order, is_ascending, widening_keeps_items }
import ./rice_codes
import ./ring { Ring }

pub type Plan = plan.Plan
pub type PlanError = plan.PlanError
pub type LowBits = plan.LowBits
pub type Coding = plan.Coding
pub type Costs = costs.Costs

pub type Refusal = out_of_range(number: Int) | full(count: Size)

Refusal is Shown {
  fn text(self) -> Text {
    match self {
      :out_of_range(number) => "{number} is outside the declared range"
      :full(count) => "there are more numbers than the declared count of {count}"
    }
  }
}

// It's unique so that a caller can't copy it by accident, which would double the memory.
pub unique type Sorter {
  pub readonly plan: Plan,
  pub readonly size: Size = 0,                                // how many numbers have been added
  pub readonly merges: Size = 0,                              // how many batches have been merged
  pub readonly added: ProofOnly<List<Int>> = proof_only([]),  // those numbers, for claims to name
  ring: Ring,
  held: Held,
  arrivals: Arrivals,
  batch_room: Int,
}
  // The buffer has exactly the promised bytes, and keeps them.
  claim @ring.size() * 8 == @plan.bytes()

  // Its codes and its arrivals are the numbers that were added, as many times as they were added.
  claim @held.is_in(@ring.contents())
  claim is_permutation(
    numbers_at(@plan.lowest, @held.offsets() + @arrivals.offsets(@ring.contents())),
    @added,
  )
  claim @size == @added.size,
    @size == @held.offsets().size + @arrivals.size,
    @merges <= @held.offsets().size

  // They keep to the plan.
  claim @size <= @plan.count, @held.keeps_to(@plan), @arrivals.bits == @plan.arrival_bits()
  claim every offset in @arrivals.offsets(@ring.contents()) { offset <= @plan.span() }

  // There's room for a batch until the count is reached, and any batch that fits can be merged.
  claim @arrivals.size <= @batch_room,
    @batch_room >= min(@plan.count - @held.offsets().size, @plan.least_batch())
  claim @held.can_merge(@plan, @batch_room)

// How many numbers have been added since the last merge.
pub spec fn Sorter.waiting(self) -> Int { @arrivals.size }

// Allocates `plan.bytes()`, which is all that the sorter will ever allocate.
pub fn Sorter.new(plan: Plan) -> Sorter {
  claim identical(result.plan, plan), result.added.size == 0
  claim result.merges == 0, result.waiting() == 0
  claim never panics
  claim terminates

  ring = Ring.new(plan.words)
  held = Held.new(plan, ring)
  Sorter {
    plan,
    batch_room: held.batch_room(plan, 0, ring),
    ring,
    held,
    arrivals: Arrivals.new(plan.arrival_bits()),
  }
}

// Adds a number, or refuses it and changes nothing. Most calls only store it, but one that finds
// the free space used up first merges the batch, in a pass over all the numbers.
pub fn Sorter.add(edit self, number: Int) fails Refusal {
  claim succeeds == (@plan.lowest <= number <= @plan.highest and old @size < @plan.count)
  claim if fails { identical(self, old self) } else { @size == old @size + 1 }
  claim if fails :out_of_range(refused) {
    refused == number and not (@plan.lowest <= number <= @plan.highest)
  }

  claim if fails :full(count) {
    count == @plan.count and @plan.lowest <= number <= @plan.highest
  }

  claim if succeeds { @added == old @added + [number] }
  claim identical(@plan, old @plan)
  claim never allocates
  claim never panics
  claim terminates

  // It only merges a full batch.
  claim if succeeds {
    if @merges == old @merges {
      @waiting() == (old self).waiting() + 1
    } else {
      @merges == old @merges + 1 and (old self).waiting() >= @plan.least_batch() and @waiting() == 1
    }
  }

  if number < @plan.lowest or number > @plan.highest { fail :out_of_range(number) }
  if @size >= @plan.count { fail :full(@plan.count) }

  if @arrivals.size >= @batch_room { @merge_arrivals() }
  @store(number)
}

// Calls `visit` with each number so far, lowest first, and stops if it fails. The numbers stay in
// the sorter, so you can read them again or add more.
pub fn Sorter.each_sorted<E>(edit self, visit: fn(Int) fails E) fails E {
  claim before visit_number(number, _) {
    in_order(old @added).get(visit_number.calls.size) == number
  }

  claim if succeeds { visit_number.calls.size == @size }
  claim @added == old @added, identical(@plan, old @plan)
  claim @waiting() == 0, @merges == old @merges + Int((old self).waiting() > 0)

  var reader = @read_all()

  // Rice codes have a loop of their own, since choosing the code for each number is a tenth slower.
  if reader is :rice(first) {
    var rice = copy first
    for done in 0..@size {
      // The reader holds the numbers that haven't been visited.
      invariant numbers_at(@plan.lowest, rice.ahead) == in_order(@added)[done..]

      visit_number(read_rice_number(edit rice, @ring, @plan.lowest), visit)
    }

    return
  }

  for done in 0..@size {
    // The reader holds the numbers that haven't been visited.
    invariant numbers_at(@plan.lowest, reader.ahead()) == in_order(@added)[done..]

    visit_number(read_number(edit reader, @ring, @plan.lowest), visit)
  }
}

// The same as `each_sorted`, but highest first. It's slower, since it decodes most numbers many
// times.
pub fn Sorter.each_highest_first<E>(edit self, visit: fn(Int) fails E) fails E {
  claim before visit_number(number, _) {
    in_order(old @added).reversed().get(visit_number.calls.size) == number
  }

  claim if succeeds { visit_number.calls.size == @size }
  claim @added == old @added, identical(@plan, old @plan)
  claim @waiting() == 0, @merges == old @merges + Int((old self).waiting() > 0)

  var reader = @read_all_backward()
  for done in 0..@size {
    // The reader holds the numbers that haven't been visited. If you add a script that never calls
    // this function, `stet prove` says that this line is "not proved" in that script. That's
    // harmless, since it's still proved in the programs that do call it.
    invariant numbers_at(@plan.lowest, reader.ahead()) == in_order(@added).reversed()[done..]

    visit_number(read_number_backward(edit reader, @ring, @plan.lowest), visit)
  }
}

// These mustn't be `inline`. A user's program has its own copy of each function that visits, and
// can't be released with a guard there that only this package's claims rule out.
fn read_number(edit reader: Cursor, ring: Ring, lowest: Int) -> Int {
  proved require reader.can_read(ring.contents()), reader.ahead().size > 0
  proved require lowest + reader.ahead()[0] <= Int.max_value()
  claim reader.can_read(ring.contents()), reader.ahead() == (old reader).ahead()[1..]
  claim result == lowest + (old reader).ahead()[0]

  number_at(lowest, reader.next(ring) else never)
}

fn read_rice_number(edit reader: rice_codes.Reader, ring: Ring, lowest: Int) -> Int {
  proved require reader.can_read(ring.contents()), reader.ahead.size > 0
  proved require lowest + reader.ahead[0] <= Int.max_value()
  claim reader.can_read(ring.contents()), reader.ahead == (old reader.ahead)[1..]
  claim result == lowest + (old reader.ahead)[0]

  _ = reader.advance(ring)
  number_at(lowest, reader.offset)
}

fn read_number_backward(edit reader: BackwardCursor, ring: Ring, lowest: Int) -> Int {
  proved require reader.can_read(ring.contents()), reader.ahead().size > 0
  proved require lowest + reader.ahead()[0] <= Int.max_value()
  claim reader.can_read(ring.contents()), reader.ahead() == (old reader).ahead()[1..]
  claim result == lowest + (old reader).ahead()[0]

  number_at(lowest, reader.next(ring) else never)
}

// Claims can't count the calls of a closure, but they can count these.
inline fn visit_number<E>(number: Int, visit: fn(Int) fails E) fails E { visit(number) }

// Turns the sorter into an iterator over its numbers, lowest first.
pub fn Sorter.into_sorted(take self) -> Numbers {
  claim result.remaining() == in_order(@added)
  claim never allocates
  claim never panics
  claim terminates

  reader = @read_all()
  Numbers { reader, lowest: @plan.lowest, ring: take @ring }
}

// Turns the sorter into an iterator over its numbers, highest first.
pub fn Sorter.into_highest_first(take self) -> HighestFirst {
  claim result.remaining() == in_order(@added).reversed()
  claim never allocates
  claim never panics
  claim terminates

  reader = @read_all_backward()
  HighestFirst { reader, lowest: @plan.lowest, ring: take @ring }
}

inline fn Sorter.store(edit self, number: Int) {
  proved require @plan.lowest <= number <= @plan.highest,
    @size < @plan.count,
    @arrivals.size < @batch_room
  claim @added == old @added + [number], @arrivals.size == old @arrivals.size + 1

  spec before = @ring.contents()
  spec offsets = @held.offsets() + @arrivals.offsets(before)
  proof @held.smaller_batch_can_merge(@plan, @arrivals.size + 1, @batch_room, before)
  offset = u64(i128(number) - @plan.lowest)
  @arrivals.push(edit @ring, offset)
  proof @held.is_undisturbed(@ring.contents(), before, @arrivals.words())
  proof one_more_number(@plan.lowest, offsets, offset, @added)
  @size += 1
  @added = proof_only(@added + [number])
}

// Merges any arrivals, and returns a reader of all the numbers.
fn Sorter.read_all(edit self) -> Cursor {
  claim result.can_read(@ring.contents()),
    numbers_at(@plan.lowest, result.ahead()) == in_order(@added)
  claim every offset in result.ahead() { @plan.lowest + offset <= Int.max_value() }
  claim @added == old @added, identical(@plan, old @plan)
  claim @waiting() == 0, @merges == old @merges + Int((old self).waiting() > 0)

  if @arrivals.size > 0 { @merge_arrivals() }
  proof @held.is_in_order(@plan, @ring.contents())
  proof has_one_order(numbers_at(@plan.lowest, @held.offsets()), @added)
  @held.cursor(@ring, proof_only(@plan))
}

// The same, with a reader that starts at the highest.
fn Sorter.read_all_backward(edit self) -> BackwardCursor {
  claim result.can_read(@ring.contents()),
    numbers_at(@plan.lowest, result.ahead()) == in_order(@added).reversed()
  claim every offset in result.ahead() { @plan.lowest + offset <= Int.max_value() }
  claim @added == old @added, identical(@plan, old @plan)
  claim @waiting() == 0, @merges == old @merges + Int((old self).waiting() > 0)

  start = @read_all()
  BackwardCursor.new(start, @size, @ring)
}

fn Sorter.merge_arrivals(edit self) {
  proved require @arrivals.size > 0
  claim @arrivals.size == 0, @merges == old @merges + 1

  spec before = @ring.contents()
  spec offsets = @held.offsets() + @arrivals.offsets(before)
  proof @held.smaller_batch_can_merge(@plan, @arrivals.size, @batch_room, before)
  @arrivals.sort(edit @ring)
  proof @held.is_undisturbed(@ring.contents(), before, @arrivals.words())
  proof widening_keeps_items(@arrivals.offsets(@ring.contents()), @arrivals.offsets(before))
  prove is_permutation(@held.offsets() + @arrivals.offsets(@ring.contents()), offsets)
  @held = @held.merged(edit @ring, @arrivals, @plan, @size)
  prove is_permutation(@held.offsets(), offsets)
  proof same_numbers(@plan.lowest, @held.offsets(), offsets, @added)
  @arrivals.clear()
  @batch_room = @held.batch_room(@plan, @size, @ring)
  @merges += 1
}

// Decodes the numbers one at a time, from the buffer that it took over from the sorter.
pub unique type Numbers { ring: Ring, reader: Cursor, lowest: Int }
  claim @reader.can_read(@ring.contents())
  claim every offset in @reader.ahead() { @lowest + offset <= Int.max_value() }

// The numbers that it has yet to give.
pub spec fn Numbers.remaining(self) -> [Int] { numbers_at(@lowest, @reader.ahead()) }

pub Numbers is Iterator {
  fn next(edit self) -> Int? {
    claim if result is some(number) {
      (old self).remaining() == [number] + @remaining()
    } else {
      (old self).remaining().size == 0 and @remaining().size == 0
    }

    claim never allocates
    claim never panics
    claim terminates

    number_at(@lowest, try @reader.next(@ring))
  }
}

// The same, from the highest number down. It's a type of its own so that `Numbers` stays small.
pub unique type HighestFirst { ring: Ring, reader: BackwardCursor, lowest: Int }
  claim @reader.can_read(@ring.contents())
  claim every offset in @reader.ahead() { @lowest + offset <= Int.max_value() }

// The numbers that it has yet to give.
pub spec fn HighestFirst.remaining(self) -> [Int] { numbers_at(@lowest, @reader.ahead()) }

pub HighestFirst is Iterator {
  fn next(edit self) -> Int? {
    claim if result is some(number) {
      (old self).remaining() == [number] + @remaining()
    } else {
      (old self).remaining().size == 0 and @remaining().size == 0
    }

    claim never allocates
    claim never panics
    claim terminates

    number_at(@lowest, try @reader.next(@ring))
  }
}

spec fn numbers_at(lowest: Int, offsets: [Int]) -> [Int] {
  opaque

  claim result.size == offsets.size
  claim every index in 0..result.size { result[index] == lowest + offsets[index] }

  offsets.map(offset => lowest + offset)
}

fn number_at(lowest: Int, offset: u64) -> Int {
  proved require lowest + offset <= Int.max_value()
  claim result == lowest + offset

  Int(i128(lowest) + i128(offset))
}

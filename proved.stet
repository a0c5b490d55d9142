// Laws about the package, which are only here to be proved.

import ./gapsort { Plan, Sorter }
import ./proofs/floor { is_near_floor, plan_is_near }
import ./proofs/lists { in_order }

spec fn is_declared(count: Size, lowest: Int, highest: Int, numbers: [Int]) -> Bool {
  numbers.size <= count and every number in numbers { lowest <= number <= highest }
}

// Any list within the count and range fits in any budget that a plan accepts, and comes back in
// order, with its duplicates.
pub fn sorts_every_list(plan: Plan, numbers: [Int]) -> List<Int> {
  claim succeeds == is_declared(plan.count, plan.lowest, plan.highest, numbers)
  claim if succeeds { result == numbers.sorted() }
  claim terminates

  var sorter = Sorter.new(plan)
  for done, number in numbers {
    invariant sorter.added == numbers[..done], identical(sorter.plan, plan)
    invariant is_declared(plan.count, plan.lowest, plan.highest, numbers[..done])

    sorter.add(number)
  }

  var rest = sorter.into_sorted(), found = List<Int>()
  while rest.next() is some(number) {
    // Each number moves from the front of the iterator to the end of the list.
    invariant found + rest.remaining() == in_order(numbers)
    decreases rest.remaining().size

    found.push(number)
  }

  proof in_order_is_sorted(numbers)
  found
}

proof fn in_order_is_sorted(numbers: [Int]) { claim numbers.sorted() == in_order(numbers) }

pub type Enough {}

// `each_sorted` hands the numbers to the closure itself, in order. When that fails, here at the
// `wanted`th number, it passes the failure on and visits no more. The sorter loses nothing.
pub fn visits_until_failure(edit sorter: Sorter, wanted: Int, edit seen: List<Int>) fails Enough {
  spec numbers = in_order(old sorter.added)

  require seen.is_empty()
  claim fails == (1 <= wanted <= numbers.size)
  claim seen == if fails { numbers[..wanted] } else { numbers }
  claim sorter.added == old sorter.added

  sorter.each_sorted(number => {
    invariant seen.size <= numbers.size, seen == numbers[..seen.size]
    invariant not (1 <= wanted <= seen.size)

    seen.push(number)
    if seen.size == wanted { fail Enough {} }
  })
}

// The same goes for `each_highest_first`, in the opposite order.
pub fn visits_highest_first_until_failure(edit sorter: Sorter, wanted: Int, edit seen: List<Int>)
    fails Enough {
  spec numbers = in_order(old sorter.added).reversed()

  require seen.is_empty()
  claim fails == (1 <= wanted <= numbers.size)
  claim seen == if fails { numbers[..wanted] } else { numbers }
  claim sorter.added == old sorter.added

  sorter.each_highest_first(number => {
    invariant seen.size <= numbers.size, seen == numbers[..seen.size]
    invariant not (1 <= wanted <= seen.size)

    seen.push(number)
    if seen.size == wanted { fail Enough {} }
  })
}

pub data Readings { lowest_first: List<Int>, highest_first: List<Int>, from_iterator: List<Int> }

// Reading highest first, in either way, gives just what reading lowest first does, in the opposite
// order. Earlier visits, in either direction and wherever they stopped, make no difference.
pub fn reads_both_ways(take sorter: Sorter, wanted_up: Int, wanted_down: Int) -> Readings {
  claim result.lowest_first == in_order(old sorter.added)
  claim result.highest_first == result.lowest_first.reversed()
  claim result.from_iterator == result.highest_first

  var seen_up = List<Int>(), seen_down = List<Int>()
  visits_until_failure(edit sorter, wanted_up, edit seen_up) catch _ {}
  visits_highest_first_until_failure(edit sorter, wanted_down, edit seen_down) catch _ {}

  var lowest_first = List<Int>(), highest_first = List<Int>()
  visits_until_failure(edit sorter, 0, edit lowest_first) catch _ {}
  visits_highest_first_until_failure(edit sorter, 0, edit highest_first) catch _ {}

  var rest = sorter.into_highest_first(), from_iterator = List<Int>()
  while rest.next() is some(number) {
    invariant from_iterator + rest.remaining() == highest_first
    decreases rest.remaining().size

    from_iterator.push(number)
  }

  Readings { lowest_first, highest_first, from_iterator }
}

// The default budget of either plan takes in any list in at most 256 merges, counting the one
// before it's read.
pub fn merges_to_sort(
  count: Size,
  lowest: Int,
  highest: Int,
  is_tight: Bool,
  numbers: [Int],
) -> Size {
  claim succeeds == (lowest <= highest and is_declared(count, lowest, highest, numbers))
  claim if succeeds { min(numbers.size, 1) <= result <= 256 }
  claim terminates

  plan = if is_tight {
    Plan.tight(count, lowest, highest)
  } else {
    Plan.new(count, lowest, highest)
  }

  var sorter = Sorter.new(plan)
  for done, number in numbers {
    invariant sorter.size == done, identical(sorter.plan, plan)
    invariant sorter.merges * plan.least_batch() + sorter.waiting() <= sorter.size
    invariant sorter.merges == 0 or sorter.waiting() > 0

    sorter.add(number)
  }

  prove sorter.merges < 256
  sorter.each_sorted(_ => {})
  sorter.merges
}

// Whatever integers a caller asks with, it gets a plan or a failure that it can catch. So it does
// for any budget that it then tries.
pub fn answers_every_request(
  count: Int,
  lowest: Int,
  highest: Int,
  is_tight: Bool,
  budget: Int,
) -> Plan {
  claim succeeds == (0 <= count <= 1 << 56 and lowest <= highest)
  claim never panics
  claim terminates

  plan = if is_tight {
    Plan.tight(count, lowest, highest)
  } else {
    Plan.new(count, lowest, highest)
  }

  plan.with_bytes(budget) catch _ { plan }
}

// A tight plan's least budget is at most 1.01 times the floor, plus 256 bytes, for every count.
pub fn least_tight_bytes(count: Size, lowest: Int, highest: Int) -> Int {
  claim succeeds == (lowest <= highest)
  claim if succeeds { is_near_floor(result * 8, 256 * 8, count, highest - lowest) }

  plan = Plan.tight(count, lowest, highest)
  proof plan_is_near(plan)
  plan.least_bytes()
}

// A visit can't claim these itself, since its caller's closure may allocate, panic or hang.
pub fn reading_ends_without_allocating(edit sorter: Sorter) {
  claim never allocates
  claim never panics
  claim terminates

  sorter.each_sorted(_ => {})
  sorter.each_highest_first(_ => {})
}

// Laws about the package, which are only here to be proved.

import ./gapsort { Plan, Sorter }
import ./lists { in_order }

// Any list within the count and range fits in any budget that a plan accepts, and comes back in
// order, with its duplicates.
pub fn sorts_every_list(plan: Plan, numbers: [Int]) -> List<Int> {
  spec is_declared = numbers.size <= plan.count
    and every number in numbers { plan.lowest <= number <= plan.highest }

  claim succeeds == is_declared
  claim if succeeds { result == numbers.sorted() }
  claim terminates

  var sorter = Sorter.new(plan)
  for done, number in numbers {
    invariant sorter.added == numbers[..done], identical(sorter.plan, plan)

    sorter.add(number)
  }

  var rest = sorter.into_sorted(), found = List<Int>()
  while rest.next() is some(number) {
    // Each number moves from the front of the iterator to the end of the list.
    invariant found + rest.remaining() == in_order(numbers)
    decreases rest.remaining().size

    found.push(number)
  }

  proof in_order_is_sorted(numbers)
  found
}

proof fn in_order_is_sorted(numbers: [Int]) { claim numbers.sorted() == in_order(numbers) }

// The default budget takes in any list in at most 256 merges, counting the one before it's read.
pub fn merges_to_sort(count: Size, lowest: Int, highest: Int, numbers: [Int]) -> Size {
  claim if succeeds { result <= 256 }
  claim terminates

  plan = Plan.new(count, lowest, highest)
  var sorter = Sorter.new(plan)
  for number in numbers {
    invariant sorter.merges * plan.least_batch() + sorter.waiting() <= sorter.size
    invariant sorter.merges == 0 or sorter.waiting() > 0

    sorter.add(number)
  }

  prove sorter.merges < 256
  sorter.each_sorted(_ => {})
  sorter.merges
}

// `each_sorted` can't claim these itself, since its caller's closure may allocate, panic or hang.
pub fn reading_ends_without_allocating(edit sorter: Sorter) {
  claim never allocates
  claim never panics
  claim terminates

  sorter.each_sorted(_ => {})
}

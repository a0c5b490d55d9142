// Lets measure.c hold a sorter, so that it can see the memory that each call takes.
import gapsort { Plan, Sorter }

pub unique type Handle { sorter: Sorter }

export fn Handle.new(count: Size, lowest: Int, highest: Int, is_tight: Bool) -> Handle {
  usual = Plan.new(count, lowest, highest) catch _ { panic("an empty range") }
  tight = Plan.tight(count, lowest, highest) catch _ { panic("an empty range") }
  Handle { sorter: Sorter.new(if is_tight { tight } else { usual }) }
}

export fn Handle.bytes(self) -> Int { @sorter.plan.bytes() }

export fn Handle.add(edit self, number: Int) {
  @sorter.add(number) catch e { panic("{e}") }
}

export fn Handle.count_sorted(edit self) -> Int {
  var count = 0
  @sorter.each_sorted(_ => count += 1)
  count
}

export fn Handle.count_highest_first(edit self) -> Int {
  var count = 0
  @sorter.each_highest_first(_ => count += 1)
  count
}

// The iterator is on the stack, even while the last batch is sorted.
export fn Handle.count_by_iterator(take self) -> Int {
  var count = 0
  for _ in (take @sorter).into_highest_first() { count += 1 }
  count
}

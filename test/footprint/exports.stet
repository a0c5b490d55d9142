// Lets measure.c hold a sorter, so that it can see the memory that each call takes.
import gapsort { Plan, Sorter }

pub unique type Held { sorter: Sorter }

export fn Held.new(count: Size, lowest: Int, highest: Int) -> Held {
  Held { sorter: Sorter.new(Plan.new(count, lowest, highest) catch _ { panic("an empty range") }) }
}

export fn Held.bytes(self) -> Int { @sorter.plan.bytes() }

export fn Held.add(edit self, number: Int) {
  @sorter.add(number) catch e { panic("{e}") }
}

export fn Held.count_sorted(edit self) -> Int {
  var count = 0
  @sorter.each_sorted(_ => count += 1)
  count
}

// A program of a user's, for test/importer.sh to release. It has to call every public function.
import gapsort { Plan, Sorter }

type Found { number: Int }

fn first_above(edit sorter: Sorter, limit: Int) -> Int? {
  sorter.each_sorted(number => if number > limit { fail Found { number } }) catch found {
    return found.number
  }

  none
}

fn main() {
  usual = Plan.new(4, -10, 100)
  plan = usual.with_bytes(usual.least_bytes())
  Console.print("{plan.bytes()} bytes")

  var sorter = Sorter.new(plan)
  for number in [42, 7, 42] { sorter.add(number) }
  sorter.each_sorted(number => Console.print("visited {number}"))
  sorter.each_highest_first(number => Console.print("down to {number}"))
  if first_above(edit sorter, 7) is some(number) { Console.print("found {number}") }

  sorter.add(-10)
  var numbers = sorter.into_sorted()
  if numbers.next() is some(number) { Console.print("lowest {number}") }
  for number in take numbers { Console.print("then {number}") }

  for highest in [9, 99_999] {
    tight = Plan.tight(1000, 0, highest)
    var small = Sorter.new(tight)
    for number in [9, 3] { small.add(number) }
    if tight != Plan.new(1000, 0, highest) {
      small.each_sorted(number => Console.print("tight {number}"))
    }

    for number in small.into_highest_first() { Console.print("best {number}") }
  }
}

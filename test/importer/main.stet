// A program of a user's, for test/importer.sh to release.
import gapsort { Plan, Sorter }

fn main() {
  var sorter = Sorter.new(Plan.new(3, 0, 99))
  for number in [42, 7, 42] { sorter.add(number) }
  sorter.each_sorted(number => Console.print("{number}"))
}

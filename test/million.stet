// Sorts a million numbers of several kinds, checks each against a plain sort, and prints the times.
import gapsort { Plan, Sorter }
import random

const count = 1_000_000

data Mismatch { name: Text }

// Tries the default budget, and then the least.
fn measure(name: Str, numbers: [Int], lowest: Int, highest: Int) {
  expected = numbers.sorted()
  usual = Plan.new(numbers.size, lowest, highest)
  for plan in [usual, usual.with_bytes(usual.least_bytes())] {
    var found = List.filled(numbers.size, 0)
    found.clear()

    start = Clock.monotonic()
    var sorter = Sorter.new(plan)
    for number in numbers { sorter.add(number) }
    sorter.each_sorted(number => found.push(number))
    elapsed = Clock.monotonic() - start

    if found != expected { fail Mismatch { name } }
    Console.print("{name}: {plan.bytes()} bytes, {sorter.merges} merges, {elapsed.ms()} ms")
  }
}

fn main() {
  var rng = random.new(1)
  eight_digits = List.filled_by(count, _ => rng.below(100_000_000))
  measure("eight digits", eight_digits, 0, 99_999_999)
  measure("rising", eight_digits.sorted(), 0, 99_999_999)
  measure("falling", eight_digits.sorted().reversed(), 0, 99_999_999)
  measure("longest codes", eight_digits.map(number => number / 64 * 64), 0, 99_999_999)
  measure("both ends", eight_digits.map(number => number % 2 * 99_999_999), 0, 99_999_999)
  measure("16 bits", List.filled_by(count, _ => rng.below(1 << 16)), 0, (1 << 16) - 1)
  measure("six digits", List.filled_by(count, _ => rng.below(1_000_000)), 0, 999_999)
  measure("32 bits", List.filled_by(count, _ => rng.below(1 << 32)), 0, (1 << 32) - 1)
  measure(
    "64 bits",
    List.filled_by(count, _ => Int.wrap(rng.next())),
    Int.min_value(),
    Int.max_value(),
  )
}

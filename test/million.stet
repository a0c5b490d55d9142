// Sorts a million numbers of several kinds, checks each against a plain sort, and prints the times.
import gapsort { Plan, Sorter }
import random

const count = 1_000_000

data Mismatch { name: Text }

// Tries a plan's default budget, and then its least.
fn measure(name: Str, numbers: [Int], usual: Plan) {
  for plan in [usual, usual.with_bytes(usual.least_bytes())] { measure_budget(name, numbers, plan) }
}

fn measure_both(name: Str, numbers: [Int], lowest: Int, highest: Int) {
  measure(name, numbers, Plan.new(count, lowest, highest))
  measure("{name}, tight", numbers, Plan.tight(count, lowest, highest))
}

fn measure_budget(name: Str, numbers: [Int], plan: Plan) {
  var found = List.filled(numbers.size, 0)
  found.clear()

  start = Clock.monotonic()
  var sorter = Sorter.new(plan)
  for number in numbers { sorter.add(number) }
  sorter.each_sorted(number => found.push(number))
  elapsed = Clock.monotonic() - start

  if found != numbers.sorted() { fail Mismatch { name } }

  var descending = List<Int>()
  turn = Clock.monotonic()
  sorter.each_highest_first(number => descending.push(number))
  backward = Clock.monotonic() - turn

  if descending != found.reversed() { fail Mismatch { name: "{name}, highest first" } }
  Console.print("{name}: {plan.bytes()} bytes, {sorter.merges} merges, {elapsed.ms()} ms")
  Console.print("  then highest first: {backward.ms()} ms")
}

fn main() {
  var rng = random.new(1)
  eight_digits = List.filled_by(count, _ => rng.below(100_000_000))
  usual = Plan.new(count, 0, 99_999_999)
  measure_both("eight digits", eight_digits, 0, 99_999_999)
  measure("rising", eight_digits.sorted(), usual)
  measure("falling", eight_digits.sorted().reversed(), usual)
  measure("longest codes", eight_digits.map(number => number / 64 * 64), usual)
  measure("both ends", eight_digits.map(number => number % 2 * 99_999_999), usual)
  measure_both("16 bits", List.filled_by(count, _ => rng.below(1 << 16)), 0, (1 << 16) - 1)
  measure(
    "six digits",
    List.filled_by(count, _ => rng.below(1_000_000)),
    Plan.new(count, 0, 999_999),
  )
  measure_both("32 bits", List.filled_by(count, _ => rng.below(1 << 32)), 0, (1 << 32) - 1)
  measure_both(
    "64 bits",
    List.filled_by(count, _ => Int.wrap(rng.next())),
    Int.min_value(),
    Int.max_value(),
  )
  measure_both("percentages", List.filled_by(count, _ => rng.below(101)), 0, 100)

  tight = Plan.tight(count, 0, 99_999_999)
  least = tight.with_bytes(tight.least_bytes())
  outlier = List.filled(count - 1, 0) + [99_999_999]
  measure_budget("late outlier, tight", outlier, least)
  multiples =
    List.filled_by(count, at => if at == 0 { 99_999_999 } else { eight_digits[at] / 64 * 64 })
  measure_budget("multiples of 64, tight", multiples, least)
  measure_budget(
    "even steps down, tight",
    List.filled_by(count, at => 99_999_900 - 100 * at),
    least,
  )
}

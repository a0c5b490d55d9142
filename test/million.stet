// Sorts a million numbers of several kinds, checks each against a plain sort, and prints the times.
import gapsort { Plan }
import random
import ./support/timing { both_budgets, check_sort }

const count = 1_000_000

// Tries a plan's default budget, and then its least.
fn measure(name: Str, numbers: [Int], usual: Plan) {
  for plan in both_budgets(usual) { check_sort(name, numbers, plan) }
}

fn measure_both(name: Str, numbers: [Int], lowest: Int, highest: Int) {
  measure(name, numbers, Plan.new(count, lowest, highest))
  measure("{name}, tight", numbers, Plan.tight(count, lowest, highest))
}

fn main() {
  var rng = random.new(1)
  eight_digits = List.filled_by(count, _ => rng.below(100_000_000))
  usual = Plan.new(count, 0, 99_999_999)
  measure_both("eight digits", eight_digits, 0, 99_999_999)
  measure("rising", eight_digits.sorted(), usual)
  measure("falling", eight_digits.sorted().reversed(), usual)
  measure("longest codes", eight_digits.map(number => number / 64 * 64), usual)
  measure("both ends", eight_digits.map(number => number % 2 * 99_999_999), usual)
  measure_both("16 bits", List.filled_by(count, _ => rng.below(1 << 16)), 0, (1 << 16) - 1)
  measure(
    "six digits",
    List.filled_by(count, _ => rng.below(1_000_000)),
    Plan.new(count, 0, 999_999),
  )
  measure_both("32 bits", List.filled_by(count, _ => rng.below(1 << 32)), 0, (1 << 32) - 1)
  measure_both(
    "64 bits",
    List.filled_by(count, _ => Int.wrap(rng.next())),
    Int.min_value(),
    Int.max_value(),
  )
  measure_both("percentages", List.filled_by(count, _ => rng.below(101)), 0, 100)

  tight = Plan.tight(count, 0, 99_999_999)
  least = tight.with_bytes(tight.least_bytes())
  outlier = List.filled(count - 1, 0) + [99_999_999]
  check_sort("late outlier, tight", outlier, least)
  multiples =
    List.filled_by(count, at => if at == 0 { 99_999_999 } else { eight_digits[at] / 64 * 64 })
  check_sort("multiples of 64, tight", multiples, least)
  check_sort("even steps down, tight", List.filled_by(count, at => 99_999_900 - 100 * at), least)
}

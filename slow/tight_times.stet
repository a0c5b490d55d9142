// Checks that a tight plan sorts a million numbers in under ten seconds in its default budget, and
// under a minute in its least, across the ranges. It takes about four minutes.
//
//   stet build slow/tight_times.stet -o tmp/tight_times && tmp/tight_times
import gapsort { Plan }
import random
import ../test/support/timing { check_sort }

const count = 1_000_000

// The slowest ranges are those with about as many values as numbers.
const spans = [
  0,
  1,
  100,
  256,
  5000,
  65_536,
  300_000,
  600_000,
  900_000,
  1_100_000,
  1_500_000,
  4_000_000,
  99_999_999,
  1 << 32,
  1 << 62,
]

fn main() {
  var rng = random.new(1)
  for span in spans {
    scattered = List.filled_by(count, _ => rng.below(span + 1))
    shapes = [
      ("scattered", scattered),
      ("falling", scattered.sorted().reversed()),
      ("both ends", scattered.map(number => number % 2 * span)),
    ]

    plan = Plan.tight(count, 0, span)
    for (shape, numbers) in shapes {
      check_sort("{shape}, 0 to {span}", numbers, plan, 10s)
      check_sort("{shape}, 0 to {span}", numbers, plan.with_bytes(plan.least_bytes()), 1m)
    }
  }
}

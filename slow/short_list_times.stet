// Checks the limits on a thousand numbers in a tight plan, across the ranges: five seconds with a
// visit after each in a plan for a million, and ten with one read in a plan for up to a billion.
// It takes a minute or two.
//
//   stet build slow/short_list_times.stet -o tmp/short_list_times && tmp/short_list_times
import gapsort { Plan }
import random
import ../test/support/timing { Direction, check_one_read, check_scoreboard }

// These are for a count of a million, and grow with the count.
const spans = [0, 100, 3000, 10_000, 30_000, 200_000, 900_000, 999_999, 1_100_000, 45_000_000]

// The longest gap is the slowest to decode, so it's put where each read passes it most often.
fn shapes(span: Int) -> List<(Text, List<Int>)> {
  var rng = random.new(span)
  [
    ("scattered", List.filled_by(1000, _ => rng.below(span + 1))),
    ("all highest", List.filled(1000, span)),
    ("nine highest", List.filled(9, span) + List.filled(991, 0)),
  ]
}

fn main() {
  for direction in Direction.all {
    for span in spans[..] + [1 << 62] {
      for (shape, scores) in shapes(span) {
        _ = check_scoreboard(shape, Plan.tight(1_000_000, 0, span), scores, direction)
      }
    }

    for scale in [30, 1000] {
      for span in spans.map(span => span * scale) + [10_000, 1 << 62] {
        for (shape, numbers) in shapes(span) {
          _ = check_one_read(shape, Plan.tight(1_000_000 * scale, 0, span), numbers, direction)
        }
      }
    }
  }
}

// Checks that reading a million numbers highest first takes at most two seconds longer than reading
// them lowest first, by a visit or an iterator, in either plan. It takes about a minute.
//
//   stet build slow/highest_first_times.stet -o tmp/highest_first_times && tmp/highest_first_times
import gapsort { Plan, Sorter }
import random
import ../test/support/timing { Mismatch, TooSlow }

const count = 1_000_000
const spans = [0, 100, 65_536, 600_000, 900_000, 1_100_000, 4_000_000, 99_999_999, 1 << 32, 1 << 62]

// The codes are the same in any budget, so this takes one that needs few merges.
fn check(name: Str, numbers: [Int], plan: Plan) {
  var sorter = Sorter.new(plan.with_bytes(plan.bytes() + 8 * count))
  for number in numbers { sorter.add(number) }

  // This makes the last merge, so that none of the times includes it.
  sorter.each_sorted(_ => {})

  var ascending = List<Int>(), visited = List<Int>()
  start = Clock.monotonic()
  sorter.each_sorted(number => ascending.push(number))
  after_ascending = Clock.monotonic()
  sorter.each_highest_first(number => visited.push(number))
  after_visit = Clock.monotonic()
  iterated = sorter.into_highest_first().list()
  iterator = Clock.monotonic() - after_visit
  (usual, visit) = (after_ascending - start, after_visit - after_ascending)

  Console.print("{name}: {usual.ms()} ms up, {visit.ms()} ms down, {iterator.ms()} ms by iterator")
  if visited != numbers.sorted().reversed() or iterated != visited { fail Mismatch { name } }
  if visit > usual + 2s or iterator > usual + 2s { fail TooSlow { name } }
}

fn main() {
  var rng = random.new(1)
  for span in spans {
    scattered = List.filled_by(count, _ => rng.below(span + 1))

    // Some numbers are decoded more often than others, so the longest gap is put in several places.
    shapes = [
      ("scattered", scattered),
      ("both ends", scattered.map(number => number % 2 * span)),
      ("all highest", List.filled(count, span)),
      ("mostly highest", scattered[..1000] + List.filled(count - 1000, span)),
    ]

    for (shape, numbers) in shapes {
      check("{shape}, 0 to {span}", numbers, Plan.new(count, 0, span))
      check("{shape}, 0 to {span}, tight", numbers, Plan.tight(count, 0, span))
    }
  }
}

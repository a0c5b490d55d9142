// Checks that a tight plan is quick with a thousand numbers, however many it was made for.
// slow/short_list_times.stet makes the same checks across the ranges.
import gapsort { Plan, Sorter }

pub type Direction = lowest_first | highest_first

data Mismatch { name: Text }
data TooSlow { name: Text }
type Enough {}

fn both_budgets(plan: Plan) -> List<Plan> { [plan, plan.with_bytes(plan.least_bytes())] }

// Visits the numbers, and stops at the `most`th.
fn visited(edit sorter: Sorter, direction: Direction, most: Size) -> List<Int> {
  var seen = List<Int>()
  match direction {
    :lowest_first => sorter.each_sorted(number => note(edit seen, number, most))
    :highest_first => sorter.each_highest_first(number => note(edit seen, number, most))
  } catch _ {}

  seen
}

fn note(edit seen: List<Int>, number: Int, most: Size) {
  seen.push(number)
  if seen.size == most { fail Enough {} }
}

fn plainly_sorted(numbers: [Int], direction: Direction) -> List<Int> {
  if direction is :lowest_first { numbers.sorted() } else { numbers.sorted().reversed() }
}

fn check_time(name: Str, plan: Plan, elapsed: Duration, limit: Duration) {
  Console.print("{name}, {plan.count} to {plan.highest} in {plan.bytes()} bytes: {elapsed.ms()} ms")
  if elapsed >= limit { fail TooSlow { name } }
}

// Visits the first ten after each add, in both budgets, and returns the last ten that it saw.
pub fn check_scoreboard(name: Str, tight: Plan, scores: [Int], direction: Direction) -> List<Int> {
  var board = List<Int>()
  for plan in both_budgets(tight) {
    start = Clock.monotonic()
    var sorter = Sorter.new(plan)
    for score in scores {
      sorter.add(score)
      board = visited(edit sorter, direction, 10)
    }

    check_time("{name}, scoreboard {direction.name}", plan, Clock.monotonic() - start, 5s)
    if board != plainly_sorted(scores, direction).first_items(10) { fail Mismatch { name } }
  }

  board
}

// Adds the numbers and reads them once, in both budgets, and returns what it read.
pub fn check_one_read(name: Str, tight: Plan, numbers: [Int], direction: Direction) -> List<Int> {
  var found = List<Int>()
  for plan in both_budgets(tight) {
    start = Clock.monotonic()
    var sorter = Sorter.new(plan)
    for number in numbers { sorter.add(number) }
    found = visited(edit sorter, direction, numbers.size)

    check_time("{name}, one read {direction.name}", plan, Clock.monotonic() - start, 10s)
    if found != plainly_sorted(numbers, direction) { fail Mismatch { name } }
  }

  found
}

fn multiples(step: Int, highest: Int) -> List<Int> {
  List.filled_by(1000, index => (index + 1) * step % (highest + 1))
}

fn main() {
  name = "multiples"
  boards = [(900_000, [899_741, 898_212, 897_952]), (200_000, [199_917, 199_650, 199_566])]
  for (highest, leaders) in boards {
    plan = Plan.tight(1_000_000, 0, highest)
    board = check_scoreboard(name, plan, multiples(618_033, highest), :highest_first)
    if board[..3] != leaders { fail Mismatch { name } }
  }

  large = Plan.tight(1_000_000_000, 0, 900_000_000)
  numbers = multiples(618_033_989, 900_000_000)
  rising = check_one_read(name, large, numbers, :lowest_first)
  falling = check_one_read(name, large, numbers, :highest_first)
  ends = rising[..2] + rising[998..]
  if ends != [659_584, 1_919_277, 898_740_308, 899_399_892] or falling != rising.reversed() {
    fail Mismatch { name }
  }
}

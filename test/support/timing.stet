// The timed checks that the scripts in test/ and slow/ share. Each compares what a sorter gives
// with a plain sort.
import gapsort { Plan, Sorter }

pub data Mismatch { name: Text }
pub data TooSlow { name: Text }

pub fn both_budgets(plan: Plan) -> List<Plan> { [plan, plan.with_bytes(plan.least_bytes())] }

// ---- A whole list ----

// Sorts the numbers, reads them in both directions, and prints the times. A limit is on adding them
// and reading them lowest first.
pub fn check_sort(name: Str, numbers: [Int], plan: Plan, limit: Duration? = none) {
  var found = List.filled(numbers.size, 0)
  found.clear()

  start = Clock.monotonic()
  var sorter = Sorter.new(plan)
  for number in numbers { sorter.add(number) }
  sorter.each_sorted(number => found.push(number))
  elapsed = Clock.monotonic() - start

  if found != numbers.sorted() { fail Mismatch { name } }

  var descending = List<Int>()
  turn = Clock.monotonic()
  sorter.each_highest_first(number => descending.push(number))
  backward = Clock.monotonic() - turn

  if descending != found.reversed() { fail Mismatch { name: "{name}, highest first" } }
  Console.print("{name}: {plan.bytes()} bytes, {sorter.merges} merges, {elapsed.ms()} ms")
  Console.print("  then highest first: {backward.ms()} ms")
  if limit is some(most) and elapsed >= most { fail TooSlow { name } }
}

// ---- A few numbers, in a plan for many ----

pub type Direction = lowest_first | highest_first
type Enough {}

// Visits the numbers, and stops at the `most`th.
fn visited(edit sorter: Sorter, direction: Direction, most: Size) -> List<Int> {
  var seen = List<Int>()
  match direction {
    :lowest_first => sorter.each_sorted(number => note(edit seen, number, most))
    :highest_first => sorter.each_highest_first(number => note(edit seen, number, most))
  } catch _ {}

  seen
}

fn note(edit seen: List<Int>, number: Int, most: Size) {
  seen.push(number)
  if seen.size == most { fail Enough {} }
}

fn plainly_sorted(numbers: [Int], direction: Direction) -> List<Int> {
  if direction is :lowest_first { numbers.sorted() } else { numbers.sorted().reversed() }
}

fn check_time(name: Str, plan: Plan, elapsed: Duration, limit: Duration) {
  Console.print("{name}, {plan.count} to {plan.highest} in {plan.bytes()} bytes: {elapsed.ms()} ms")
  if elapsed >= limit { fail TooSlow { name } }
}

// Visits the first ten after each add, in both budgets, and returns the last ten that it saw.
pub fn check_scoreboard(name: Str, tight: Plan, scores: [Int], direction: Direction) -> List<Int> {
  var board = List<Int>()
  for plan in both_budgets(tight) {
    start = Clock.monotonic()
    var sorter = Sorter.new(plan)
    for score in scores {
      sorter.add(score)
      board = visited(edit sorter, direction, 10)
    }

    check_time("{name}, scoreboard {direction.name}", plan, Clock.monotonic() - start, 5s)
    if board != plainly_sorted(scores, direction).first_items(10) { fail Mismatch { name } }
  }

  board
}

// Adds the numbers and reads them once, in both budgets, and returns what it read.
pub fn check_one_read(name: Str, tight: Plan, numbers: [Int], direction: Direction) -> List<Int> {
  var found = List<Int>()
  for plan in both_budgets(tight) {
    start = Clock.monotonic()
    var sorter = Sorter.new(plan)
    for number in numbers { sorter.add(number) }
    found = visited(edit sorter, direction, numbers.size)

    check_time("{name}, one read {direction.name}", plan, Clock.monotonic() - start, 10s)
    if found != plainly_sorted(numbers, direction) { fail Mismatch { name } }
  }

  found
}

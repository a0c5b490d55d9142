import random
import ./early_gaps
import ./helpers { PlanKind, items_in }

// ---- Helpers ----

type Count = Int where 0 <= it <= 2000
type Found { number: Int }
type Step = add(i8) | read_all | read_highest_first

// The test that calls this runs with an ordinary plan and a tight one, in two budgets each.
fn each_sorter_of(numbers: [Int], count: Size, lowest: Int, highest: Int) -> Sorter {
  plan = each(PlanKind.all).plan(count, lowest, highest)
  var sorter = Sorter.new(plan.with_bytes(each(plan.bytes(), plan.least_bytes())))
  for number in numbers { sorter.add(number) }
  sorter
}

fn numbers_so_far(edit sorter: Sorter) -> List<Int> {
  var numbers = List<Int>()
  sorter.each_sorted(number => numbers.push(number))
  numbers
}

fn highest_first(edit sorter: Sorter) -> List<Int> {
  var numbers = List<Int>()
  sorter.each_highest_first(number => numbers.push(number))
  numbers
}

// A merge or a read takes a step for each of these, besides one for each word.
fn items_in_code(sorter: Sorter) -> Int {
  match sorter.held {
    :rice(_) => sorter.size
    :gaps(stack) | :early_gaps(stack) | :counts(stack) => items_in(stack, sorter.ring).size
  }
}

// The plain version is a List and its `sorted`. The least budget leaves no bit to spare.
fn expect_sorts(numbers: [Int], lowest: Int, highest: Int) {
  expected = numbers.sorted()
  for kind in PlanKind.all {
    plan = kind.plan(numbers.size, lowest, highest)
    for budget in [plan.least_bytes(), plan.bytes(), 3 * plan.bytes()] {
      var sorter = Sorter.new(plan.with_bytes(budget))
      for number in numbers { sorter.add(number) }
      expect highest_first(edit sorter) == expected.reversed()
      numbers_out = sorter.into_sorted()
      expect numbers_out.ring.size() * 8 == budget
      expect numbers_out.list() == expected
    }
  }
}

type Shape = scattered | all_lowest | all_highest | both_ends | longest_codes | late_outlier
type Order = rising | falling | as_made

// `longest_codes` has only gaps whose low bits are zero, and reaches the top of the range, so it
// takes every bit that the plan allows. `late_outlier` adds all of its zeros in the last merge.
fn offsets_in(shape: Shape, plan: Plan, seed: Int) -> List<u64> {
  var rng = random.new(seed)
  span = plan.span()
  List.filled_by(plan.count, index => {
    anywhere = u64(i128(rng.next()) % (i128(span) + 1))
    match shape {
      :scattered => anywhere
      :all_lowest => 0
      :all_highest => span
      :both_ends => if anywhere > span / 2 { span } else { 0 }
      :longest_codes => if index == 0 { span } else { anywhere >> plan.low_bits << plan.low_bits }
      :late_outlier => if index == plan.count - 1 { span } else { 0 }
    }
  })
}

fn numbers_in(shape: Shape, order: Order, plan: Plan, seed: Int) -> List<Int> {
  numbers = offsets_in(shape, plan, seed).map(offset => Int(i128(offset) + plan.lowest))
  match order {
    :rising => numbers.sorted()
    :falling => numbers.sorted().reversed()
    :as_made => numbers
  }
}

// ---- Sorting ----

test "numbers come back in order, with their duplicates" {
  var sorter = Sorter.new(Plan.new(6, -10, 100))
  for number in [42, -10, 100, 7, 42, 0] { sorter.add(number) }
  expect sorter.into_sorted().list() == [-10, 0, 7, 42, 42, 100]
}

test "a sorter may be empty" {
  expect_sorts([], 0, 0)
  expect_sorts([], Int.min_value(), Int.max_value())
}

test "any list is sorted, in its own range and in the widest" (numbers: List<Int>) {
  expect_sorts(numbers, numbers.min() else 0, numbers.max() else 0)
  expect_sorts(numbers, Int.min_value(), Int.max_value())
}

test "a sorter agrees with a plain list, step by step" (
  count: u8,
  a: i8,
  b: i8,
  steps: List<Step>,
) {
  (lowest, highest) = (min(a, b), max(a, b))
  plan = each(PlanKind.all).plan(count, lowest, highest)
  var sorter = Sorter.new(plan.with_bytes(plan.least_bytes())), model = List<Int>()
  for step in steps {
    match step {
      :add(number) => if number < lowest or number > highest {
        expect sorter.add(number) fails :out_of_range(_)
      } else if model.size == count {
        expect sorter.add(number) fails :full(_)
      } else {
        sorter.add(number)
        model.push(number)
      }
      :read_all => expect numbers_so_far(edit sorter) == model.sorted()
      :read_highest_first => expect highest_first(edit sorter) == model.sorted().reversed()
    }

    expect sorter.size == model.size
  }

  expect sorter.into_sorted().list() == model.sorted()
}

test "a million percentages come back from a tight plan" {
  var sorter = Sorter.new(Plan.tight(1_000_000, 0, 100)), expected = List<Int>()
  for index in 0..1_000_000 { sorter.add(index % 101) }
  for percentage in 0..100 { expected.grow_by(9901, percentage) }
  expected.grow_by(9900, 100)
  expect numbers_so_far(edit sorter) == expected and sorter.merges <= 256
}

test "a tight plan holds both ends of Int" {
  (lowest, highest) = (Int.min_value(), Int.max_value())
  plan = Plan.tight(1_000_000, lowest, highest)
  var sorter = Sorter.new(plan.with_bytes(plan.least_bytes()))
  for number in [highest, 0, lowest, highest] { sorter.add(number) }
  expect sorter.into_sorted().list() == [lowest, 0, highest, highest]
}

test "a range may hold just the highest integer" {
  highest = Int.max_value()
  var sorter = each_sorter_of([], 1000, highest, highest)
  expect sorter.add(highest - 1) fails :out_of_range(refused) and refused == highest - 1
  for _ in 0..1000 { sorter.add(highest) }
  expect numbers_so_far(edit sorter) == List.filled(1000, highest)
  expect highest_first(edit sorter) == List.filled(1000, highest)
}

// ---- Fitting the budget ----

test "awkward lists fit, in every order and with every width of range" {
  shape = each(Shape.all)
  order = each(Order.all)
  for width in 0..=64 {
    lowest = Int.min_value()
    highest = Int(i128(lowest) + (i128(1) << width) - 1)
    plan = Plan.new(100 + width, lowest, highest)
    expect_sorts(numbers_in(shape, order, plan, width), lowest, highest)
  }
}

test "a tight plan holds awkward lists, from crowded ranges to sparse ones" {
  shape = each(Shape.all)
  order = each(Order.all)
  for span in [0, 1, 2, 30, 700, 1999, 2000, 3000, 200_000, 1 << 40] {
    plan = Plan.tight(2000, -5, span - 5)
    expect_sorts(numbers_in(shape, order, plan, span), plan.lowest, plan.highest)
  }
}

test "any count and range holds any shape" (
  count: Count,
  a: Int,
  b: Int,
  shape: Shape,
  order: Order,
  seed: Int,
) {
  plan = Plan.new(count, min(a, b), max(a, b))
  expect_sorts(numbers_in(shape, order, plan, seed), plan.lowest, plan.highest)
}

test "the list with the longest codes fills the least budget, but for its padding" {
  plan = Plan.new(5000, 0, 499_999)
  var sorter = Sorter.new(plan.with_bytes(plan.least_bytes()))
  for number in numbers_in(:longest_codes, :as_made, plan, 1) { sorter.add(number) }
  expect numbers_so_far(edit sorter).size == 5000
  :rice(list) = sorter.held else panic("an ordinary plan has Rice codes")
  expect list.bits == 5000 * 7 + 499_999 / 64
  expect plan.least_bytes() - list.bits / 8 <= 40
}

// ---- Refusals ----

test "a refusal says why, and spoils nothing" {
  var sorter = Sorter.new(Plan.new(2, 1, 9))
  sorter.add(9)
  expect sorter.add(0) fails :out_of_range(0)
  expect sorter.add(10) fails :out_of_range(10)
  sorter.add(1)
  expect sorter.add(5) fails :full(2)
  expect sorter.size == 2 and sorter.into_sorted().list() == [1, 9]
}

test "a full sorter still refuses a number outside its range as out of range" {
  var sorter = each_sorter_of([9, 1], 2, 1, 9)
  expect sorter.add(10) fails :out_of_range(10)
  expect sorter.add(5) fails :full(2)
  expect sorter.into_sorted().list() == [1, 9]
}

test "a tight plan for no numbers takes none, and gives none" {
  var sorter = Sorter.new(Plan.tight(0, 0, each(0, 9, Int.max_value())))
  expect sorter.add(0) fails :full(0)
  expect sorter.into_sorted().list() == []
}

// No arithmetic code would save anything here, so this only runs Rice codes.
test "a tight plan for four numbers is the ordinary one, and reads and refuses as it does" {
  plan = Plan.tight(4, -10, 100)
  expect plan == Plan.new(4, -10, 100)
  expect plan.bytes() <= 32 and plan.least_bytes() <= 32
  var sorter = Sorter.new(plan)
  for number in [42, -7] { sorter.add(number) }
  expect numbers_so_far(edit sorter) == [-7, 42]
  expect sorter.add(101) fails :out_of_range(101)
  for number in [42, 5] { sorter.add(number) }
  expect sorter.add(6) fails :full(4)
  expect sorter.into_sorted().list() == [-7, 5, 42, 42]
}

// ---- Visits ----

test "one sorter is visited highest first, and then lowest first" {
  var sorter = each_sorter_of([42, -7, 42, 5], 4, -10, 100)
  expect highest_first(edit sorter) == [42, 42, 5, -7]
  expect numbers_so_far(edit sorter) == [-7, 5, 42, 42]
}

test "a visit can stop early, and loses nothing" {
  var sorter = Sorter.new(Plan.new(3, 0, 9))
  for number in [8, 2, 5] { sorter.add(number) }
  expect sorter.each_sorted(number => if number > 2 { fail Found { number } }) fails Found {
    number: 5,
  }

  expect numbers_so_far(edit sorter) == [2, 5, 8]
}

test "a highest-first visit can stop early, and loses nothing" {
  // A tight plan keeps these as gaps for the smaller counts, and as counts for the largest.
  var sorter = each_sorter_of([10, 20, 30, 40, 50, 60], each(10, 1000, 100_000_000), 0, 100)
  var seen = List<Int>()
  expect sorter.each_highest_first(number => {
    seen.push(number)
    if seen.size == 3 { fail Found { number } }
  }) fails Found { number: 40 }

  expect seen == [60, 50, 40]
  sorter.add(55)
  expect highest_first(edit sorter) == [60, 55, 50, 40, 30, 20, 10]
}

test "a tight sorter can be read midway, and then given more" {
  plan = Plan.tight(600, 0, each(3, 100, 60_000))
  expect plan.coding is not :rice
  var sorter = Sorter.new(plan.with_bytes(plan.least_bytes())), model = List<Int>()
  for number in numbers_in(:scattered, :as_made, plan, 1) {
    sorter.add(number)
    model.push(number)
    if model.size % 37 == 0 { expect numbers_so_far(edit sorter) == model.sorted() }
    if model.size % 53 == 0 {
      expect highest_first(edit sorter) == model.sorted().reversed()
    }
  }

  expect sorter.add(0) fails :full(600)
  expect sorter.into_sorted().list() == model.sorted()
}

test "a sorter takes more after a highest-first visit, and then becomes an iterator" {
  var sorter = each_sorter_of([3, 9], 5, 0, 9)
  expect highest_first(edit sorter) == [9, 3]
  for number in [0, 9, 4] { sorter.add(number) }
  expect sorter.add(7) fails :full(5)

  var numbers = sorter.into_highest_first()
  for number in [9, 9, 4, 3, 0] { expect numbers.next() == number }
  for _ in 0..3 { expect numbers.next() is none }
}

// ---- Highest first ----

test "an empty sorter gives nothing highest first" {
  var sorter = each_sorter_of([], each(0, 10, 1000), 0, 100)
  expect highest_first(edit sorter) == []
  expect sorter.into_highest_first().list() == []
}

test "duplicates come back highest first, as often as they were added" {
  var sorter = each_sorter_of(List.filled_by(100, index => index % 7), 100, 0, 9)
  var expected = List<Int>()
  for number in [6, 5, 4, 3, 2] { expected.grow_by(14, number) }
  for number in [1, 0] { expected.grow_by(15, number) }
  expect highest_first(edit sorter) == expected
  expect sorter.into_highest_first().list() == expected
}

test "both ends of Int come back highest first" {
  (lowest, highest) = (Int.min_value(), Int.max_value())
  var sorter = each_sorter_of([highest, 0, lowest, highest], 4, lowest, highest)
  expect highest_first(edit sorter) == [highest, highest, 0, lowest]
  expect sorter.into_highest_first().list() == [highest, highest, 0, lowest]
}

test "any list comes back from a highest-first iterator" (numbers: List<Int>) {
  sorter = each_sorter_of(numbers, numbers.size, numbers.min() else 0, numbers.max() else 0)
  expect sorter.into_highest_first().list() == numbers.sorted().reversed()
}

// ---- Merges, and the work that they take ----

test "a visit only merges if a number has been taken since the last merge" {
  var sorter = each_sorter_of([], 1000, 0, 999)
  expect numbers_so_far(edit sorter) == [] and sorter.merges == 0

  for number in [5, 3] { sorter.add(number) }
  expect numbers_so_far(edit sorter) == [3, 5]
  expect highest_first(edit sorter) == [5, 3] and sorter.merges == 1

  expect sorter.add(1000) fails :out_of_range(1000)
  expect numbers_so_far(edit sorter) == [3, 5] and sorter.merges == 1

  sorter.add(4)
  expect numbers_so_far(edit sorter) == [3, 4, 5] and sorter.merges == 2
}

test "the default budget takes at most 256 merges, even for the longest codes" {
  highest = each(1, 999, 0xffff_ffff, Int.max_value())
  for count in [1, 255, 257, 3000] {
    for kind in PlanKind.all {
      plan = kind.plan(count, 0, highest)
      var sorter = Sorter.new(plan)
      for number in numbers_in(:longest_codes, :as_made, plan, 1) { sorter.add(number) }
      expect numbers_so_far(edit sorter).size == count and sorter.merges <= 256
    }
  }
}

// The spare count is room that's declared and never used, and the shift makes some ranges narrow.
test "the steps of a merge or a read depend on the numbers held, and not on the range" (
  size: Count,
  spare_count: u16,
  width: u16,
  shift: u8,
  shape: Shape,
  order: Order,
  seed: Int,
) {
  highest = Int(width) >> (shift % 8)
  numbers = numbers_in(shape, order, Plan.new(size, 0, highest), seed)
  var sorter = each_sorter_of([], size + spare_count, 0, highest)
  for number in numbers {
    sorter.add(number)
    if sorter.size.is_power_of_two() {
      expect numbers_so_far(edit sorter) == numbers[..sorter.size].sorted()
      expect items_in_code(sorter) <= 64 * sorter.size
    }
  }
}

// The change needs the most room when all the old numbers are above all the new ones.
test "early gaps become counts, from any length and in any budget" {
  highest = each(40, 300, 900)
  plan = Plan.tight(1000, 0, highest)
  budget = each(plan.least_bytes(), plan.bytes(), plan.bytes() + 1000, plan.bytes() + 2000)
  var length = 1
  while early_gaps.can_hold(plan, length) {
    var sorter = Sorter.new(plan.with_bytes(budget))
    for _ in 0..length { sorter.add(highest) }
    expect numbers_so_far(edit sorter).size == length and sorter.held is :early_gaps(_)
    for _ in length..1000 { sorter.add(0) }
    expected = List.filled(1000 - length, 0) + List.filled(length, highest)
    expect numbers_so_far(edit sorter) == expected and sorter.held is :counts(_)
    length += 1
  }

  expect length > 1
}

test "a visit after each add takes one merge, even as gaps become counts" {
  plan = Plan.tight(1_000_000, 0, 100)
  var sorter = Sorter.new(plan.with_bytes(plan.least_bytes())), visits = List<List<Int>>()
  for number in [100, 0, 50, 50, 99, 1, 100] {
    sorter.add(number)
    visits.push(highest_first(edit sorter))
    expect (sorter.held is :counts(_)) == (sorter.size >= 6)
  }

  expect visits[4] == [100, 99, 50, 50, 0] and visits[5] == [100, 99, 50, 50, 1, 0]
  expect sorter.merges == 7
  expect sorter.into_sorted().list() == [0, 1, 50, 50, 99, 100, 100]
}

import ./costs { all_costs, best_code }
import ./helpers { items_in }
import ./plan { LowBits }

// The ring has one spare word, starts full of ones, and wraps in the middle of the code.
fn expect_round_trip(items: [u64], code: ArithmeticCode) {
  ticks = items.sum(item => Int(code.most_ticks(1, item)))
  var ring = Ring.new(ticks / ticks_per_word + 1)
  for index in 0..ring.size() { ring.set_word(index, u64.max_value()) }
  ring.turn(ring.size() / 2)

  var writer = Writer.new(code, 1, ring)
  for item in items { writer.push(edit ring, item, proof_only(Stack.new(code))) }
  stack = writer.finish(edit ring)
  expect stack.head.cost == ticks
  expect items_in(stack, ring) == items.reversed()

  turned = stack.turned_over(edit ring)
  expect items_in(turned, ring) == items
}

test "the format, worked by hand" {
  // A zero and a one each cost a bit, and a one adds 2^15 for each bit before it.
  code = ArithmeticCode { low_bits: 0, costs: best_code(1, 1, all_costs).costs }
  var ring = Ring.new(1)
  var writer = Writer.new(code, 0, ring)
  for item in [u64(2), 0, 1] { writer.push(edit ring, item, proof_only(Stack.new(code))) }
  expect writer.head.top == 0b011_001 << 15 and writer.head.cost == 6 * 256
}

test "items come back, and cost just what the code says" (
  numbers: List<u64>,
  low_bits: LowBits,
  choice: u8,
) {
  // This keeps each run of zeros under 4,096, as a plan would by choosing more low bits.
  items = numbers.map(number => number & low_mask(min(low_bits + 12, 64)))
  expect_round_trip(items, ArithmeticCode { low_bits, costs: all_costs[choice % all_costs.size] })
}

test "the greatest and least items, in every code" {
  for costs in all_costs {
    for low_bits in [0, 1, 32, 33, 62, 63] {
      most = low_mask(min(low_bits + 7, 64))
      expect_round_trip([0, 0, most, most, 0, low_mask(low_bits), most], ArithmeticCode {
        low_bits,
        costs,
      })
    }
  }
}

test "a run of zeros may fill many words" {
  expect_round_trip([5, 1_000_000, 0, 70_000], best_code(1, 40, all_costs))
}

// Checks that a tight plan is quick with a thousand numbers, however many it was made for.
// slow/short_list_times.stet makes the same checks across the ranges.
import gapsort { Plan }
import ./support/timing { Mismatch, check_one_read, check_scoreboard }

fn multiples(step: Int, highest: Int) -> List<Int> {
  List.filled_by(1000, index => (index + 1) * step % (highest + 1))
}

fn main() {
  name = "multiples"
  boards = [(900_000, [899_741, 898_212, 897_952]), (200_000, [199_917, 199_650, 199_566])]
  for (highest, leaders) in boards {
    plan = Plan.tight(1_000_000, 0, highest)
    board = check_scoreboard(name, plan, multiples(618_033, highest), :highest_first)
    if board[..3] != leaders { fail Mismatch { name } }
  }

  large = Plan.tight(1_000_000_000, 0, 900_000_000)
  numbers = multiples(618_033_989, 900_000_000)
  rising = check_one_read(name, large, numbers, :lowest_first)
  falling = check_one_read(name, large, numbers, :highest_first)
  ends = rising[..2] + rising[998..]
  if ends != [659_584, 1_919_277, 898_740_308, 899_399_892] or falling != rising.reversed() {
    fail Mismatch { name }
  }
}

# gapsort
Sorts a list of integers in less memory than the list itself would take. You declare how many numbers there may be and their range. The package chooses a code and says how many bytes it needs, and any such list then fits in those bytes.

Add it to your project with `stet add PATH/TO/gapsort club/gapsort`, and then:

```stet
import club/gapsort { Plan, Sorter }

fn main() {
  plan = Plan.new(1_000_000, 0, 99_999_999)  // count, lowest, highest
  Console.print("{plan.bytes()} bytes")      // 1085968 bytes

  var sorter = Sorter.new(plan)
  for number in [42, 99_999_999, 7, 42] { sorter.add(number) }
  for number in sorter.into_sorted() { Console.print("{number}") }  // 7, 42, 42, 99999999
}
```

| Call | What it does |
|-|-|
| `Plan.new(count, lowest, highest)` | Chooses the code. The range includes both ends, and may be any part of Int. It fails with `:empty_range` if `lowest > highest`. |
| `plan.bytes()` | The size of the buffer. |
| `plan.least_bytes()` | The smallest budget that will do. |
| `plan.with_bytes(budget)` | The same plan in another amount of memory. More means fewer merges. It fails with `:too_few_bytes(least)`. |
| `Sorter.new(plan)` | Allocates the buffer. |
| `sorter.add(number)` | Adds a number, or fails with `:out_of_range(number)` or `:full(count)`. |
| `sorter.each_sorted(visit)` | Visits the numbers so far, lowest first. You can then add more. |
| `sorter.into_sorted()` | Turns the sorter into an iterator over its numbers, lowest first. |

You can also read `plan.low_bits`, `sorter.size` and `sorter.merges`. Besides the buffer, a sorter is a record of under 200 bytes, and sorting a batch takes 6 KB of stack and a few small frames, under 10 KB in all.

## The demo
It sorts the lines of its input, given a count, a lowest and a highest.

    stet build demo/main.stet -o tmp/demo
    printf '42\n-7\n42\n5\n' | tmp/demo 4 -10 100
    shuf -r -i 0-99999999 -n 1000000 | tmp/demo 1000000 0 99999999 | tail -3

## How it works
The sorted numbers are kept as Rice codes for the gaps between them (codes.stet), in one circular buffer (ring.stet). New numbers collect in the free space. When that's used up they're sorted where they lie (arrivals.stet), and a writer follows a reader around the ring, merging them in (merge.stet). The batches shrink as the ring fills, so that the writer never catches up (plan.stet).

| A million random numbers of | As an array | `bytes()` | `least_bytes()` | Merges | Time |
|-|-:|-:|-:|-:|-:|
| 16 bits | 2,000,000 | 141,032 | 133,224 | 47 | 83 ms |
| eight digits | 4,000,000 | 1,085,968 | 1,070,344 | 14 | 97 ms |
| 32 bits | 4,000,000 | 1,771,728 | 1,756,104 | 10 | 83 ms |
| 64 bits | 8,000,000 | 5,787,352 | 5,756,104 | 8 | 107 ms |

The merges and times are for the default budget, on one core, from test/million.stet. Its slowest case, eight-digit numbers with the longest codes in the least budget, takes 240 ms.

## What's proved
- No other Rice code has a smaller bound on its size than the one that a plan chooses.
- `with_bytes` accepts exactly the budgets from `least_bytes()` up, and never goes over one.
- A sorter's buffer has exactly `plan.bytes()`. Adding and reading numbers never allocate.
- `add` refuses a number exactly when it's out of range or past the count, and a refusal changes nothing.
- The codes of any list within the count and range fit in the buffer, with room for another arrival until the count is reached. No batch that the plan has room for lets the writer come within 64 bits of the reader. These two are proved of the real plan, but of a model of the codes' sizes and the merge's positions (proved.stet), and not of the code that moves the bits.

## What's only checked or tested
- **Checked as it runs:** before each store, the writer checks that it's behind the reader's word. After each merge, the size of the codes is checked against the plan's bound. A failure of either would be a panic, as would an index or a sum out of range.
- **Tested:** that every number comes back in order with its duplicates, and that the real merge passes those checks. The tests compare the sorter with a plain sort, for every width of range, for lists built to need the most bits, in the least budget, and with a million numbers. The codes are compared with a version that works a bit at a time.

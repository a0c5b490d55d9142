# gapsort
Sorts a list of integers in less memory than the list itself would take. You declare how many numbers there may be and their range. The package chooses a code and says how many bytes it needs, and any such list then fits in those bytes.

Add it to your project with `stet add PATH/TO/gapsort club/gapsort`, and then:

```stet
import club/gapsort { Plan, Sorter }

fn main() {
  plan = Plan.new(1_000_000, 0, 99_999_999)  // count, lowest, highest
  Console.print("{plan.bytes()} bytes")      // 1085968 bytes

  var sorter = Sorter.new(plan)
  for number in [42, 99_999_999, 7, 42] { sorter.add(number) }
  for number in sorter.into_sorted() { Console.print("{number}") }  // 7, 42, 42, 99999999
}
```

| Call | What it does |
|-|-|
| `Plan.new(count, lowest, highest)` | Chooses the code. The range includes both ends, and may be any part of Int. It fails with `:empty_range` if `lowest > highest`. |
| `plan.bytes()` | The size of the buffer. |
| `plan.least_bytes()` | The smallest budget that will do. |
| `plan.with_bytes(budget)` | The same plan in another amount of memory. More means fewer merges. It fails with `:too_few_bytes(least)`. |
| `Sorter.new(plan)` | Allocates the buffer. |
| `sorter.add(number)` | Adds a number, or fails with `:out_of_range(number)` or `:full(count)`. |
| `sorter.each_sorted(visit)` | Visits the numbers so far, lowest first. You can then add more. |
| `sorter.into_sorted()` | Turns the sorter into an iterator over its numbers, lowest first. |

You can also read `plan.low_bits`, `sorter.size` and `sorter.merges`. Besides the buffer, a sorter is a record of under 200 bytes, and 10 KB of stack is enough to sort a batch, which takes 6 KB of tables and a few small frames.

## The demo
It sorts the lines of its input, given a count, a lowest and a highest.

    stet build demo/main.stet -o tmp/demo
    printf '42\n-7\n42\n5\n' | tmp/demo 4 -10 100
    shuf -r -i 0-99999999 -n 1000000 | tmp/demo 1000000 0 99999999 | tail -3

## How it works
The sorted numbers are kept as Rice codes for the gaps between them (codes.stet), in one circular buffer (ring.stet). New numbers collect in the free space. When that's used up they're sorted where they lie (arrivals.stet), and a writer follows a reader around the ring, merging them in (merge.stet). The batches shrink as the ring fills, so that the writer never catches up (plan.stet).

| A million random numbers of | As an array | `bytes()` | `least_bytes()` | Merges | Time |
|-|-:|-:|-:|-:|-:|
| 16 bits | 2,000,000 | 141,032 | 133,224 | 47 | 83 ms |
| eight digits | 4,000,000 | 1,085,968 | 1,070,344 | 14 | 97 ms |
| 32 bits | 4,000,000 | 1,771,728 | 1,756,104 | 10 | 83 ms |
| 64 bits | 8,000,000 | 5,787,352 | 5,756,104 | 8 | 107 ms |

The merges and times are for the default budget, on one core, from test/million.stet. Its slowest case, eight-digit numbers with the longest codes in the least budget, takes 240 ms.

## What's proved
These are proved of the code that runs, for every count, range, budget and list.
- **Every number comes back in order, as many times as it was added,** from `into_sorted` and from `each_sorted`, however adding and reading are mixed. That covers the radix sort, the codes, the merge with its copied runs and its last store, and the ring. `sorts_every_list` in proved.stet says it in one place.
- **Any list within the count and range fits.** `add` refuses a number exactly when it's out of range or past the count, says which, and then changes nothing.
- **A merge never overwrites a bit that it has yet to read,** in the old codes or the arrivals. Storing and sorting arrivals never change the codes.
- **A sorter's buffer has exactly `plan.bytes()`.** Adding and reading numbers never allocate.
- **No call panics, and every call ends.** Adding and reading numbers never recurse.
- The default budget takes in any list in at most 256 merges, if it's read once at the end.
- From 100 numbers up, the default budget is smaller than a plain array of the narrowest of 8, 16, 32 and 64 bits that holds the range.
- The default budget is under 32 bytes more than the bound on the codes' size and a batch of 1/256 of the count, rounded up. `least_bytes()` is the same with a batch of one.
- `with_bytes` accepts exactly the budgets from `least_bytes()` up, and never goes over one. A refusal gives that least budget.
- No other Rice code has a smaller bound on its size than the one that a plan chooses.

The claims on `Sorter` in gapsort.stet say what its buffer holds between calls, and rice.stet defines the codes. That file, bits.stet, lists.stet and proofs/ are only for proofs, and `ProofOnly` values are never worked out.

### Where the proofs stop
- They suppose that the machine has the buffer and the stack to give. `Sorter.new` stops the program if it can't allocate.
- They say nothing of what your `visit` does, so it may allocate, panic or never end. That `each_sorted` calls it with each number, and stops when it fails, is proved for a `visit` that records its numbers and fails at any one of them (`visits_until_failure` in proved.stet).
- The library's `sort_unstable` is only relied on to keep a part's numbers. An insertion sort after it makes sure of their order.
- A program that adds the package is told of no unproved guards or loops. But if that program itself says `must not panic`, Stet rejects its calls of a `Sorter`. It can put `claim never panics` on its `main` instead, which proves much of the package again.

## What's only measured or tested
- **Memory beside the buffer.** test/footprint.sh measures the record and the heap, and runs a sort at its full depth with only 10 KB of stack left, in a C library on the machine that runs it. It fails if they need more than this page promises, and is skipped if there's no C compiler.
- **The sizes and merges in the table.** Tests work out the eight-digit sizes by hand, and test/million.stet prints the rest. Nothing checks the times.
- **Use from another project.** test/importer.sh adds the package to one, and releases examples/every_call.stet there.
- **The demo** is only tested.

The tests also compare the sorter with a plain sort, for every width of range, for lists built to need the most bits, in the least budget, and with a million numbers. They compare the codes with a version that works a bit at a time. The writer still checks before each store that it's behind the reader's word, though that's proved never to fail.

# gapsort
This Stet package sorts a list of integers in less memory than the list itself would take. A million eight-digit numbers take 4 MB as an array, and it sorts them in just over 1 MB. You declare the most numbers that there may be, and their range. It tells you how many bytes it needs, and any such list then fits in those bytes.

## Sorting a list
Add the package to your project with `stet add PATH/TO/gapsort club/gapsort`. Then put this program in src/main.stet, and run it with `stet run src/main.stet`.

```stet
import club/gapsort { Plan, Sorter }

fn main() {
  plan = Plan.new(1_000_000, 0, 99_999_999)  // count, lowest, highest
  Console.print("{plan.bytes()} bytes")

  var sorter = Sorter.new(plan)
  for number in [42, 99_999_999, 7, 42] { sorter.add(number) }
  for number in sorter.into_sorted() { Console.print("{number}") }
}
```

It prints these lines.

```output
1085968 bytes
7
42
42
99999999
```

A *plan* works out the size of the sorter's one buffer, which is called its *budget*. The sorter keeps the sorted numbers there, as short codes for the gaps between them. New numbers wait in the free space, as a *batch*. When the batch is full, or you read the numbers, a *merge* sorts it into the list. Each merge passes over the whole list, so a larger budget is quicker, since it needs fewer of them.

| Call | What it does |
|-|-|
| `Plan.new(count, lowest, highest)`, `Plan.tight(…)` | They make an ordinary plan and a tight one. The range includes both ends, and may be any part of Int. They fail with `:bad_count(count)` if the count is below 0 or above 2^56, and otherwise with `:empty_range` if `lowest > highest`. |
| `plan.bytes()`, `plan.least_bytes()` | They give the plan's budget, and the smallest one that will do. |
| `plan.with_bytes(budget)` | It gives the same plan with another budget than the default, or fails with `:too_few_bytes(least)`. |
| `Sorter.new(plan)` | It allocates the buffer. |
| `sorter.add(number)` | It adds a number, or fails with `:out_of_range(number)` or `:full(count)`. |
| `sorter.each_sorted(visit)`, `sorter.each_highest_first(visit)` | They call `visit` with each number so far, lowest or highest first, and you can then add more. To stop early, have `visit` fail, and you get its failure. |
| `sorter.into_sorted()`, `sorter.into_highest_first()` | They turn the sorter into an iterator, lowest or highest first. |

You can also read `plan.coding`, `plan.low_bits`, `sorter.size` and `sorter.merges`.

## Choosing a plan
Start with `Plan.new`, which is usually much faster. Write `Plan.tight` in its place if you need to save more memory. It takes and refuses the same numbers, and gives the same answers. Its least budget is close to the *floor*, below which no method could hold every list. With span = highest − lowest, the floor is log2 C(count + span, count) / 8 bytes.

A tight plan saves a few percent in a wide range, and most of the memory if the range has far fewer values than there are numbers. Where it would save nothing, it is the ordinary plan. This table is for a million random numbers, on one core.

| Range | As an array | Floor | Plan | `bytes()` | Time | `least_bytes()` | Time |
|-|-:|-:|-|-:|-:|-:|-:|
| 0 to 100 | 1,000,000 | 184 | ordinary | 128,944 | 28 ms | 125,040 | 35 ms |
| | | | tight | 4,120 | 20 ms | 216 | 0.6 s |
| eight digits | 4,000,000 | 1,011,716 | ordinary | 1,085,968 | 107 ms | 1,070,344 | 110 ms |
| | | | tight | 1,029,328 | 1.0 s | 1,013,704 | 3.1 s |
| 64 bits | 8,000,000 | 5,688,889 | ordinary | 5,787,352 | 115 ms | 5,756,104 | 121 ms |
| | | | tight | 5,723,224 | 0.7 s | 5,691,976 | 1.8 s |

### Limits on memory
Beside its buffer, a sorter is a record of under 200 bytes, and 10 KB of stack is enough for it to sort and read in either direction. A tight sorter uses at most 10,500 bytes for its record, stack and tables together. So it sorts a million eight-digit numbers in under 1,040,000 bytes in all, which is less than a mebibyte.

### Limits on time
A tight plan keeps to these limits for any range and any values. The last two hold in either direction, and in both the default and the least budget.
- In a plan for a million, sorting a million and reading them once takes under ten seconds in the default budget, and under a minute in the least.
- In a plan for a million, adding a thousand and visiting the first ten after each takes under five seconds.
- In a plan for up to a billion, adding a thousand and reading them once takes under ten seconds.

A read that follows an `add` costs a merge, so it slows as the list grows. Even a merge of a few numbers may pass over much of the buffer, so a count above a billion has no time limit.

In either plan for a million, reading them all highest first takes at most two seconds longer than lowest first. It does about 20 times the decoding, which grows to 30 times for ten million numbers and 60 for a billion. Reading just the top few costs about as much as one whole read lowest first.

## What's proved
These are proved of the code that runs, for every count, range, budget and list. They hold for both plans, unless they name one. The main claims are in gapsort.stet, plan.stet and proved.stet.

- **Every number comes back in order, as many times as it was added,** however adding and reading are mixed. Reading highest first gives exactly the same numbers, in the opposite order.
- **A visit loses no number and changes none,** even if it stops early.
- **Any list within the count and range fits.** `add` refuses a number exactly when it's out of range or past the count, says which, and then changes nothing.
- **A merge never overwrites a bit that it has yet to read,** whether of the list or of the batch. Storing and sorting a batch never disturbs the list.
- **A sorter's buffer has exactly `plan.bytes()`.** Adding and reading numbers never allocate or recurse.
- **No call panics, and every call ends.** Any integers give you a plan or a failure that you can catch. It's a plan exactly when the count is from 0 to 2^56 and the range isn't reversed.
- **A tight plan's least budget is at most 1.01 times the floor, plus 256 bytes.** Its default and least budgets are never larger than the ordinary plan's.
- For a count of 100 or more, the default budget is smaller than a plain array, even in the narrowest of 8, 16, 32 and 64 bits that holds the range.
- In the default budget, any list takes at most 256 merges, if you only read it at the end.
- The default budget holds just the most that the plan allows for the coded list, a batch of 1/256 of the count, rounded up, and under 32 bytes of padding. The least budget has a batch of one instead.
- `with_bytes` accepts exactly the budgets from `least_bytes()` up, and never goes over the one that you give. A refusal tells you the least.
- An ordinary plan uses a Rice code for the gaps, and chooses the one whose bound on the list's size is smallest.

### Where the proofs stop
- **They suppose that the machine has the buffer and the stack to give.** `Sorter.new` stops the program if the system refuses the buffer. But Linux only supplies pages as they're used, so memory can still run out later, as you add or read numbers.
- **They say that a call ends, but not how soon.** All the times on this page are only measured.
- **Your `visit` may allocate, panic or never end.** That it gets each number in turn, and that its failure stops the read and reaches you, is proved for a sample `visit`, which records its numbers and can fail at any one of them.
- **They rely on Stet's own `sort_unstable`** to keep all the numbers in the short runs that it sorts. They don't rely on its order, since an insertion sort follows it.
- **If your program says `must not panic`,** Stet rejects your calls of `Plan.new` and of a `Sorter`. Put `claim never panics` on your `main` instead, which proves much of the package again. A program without that line is warned of no unproved guards or loops.

## What's only tested
`stet test --scripts` runs the tests and the scripts in test/. The scripts in slow/ take minutes, so they're run by hand.
- **The memory beside the buffer** is measured by test/footprint.sh, on the machine that runs it. It's skipped if there's no C compiler.
- **The limits on time** are checked across many ranges by the scripts in slow/, and those for a thousand numbers by test/short_lists.stet too. Nothing checks how long an ordinary plan takes to sort.
- **The sizes in the table** are printed by test/million.stet, and tests work out the eight-digit ones by hand.
- **The work of a merge or a read** is tested, with drawn counts, ranges and lists, to be at most 64 decoded items for each number held, in each pass.
- **Use from another project** is tested by test/importer.sh, which runs the example above and releases examples/every_call.stet.
- **The demo** is only tested, apart from a proof that its closing report comes after it has stopped printing and its output has been flushed without loss.

The tests also compare the sorter with a plain sort, in both directions, for every width of range and for lists that are built to need the most bits.

## The demo
The demo sorts the lines of its input, given a count, a lowest and a highest. `--tight` uses a tight plan, `--bytes` sets the budget, and `--reverse` prints the highest first. You can combine them.

    stet build demo/main.stet -o tmp/demo
    printf '42\n-7\n42\n5\n' | tmp/demo --reverse 4 -10 100
    shuf -r -i 0-99999999 -n 1000000 | tmp/demo --tight 1000000 0 99999999 | tail -3

Once every number has been written, in either direction, it reports how many it sorted and in how many bytes. If any output is lost, as on a full disk, it says so instead and exits with 101. A pipe that's closed early ends it quietly, with 141.

## Finding your way in the code
- gapsort.stet has the sorter, and plan.stet makes the plans.
- The buffer is circular (ring.stet). It holds a batch (arrivals.stet) and the sorted list (held.stet). In a merge, a writer follows a reader around it (lookahead.stet), and each batch is kept small enough that the writer never catches up (room.stet).
- An ordinary plan's list (rice_list.stet) is in Rice codes (rice_codes.stet).
- A tight plan uses an arithmetic code, in which a gap needn't take whole bits (costs.stet, stack.stet and gaps.stet). If the range has no more values than the count, it codes how many there are of each value instead (counts.stet), once the list has enough numbers (early_gaps.stet).
- No code can be read backward, so reading highest first reads on from a few bookmarks (backward.stet).
- Nothing in proofs/ runs in your program. It defines the codes and the floor for the claims, and holds their lemmas.

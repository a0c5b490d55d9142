# gapsort
Sorts a list of integers in less memory than the list itself would take. You declare how many numbers there may be and their range. The package chooses a code and says how many bytes it needs, and any such list then fits in those bytes.

Add it to your project with `stet add PATH/TO/gapsort club/gapsort`, and then:

```stet
import club/gapsort { Plan, Sorter }

fn main() {
  plan = Plan.new(1_000_000, 0, 99_999_999)  // count, lowest, highest
  Console.print("{plan.bytes()} bytes")      // 1085968 bytes

  var sorter = Sorter.new(plan)
  for number in [42, 99_999_999, 7, 42] { sorter.add(number) }
  for number in sorter.into_sorted() { Console.print("{number}") }  // 7, 42, 42, 99999999
}
```

| Call | What it does |
|-|-|
| `Plan.new(count, lowest, highest)` | Chooses the code. The range includes both ends, and may be any part of Int. It fails with `:bad_count(count)` if the count is below 0 or above 2^56, and otherwise with `:empty_range` if `lowest > highest`. |
| `Plan.tight(count, lowest, highest)` | The same, in less memory and more time. See below. |
| `plan.bytes()` | The size of the buffer. |
| `plan.least_bytes()` | The smallest budget that will do. |
| `plan.with_bytes(budget)` | The same plan in another amount of memory. More means fewer merges. It fails with `:too_few_bytes(least)`. |
| `Sorter.new(plan)` | Allocates the buffer. |
| `sorter.add(number)` | Adds a number, or fails with `:out_of_range(number)` or `:full(count)`. |
| `sorter.each_sorted(visit)` | Visits the numbers so far, lowest first. You can then add more. |
| `sorter.into_sorted()` | Turns the sorter into an iterator over its numbers, lowest first. |
| `sorter.each_highest_first(visit)` | The same as `each_sorted`, but highest first. |
| `sorter.into_highest_first()` | The same as `into_sorted`, but highest first. |

You can also read `plan.coding`, `plan.low_bits`, `sorter.size` and `sorter.merges`. Besides the buffer, a sorter is a record of under 200 bytes, and 10 KB of stack is enough to sort a batch, which takes 6 KB of tables and a few small frames.

## Highest first
You choose the direction at each read, with any plan and budget:

```stet
var sorter = Sorter.new(Plan.new(100, 0, 100))
for score in [42, 97, 7, 42] { sorter.add(score) }
sorter.each_highest_first(score => Console.print("{score}"))           // 97, 42, 42, 7
sorter.add(50)
for score in sorter.into_highest_first() { Console.print("{score}") }  // 97, 50, 42, 42, 7
```

In either direction, a visit can stop early by failing, and you get its failure. Reading highest first keeps to the same limits on memory, but takes longer. A million numbers take about 0.2 s in an ordinary plan and up to 0.8 s in a tight one, where lowest first takes 10 to 40 ms. That's about 20 times the decoding, which grows to 30 times for ten million numbers and 60 for a billion. Reading just the top few costs about as much as one whole read lowest first.

## A tight plan
Write `Plan.tight` in place of `Plan.new`, and use it in the same way:

```stet
plan = Plan.tight(1_000_000, 0, 99_999_999)
Console.print("{plan.bytes()} bytes")  // 1029328 bytes
```

Its least budget is within 1% and 256 bytes of the *floor*, below which no method could hold every list. With span = highest − lowest, that's log2 C(count + span, count) / 8 bytes. Beside the buffer, it uses at most 10,500 bytes for its record, stack and tables. So a million eight-digit numbers are sorted in under 1,040,000 bytes in all, which is less than a mebibyte.

| A million random numbers of | As an array | Floor | Plan | `bytes()` | Merges | Time | `least_bytes()` | Merges | Time |
|-|-:|-:|-|-:|-:|-:|-:|-:|-:|
| 0 to 100 | 1,000,000 | 184 | ordinary | 128,944 | 30 | 28 ms | 125,040 | 84 | 35 ms |
| | | | tight | 4,120 | 256 | 20 ms | 216 | 94,179 | 0.6 s |
| 16 bits | 2,000,000 | 44,403 | ordinary | 141,032 | 47 | 95 ms | 133,224 | 154 | 111 ms |
| | | | tight | 52,256 | 169 | 0.5 s | 44,448 | 1,361 | 3.4 s |
| eight digits | 4,000,000 | 1,011,716 | ordinary | 1,085,968 | 14 | 107 ms | 1,070,344 | 15 | 110 ms |
| | | | tight | 1,029,328 | 22 | 1.0 s | 1,013,704 | 64 | 3.1 s |
| 32 bits | 4,000,000 | 1,688,910 | ordinary | 1,771,728 | 10 | 94 ms | 1,756,104 | 11 | 98 ms |
| | | | tight | 1,707,600 | 15 | 0.9 s | 1,691,976 | 40 | 2.4 s |
| 64 bits | 8,000,000 | 5,688,889 | ordinary | 5,787,352 | 8 | 115 ms | 5,756,104 | 9 | 121 ms |
| | | | tight | 5,723,224 | 10 | 0.7 s | 5,691,976 | 27 | 1.8 s |

The merges and times are on one core, from test/million.stet. The slowest ordinary case there, eight-digit numbers with the longest codes in the least budget, takes 260 ms. A tight plan is slowest when the range has about as many values as there are numbers. A million from 0 to 900,000 take 2.6 s in the default budget, and 11 s in the least.

A tight plan has these limits on its time, for any range and any values:

| In a plan for | To | Takes under | Slowest measured |
|-|-|-|-|
| a million | sort a million, in the default budget | ten seconds | 2.6 s |
| a million | sort a million, in the least budget | a minute | 11 s |
| a million | add a thousand, and visit the first ten after each | five seconds | 1.2 s |
| up to a billion | add a thousand, and read them once | ten seconds | 2.0 s |

The last two hold in either direction, and in both the default and the least budget. A read that follows an `add` merges the whole list, so it slows as the list grows. Even a short list may pass over much of the buffer, so a count above a billion has no time limit.

## The demo
It sorts the lines of its input, given a count, a lowest and a highest. `--tight` uses a tight plan, `--bytes` sets the budget, and `--reverse` prints the highest first. It only prints its closing report once every number has been written. If any output is lost, as on a full disk, it says so and exits with 101. A pipe that's closed early ends it quietly, with 141.

    stet build demo/main.stet -o tmp/demo
    printf '42\n-7\n42\n5\n' | tmp/demo 4 -10 100
    printf '42\n-7\n42\n5\n' | tmp/demo --reverse 4 -10 100
    shuf -r -i 0-99999999 -n 1000000 | tmp/demo 1000000 0 99999999 | tail -3
    shuf -r -i 0-99999999 -n 1000000 | tmp/demo --tight 1000000 0 99999999 | tail -3

## How it works
The sorted numbers are kept as Rice codes for the gaps between them (rice_codes.stet), in one circular buffer (ring.stet). New numbers collect in the free space. When that's used up they're sorted where they lie (arrivals.stet), and a writer follows a reader around the ring, merging them in (rice_list.stet). The batches shrink as the ring fills, so that the writer never catches up (plan.stet).

A tight plan uses an arithmetic code instead, in which a gap takes a fixed part of a bit for each step of its length, and a fixed amount for its end (costs.stet). So its worst case is known in advance, as a Rice code's is. That code is read in the opposite order from how it's written (stack.stet), so each merge goes around the ring twice (gaps.stet). Where the range has no more values than the count, it codes how many there are of each value (counts.stet). That takes a step for every value, so such a list is kept as gaps while it's short, and one merge then turns it into counts (held.stet). And where neither would save anything, it keeps the Rice code.

None of these codes can be read backward. So a highest-first read keeps seven bookmarks in the list, and reaches each number by reading on from the last bookmark before it (backward.stet). Once the waiting numbers are merged, it never writes to the buffer.

## What's proved
These are proved of the code that runs, for every count, range, budget and list. They hold for ordinary and tight plans alike, unless they name one.

Of a sorter:
- **Every number comes back in order, as many times as it was added,** from `into_sorted` and from `each_sorted`, however adding and reading are mixed.
- **Reading highest first gives exactly the numbers that reading lowest first gives, in the opposite order,** from `into_highest_first` and from `each_highest_first`.
- **A visit in either direction loses no number and changes none, even if it stops early.**
- **Any list within the count and range fits.** `add` refuses a number exactly when it's out of range or past the count, says which, and then changes nothing.
- **A merge never overwrites a bit that it has yet to read,** whether of the numbers already sorted or of the new ones. Storing and sorting the new ones never disturbs the others.
- **A sorter's buffer has exactly `plan.bytes()`.** Adding and reading numbers never allocate.
- **No call panics, and every call ends.** Adding and reading numbers never recurse.
- In the default budget, any list takes at most 256 merges, if you only read it at the end.

Of a plan:
- **Any count and range give a plan or a failure that you can catch,** whatever integers they are. It's a plan exactly when the count is from 0 to 2^56 and the range isn't reversed.
- **A tight plan's least budget is at most 1.01 times the floor, plus 256 bytes,** even past a billion numbers.
- A tight plan's default and least budgets are never larger than the ordinary plan's.
- For a count of 100 or more, the default budget is smaller than a plain array of that many numbers, even in the narrowest of 8, 16, 32 and 64 bits that holds the range.
- A budget holds just three things: the most that the plan allows for the coded list, room for new numbers to wait, and under 32 bytes of padding. The default has room for 1/256 of the count to wait, rounded up, and the least has room for one.
- `with_bytes` accepts exactly the budgets from `least_bytes()` up, and never goes over the one that you give. A refusal tells you the least.
- An ordinary plan chooses the Rice code whose bound on the list's size is smallest.

The claims are on the functions in gapsort.stet and plan.stet. Those about several calls are in proved.stet: `sorts_every_list` adds a whole list and then reads it, `reads_both_ways` mixes the two directions, `answers_every_request` asks for a plan with any integers, and `least_tight_bytes` compares a tight plan with the floor. proofs/rice_format.stet and proofs/arithmetic_format.stet define the codes, and proofs/floor.stet defines the floor, with a check that the compiler runs as it builds. All of proofs/ is only for proofs, and `ProofOnly` values are never worked out.

### Where the proofs stop
- **Memory.** They suppose that the machine has the buffer and the stack to give. `Sorter.new` stops the program if the system refuses the buffer. But Linux only supplies pages as they're used, so memory can still run out later, as you add or read numbers.
- **Time.** They say that a call ends, but not how soon. All the times on this page are only measured.
- **Your `visit`.** It may allocate, panic or never end. That it gets each number in turn, and that its failure stops the read and reaches you, is proved for a sample `visit`, which records its numbers and can fail at any one of them (`visits_until_failure` and `visits_highest_first_until_failure` in proved.stet).
- **Stet's own `sort_unstable`.** It sorts short runs of new numbers, and the proofs rely on it to keep them all. They don't rely on its order, since an insertion sort follows it.
- **`must not panic` in your program.** Stet then rejects your calls of `Plan.new` and of a `Sorter`. Put `claim never panics` on your `main` instead, which proves much of the package again. A program without that line is warned of no unproved guards or loops.

## What's only measured or tested
- **Memory beside the buffer.** test/footprint.sh measures the record and the heap, and runs a sort at its full depth with only 10 KB of stack left, in a C library on the machine that runs it. It does the same for a tight sorter, which gets what's left of 10,500 bytes after 200 for its record and 1,800 for its tables, and uses 7,700, or 8,200 with a highest-first visit or iterator. It fails if they need more than this page promises, and is skipped if there's no C compiler.
- **The sizes and merges in the table.** Tests work out the eight-digit sizes by hand, and test/million.stet prints the rest.
- **Time.** slow/tight_times.stet checks that a tight plan sorts a million numbers in under ten seconds in its default budget, and under a minute in its least, for 15 ranges and three kinds of list. It takes four minutes, so it's run by hand. slow/highest_first_times.stet, which takes a minute and is also run by hand, checks that reading a million numbers highest first takes at most two seconds longer than lowest first, for both plans, ten ranges and four kinds of list. Nothing else checks an ordinary plan's times. test/short_lists.stet checks both limits on a thousand numbers in a few ranges, and slow/short_list_times.stet, which takes a minute or two by hand, checks them in 11 or 12 ranges for each of three counts, with three kinds of list. A test with drawn counts, ranges and lists also checks that a merge or a read decodes at most 64 items for each number held, in each pass.
- **Use from another project.** test/importer.sh adds the package to one, and releases examples/every_call.stet there.
- **The demo** is only tested, apart from a proof that its closing report comes after it has stopped printing numbers and its output has been flushed without loss. test/lost_output.sh runs it with a full disk, a closed output and a closed pipe.

The tests also compare the sorter with a plain sort, in both directions, for every width of range, for lists built to need the most bits, in the least budget, and with a million numbers. They compare the Rice codes with a version that works a bit at a time, and a tight plan's sizes with a floor that's worked out in floats. The Rice writer still checks before each store that it's behind the reader's word, though that's proved never to fail.

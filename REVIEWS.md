# Reviews

## 2027-01-07, at 98c69f4
**No bug found.**

### What I tried
- **The library, from another project.** 40,000 random sorters against a plain sort, in both plans,
  with counts up to 8,191 and mostly in or near the least budget. The ranges had every width, sat at
  both ends of Int, or had about as many values as the count. The lists had ties, clusters and late
  outliers. Refusals, and visits in both directions that stop early, were mixed in with the adding.
- **The time limits.** A million numbers in ten ranges and four kinds of list, one of which has its
  long gap where a highest-first read decodes most often. With three runs going at once, a tight
  plan took at most 3.9 s in its default budget and 20 s in its least, and highest first at most 0.8 s.
- **Misuse.** Forging a plan, adding during a visit and using a sorter after it has become an
  iterator are all refused by the compiler.
- **The demo.** CR LF, a byte order mark, signs, blank lines, bad UTF-8, numbers past 64 bits, the
  least and greatest counts and budgets, a folder as input, a full disk as output, slow pipes, and
  its own output as input. Each gave the right answer or an error.

### For the owner to decide
README.md or NOTES.md names each of these gaps, so none counts as a bug. Each could hurt a user.
1. **Reading after every `add` is slow in a tight plan, even within a count of a million.** Think of
   a live scoreboard. In `Plan.tight(1_000_000, 0, 900_000)`, adding 1,000 random scores and visiting
   the top ten after each took 38 s. `Plan.new` took 0.16 s. NOTES.md gives the cost of each merge,
   but README.md only warns about much larger plans.
2. **A very large tight plan is slower still highest first.** Given 1,000 random numbers in the range,
   `demo --tight 1000000000 0 900000000` took 61 s, and 123 s with `--reverse`. Without `--tight` it
   took under 0.3 s either way, in just 0.2% more memory. README.md's warning gives only 33 s, for
   two numbers. Should `Plan.tight` keep the Rice code when it would save so little?
3. **A sorter can be made without its memory really being there.** With `--bytes 10000000000` and
   1,000 numbers, the demo held under 20 MB, since Linux supplies pages as they're used. So a machine
   that's short of memory could run out in the middle of a sort, which I didn't provoke. A budget
   that's refused outright (`--bytes 100000000000`) stops the program, with no failure to catch.
4. **The demo's memory isn't bounded by what it reports.** One line of 300 million spaces and a 5
   took about 300 MB, and it reported "sorted 1 number in 32 bytes".
5. **A program that says `must not panic` can't be released with this package.** Its calls of
   `Plan.new` are rejected, as well as those of a `Sorter`. README.md's way round that,
   `claim never panics` on `main`, works. That release took 100 s on a busy machine.

## 2027-01-07, at 3cfe24b
**No bug found.** This review looked where the one above didn't.

### What I tried
- **Large lists, in another project's release.** In both plans, 100 million 62-bit numbers, read
  both ways, and 4.3 billion copies of one number, read lowest first and then for the top thousand.
  Those pass 2^32 bits and 2^32 numbers. Also 300,000 numbers in tight plans for counts up to 2^56,
  in the least budget. Each came back in order, with the right count and checksum.
- **Sizes.** 40,000 counts and ranges, up to 2^56 and all of Int, against a floor worked out
  separately. Rules 6 and 7 of NOTES.md held, and no least budget was below the floor. README.md's
  table has the right sizes. In 5,000 budgets, more memory never meant more merges.
- **Time.** 126 tight sorts of a million, in 33 ranges, many near where the code changes. Three at
  once took at most 3.7 s in the default budget and 21 s in the least, and 0.8 s highest first. A
  model of the bookmarks agrees with README.md's 20, 30 and 60 times the decoding. The demo runs the
  same number of instructions lowest first as before the ticket, to within 0.1%.
- **The stack.** 1,920 sorts, with what test/footprint.sh leaves out: `into_sorted`, the least
  budget, eight more widths of range, and patterned lists. The deepest took 8,152 bytes.
- **Other callers.** A web page's test (13 widths of range, both plans and budgets), `stet run`,
  several tasks, visits that wait or fill another sorter, half-read iterators, and limits on memory
  and time. Copying a sorter, swapping its plan and reading a plan from JSON don't compile.
  I didn't try a `--lib js` or `--lib wasm` build.
- **The demo.** Signals as it reads, merges and prints, a terminal, non-blocking pipes, a reset
  socket, closed streams, a limit on file size, and appending to its own input. It never exited
  with 0 after a partial answer. Valgrind found no memory error.

### For the owner to decide
The five gaps above are still open. Neither of these counts as a bug.
1. **A full read highest first can take longer than the sort, in a large ordinary plan too.** On a
   busy machine, 100 million 62-bit numbers took 23 s to sort and read lowest first, and then 40 s
   to read highest first. A tight plan took 113 s and 132 s. The limit of two seconds is only for a
   million, and README.md gives the growth as a ratio.
2. **A negative count stops the caller's program,** where a reversed range is a failure that it can
   catch. `Plan.new(n, 0, 9)` compiles with any Int `n`, and with −1 it stops with "not a valid
   Size". The signature says `Size`, but README.md doesn't, and it says that no call panics. The
   stop is in the caller's own conversion, so a program that reads its count has to check it first.

# Reviews

## 2027-01-07, at 98c69f4
**No bug found.**

### What I tried
- **The library, from another project.** 40,000 random sorters against a plain sort, in both plans,
  with counts up to 8,191 and mostly in or near the least budget. The ranges had every width, sat at
  both ends of Int, or had about as many values as the count. The lists had ties, clusters and late
  outliers. Refusals, and visits in both directions that stop early, were mixed in with the adding.
- **The time limits.** A million numbers in ten ranges and four kinds of list, one of which has its
  long gap where a highest-first read decodes most often. With three runs going at once, a tight
  plan took at most 3.9 s in its default budget and 20 s in its least, and highest first at most 0.8 s.
- **Misuse.** Forging a plan, adding during a visit and using a sorter after it has become an
  iterator are all refused by the compiler.
- **The demo.** CR LF, a byte order mark, signs, blank lines, bad UTF-8, numbers past 64 bits, the
  least and greatest counts and budgets, a folder as input, a full disk as output, slow pipes, and
  its own output as input. Each gave the right answer or an error.

### For the owner to decide
README.md or NOTES.md names each of these gaps, so none counts as a bug. Each could hurt a user.
1. **Reading after every `add` is slow in a tight plan, even within a count of a million.** Think of
   a live scoreboard. In `Plan.tight(1_000_000, 0, 900_000)`, adding 1,000 random scores and visiting
   the top ten after each took 38 s. `Plan.new` took 0.16 s. NOTES.md gives the cost of each merge,
   but README.md only warns about much larger plans.
2. **A very large tight plan is slower still highest first.** Given 1,000 random numbers in the range,
   `demo --tight 1000000000 0 900000000` took 61 s, and 123 s with `--reverse`. Without `--tight` it
   took under 0.3 s either way, in just 0.2% more memory. README.md's warning gives only 33 s, for
   two numbers. Should `Plan.tight` keep the Rice code when it would save so little?
3. **A sorter can be made without its memory really being there.** With `--bytes 10000000000` and
   1,000 numbers, the demo held under 20 MB, since Linux supplies pages as they're used. So a machine
   that's short of memory could run out in the middle of a sort, which I didn't provoke. A budget
   that's refused outright (`--bytes 100000000000`) stops the program, with no failure to catch.
4. **The demo's memory isn't bounded by what it reports.** One line of 300 million spaces and a 5
   took about 300 MB, and it reported "sorted 1 number in 32 bytes".
5. **A program that says `must not panic` can't be released with this package.** Its calls of
   `Plan.new` are rejected, as well as those of a `Sorter`. README.md's way round that,
   `claim never panics` on `main`, works. That release took 100 s on a busy machine.

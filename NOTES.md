# Notes

## Open questions
None.

## Rules that must always hold
1. Every number that I put in comes back, in order, as many times as I put it in.
2. Any list within the count and range that I declared fits, whatever its values and their order.
   That goes for any budget that a plan accepts, even a tight plan's least.
3. The sorter takes the bytes that it promised at the start, and never any more.
4. A merge never overwrites a bit that it has yet to read.
5. A number outside my range, or past my count, is refused, and spoils nothing that I put in.
6. A list of 100 numbers or more takes fewer bytes, by default, than it would as a plain array.
7. Up to a billion numbers, a tight plan's least budget is at most 1.01 times the floor, plus 256
   bytes. The floor is log2 C(count + span, count) / 8, where span = highest − lowest.
8. Reading highest first gives exactly the numbers that reading lowest first gives, in the opposite
   order.
9. A visit in either direction, even one that stops early, loses none of my numbers and changes none.
10. Whatever count and range I ask for, I get a plan or a failure that I can catch.
11. The demo prints its closing report only when it has written every number.

## Other rules
- The count is a maximum. A sorter can be read with fewer numbers, or none.
- The failure for a count below 0 or above 2^56 has a message that gives the count and those limits.
  The demo turns such a count down as a mistake in its arguments, and exits with 2.
- A number that's both out of range and past the count is refused as out of range.
- A tight plan gives the same answers and refusals as an ordinary one, apart from its code, its sizes
  and its merges. Its gaps needn't have codes of their own, or take whole bits.
- Neither budget of a tight plan is larger than the ordinary plan's. Where no tighter code would
  save anything, it is the ordinary plan.
- Beside its buffer, a tight sorter uses at most 10,500 bytes, counting its record, stack and tables.
- A tight plan whose count is a million sorts them and reads them once in under ten seconds in its
  default budget, and under a minute in its least, whatever their range and values.
- In a tight plan for a million, a thousand adds with a visit of the first ten after each take under
  five seconds. In one for up to a billion, a thousand adds and one read take under ten. Both hold
  for any range and values, in either direction, and in the default and the least budget.
- The direction is chosen at each read, by a visit or an iterator, in any plan and budget. The limits
  on memory and merges are the same for both.
- In a plan for a million numbers, reading them all highest first takes at most two seconds longer
  than reading them lowest first.
- The demo's `--reverse` prints highest first, with any other options, and the same closing report.
- In a range with no more values than the count, a tight sorter's batch may be limited to half of
  the count, so a full list can take two merges however large the budget is.
- A budget is rounded down to a multiple of 8 bytes.
- The default budget takes in any list in at most 256 merges, counting the one when it's read at the
  end. Each earlier read that follows an `add` can cost one more.
- A plan only states its memory. If the system refuses that much, `Sorter.new` stops the program.
  One that only supplies pages as they're used, as Linux does, may run out later instead.
- The demo puts no limit on COUNT, `--bytes` or the length of a line. It holds a whole line in
  memory, and the bytes that it reports are just the sorter's buffer.
- The demo's output is the list. If only its closing report can't be written, it still exits with 0.
- A buffer has 24 to 32 bytes of padding, so a list of fewer than 100 numbers may be smaller as a
  plain array.

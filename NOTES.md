# Notes

## Open questions
None.

## Rules that must always hold
1. Every number that I put in comes back, in order, as many times as I put it in. Reading highest
   first gives exactly the same numbers, in the opposite order.
2. Any list within the count and range that I declared fits in the bytes that the sorter promised at
   the start, and it never takes any more. That goes for any values, in any order, in any budget
   that a plan accepts.
3. A merge never overwrites a bit that it has yet to read.
4. A number outside my range, or past my count, is refused, and spoils nothing that I put in.
5. A visit in either direction, even one that stops early, loses none of my numbers and changes none.
6. A list of 100 numbers or more takes fewer bytes, by default, than it would as a plain array.
7. Up to a billion numbers, a tight plan's least budget is at most 1.01 times the floor, plus 256
   bytes. The floor is log2 C(count + span, count) / 8, where span = highest − lowest.
8. Whatever count and range I ask for, I get a plan or a failure that I can catch.
9. The demo prints its closing report only when it has written every number.

## Other rules
- The failure for a bad count has a message that gives the count and its limits. The demo turns such
  a count down as a mistake in its arguments, and exits with 2.
- A number that's both out of range and past the count is refused as out of range.
- A budget is rounded down to a multiple of 8 bytes.
- A buffer has at least 24 bytes of padding, so a list of fewer than 100 numbers may be smaller as a
  plain array.
- In a range with no more values than the count, a tight sorter's batch may be limited to half of
  the count, so a full list can take two merges however large the budget is.
- The demo puts no limit of its own on COUNT, `--bytes` or the length of a line. It holds a whole
  line in memory, and the bytes that it reports are just the sorter's buffer.
- The demo's output is the list. If only its closing report can't be written, it still exits with 0.

# Notes

## Open questions
- SPEC.md names no size to get under. The well-known puzzle asks for a million eight-digit numbers
  in 1 MiB. That takes arithmetic coding, where a gap has no code of its own, and SPEC.md asks for a
  variable-length code for each gap. So this package uses Rice codes, and needs a few percent more
  than 1 MiB for that list. Does the club need the puzzle's exact limit?

## Rules that must always hold
1. Every number that I put in comes back, in order, as many times as I put it in.
2. Any list within the count and range that I declared fits, whatever its values and their order.
3. The sorter takes the bytes that it promised at the start, and never any more.
4. A merge never overwrites a bit that it has yet to read.
5. A number outside my range, or past my count, is refused, and spoils nothing that I put in.
6. A list of 100 numbers or more takes fewer bytes, by default, than it would as a plain array.

## Other rules
- The count is a maximum. A sorter can be read with fewer numbers, or none.
- A number that's both out of range and past the count is refused as out of range.
- A budget is rounded down to a multiple of 8 bytes.
- The default budget takes in any list in at most 256 merges, counting the one when it's read at the
  end. Each earlier read that follows an `add` can cost one more.
- A plan only states its memory. If the system refuses that much, `Sorter.new` stops the program.
  One that only supplies pages as they're used, as Linux does, may run out later instead.
- The demo puts no limit on COUNT, `--bytes` or the length of a line. It holds a whole line in
  memory, and the bytes that it reports are just the sorter's buffer.
- A buffer has 24 to 32 bytes of padding, so a list of fewer than 100 numbers may be smaller as a
  plain array.

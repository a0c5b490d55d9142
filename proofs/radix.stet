// Why the radix sort sorts. Each fact is about a part of a list, from `start` up to `end`.

part of arrivals

spec fn is_sorted_between(offsets: [u64], start: Int, end: Int) -> Bool {
  0 <= start <= end <= offsets.size and every j in start..end {
    every i in start..j { offsets[i] <= offsets[j] }
  }
}

// Whether the offsets are less than `1 << width` apart.
spec fn are_within(offsets: [u64], start: Int, end: Int, width: Width) -> Bool {
  0 <= start <= end <= offsets.size and every i in start..end {
    every j in start..end { offsets[i] - offsets[j] < 1 << width }
  }
}

spec fn Digit.bucket(self, offset: u64) -> Int {
  opaque

  (Int(offset) - @least) >> @shift
}

spec fn Digit.covers(self, offsets: [u64], start: Int, end: Int) -> Bool {
  0 <= start <= end <= offsets.size and every i in start..end { 0 <= @bucket(offsets[i]) < buckets }
}

spec fn Digit.orders(self, offsets: [u64], start: Int, end: Int) -> Bool {
  @covers(offsets, start, end) and every j in start..end {
    every i in start..j { @bucket(offsets[i]) <= @bucket(offsets[j]) }
  }
}

proof fn top_digit_fits(digit: Digit, offset: u64, greatest: u64) {
  require digit.least <= offset <= greatest
  require (greatest - digit.least).bit_width() <= digit.shift + digit_bits
  claim 0 <= digit.bucket(offset) < buckets
}

// ---- Counting the buckets ----

spec fn Digit.count_in(self, offsets: [u64], bucket: Int) -> Int {
  offsets.count(offset => @bucket(offset) == bucket)
}

spec fn Digit.count_below(self, offsets: [u64], bucket: Int) -> Int {
  offsets.count(offset => @bucket(offset) < bucket)
}

spec fn bucket_start(start: Int, ends: [Int], bucket: Int) -> Int {
  require 0 <= bucket <= ends.size

  if bucket == 0 { start } else { ends[bucket - 1] }
}

// Whether `ends` divides the part into buckets, each with as many places as it has offsets.
spec fn are_bucket_ends(digit: Digit, offsets: [u64], start: Int, end: Int, ends: [Int]) -> Bool {
  opaque

  digit.covers(offsets, start, end)
    and ends.size == buckets
    and is_ascending(ends)
    and ends[buckets - 1] == end
    and (every b in 0..buckets { start <= ends[b] <= end })
    and every b in 0..buckets {
      ends[b] - bucket_start(start, ends, b) == digit.count_in(offsets[start..end], b)
    }
}

proof fn next_bucket(digit: Digit, part: [u64], bucket: Int) {
  claim digit.count_below(part, bucket + 1)
    == digit.count_below(part, bucket) + digit.count_in(part, bucket)
}

proof fn counts_give_ends(digit: Digit, offsets: [u64], start: Int, end: Int, ends: [Int]) {
  spec part = offsets[start..end]

  require digit.covers(offsets, start, end), ends.size == buckets
  require every b in 0..buckets { ends[b] == start + digit.count_below(part, b + 1) }

  claim are_bucket_ends(digit, offsets, start, end, ends)
}

// ---- Swapping offsets into their buckets ----

// Whether each bucket's places up to `next` hold offsets that belong there.
spec fn is_settling(
  digit: Digit,
  offsets: [u64],
  start: Int,
  end: Int,
  next: [Int],
  ends: [Int],
) -> Bool {
  opaque

  are_bucket_ends(digit, offsets, start, end, ends)
    and ends.size == buckets
    and next.size == buckets
    and (every b in 0..buckets {
      0 <= bucket_start(start, ends, b) <= next[b] <= ends[b] <= offsets.size
    })
    and every b in 0..buckets {
      every i in bucket_start(start, ends, b)..next[b] { digit.bucket(offsets[i]) == b }
    }
}

// How many places the first `count` buckets have left to fill.
spec fn places_left(next: [Int], ends: [Int], count: Int) -> Int {
  require count <= next.size, count <= ends.size
  decreases count

  if count <= 0 {
    0
  } else {
    places_left(next, ends, count - 1) + ends[count - 1] - next[count - 1]
  }
}

proof fn all_places_are_left(start: Int, next: [Int], ends: [Int], count: Int) {
  require 0 <= count <= next.size, next.size == ends.size
  require every b in 0..next.size { next[b] == bucket_start(start, ends, b) }
  claim places_left(next, ends, count) == bucket_start(start, ends, count) - start
  decreases count

  if count > 0 { all_places_are_left(start, next, ends, count - 1) }
}

proof fn one_place_is_filled(next: [Int], ends: [Int], home: Int, count: Int) {
  require 0 <= count <= next.size, next.size == ends.size, 0 <= home < next.size
  claim places_left(next.with_item_at(home, next[home] + 1), ends, count)
    == places_left(next, ends, count) - Int(home < count)
  decreases count

  if count > 0 { one_place_is_filled(next, ends, home, count - 1) }
}

proof fn places_add_up(next: [Int], ends: [Int], count: Int) {
  require 0 <= count <= next.size,
    next.size == ends.size,
    every b in 0..next.size { next[b] <= ends[b] }
  claim places_left(next, ends, count) >= 0
  claim every b in 0..count { ends[b] - next[b] <= places_left(next, ends, count) }
  decreases count

  if count > 0 { places_add_up(next, ends, count - 1) }
}

proof fn nothing_is_settled(
  digit: Digit,
  offsets: [u64],
  start: Int,
  end: Int,
  next: [Int],
  ends: [Int],
) {
  require next.size == buckets,
    ends.size == buckets,
    are_bucket_ends(digit, offsets, start, end, ends)
  require every b in 0..buckets { next[b] == bucket_start(start, ends, b) }
  claim is_settling(digit, offsets, start, end, next, ends)
  claim places_left(next, ends, buckets) == end - start

  all_places_are_left(start, next, ends, buckets)
}

proof fn bucket_is_in_part(
  digit: Digit,
  offsets: [u64],
  start: Int,
  end: Int,
  next: [Int],
  ends: [Int],
  bucket: Int,
) {
  require next.size == buckets, ends.size == buckets, 0 <= bucket < buckets
  require is_settling(digit, offsets, start, end, next, ends)
  claim start <= next[bucket] <= ends[bucket] <= end
  claim places_left(next, ends, buckets) >= 0
}

// A run of one bucket's offsets, and one more elsewhere, are all counted.
proof fn stray_is_counted(digit: Digit, part: [u64], from: Int, to: Int, stray: Int, bucket: Int) {
  require 0 <= from <= to <= part.size, 0 <= stray < part.size, stray < from or to <= stray
  require digit.bucket(part[stray]) == bucket,
    every i in from..to { digit.bucket(part[i]) == bucket }
  claim digit.count_in(part, bucket) > to - from
}

proof fn swap_keeps_ends(
  digit: Digit,
  offsets: [u64],
  start: Int,
  end: Int,
  ends: [Int],
  i: Int,
  j: Int,
) {
  spec swapped = offsets.swapped(i, j)

  require 0 <= start <= i < end <= offsets.size,
    start <= j < end,
    are_bucket_ends(digit, offsets, start, end, ends)

  claim are_bucket_ends(digit, swapped, start, end, ends)
  claim is_rearranged(swapped, offsets, start, end)
}

// An unsettled offset's own bucket still has a place for it, and swapping it there unsettles no
// other.
proof fn swap_settles_one(
  digit: Digit,
  offsets: [u64],
  start: Int,
  end: Int,
  next: [Int],
  ends: [Int],
  bucket: Int,
  index: Int,
) {
  spec home = digit.bucket(offsets[index])
  spec swapped = offsets.swapped(index, next[home])
  spec advanced = next.with_item_at(home, next[home] + 1)

  require next.size == buckets,
    ends.size == buckets,
    0 <= bucket < buckets,
    0 <= start <= index < end <= offsets.size
  require is_settling(digit, offsets, start, end, next, ends), next[bucket] <= index < ends[bucket]

  claim 0 <= home < buckets
    and start <= next[home] < end
    and is_settling(digit, swapped, start, end, advanced, ends)
    and is_rearranged(swapped, offsets, start, end)
    and places_left(advanced, ends, buckets) == places_left(next, ends, buckets) - 1

  stray_is_counted(
    digit,
    offsets[start..end],
    bucket_start(start, ends, home) - start,
    next[home] - start,
    index - start,
    home,
  )

  swap_keeps_ends(digit, offsets, start, end, ends, index, next[home])
  one_place_is_filled(next, ends, home, buckets)
}

// The bucket whose places include `index`, among the first `count`.
spec fn bucket_at(start: Int, ends: [Int], index: Int, count: Int) -> Int {
  require 0 < count <= ends.size, start <= index < ends[count - 1]
  claim 0 <= result < count and bucket_start(start, ends, result) <= index < ends[result]
  decreases count

  if bucket_start(start, ends, count - 1) <= index {
    count - 1
  } else {
    bucket_at(start, ends, index, count - 1)
  }
}

proof fn all_are_settled(
  digit: Digit,
  offsets: [u64],
  start: Int,
  end: Int,
  next: [Int],
  ends: [Int],
) {
  require next.size == buckets,
    ends.size == buckets,
    is_settling(digit, offsets, start, end, next, ends)
  require places_left(next, ends, buckets) <= 0
  claim digit.orders(offsets, start, end)

  places_add_up(next, ends, buckets)
  prove every i in start..end {
    bucket_start(start, ends, digit.bucket(offsets[i])) <= i < ends[digit.bucket(offsets[i])]
  } by {
    prove digit.bucket(offsets[i]) == bucket_at(start, ends, i, buckets)
  }
}

// ---- Sorting each bucket ----

// Whether no offset before `at` is above one from there on.
spec fn is_divided_at(offsets: [u64], at: Int) -> Bool {
  0 <= at <= offsets.size and every j in at..offsets.size {
    every i in 0..at { offsets[i] <= offsets[j] }
  }
}

// Whether the offsets from `start` on are those of the levels, with the innermost first.
spec fn are_in_levels(offsets: [u64], start: Int, levels: [Level]) -> Bool {
  claim if result { is_divided_at(offsets, start) }
  decreases levels.size

  if levels.size == 0 { return start == offsets.size }
  level = levels[levels.size - 1]
  is_divided_at(offsets, start)
    and level.digit.orders(offsets, start, level.end)
    and level.digit.shift <= 64 - levels.size * digit_bits
    and are_in_levels(offsets, level.end, levels[..levels.size - 1])
}

proof fn division_is_kept(after: [u64], before: [u64], start: Int, end: Int, at: Int) {
  require 0 <= start <= end <= before.size, is_rearranged(after, before, start, end)
  require at <= start or end <= at, is_divided_at(before, at)
  claim is_divided_at(after, at)

  part_keeps_its_items(after, before, start, end)
}

proof fn levels_are_undisturbed(
  after: [u64],
  before: [u64],
  start: Int,
  end: Int,
  from: Int,
  levels: [Level],
) {
  require 0 <= start <= end <= from <= before.size, is_rearranged(after, before, start, end)
  require are_in_levels(before, from, levels)
  claim are_in_levels(after, from, levels)
  decreases levels.size

  division_is_kept(after, before, start, end, from)
  if levels.last() is some(level) {
    levels_are_undisturbed(after, before, start, end, level.end, levels[..levels.size - 1])
  }
}

// The innermost level's first bucket can be sorted by itself.
proof fn bucket_is_taken(offsets: [u64], from: Int, to: Int, levels: [Level]) {
  spec level = levels[levels.size - 1]
  spec digit = level.digit

  require 0 < levels.size <= max_levels, are_in_levels(offsets, from, levels)
  require 0 <= from < to <= level.end <= offsets.size
  require every i in from..to { digit.bucket(offsets[i]) == digit.bucket(offsets[from]) }
  require to == level.end or digit.bucket(offsets[to]) != digit.bucket(offsets[from])

  claim are_within(offsets, from, to, 64 - levels.size * digit_bits)
  claim are_in_levels(offsets, to, levels)
}

// The numbers that are waiting to be merged. They're packed at the start of the ring as plain
// offsets, and sorted where they lie.

part proofs/arrivals, proofs/radix

import sorted
import ./plan { ArrivalBits }
import ./proofs/bits { same_bits_are_equal }
import ./proofs/lists {
  differ_only_in, is_ascending, is_rearranged, part_is_permuted, part_keeps_its_items,
}
import ./ring { Ring, low_mask }

const digit_bits = 8
const buckets = 1 << digit_bits

// A part this short is copied to the stack to be sorted.
const short_part = 256

// A number of bits in a word.
type Width = Int where 0 <= it <= 64

internal type Arrivals { pub readonly bits: ArrivalBits, mask: u64, pub readonly size: Size = 0 }
  claim @mask == low_mask(@bits)

// The number in the `bits` bits at a position, which have to be in one word.
spec fn field_at(words: [u64], position: Int, bits: ArrivalBits) -> u64 {
  opaque

  claim result <= low_mask(bits)

  ((words.get(position / 64) else 0) >> (position & 63)) & low_mask(bits)
}

// The offsets that are waiting in a ring with these words.
internal spec fn Arrivals.offsets(self, words: [u64]) -> [u64] {
  opaque

  claim result.size == @size
  claim every index in 0..result.size { result[index] == field_at(words, index * @bits, @bits) }

  range_list(0, @size).map(index => field_at(words, index * @bits, @bits))
}

internal fn Arrivals.new(bits: ArrivalBits) -> Arrivals {
  claim result.bits == bits, result.size == 0

  Arrivals { bits, mask: low_mask(bits) }
}

// How many of the ring's words they take.
internal fn Arrivals.words(self) -> Int {
  claim result == (@size * @bits + 63) / 64, 0 <= result <= @size

  (@size * @bits).ceil_div(64)
}

internal inline fn Arrivals.push(edit self, edit ring: Ring, offset: u64) {
  spec before = (old ring).contents()

  require offset <= @mask
  proved require (@size + 1) * @bits <= ring.size() * 64
  claim @bits == old @bits, @size == old @size + 1
  claim @offsets(ring.contents()) == (old self).offsets(before) + [offset]
  claim differ_only_in(ring.contents(), before, 0, @words())

  @size += 1
  @set(edit ring, @size - 1, offset)
}

internal fn Arrivals.clear(edit self) { @size = 0 }

internal inline fn Arrivals.get(self, ring: Ring, index: Int) -> u64 {
  proved require 0 <= index < @size, @words() <= ring.size()
  claim result == @offsets(ring.contents())[index], result <= low_mask(@bits)

  proof field_is_in_one_word(index, @size, @bits)
  position = index * @bits
  (ring.word(position >> 6) >> (position & 63)) & @mask
}

inline fn Arrivals.set(self, edit ring: Ring, index: Int, offset: u64) {
  spec before = (old ring).contents()

  proved require 0 <= index < @size, @words() <= ring.size(), offset <= low_mask(@bits)
  claim @offsets(ring.contents()) == @offsets(before).with_item_at(index, offset)
  claim differ_only_in(ring.contents(), before, 0, @words())

  proof field_is_in_one_word(index, @size, @bits)
  position = index * @bits
  others = ring.word(position >> 6) & ~(@mask <<% (position & 63))
  ring.set_word(position >> 6, others | (offset <<% (position & 63)))
  prove every other in 0..@size {
    field_at(ring.contents(), other * @bits, @bits)
      == if other == index { offset } else { field_at(before, other * @bits, @bits) }
  } by {
    field_is_replaced(before, position, other * @bits, @bits, offset)
  }
}

// The working space for sorting one part, which is 6 KB of stack.
type Scratch {
  part: [u64; short_part] = [0; short_part],

  // A bucket's places from `next` up to `ends` don't hold their final offsets yet.
  next: [Int; buckets] = [0; buckets],
  ends: [Int; buckets] = [0; buckets],
}

// A part that's in order of a digit, and whose buckets up to `end` have yet to be sorted.
type Level { digit: Digit = Digit { least: 0, shift: 0 }, end: Int = 0 }

// Each level takes a digit off the width of its buckets, and the last digit leaves none to sort.
const max_levels = 64 / digit_bits - 1

// This is a radix sort from the highest digit down, so no order of arrival can make it slow.
//
// It keeps its own levels, since Stet stops a recursion unless the stack has over 64 KB to spare.
internal fn Arrivals.sort(self, edit ring: Ring) {
  spec before = (old ring).contents()

  proved require @words() <= ring.size()
  claim is_ascending(@offsets(ring.contents()))
  claim is_permutation(@offsets(ring.contents()), @offsets(before))
  claim differ_only_in(ring.contents(), before, 0, @words())

  var scratch = Scratch {}, levels = [Level {}; max_levels], depth = 0
  var start = 0, end: Int = @size
  loop {
    spec offsets = @offsets(ring.contents())

    invariant is_permutation(offsets, @offsets(before))

    // What's before the part is in its final place.
    invariant is_sorted_between(offsets, 0, start), is_divided_at(offsets, start)

    // Each level narrows the part by a digit, and what's after the part is in the levels.
    invariant are_within(offsets, start, end, 64 - depth * digit_bits),
      are_in_levels(offsets, end, levels[..depth])
    decreases (@size - start, max_levels - depth)

    spec unsorted = @offsets(ring.contents())
    found = @sort_part(edit ring, start, end, proof_only(64 - depth * digit_bits), edit scratch)
    spec after = @offsets(ring.contents())
    proof levels_are_undisturbed(after, unsorted, start, end, end, levels[..depth])
    proof division_is_kept(after, unsorted, start, end, start)
    if found is some(digit) {
      levels[depth] = Level { digit, end }
      depth += 1
    } else {
      start = end
      prove is_sorted_between(after, 0, start)
      while depth > 0 and levels[depth - 1].end == start {
        invariant 0 <= depth <= max_levels, are_in_levels(after, start, levels[..depth])

        depth -= 1
      }

      if depth == 0 { break }
    }

    level = levels[depth - 1]
    end = @bucket_end(ring, start, level.end, level.digit)
    proof bucket_is_taken(after, start, end, levels[..depth])
  }
}

// Sorts a part whose offsets are less than `1 << width` apart. Or it puts the part in order of one
// digit, and returns that, if the buckets still need sorting.
fn Arrivals.sort_part(
  self,
  edit ring: Ring,
  start: Int,
  end: Int,
  width: ProofOnly<Width>,
  edit scratch: Scratch,
) -> Digit? {
  spec before = (old ring).contents()

  proved require @words() <= ring.size(), 0 <= start <= end <= @size
  proved require are_within(@offsets(before), start, end, width)
  claim if result is some(digit) {
    start < end
      and digit.orders(@offsets(ring.contents()), start, end)
      and 0 < digit.shift <= width - digit_bits
  } else {
    is_sorted_between(@offsets(ring.contents()), start, end)
  }

  claim is_rearranged(@offsets(ring.contents()), @offsets(before), start, end)
  claim differ_only_in(ring.contents(), before, 0, @words())

  if end - start <= short_part {
    @sort_short_part(edit ring, start, end, edit scratch.part)
    return none
  }

  digit = @top_digit(ring, start, end, width)
  @find_buckets(ring, start, end, digit, edit scratch)
  @distribute(edit ring, start, end, digit, edit scratch)
  if digit.shift > 0 { digit } else { none }
}

inline fn Arrivals.sort_short_part(
  self,
  edit ring: Ring,
  start: Int,
  end: Int,
  edit part: [u64; short_part],
) {
  spec before = (old ring).contents()

  proved require @words() <= ring.size(), 0 <= start <= end <= @size, end - start <= short_part
  claim is_sorted_between(@offsets(ring.contents()), start, end)
  claim is_rearranged(@offsets(ring.contents()), @offsets(before), start, end)
  claim differ_only_in(ring.contents(), before, 0, @words())

  for index in start..end { part[index - start] = @get(ring, index) }

  prove part[..end - start] == @offsets(before)[start..end]
  sort_slice(edit part[..end - start])
  prove is_permutation(part[..end - start], @offsets(before)[start..end])
  prove every offset in part[..end - start] { offset <= low_mask(@bits) }
  for index in start..end { @set(edit ring, index, part[index - start]) }

  prove @offsets(ring.contents())[start..end] == part[..end - start]

  proof part_is_permuted(@offsets(ring.contents()), @offsets(before), start, end)
}

// The library's sort doesn't claim to put things in order, so an insertion sort follows it, and
// carries the proof. That finds nothing to move, and costs one comparison for each offset.
fn sort_slice(edit offsets: [u64]) {
  claim is_ascending(offsets), is_permutation(offsets, old offsets)

  sorted.sort_unstable(edit offsets, (a, b) => a < b)
  insertion_sort(edit offsets)
}

fn insertion_sort(edit offsets: [u64]) {
  claim is_ascending(offsets), is_permutation(offsets, old offsets)

  for done in 0..offsets.size {
    var at = done
    while at > 0 and offsets[at - 1] > offsets[at] {
      invariant every j in 0..done + 1 {
        every i in 0..j { j == at or offsets[i] <= offsets[j] }
      }

      offsets.swap(at - 1, at)
      at -= 1
    }
  }
}

// The highest bits of an offset's distance from the least one in its part.
type Digit { least: u64, shift: Width } where shift <= 64 - digit_bits

inline fn Digit.of(self, offset: u64) -> u8 {
  proved require 0 <= @bucket(offset) < buckets
  claim result == @bucket(offset)

  u8((offset - @least) >> @shift)
}

fn Arrivals.top_digit(self, ring: Ring, start: Int, end: Int, width: ProofOnly<Width>) -> Digit {
  spec offsets = @offsets(ring.contents())

  proved require @words() <= ring.size(), 0 <= start < end <= @size
  proved require are_within(offsets, start, end, width)
  claim result.covers(offsets, start, end)
  claim result.shift <= max(width - digit_bits, 0)

  var least = u64.max_value(), greatest = u64(0)
  for index in start..end {
    invariant if index == start {
      least == u64.max_value() and greatest == 0
    } else {
      (any i in start..index { offsets[i] == least })
        and (any i in start..index { offsets[i] == greatest })
    }

    offset = @get(ring, index)
    least = min(least, offset)
    greatest = max(greatest, offset)
  }

  digit = Digit { least, shift: max((greatest - least).bit_width() - digit_bits, 0) }
  prove every i in start..end { 0 <= digit.bucket(offsets[i]) < buckets } by {
    top_digit_fits(digit, offsets[i], greatest)
  }

  digit
}

// Returns where the offsets that have the same digit as the one at `start` come to an end.
inline fn Arrivals.bucket_end(self, ring: Ring, start: Int, end: Int, digit: Digit) -> Int {
  spec offsets = @offsets(ring.contents())

  proved require @words() <= ring.size(),
    0 <= start < end <= @size,
    digit.covers(offsets, start, end)
  claim start < result <= end
  claim every i in start..result { digit.bucket(offsets[i]) == digit.bucket(offsets[start]) }
  claim result == end or digit.bucket(offsets[result]) != digit.bucket(offsets[start])

  bucket = digit.of(@get(ring, start))
  var index = start + 1
  while index < end and digit.of(@get(ring, index)) == bucket { index += 1 }

  index
}

// Works out where each bucket of a part will start and end.
inline fn Arrivals.find_buckets(
  self,
  ring: Ring,
  start: Int,
  end: Int,
  digit: Digit,
  edit scratch: Scratch,
) {
  spec offsets = @offsets(ring.contents())
  spec part = offsets[start..end]

  proved require @words() <= ring.size(),
    0 <= start <= end <= @size,
    digit.covers(offsets, start, end)
  claim are_bucket_ends(digit, offsets, start, end, scratch.ends)
  claim every bucket in 0..buckets {
    scratch.next[bucket] == bucket_start(start, scratch.ends, bucket)
  }

  edit next = scratch.next
  edit ends = scratch.ends
  ends.fill(0)
  for index in start..end { ends[digit.of(@get(ring, index))] += 1 }

  var total = start
  for bucket in 0..buckets {
    invariant total == start + digit.count_below(part, bucket)
    invariant every b in bucket..buckets { ends[b] == digit.count_in(part, b) }
    invariant every b in 0..bucket { next[b] == start + digit.count_below(part, b) }
    invariant every b in 0..bucket { ends[b] == start + digit.count_below(part, b + 1) }

    proof next_bucket(digit, part, bucket)
    next[bucket] = total
    total += ends[bucket]
    ends[bucket] = total
  }

  proof counts_give_ends(digit, offsets, start, end, ends)
}

// Puts a part in order of one digit.
//
// Each swap settles one offset. The one that it displaces is left for a later sweep, since
// following it at once would make every swap wait for the last.
fn Arrivals.distribute(
  self,
  edit ring: Ring,
  start: Int,
  end: Int,
  digit: Digit,
  edit scratch: Scratch,
) {
  spec before = (old ring).contents()

  proved require @words() <= ring.size(), 0 <= start <= end <= @size
  proved require are_bucket_ends(digit, @offsets(before), start, end, scratch.ends)
  proved require every bucket in 0..buckets {
    scratch.next[bucket] == bucket_start(start, scratch.ends, bucket)
  }

  claim digit.orders(@offsets(ring.contents()), start, end)
  claim is_rearranged(@offsets(ring.contents()), @offsets(before), start, end)
  claim differ_only_in(ring.contents(), before, 0, @words())

  edit next = scratch.next
  ends = scratch.ends
  var unsettled = end - start
  proof nothing_is_settled(digit, @offsets(before), start, end, next, ends)

  // Each round settles at least one offset, and most settle far more.
  for round in start..end {
    invariant unsettled == places_left(next, ends, buckets)
    invariant unsettled <= end - round

    if unsettled <= 0 { break }
    spec at_first = unsettled
    for bucket in 0..buckets {
      invariant unsettled < at_first
        or unsettled == at_first and places_left(next, ends, bucket) == 0

      unsettled -= @sweep(
        edit ring,
        proof_only(start),
        proof_only(end),
        digit,
        bucket,
        edit next,
        ends,
      )
    }
  }

  proof all_are_settled(digit, @offsets(ring.contents()), start, end, next, ends)
}

// Swaps each unsettled offset in one bucket's places into its own, and returns how many there were.
inline fn Arrivals.sweep(
  self,
  edit ring: Ring,
  start: ProofOnly<Int>,
  end: ProofOnly<Int>,
  digit: Digit,
  bucket: Int,
  edit next: [Int; buckets],
  ends: [Int; buckets],
) -> Int {
  spec before = (old ring).contents()

  proved require @words() <= ring.size(), 0 <= start <= end <= @size, 0 <= bucket < buckets
  proved require is_settling(digit, @offsets(before), start, end, next, ends)
  claim differ_only_in(ring.contents(), before, 0, @words())
  claim is_rearranged(@offsets(ring.contents()), @offsets(before), start, end)
  claim is_settling(digit, @offsets(ring.contents()), start, end, next, ends)
  claim result == ends[bucket] - (old next)[bucket], result >= 0
  claim places_left(next, ends, buckets) == places_left(old next, ends, buckets) - result,
    places_left(next, ends, buckets) >= 0
  claim if result == 0 { next == old next }

  first = next[bucket]
  for index in first..ends[bucket] {
    // No swap unsettles an offset, and the one at `index` isn't settled yet.
    invariant is_settling(digit, @offsets(ring.contents()), start, end, next, ends),
      next[bucket] <= index

    spec offsets = @offsets(ring.contents())
    proof swap_settles_one(digit, offsets, start, end, next, ends, bucket, index)
    offset = @get(ring, index)
    home = digit.of(offset)
    @set(edit ring, index, @get(ring, next[home]))
    @set(edit ring, next[home], offset)
    prove @offsets(ring.contents()) == offsets.swapped(index, next[home])
    next[home] += 1
  }

  proof bucket_is_in_part(digit, @offsets(ring.contents()), start, end, next, ends, bucket)
  ends[bucket] - first
}

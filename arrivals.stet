// The numbers that are waiting to be merged. They're packed at the start of the ring as plain
// offsets, and sorted where they lie.

part proofs/arrivals

import sorted
import ./bits { differ_only_in, same_bits_are_equal }
import ./plan { ArrivalBits }
import ./ring { Ring, low_mask }

const digit_bits = 8
const buckets = 1 << digit_bits

// A part this short is copied to the stack to be sorted.
const short_part = 256

pub type Arrivals { pub readonly bits: ArrivalBits, mask: u64, pub readonly size: Size = 0 }
  claim @mask == low_mask(@bits)

// The number in the `bits` bits at a position, which have to be in one word.
spec fn field_at(words: [u64], position: Int, bits: ArrivalBits) -> u64 {
  opaque

  claim result <= low_mask(bits)

  ((words.get(position / 64) else 0) >> (position & 63)) & low_mask(bits)
}

// The offsets that are waiting in a ring with these words.
pub spec fn Arrivals.offsets(self, words: [u64]) -> [u64] {
  opaque

  claim result.size == @size
  claim every index in 0..result.size { result[index] == field_at(words, index * @bits, @bits) }

  range_list(0, @size).map(index => field_at(words, index * @bits, @bits))
}

pub fn Arrivals.new(bits: ArrivalBits) -> Arrivals {
  claim result.bits == bits, result.size == 0

  Arrivals { bits, mask: low_mask(bits) }
}

// How many of the ring's words they take.
pub fn Arrivals.words(self) -> Int {
  claim result == (@size * @bits + 63) / 64, 0 <= result <= @size

  (@size * @bits).ceil_div(64)
}

pub inline fn Arrivals.push(edit self, edit ring: Ring, offset: u64) {
  spec before = (old ring).contents()

  require offset <= @mask
  proved require (@size + 1) * @bits <= ring.size() * 64
  claim @bits == old @bits, @size == old @size + 1
  claim @offsets(ring.contents()) == (old self).offsets(before) + [offset]
  claim differ_only_in(ring.contents(), before, 0, @words())

  @size += 1
  @set(edit ring, @size - 1, offset)
}

pub fn Arrivals.clear(edit self) { @size = 0 }

pub inline fn Arrivals.get(self, ring: Ring, index: Int) -> u64 {
  proved require 0 <= index < @size, @words() <= ring.size()
  claim result == @offsets(ring.contents())[index], result <= low_mask(@bits)

  proof field_is_in_one_word(index, @size, @bits)
  position = index * @bits
  (ring.word(position >> 6) >> (position & 63)) & @mask
}

inline fn Arrivals.set(self, edit ring: Ring, index: Int, offset: u64) {
  spec before = (old ring).contents()

  proved require 0 <= index < @size, @words() <= ring.size(), offset <= low_mask(@bits)
  claim @offsets(ring.contents()) == @offsets(before).with_item_at(index, offset)
  claim differ_only_in(ring.contents(), before, 0, @words())

  proof field_is_in_one_word(index, @size, @bits)
  position = index * @bits
  others = ring.word(position >> 6) & ~(@mask <<% (position & 63))
  ring.set_word(position >> 6, others | (offset <<% (position & 63)))
  prove every other in 0..@size {
    field_at(ring.contents(), other * @bits, @bits)
      == if other == index { offset } else { field_at(before, other * @bits, @bits) }
  } by {
    field_is_in_one_word(other, @size, @bits)
    fields_are_apart(index, other, @bits)
    field_is_replaced(before, position, other * @bits, @bits, offset)
  }
}

// All the working space of a sort, which is 6 KB of stack however deep the recursion goes.
type Scratch {
  part: [u64; short_part] = [0; short_part],

  // A bucket's places from `next` up to `ends` don't hold their final offsets yet.
  next: [Int; buckets] = [0; buckets],
  ends: [Int; buckets] = [0; buckets],
}

// This is a radix sort from the highest digit down, so no order of arrival can make it slow.
pub fn Arrivals.sort(self, edit ring: Ring) {
  var scratch = Scratch {}
  @sort_part(edit ring, 0, @size, edit scratch)
}

fn Arrivals.sort_part(self, edit ring: Ring, start: Int, end: Int, edit scratch: Scratch) {
  if end - start <= short_part {
    for index in start..end { scratch.part[index - start] = @get(ring, index) }
    sorted.sort_unstable(edit scratch.part[..end - start], (a, b) => a < b)
    for index in start..end { @set(edit ring, index, scratch.part[index - start]) }
    return
  }

  digit = @top_digit(ring, start, end)
  @distribute(edit ring, start, end, digit, edit scratch)
  if digit.shift == 0 { return }

  var bucket_start = start
  while bucket_start < end {
    bucket = digit.of(@get(ring, bucket_start))
    var bucket_end = bucket_start + 1
    while bucket_end < end and digit.of(@get(ring, bucket_end)) == bucket { bucket_end += 1 }

    // allow(may-not-terminate): a bucket's offsets differ in a digit fewer, so it's at most 8 deep.
    @sort_part(edit ring, bucket_start, bucket_end, edit scratch)
    bucket_start = bucket_end
  }
}

// The highest bits of an offset's distance from the least one in its part.
type Digit { least: u64, shift: Int }

inline fn Digit.of(self, offset: u64) -> u8 { u8((offset - @least) >> @shift) }

fn Arrivals.top_digit(self, ring: Ring, start: Int, end: Int) -> Digit {
  var least = u64.max_value(), greatest = u64(0)
  for index in start..end {
    offset = @get(ring, index)
    least = min(least, offset)
    greatest = max(greatest, offset)
  }

  Digit { least, shift: max((greatest - least).bit_width() - digit_bits, 0) }
}

// Puts a part in order of one digit.
fn Arrivals.distribute(
  self,
  edit ring: Ring,
  start: Int,
  end: Int,
  digit: Digit,
  edit scratch: Scratch,
) {
  edit next = scratch.next
  edit ends = scratch.ends
  ends.fill(0)
  var total = start
  for index in start..end { ends[digit.of(@get(ring, index))] += 1 }
  for bucket in 0..buckets {
    next[bucket] = total
    total += ends[bucket]
    ends[bucket] = total
  }

  // Each swap settles one offset. The one that it displaces is left for a later sweep, since
  // following it at once would make every swap wait for the last.
  var unsettled = end - start
  while unsettled > 0 {
    for bucket in 0..buckets {
      first = next[bucket]
      unsettled -= ends[bucket] - first
      for index in first..ends[bucket] {
        offset = @get(ring, index)
        home = digit.of(offset)
        @set(edit ring, index, @get(ring, next[home]))
        @set(edit ring, next[home], offset)
        next[home] += 1
      }
    }
  }
}

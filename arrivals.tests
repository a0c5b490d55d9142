import random

const guard_word = u64(0x5a5a_a5a5_5a5a_a5a5)

// The ring's memory wraps among the arrivals, and the word after them has to be left alone.
fn expect_sorts(offsets: [u64], bits: ArrivalBits) {
  words = (offsets.size * bits + 63) / 64
  var ring = Ring.new(words + 1), arrivals = Arrivals.new(bits)
  for index in 0..=words { ring.set_word(index, guard_word) }
  ring.turn(words / 2)
  for offset in offsets { arrivals.push(edit ring, offset) }
  expect arrivals.words() == words

  arrivals.sort(edit ring)
  expect List.filled_by(arrivals.size, index => arrivals.get(ring, index)) == offsets.sorted()
  expect ring.word(words) == guard_word
}

test "a few arrivals of any width are sorted" (numbers: List<u64>) {
  for power in 0..=6 {
    expect_sorts(numbers.map(number => number & low_mask(1 << power)), 1 << power)
  }
}

test "batches on both sides of the limit for the stack are sorted" {
  bits = each(1, 2, 4, 8, 16, 32, 64)
  var rng = random.new(bits)
  for size in [short_part - 1, short_part, short_part + 1, 3000] {
    expect_sorts(List.filled_by(size, _ => rng.next() & low_mask(bits)), bits)
  }
}

test "clusters inside clusters take the sort to its full depth" {
  var rng = random.new(1)
  expect_sorts(List.filled_by(5000, _ => rng.next() >> rng.below(64)), 64)
  expect_sorts(List.filled_by(5000, _ => ~(rng.next() >> rng.below(64))), 64)
}

// Each outlier adds a level. Mirrored, the cluster is the last bucket of them all.
test "a cluster is sorted under any number of levels, at either end of them" {
  levels = each(0..=max_levels)
  var offsets = List.filled_by(600, index => u64(index * 37 % buckets))
  for level in 1..=levels { offsets.push(u64(0xff) << (level * digit_bits)) }
  expect_sorts(offsets, 64)
  expect_sorts(offsets.map(offset => ~offset), 64)
}

test "equal, rising and falling batches are sorted" {
  expect_sorts(List.filled(1000, u64.max_value()), 64)
  expect_sorts(List.filled_by(1000, index => u64(index * 7)), 16)
  expect_sorts(List.filled_by(1000, index => u64(65_535 - index * 7)), 16)
}

// The library's sort leaves it nothing to do, so no other test reaches its swaps.
test "the insertion sort sorts by itself" (offsets: List<u64>) {
  var found = copy offsets
  insertion_sort(edit found)
  expect found == offsets.sorted()
}

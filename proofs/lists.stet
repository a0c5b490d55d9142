// How claims speak of lists of numbers, and some facts about them. None of it is built.

pub spec fn is_ascending(numbers: [Int]) -> Bool {
  every j in 0..numbers.size {
    every i in 0..j { numbers[i] <= numbers[j] }
  }
}

// Whether two lists have the same size, and differ only from `start` up to `end`.
pub spec fn differ_only_in(a: [u64], b: [u64], start: Int, end: Int) -> Bool {
  a.size == b.size and every index in 0..a.size { start <= index < end or a[index] == b[index] }
}

// Whether one list is the other, with its items from `start` up to `end` in some other order.
pub spec fn is_rearranged(a: [u64], b: [u64], start: Int, end: Int) -> Bool {
  differ_only_in(a, b, start, end) and is_permutation(a, b)
}

pub proof fn part_is_permuted(a: [u64], b: [u64], start: Int, end: Int) {
  require 0 <= start <= end <= a.size, differ_only_in(a, b, start, end)
  claim is_permutation(a, b) == is_permutation(a[start..end], b[start..end])

  prove b == a[..start] + b[start..end] + a[end..]
}

pub proof fn part_keeps_its_items(a: [u64], b: [u64], start: Int, end: Int) {
  require 0 <= start <= end <= a.size, is_rearranged(a, b, start, end)
  claim every i in start..end {
    any j in start..end { a[i] == b[j] }
  }

  part_is_permuted(a, b, start, end)
}

pub spec fn widened(offsets: [u64]) -> [Int] { offsets }

pub proof fn widening_keeps_items(a: [u64], b: [u64]) {
  require is_permutation(a, b)
  claim is_permutation(widened(a), widened(b))
}

pub spec fn last_or(offsets: [u64], otherwise: u64) -> u64 {
  if offsets.size == 0 { otherwise } else { offsets[offsets.size - 1] }
}

// Whether the offsets are in order, and none is below `low`.
pub spec fn rises_from(offsets: [u64], low: u64) -> Bool {
  is_ascending(offsets) and every offset in offsets { low <= offset }
}

// The same numbers, lowest first.
pub spec fn in_order(numbers: [Int]) -> [Int] {
  opaque

  claim is_ascending(result), is_permutation(result, numbers), result.size == numbers.size

  last = numbers.last() else return []
  others = in_order(numbers[..numbers.size - 1])
  at = others.find_where(other => other > last) else others.size
  others[..at] + [last] + others[at..]
}

pub proof fn has_one_order(ascending: [Int], numbers: [Int]) {
  require is_ascending(ascending), is_permutation(ascending, numbers)
  claim ascending == in_order(numbers)

  permutation_sorted(ascending, in_order(numbers), (a, b) => a < b)
}

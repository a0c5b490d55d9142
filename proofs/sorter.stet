part of gapsort

proof fn one_more_number(lowest: Int, offsets: [Int], offset: u64, numbers: [Int]) {
  require is_permutation(numbers_at(lowest, offsets), numbers)
  claim is_permutation(numbers_at(lowest, offsets + [offset]), numbers + [lowest + offset])
}

proof fn same_numbers(lowest: Int, after: [Int], before: [Int], numbers: [Int]) {
  require is_permutation(after, before), is_permutation(numbers_at(lowest, before), numbers)
  claim is_permutation(numbers_at(lowest, after), numbers), after.size == before.size
}

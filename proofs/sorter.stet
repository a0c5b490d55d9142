part of gapsort

// The codes stay as they are if the words that change all come before them.
proof fn codes_are_undisturbed(coded: Coded, after: [u64], before: [u64], words: Int) {
  require coded.is_in(before),
    differ_only_in(after, before, 0, words),
    words <= coded.first_word(before)
  claim coded.is_in(after)
}

proof fn one_more_number(lowest: Int, offsets: [u64], offset: u64, numbers: [Int]) {
  require is_permutation(numbers_at(lowest, offsets), numbers)
  claim is_permutation(numbers_at(lowest, offsets + [offset]), numbers + [lowest + offset])
}

proof fn same_numbers(lowest: Int, after: [u64], before: [u64], numbers: [Int]) {
  require is_permutation(after, before), is_permutation(numbers_at(lowest, before), numbers)
  claim is_permutation(numbers_at(lowest, after), numbers), after.size == before.size
}

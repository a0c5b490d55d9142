import ./costs { all_costs, best_code }

// The ring has no word to spare, beyond what each merge requires.
test "batches merge into one sorted list" (batches: List<List<u8>>, span: u8) {
  values = Int(span) + 1
  count = u64(batches.sum(batch => batch.size))
  code = best_code(values, count, all_costs)
  longest_batch = batches.map(batch => batch.size).max() else 0
  words = Int(code.most_ticks(values, count) / ticks_per_word) + 1 + longest_batch.ceil_div(8)
  var ring = Ring.new(words), stack = Stack.new(code), model = List<u64>()
  for batch in batches {
    var arrivals = Arrivals.new(8)
    for number in batch {
      arrivals.push(edit ring, u64(number % values))
      model.push(u64(number % values))
    }

    arrivals.sort(edit ring)
    stack = merge(edit ring, stack, arrivals, proof_only(values))

    var reader = Reader { stack }, found = List<u64>()
    while reader.next(ring) is some(offset) { found.push(offset) }
    expect found == model.sorted()
  }
}

test "a list of gaps and a batch merge into a list of counts" (
  earlier: List<u8>,
  batch: List<u8>,
  span: u8,
  count: u16,
) {
  values = Int(span) + 1
  code = best_code(values, count, all_costs)
  most_ticks = code.most_ticks(values + earlier.size, u64(batch.size))
  var ring = Ring.new(Int(most_ticks / ticks_per_word) + 1 + batch.size.ceil_div(8))

  old_offsets = earlier.map(number => u64(number % values)).sorted()
  var writer = Writer.new(code, 0, ring)
  for index in reverse 0..old_offsets.size {
    gap = old_offsets[index] - (old_offsets.get(index - 1) else 0)
    writer.push(edit ring, gap, proof_only(Stack.new(code)))
  }

  stack = writer.finish(edit ring)
  var arrivals = Arrivals.new(8)
  for number in batch { arrivals.push(edit ring, u64(number % values)) }
  arrivals.sort(edit ring)

  var reader = Reader { stack: merge_from_gaps(edit ring, stack, arrivals, proof_only(values)) }
  var found = List<u64>()
  while reader.next(ring) is some(offset) { found.push(offset) }
  expect found == (earlier + batch).map(number => u64(number % values)).sorted()
}

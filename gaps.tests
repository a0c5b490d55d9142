import ./costs { all_costs, best_code }

// The ring has no word to spare, beyond what each merge requires.
test "batches merge into one sorted list" (batches: List<List<u64>>, shift: u8) {
  span = u64.max_value() >> (shift % 64)
  count = batches.sum(batch => batch.size)
  code = best_code(count, span, all_costs)
  longest_batch = batches.map(batch => batch.size).max() else 0
  var ring = Ring.new(Int(code.most_ticks(count, span) / ticks_per_word) + 1 + longest_batch)
  var stack = Stack.new(code), model = List<u64>()
  for batch in batches {
    var arrivals = Arrivals.new(64)
    for number in batch {
      arrivals.push(edit ring, number & span)
      model.push(number & span)
    }

    arrivals.sort(edit ring)
    stack = merge(edit ring, stack, arrivals, proof_only(span))

    var reader = Reader { stack }, found = List<u64>()
    while reader.advance(ring) { found.push(reader.offset) }
    expect found == model.sorted()
  }
}

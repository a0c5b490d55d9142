test "turning the ring renumbers its words" {
  var ring = Ring.new(3)
  for index in 0..3 { ring.set_word(index, u64(10 + index)) }
  ring.turn(2)
  expect [ring.word(0), ring.word(1), ring.word(2)] == [12, 10, 11]
  ring.turn(2)
  expect [ring.word(0), ring.word(1), ring.word(2)] == [11, 12, 10]
  expect ring.words == [10, 11, 12]
}

test "bits are read across words, wherever the memory wraps" (words: [u64; 3]) {
  for origin in 0..3 {
    var ring = Ring.new(3)
    ring.turn(origin)
    for index, word in words { ring.set_word(index, word) }
    for position in 0..3 * 64 {
      var expected = u64(0)
      for bit in 0..64 {
        source = (position + bit) % (3 * 64)
        expected |= ((words[source / 64] >> (source % 64)) & 1) << bit
      }

      expect ring.bits_at(position) == expected
    }
  }
}

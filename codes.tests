import sim
import tasks

// Follows the format one bit at a time.
fn plain_bits(offsets: [u64], low_bits: Int) -> List<u64> {
  var bits = List<u64>(), previous = u64(0)
  for offset in offsets {
    gap = offset - previous
    bits.grow_by(Int(gap >> low_bits), 0)
    bits.push(1)
    for bit in 0..low_bits { bits.push((gap >> bit) & 1) }
    previous = offset
  }

  bits
}

// The ring starts full of ones, and its memory wraps in the middle of the codes.
fn expect_round_trip(offsets: [u64], low_bits: LowBits) {
  expected = plain_bits(offsets, low_bits)
  size = expected.size / 64 + 1
  var ring = Ring.new(size)
  for index in 0..size { ring.set_word(index, u64.max_value()) }
  ring.turn(size / 2)

  var writer = Writer.new(low_bits, 0)
  for offset in offsets { writer.write(edit ring, offset, size * 64) }
  writer.finish(edit ring, size * 64)
  expect List.filled_by(writer.position, at => (ring.word(at / 64) >> (at % 64)) & 1) == expected

  var reader = Reader.new(low_bits, 0, writer.position), found = List<u64>()
  while reader.advance(ring) { found.push(reader.offset) }
  expect found == offsets
}

test "the format, worked by hand" {
  // The gaps are 2, 0 and 9. From the right, their codes are 10 1, 00 1 and 01 1 00.
  var ring = Ring.new(1), writer = Writer.new(2, 0)
  for offset in [u64(2), 2, 11] { writer.write(edit ring, offset, 64) }
  expect ring.word(0) == 0b01100_001_101 and writer.position == 11
}

test "codes match a plain version, and read back" (numbers: List<u64>, low_bits: LowBits) {
  // This keeps each run of zeros under 512, as a plan would by choosing more low bits.
  offsets = numbers.map(number => number & low_mask(min(low_bits + 9, 64)))
  expect_round_trip(offsets.sorted(), low_bits)
}

test "every run of zeros up to two words, with every number of low bits" {
  for low_bits in 0..64 {
    for zeros in 0..=130 {
      gap = (i128(zeros + 1) << low_bits) - 1
      if u64.of(gap) is some(offset) { expect_round_trip([0, offset, offset], low_bits) }
    }
  }
}

// Writes one-bit codes up to a reader that's at the last bit of the second word.
fn chase_reader(codes: Int) {
  var ring = Ring.new(2), writer = Writer.new(0, 0)
  for _ in 0..codes { writer.write(edit ring, 0, 127) }
}

test "the writer panics rather than touch a word that's still to be read" {
  chase_reader(64)
  sim.allow_panics(1)
  expect tasks.isolated(() => chase_reader(65)) fails tasks.StopReport { .. }
}

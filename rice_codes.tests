import sim
import tasks

// Follows the format one bit at a time.
fn plain_bits(offsets: [u64], low_bits: Int) -> List<u64> {
  var bits = List<u64>(), previous = u64(0)
  for offset in offsets {
    gap = offset - previous
    bits.grow_by(Int(gap >> low_bits), 0)
    bits.push(1)
    for bit in 0..low_bits { bits.push((gap >> bit) & 1) }
    previous = offset
  }

  bits
}

// A reader with nothing left to read, for a writer to chase.
fn reader_at(position: Int) -> Reader { Reader.new(0, position, position, proof_only([])) }

// The ring starts full of ones, and its memory wraps in the middle of the codes.
fn expect_round_trip(offsets: [u64], low_bits: LowBits) {
  expected = plain_bits(offsets, low_bits)
  size = expected.size / 64 + 1
  var ring = Ring.new(size)
  for index in 0..size { ring.set_word(index, u64.max_value()) }
  ring.turn(size / 2)

  var writer = Writer.new(low_bits, 0)
  for offset in offsets { writer.write(edit ring, offset, reader_at(size * 64)) }
  writer.finish(edit ring, reader_at(size * 64))
  expect List.filled_by(writer.position, at => (ring.word(at / 64) >> (at % 64)) & 1) == expected

  var reader = Reader.new(low_bits, 0, writer.position, proof_only(offsets)), found = List<u64>()
  while reader.advance(ring) { found.push(reader.offset) }
  expect found == offsets
}

test "the format, worked by hand" {
  // The gaps are 2, 0 and 9. From the right, their codes are 10 1, 00 1 and 01 1 00.
  var ring = Ring.new(1), writer = Writer.new(2, 0)
  for offset in [u64(2), 2, 11] { writer.write(edit ring, offset, reader_at(64)) }
  expect ring.word(0) == 0b01100_001_101 and writer.position == 11
}

test "codes match a plain version, and read back" (numbers: List<u64>, low_bits: LowBits) {
  // This keeps each run of zeros under 512, as a plan would by choosing more low bits.
  offsets = numbers.map(number => number & low_mask(min(low_bits + 9, 64)))
  expect_round_trip(offsets.sorted(), low_bits)
}

test "every run of zeros up to two words, with every number of low bits" {
  for low_bits in 0..64 {
    for zeros in 0..=130 {
      gap = (i128(zeros + 1) << low_bits) - 1
      if u64.of(gap) is some(offset) { expect_round_trip([0, offset, offset], low_bits) }
    }
  }
}

// Copies a list from the second half of a ring to the first, as far as `limit`.
fn expect_copies(offsets: [u64], low_bits: LowBits, limit: u64) {
  half = plain_bits(offsets, low_bits).size / 64 + 2
  var ring = Ring.new(2 * half), original = Writer.new(low_bits, half)
  for offset in offsets { original.write(edit ring, offset, reader_at(2 * half * 64)) }
  original.finish(edit ring, reader_at(2 * half * 64))

  var reader = Reader.new(low_bits, half * 64, original.position, proof_only(offsets))
  var writer = Writer.new(low_bits, 0)
  writer.copy_up_to(edit ring, edit reader, limit)
  writer.finish(edit ring, reader)

  var copied = List<u64>()
  for offset in offsets {
    gap = offset - (copied.last() else 0)
    if offset > limit or Int(gap >> low_bits) + 1 + low_bits >= 64 { break }
    copied.push(offset)
  }

  expected = plain_bits(copied, low_bits)
  expect List.filled_by(writer.position, at => (ring.word(at / 64) >> (at % 64)) & 1) == expected
  expect reader.position == half * 64 + expected.size
  expect writer.offset == (copied.last() else 0) and reader.offset == writer.offset
}

test "a copy stops just before the limit, or a long code" (numbers: List<u64>, limit: u64) {
  for low_bits in [0, 1, 6, 30, 56, 62, 63] {
    mask = low_mask(min(low_bits + 8, 64))
    offsets = numbers.map(number => number & mask).sorted()
    expect_copies(offsets, low_bits, limit & mask)
    expect_copies(offsets, low_bits, mask)
  }
}

test "a copy can stop at each code of several windows" {
  offsets = List.filled_by(150, index => u64(index * index / 100))
  for low_bits in [0, 1, 3] {
    for limit in u64(0)..230 { expect_copies(offsets, low_bits, limit) }
  }
}

// Writes one-bit codes up to a reader that's at the last bit of the second word.
fn chase_reader(codes: Int) {
  var ring = Ring.new(2), writer = Writer.new(0, 0)
  for _ in 0..codes { writer.write(edit ring, 0, reader_at(127)) }
}

test "the writer panics rather than touch a word that's still to be read" {
  chase_reader(64)
  sim.allow_panics(1)
  expect tasks.isolated(() => chase_reader(65)) fails tasks.StopReport { .. }
}

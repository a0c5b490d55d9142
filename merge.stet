// Merges a sorted batch into the codes, in the one ring that holds both.
//
//   before   | arrivals | headroom | old codes                 |
//   during   | arrivals | new codes  W->   R-> old codes       |
//   after    | arrivals | new codes                     | free |
//   turned   | free            | new codes                     |
//
// The writer gains on the reader with each arrival. `Plan.batch_room` keeps a batch small enough
// that it never catches up.

import ./arrivals { Arrivals }
import ./codes { Reader, Writer }
import ./plan { LowBits }
import ./ring { Ring }

// The coded list. It starts at the beginning of a word, and ends in the ring's last word.
pub data Coded {
  low_bits: LowBits,
  bits: Int = 0,
  greatest: u64 = 0,
  offsets: ProofOnly<List<u64>> = proof_only([]),
}

pub fn Coded.reader(self, ring: Ring) -> Reader {
  start = (ring.size() - @bits.ceil_div(64)) * 64
  Reader.new(@low_bits, start, start + @bits, @offsets)
}

// Returns the new list. The arrivals' words are then free.
pub simd fn merge(edit ring: Ring, coded: Coded, arrivals: Arrivals) -> Coded {
  var reader = coded.reader(ring)
  var writer = Writer.new(coded.low_bits, arrivals.words())
  start = writer.position

  // While this is true, the reader holds an offset that hasn't been written yet.
  var has_old = reader.advance(ring)
  for index in 0..arrivals.size {
    arrival = arrivals.get(ring, index)
    while has_old and reader.offset <= arrival {
      writer.write(edit ring, reader.offset, reader)
      writer.copy_up_to(edit ring, edit reader, arrival)
      has_old = reader.advance(ring)
    }

    writer.write(edit ring, arrival, reader)
  }

  while has_old {
    writer.write(edit ring, reader.offset, reader)
    writer.copy_up_to(edit ring, edit reader, coded.greatest)
    has_old = reader.advance(ring)
  }

  writer.finish(edit ring, reader)
  ring.turn(writer.position.ceil_div(64))
  Coded { ..coded, bits: writer.position - start, greatest: writer.offset }
}

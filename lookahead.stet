// A merge has to see the next old offset before it knows whether to write it or an arrival. So it
// reads one ahead, and holds that offset until its turn comes.

import ./ring { Ring }

// Reads a list of gaps from a ring, in either code, and keeps the last offset that it read.
internal trait GapReader {
  // Whether a ring with these words still holds all that the reader has yet to read.
  spec can_read(self, words: [u64]) -> Bool

  // Moves on to the next offset in the list, or returns false if there are no more.
  advance(edit self, ring: Ring) -> Bool
    proved require @can_read(ring.contents())
}

internal data Lookahead<Reader: GapReader> {
  reader: Reader,
  has_offset: Bool,  // While this is true, the reader holds an offset that hasn't been written yet.
}

internal inline fn Lookahead.new(take reader: Reader, ring: Ring) -> Lookahead<Reader> {
  proved require reader.can_read(ring.contents())

  has_offset = reader.advance(ring)
  Lookahead { reader, has_offset }
}

// Lets go of the offset that it holds, which has now been written, and reads the next.
internal inline fn Lookahead.advance(edit self, ring: Ring) {
  proved require @reader.can_read(ring.contents())

  @has_offset = @reader.advance(ring)
}

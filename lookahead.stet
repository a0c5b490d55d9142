// A merge has to see the next old offset before it knows whether to write it or an arrival. So it
// reads one ahead, and holds that offset until its turn comes.
//
// To move on, set `has_offset` to what the reader's `advance` returns. A method for that would hide
// the reader's progress from `stet add`, which would then warn users that a merge may not end.

internal data Lookahead<Reader> {
  reader: Reader,
  has_offset: Bool,  // While this is true, the reader holds an offset that hasn't been written yet.
}

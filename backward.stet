// Reads a list highest first, though its code can only be read lowest first.
//
// It keeps a few cursors as bookmarks, and reaches each offset by reading on from the last one
// before it, leaving more along the way. So it never writes to the ring, and needs no room there.
//
//   offsets     | lowest …                                       wanted | given already |
//   bookmarks     0                          1            2      3  4
//
// The price is that most offsets are decoded many times: about 20 on average, in a million.

import ./held { Cursor }
import ./ring { Ring }

// More would be quicker, but they have to fit in the memory that's promised beside the buffer.
const most_bookmarks = 7

type Slot = Int where 0 <= it < most_bookmarks

internal type BackwardCursor {
  bookmarks: [Cursor; most_bookmarks],
  places: [Size; most_bookmarks] = [0; most_bookmarks],  // how many offsets come before each
  latest: Slot = 0,                                      // The slots after this one are free.
  left: Size,                                            // how many offsets it has yet to give
}

// The whole list, lowest first. The first bookmark stays at its start.
spec fn BackwardCursor.offsets(self) -> [Int] { @bookmarks[0].ahead() }

// The offsets that haven't been read, highest first.
internal spec fn BackwardCursor.ahead(self) -> [Int] {
  opaque

  @offsets()[..min(@left, @offsets().size)].reversed()
}

internal spec fn BackwardCursor.can_read(self, words: [u64]) -> Bool {
  opaque

  @left <= @offsets().size
    and @places[0] == 0
    and every slot in 0..=@latest { is_at(@bookmarks[slot], @places[slot], @offsets(), words) }
}

// Whether a cursor has read just the first `place` of these offsets.
spec fn is_at(cursor: Cursor, place: Int, offsets: [Int], words: [u64]) -> Bool {
  0 <= place <= offsets.size and cursor.can_read(words) and cursor.ahead() == offsets[place..]
}

// Reads the `size` offsets that are ahead of `start`, from the last to the first.
internal fn BackwardCursor.new(start: Cursor, size: Size, ring: Ring) -> BackwardCursor {
  proved require start.can_read(ring.contents()), start.ahead().size == size
  claim result.can_read(ring.contents()), result.ahead() == start.ahead().reversed()

  BackwardCursor { bookmarks: [start; most_bookmarks], left: size }
}

internal fn BackwardCursor.next(edit self, ring: Ring) -> u64? {
  spec words = ring.contents()

  proved require @can_read(words)
  claim @can_read(words)
  claim if result is some(offset) {
    (old self).ahead() == [offset] + @ahead()
  } else {
    (old self).ahead().size == 0 and @ahead().size == 0
  }

  if @left == 0 { return none }
  @left -= 1
  while @places[@latest] > @left {
    decreases @latest

    @latest -= 1
  }

  var cursor = copy @bookmarks[@latest], distance = @left - @places[@latest]
  while distance > 0 {
    invariant @can_read(words), distance >= 0, is_at(cursor, @left - distance, @offsets(), words)
    invariant @offsets() == (old self).offsets()
    decreases distance

    rest = distance_after_stop(distance, most_bookmarks - 1 - @latest)
    skip(edit cursor, distance - rest, ring)
    distance = rest
    if distance > 0 {
      @latest += 1
      @bookmarks[@latest] = cursor
      @places[@latest] = @left - distance
    }
  }

  cursor.next(ring)
}

// Chooses where the next bookmark goes, as its distance from the offset that's wanted, or returns 0
// to go all the way. Each free slot takes an even share of the distance's bits, so the fewer there
// are, the nearer it goes. That's within about a tenth of the best that the bookmarks could do.
fn distance_after_stop(distance: Size, free_slots: Slot) -> Size {
  proved require distance > 0
  claim result < distance, if free_slots == 0 { result == 0 }

  if free_slots == 0 { return 0 }
  distance >> max(1, u64(distance).bit_width() / (free_slots + 1))
}

inline fn skip(edit cursor: Cursor, count: Size, ring: Ring) {
  proved require cursor.can_read(ring.contents()), count <= cursor.ahead().size
  claim cursor.can_read(ring.contents()), cursor.ahead() == (old cursor).ahead()[count..]

  for done in 0..count {
    invariant cursor.can_read(ring.contents()), cursor.ahead() == (old cursor).ahead()[done..]

    _ = cursor.next(ring)
  }
}

import ./arrivals { Arrivals }
import ./held { Held }
import ./plan { Plan }

// The offsets have to be in order. They're merged as one batch, in a ring with room for that.
fn expect_reads_backward(offsets: [u64], plan: Plan) {
  var ring = Ring.new(plan.words + offsets.size), arrivals = Arrivals.new(plan.arrival_bits())
  for offset in offsets { arrivals.push(edit ring, offset) }
  held = Held.new(plan, ring).merged(edit ring, arrivals, plan, offsets.size)

  var cursor = BackwardCursor.new(held.cursor(ring, proof_only(plan)), offsets.size, ring)
  for offset in reverse offsets { expect cursor.next(ring) == offset }
  expect cursor.next(ring) is none and cursor.next(ring) is none
}

test "a list of any length is read backward, in each code" {
  (rice, gaps, counts) =
    (Plan.new(3000, 0, 999), Plan.tight(3000, 0, 99_999), Plan.tight(3000, 0, 99))
  expect rice.coding is :rice and gaps.coding is :gaps(_) and counts.coding is :counts(_)
  for plan in [rice, gaps, counts] {
    // It takes over a hundred offsets to use every bookmark.
    for size in List.filled_by(140, size => size) + [3000] {
      offsets = List.filled_by(size, index => u64(index * index * plan.highest / (size * size)))
      expect_reads_backward(offsets, plan)
    }
  }
}

// Counts the offsets that are decoded in reading `size` of them backward from a bookmark, and the
// most times that any one is.
fn decodes(size: Size, free_slots: Int, edit known: Map<(Int, Int), (Int, Int)>) -> (Int, Int) {
  if known.get((size, free_slots)) is some(answer) { return answer }

  var total = 0, most = 0, passes = 0, left = size
  while left > 0 {
    rest = if left == 1 { 0 } else { distance_after_stop(left - 1, free_slots) }
    (later_total, later_most) = if rest == 0 {
      (1, 1)
    } else {
      decodes(rest + 1, free_slots - 1, edit known)
    }

    left -= rest + 1
    total += left + later_total
    most = max(most, passes + later_most)
    passes += 1
  }

  known[(size, free_slots)] = (total, most)
  (total, most)
}

// The worst one matters too, since in a crowded range it may come after nearly all of the values.
test "a million offsets are decoded under 22 times each on average, and none over 40 times" {
  var known = Map<(Int, Int), (Int, Int)>()
  (total, most) = decodes(1_000_000, most_bookmarks - 1, edit known)
  expect total < 22_000_000 and most <= 40
}

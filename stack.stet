// Keeps a list of items in an arithmetic code, at the end of a ring.
//
// The code is one long number. Its top is held in a record, and the rest in the ring's words. A
// zero leaves the number alone, a one adds a weight to it, and each lets it grow by what it cost.
// So no carry ever reaches a word that has been stored, but the last item in is the first one out.

import ./costs { Code, ticks_above, ticks_per_bit, weight }
import ./ring { Ring, low_mask }

const ticks_per_word = 64 * ticks_per_bit

// What a code has cost since it last filled a word.
type Ticks = Int where 0 <= it < ticks_per_word

// Popping never changes the ring, so a copy of a stack reads the list and leaves it there.
internal type Stack { top: i128 = 0, ticks: Ticks = 0, pub readonly words: Size = 0 }

internal fn Stack.new() -> Stack { Stack {} }

internal fn Stack.is_empty(self) -> Bool { @words == 0 and @ticks == 0 }

internal inline fn Stack.pop(edit self, ring: Ring, code: Code) -> u64 {
  var zeros = u64(0)
  loop {
    zeros += @skip_zeros(code.costs.zero)
    @refund(ring, code.costs.zero)
    if @top >= weight(@ticks) { break }
    zeros += 1
  }

  @top -= weight(@ticks)
  @refund(ring, code.costs.one - code.costs.zero)

  half = code.low_bits / 2
  upper = @pop_bits(ring, zeros, code.low_bits - half)
  @pop_bits(ring, upper, half)
}

// Takes off as many zeros as a guess shows to be there, which is nearly always all of them.
inline fn Stack.skip_zeros(edit self, cost: Int) -> u32 {
  guess = ticks_above(@top)
  if guess > @ticks or @top >= weight(guess) { return 0 }

  zeros = u32(@ticks - guess) / u32(cost)
  @ticks -= zeros * cost
  zeros
}

// Returns `upper` with `count` more bits below it.
inline fn Stack.pop_bits(edit self, ring: Ring, upper: u64, count: Int) -> u64 {
  @refund(ring, count * ticks_per_bit)
  bits = u64.wrap(@top) & low_mask(count)
  @top >>= count
  (upper << count) | bits
}

// Undoes `Writer.spend`.
inline fn Stack.refund(edit self, ring: Ring, ticks: Int) {
  if ticks <= @ticks {
    @ticks -= ticks
  } else {
    @top = (@top << 64) + ring.word(ring.size() - @words)
    @ticks += ticks_per_word - ticks
    @words -= 1
  }
}

// Builds a new stack in the free words, from `start` on.
internal type Writer { top: i128 = 0, ticks: Ticks = 0, start: Size, end: Size }

internal fn Writer.new(start: Size) -> Writer { Writer { start, end: start } }

internal inline fn Writer.push(edit self, edit ring: Ring, code: Code, item: u64) {
  // The top only has room for 32 more bits at a time.
  half = code.low_bits / 2
  upper = @push_bits(edit ring, item, half)
  zeros = @push_bits(edit ring, upper, code.low_bits - half)

  @spend(edit ring, code.costs.one - code.costs.zero)
  @top += weight(@ticks)
  @spend(edit ring, Int(zeros + 1) * code.costs.zero)
}

// Pushes the lowest `count` bits of a number, and returns the others.
inline fn Writer.push_bits(edit self, edit ring: Ring, number: u64, count: Int) -> u64 {
  @top = (@top << count) + (number & low_mask(count))
  @spend(edit ring, count * ticks_per_bit)
  number >> count
}

// Moves the top's lowest word into the ring for each word that's been paid for.
inline fn Writer.spend(edit self, edit ring: Ring, ticks: Int) {
  var unstored = @ticks + ticks
  while unstored >= ticks_per_word {
    ring.set_word(@end, u64.wrap(@top))
    @top >>= 64
    @end += 1
    unstored -= ticks_per_word
  }

  @ticks = unstored
}

// Puts the last word first, and turns the ring so that the new stack is at its end.
internal fn Writer.finish(self, edit ring: Ring) -> Stack {
  ring.reverse(@start, @end)
  ring.turn(@end)
  Stack { top: @top, ticks: @ticks, words: @end - @start }
}

// Returns the same items in the opposite order. All the words before the stack have to be free.
internal fn Stack.turned_over(self, edit ring: Ring, code: Code) -> Stack {
  var rest = self, writer = Writer.new(0)
  while not rest.is_empty() { writer.push(edit ring, code, rest.pop(ring, code)) }
  writer.finish(edit ring)
}

// Keeps a list of items in an arithmetic code, at the end of a ring.
// proofs/arithmetic_format.stet defines the format.
//
// The code is one long number. Its top is held in a record, and the rest in the ring's words. A
// zero leaves the number alone, a one adds a weight to it, and each lets it grow by what it cost.
// So no carry ever reaches a word that has been stored, but the last item in is the first one out.

import ./costs {
  ArithmeticCode, Costs, ticks_above, ticks_per_bit, ticks_per_word, weight, weight_is_bounded,
}
import ./proofs/arithmetic_format {
  State, a_one_fits, bits_are_valid, bits_come_back, codes_are_valid, encoded, guess_is_safe,
  pushing_is_valid, settled, spending_adds_up, zeros_are_valid,
}
import ./proofs/lists { differ_only_in }
import ./ring { Ring, low_mask }

type Ticks = Int where it >= 0

// The part of a code that isn't in the ring, and what the whole code has cost.
data Head { top: i128 = 0, cost: Ticks = 0 }

// How many words are in the ring.
inline fn Head.words(self) -> Int { @cost / ticks_per_word }

// What the code has cost since it last filled a word.
inline fn Head.ticks(self) -> Int { @cost % ticks_per_word }

// Popping never changes the ring, so a copy of a stack reads the list and leaves it there.
internal type Stack {
  pub readonly code: ArithmeticCode,
  head: Head = Head {},
  pub readonly items: ProofOnly<List<u64>> = proof_only([]),  // The first is the next one out.
}

// Whether a ring with these words ends with the rest of that code.
spec fn Head.reads(self, state: State, words: [u64]) -> Bool {
  @words() <= words.size
    and @top == state.top
    and @ticks() == state.ticks
    and words[words.size - @words()..] == state.words
}

// Whether a ring with these words holds the items.
internal spec fn Stack.is_in(self, words: [u64]) -> Bool {
  opaque

  claim if result { @words() <= words.size }

  @head.reads(encoded(@items, @code), words)
}

internal spec fn Stack.size(self) -> Int { @items.size }

internal spec fn Stack.words(self) -> Int { @head.words() }

internal proof fn Stack.is_undisturbed(self, after: [u64], before: [u64], start: Int, end: Int) {
  require @is_in(before), differ_only_in(after, before, start, end), end <= before.size - @words()
  claim @is_in(after)
}

internal proof fn Stack.is_bounded(self, words: [u64]) {
  require @is_in(words)
  claim @words() * ticks_per_word <= @code.longest(@items.size, @items.sum())

  codes_are_valid(@items, @code)
}

internal fn Stack.new(code: ArithmeticCode) -> Stack {
  claim result.code == code, result.items.size == 0, result.words() == 0
  claim every words: List<u64> { result.is_in(words) }

  Stack { code }
}

// Each pop makes this smaller, which shows that a loop ends without any claim about its items.
internal fn Stack.cost(self) -> Ticks { @head.cost }

internal fn Stack.is_empty(self, ring: Ring) -> Bool {
  proved require @is_in(ring.contents())
  claim result == (@items.size == 0)
  claim result == (@cost() == 0)

  proof codes_are_valid(@items, @code)
  @head.cost == 0
}

internal inline fn Stack.pop(edit self, ring: Ring) -> u64 {
  proved require @is_in(ring.contents()), @items.size > 0
  claim @is_in(ring.contents()), old @items == [result] + @items, @code == old @code
  claim @cost() < (old self).cost()

  spec item = @items[0]
  spec before = encoded(@items[1..], @code)
  half = @code.low_bits / 2
  proof codes_are_valid(@items[1..], @code)
  proof pushing_is_valid(before, item, @code)
  proof bits_are_valid(before, item, half)
  prove @head.reads(before.pushed(item, @code), ring.contents())
  zeros = @head.pop_zeros(
    ring,
    @code.costs,
    proof_only(before.with_low_bits(item, @code)),
    proof_only(item >> @code.low_bits),
  )
  prove zeros == item >> half >> (@code.low_bits - half)
  upper = @head.pop_bits(
    ring,
    zeros,
    @code.low_bits - half,
    proof_only(before.with_bits(item, half)),
    proof_only(item >> half),
  )
  whole = @head.pop_bits(ring, upper, half, proof_only(before), proof_only(item))
  @items = proof_only(@items[1..])
  whole
}

// Takes off some zeros and the one that's under them, and returns how many there were.
inline fn Head.pop_zeros(
  edit self,
  ring: Ring,
  costs: Costs,
  before: ProofOnly<State>,
  count: ProofOnly<u64>,
) -> u64 {
  spec marked = before.marked(costs)

  proved require before.is_valid(), @reads(marked.spent((count + 1) * costs.zero), ring.contents())
  claim result == count, @reads(before, ring.contents())
  claim @cost < old @cost

  proof a_one_fits(before, costs)
  var zeros = u64(0)
  loop {
    // What's left is the one, and the zeros that haven't been counted.
    invariant zeros <= count,
      @reads(marked.spent((count - zeros + 1) * costs.zero), ring.contents())
    decreases @cost

    zeros += @skip_zeros(ring, costs, proof_only(marked), proof_only(count - zeros))
    spec left = (count - zeros) * costs.zero
    proof spending_adds_up(marked.top, marked.ticks + left, marked.words, costs.zero)
    proof if zeros < count { zeros_are_valid(marked, costs, left) }
    proof weight_is_bounded(marked.spent(left).ticks)
    @refund(ring, costs.zero, proof_only(marked.spent(left)))
    if @top >= weight(@ticks()) { break }
    zeros += 1
  }

  @top -= weight(@ticks())
  proof weight_is_bounded(before.ticks)
  @refund(ring, costs.one - costs.zero, before)
  zeros
}

// Takes off as many zeros as a guess shows to be there, which is nearly always all of them.
inline fn Head.skip_zeros(
  edit self,
  ring: Ring,
  costs: Costs,
  marked: ProofOnly<State>,
  count: ProofOnly<u64>,
) -> u32 {
  spec cost = (count + 1) * costs.zero

  proved require marked.is_marked(costs), @reads(marked.spent(cost), ring.contents())
  claim result <= count, @reads(marked.spent((count - result + 1) * costs.zero), ring.contents())

  proof zeros_are_valid(marked, costs, cost)
  guess = ticks_above(@top)
  if guess > @ticks() or @top >= weight(guess) { return 0 }

  zeros = u32(@ticks() - guess) / costs.zero
  proof guess_is_safe(marked, costs, cost, guess)
  proof spending_adds_up(
    marked.top,
    marked.ticks + cost - zeros * costs.zero,
    marked.words,
    zeros * costs.zero,
  )
  @cost -= zeros * costs.zero
  zeros
}

// Returns `upper` with `count` more bits below it.
inline fn Head.pop_bits(
  edit self,
  ring: Ring,
  upper: u64,
  count: Int,
  before: ProofOnly<State>,
  number: ProofOnly<u64>,
) -> u64 {
  proved require 0 <= count <= 32, before.is_valid(), upper == number >> count
  proved require @reads(before.with_bits(number, count), ring.contents())
  claim result == number, @reads(before, ring.contents())

  // The lists that take the most merges have no low bits.
  if count == 0 { return upper }

  proof bits_are_valid(before, number, count)
  @refund(
    ring,
    count * ticks_per_bit,
    proof_only(State { ..before, top: before.top * (1 << count) + number % (1 << count) }),
  )
  bits = u64.wrap(@top) & low_mask(count)
  proof bits_come_back(before.top, @top, number, count)
  @top >>= count
  (upper << count) + bits
}

// Undoes `Writer.spend`.
inline fn Head.refund(edit self, ring: Ring, ticks: Int, before: ProofOnly<State>) {
  proved require 0 <= before.ticks < ticks_per_word, 0 <= before.top < 1 << 111
  proved require 0 <= ticks <= ticks_per_word, @reads(before.spent(ticks), ring.contents())
  claim @reads(before, ring.contents())

  if ticks > @ticks() { @top = (@top << 64) + ring.word(ring.size() - @words()) }
  @cost -= ticks
}

// Builds a new stack in the free words, from `start` on.
internal type Writer {
  pub readonly code: ArithmeticCode,
  pub readonly start: Size,
  head: Head = Head {},
  pub readonly written: ProofOnly<List<u64>> = proof_only([]),
}

// Whether a code's words lie from word `start` on, with the latest one last.
spec fn are_stored(latest: [u64], words: [u64], start: Int) -> Bool {
  0 <= start
    and start + latest.size <= words.size
    and every index in 0..latest.size { latest[index] == words[start + latest.size - 1 - index] }
}

// Whether it and a ring with these words hold that code, as a writer leaves it.
spec fn Head.wrote(self, state: State, words: [u64], start: Int) -> Bool {
  @top == state.top
    and @ticks() == state.ticks
    and @words() == state.words.size
    and are_stored(state.words, words, start)
}

internal spec fn Writer.has_written(self, words: [u64]) -> Bool {
  opaque

  @head.wrote(encoded(@written.reversed(), @code), words, @start)
}

internal fn Writer.new(code: ArithmeticCode, start: Size, ring: Ring) -> Writer {
  proved require start <= ring.size()
  claim result.code == code, result.start == start, result.written.size == 0
  claim result.has_written(ring.contents())

  Writer { code, start }
}

// Adds an item, where the writer is chasing the reader of another stack.
internal inline fn Writer.push(edit self, edit ring: Ring, item: u64, unread: ProofOnly<Stack>) {
  spec before = (old ring).contents()

  proved require @has_written(before), unread.is_in(before), unread.code == @code

  // There's room for the longest code of all that's written and all that's unread.
  proved require @code.longest(
    @written.size + 1 + unread.items.size,
    @written.sum() + item + unread.items.sum(),
  ) <= (before.size - @start) * ticks_per_word

  claim @has_written(ring.contents()), @written == old @written + [item]
  claim @code == old @code, @start == old @start

  // It changes no word that the reader has yet to read, and none before its own.
  claim differ_only_in(ring.contents(), before, @start, before.size - unread.words())
  claim unread.is_in(ring.contents())

  spec state = encoded(@written.reversed(), @code)
  spec end = before.size - unread.words()
  proof codes_are_valid(@written.reversed(), @code)
  proof pushing_is_valid(state, item, @code)
  proof unread.is_bounded(before)
  proof @code.bounds_add_up(@written.size, @written.sum(), 1, item)
  proof @code.bounds_add_up(
    @written.size + 1,
    @written.sum() + item,
    unread.items.size,
    unread.items.sum(),
  )
  @head.push(edit ring, @start, @code, item, proof_only(state), proof_only(end))
  prove (@written + [item]).reversed() == [item] + @written.reversed()
  prove encoded([item] + @written.reversed(), @code) == state.pushed(item, @code)
  @written = proof_only(@written + [item])
}

// Whether a code fits from word `start` up to word `end`.
spec fn fits(state: State, start: Int, end: Int) -> Bool {
  start + state.cost() / ticks_per_word <= end
}

inline fn Head.push(
  edit self,
  edit ring: Ring,
  start: Size,
  code: ArithmeticCode,
  item: u64,
  state: ProofOnly<State>,
  end: ProofOnly<Int>,
) {
  spec before = (old ring).contents()

  proved require state.is_valid(), @wrote(state, before, start)
  proved require fits(state.pushed(item, code), start, end), end <= before.size
  claim @wrote(state.pushed(item, code), ring.contents(), start)
  claim differ_only_in(ring.contents(), before, start, end)

  // The top only has room for 32 more bits at a time.
  half = code.low_bits / 2
  spec with_low = state.with_low_bits(item, code)
  proof bits_are_valid(state, item, half)
  proof a_one_fits(with_low, code.costs)
  upper = @push_bits(edit ring, start, item, half, state, end)
  zeros = @push_bits(
    edit ring,
    start,
    upper,
    code.low_bits - half,
    proof_only(state.with_bits(item, half)),
    end,
  )
  prove zeros == item >> code.low_bits

  @spend(edit ring, start, code.costs.one - code.costs.zero, proof_only(with_low), end)
  @top += weight(@ticks())
  @spend(
    edit ring,
    start,
    Int(zeros + 1) * code.costs.zero,
    proof_only(with_low.marked(code.costs)),
    end,
  )
}

// Pushes the lowest `count` bits of a number, and returns the others.
inline fn Head.push_bits(
  edit self,
  edit ring: Ring,
  start: Size,
  number: u64,
  count: Int,
  state: ProofOnly<State>,
  end: ProofOnly<Int>,
) -> u64 {
  spec before = (old ring).contents()

  proved require 0 <= count <= 32, state.is_valid(), @wrote(state, before, start)
  proved require fits(state.with_bits(number, count), start, end), end <= before.size
  claim @wrote(state.with_bits(number, count), ring.contents(), start), result == number >> count
  claim differ_only_in(ring.contents(), before, start, end)

  if count == 0 { return number }

  proof bits_are_valid(state, number, count)
  @top = (@top << count) + (number & low_mask(count))
  @spend(edit ring, start, count * ticks_per_bit, proof_only(State { ..state, top: @top }), end)
  number >> count
}

// Moves the top's lowest word into the ring for each word that's been paid for. This is the only
// store that a merge makes while there's anything left to read.
inline fn Head.spend(
  edit self,
  edit ring: Ring,
  start: Size,
  ticks: Int,
  state: ProofOnly<State>,
  end: ProofOnly<Int>,
) {
  spec before = (old ring).contents()

  proved require ticks >= 0, state.top >= 0, @wrote(state, before, start)
  proved require fits(state.spent(ticks), start, end), end <= before.size
  claim @wrote(state.spent(ticks), ring.contents(), start)
  claim differ_only_in(ring.contents(), before, start, end)

  var stored = @words()
  @cost += ticks
  spec var latest = state.words
  while stored < @words() {
    invariant settled(@top, @cost - stored * ticks_per_word, latest) == state.spent(ticks)
    invariant @top >= 0, latest.size == stored, stored <= @words()
    invariant are_stored(latest, ring.contents(), start)

    ring.set_word(start + stored, u64.wrap(@top))
    spec latest = [u64.wrap(@top)] + latest
    @top >>= 64
    stored += 1
  }
}

// Puts the latest word first, and turns the ring so that the new stack is at its end.
internal fn Writer.finish(self, edit ring: Ring) -> Stack {
  proved require @has_written(ring.contents())
  claim result.is_in(ring.contents()), result.items == @written.reversed(), result.code == @code
  claim ring.size() == (old ring).size()

  end = @start + @head.words()
  ring.reverse(@start, end)
  ring.turn(end)
  Stack { code: @code, head: @head, items: proof_only(@written.reversed()) }
}

// The same, but the first item that was written is the first one out. That takes a second pass, for
// which all the words but the writer's have to be free.
internal inline fn Writer.finish_in_order(self, edit ring: Ring) -> Stack {
  proved require @has_written(ring.contents())
  proved require @code.longest(@written.size, @written.sum()) <= ring.size() * ticks_per_word
  claim result.is_in(ring.contents()), result.items == @written, result.code == @code
  claim ring.size() == (old ring).size()

  @finish(edit ring).turned_over(edit ring)
}

// Returns the same items in the opposite order. All the words before the stack have to be free.
internal simd fn Stack.turned_over(self, edit ring: Ring) -> Stack {
  proved require @is_in(ring.contents())
  proved require @code.longest(@items.size, @items.sum()) <= ring.size() * ticks_per_word
  claim result.is_in(ring.contents()), result.items == @items.reversed(), result.code == @code
  claim ring.size() == (old ring).size()

  var rest = self, writer = Writer.new(@code, 0, ring)
  while not rest.is_empty(ring) {
    invariant writer.written + rest.items == @items, ring.size() == (old ring).size()
    decreases rest.cost()

    item = rest.pop(ring)
    writer.push(edit ring, item, proof_only(rest))
  }

  writer.finish(edit ring)
}

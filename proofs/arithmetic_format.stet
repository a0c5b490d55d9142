// The format of the arithmetic code, as claims speak of it. None of it is built.

import ../costs {
  ArithmeticCode, Costs, bits_double_the_weight, ticks_per_bit, ticks_per_word, weight_at,
  weight_is_bounded, weights_rise,
}
import ../ring { low_mask }

const word_values = 1 << 64

// A code's top, what it has cost since it last filled a word, and its words, the latest first.
pub spec data State { top: Int, ticks: Int, words: [u64] }

pub spec fn State.is_valid(self) -> Bool {
  0 <= @ticks < ticks_per_word and 0 <= @top < weight_at(@ticks)
}

pub spec fn State.cost(self) -> Int { @words.size * ticks_per_word + @ticks }

// Moves the top's lowest word to the words, for each word that's been paid for.
pub spec fn settled(top: Int, ticks: Int, words: [u64]) -> State {
  claim result.cost() == words.size * ticks_per_word + ticks, result.ticks < ticks_per_word
  claim if ticks >= 0 { result.ticks >= 0 }
  decreases max(ticks, 0)

  if ticks < ticks_per_word { return State { top, ticks, words } }
  settled(top / word_values, ticks - ticks_per_word, [u64(top.floor_mod(word_values))] + words)
}

pub spec fn State.spent(self, ticks: Int) -> State { settled(@top, @ticks + ticks, @words) }

// Puts a number's lowest `count` bits below the top.
pub spec fn State.with_bits(self, number: u64, count: Int) -> State {
  require 0 <= count <= 32

  State { ..self, top: @top * (1 << count) + number % (1 << count) }.spent(count * ticks_per_bit)
}

pub spec fn State.with_low_bits(self, item: u64, code: ArithmeticCode) -> State {
  half = code.low_bits / 2
  @with_bits(item, half).with_bits(item >> half, code.low_bits - half)
}

// This is the only step that leaves the top at or above its weight. A zero's cost then follows.
pub spec fn State.marked(self, costs: Costs) -> State {
  paid = @spent(costs.one - costs.zero)
  State { ..paid, top: paid.top + weight_at(paid.ticks) }
}

pub spec fn State.pushed(self, item: u64, code: ArithmeticCode) -> State {
  zeros = item >> code.low_bits
  @with_low_bits(item, code).marked(code.costs).spent((zeros + 1) * code.costs.zero)
}

// The code of some items, where the first is the one that was pushed last.
pub spec fn encoded(items: [u64], code: ArithmeticCode) -> State {
  opaque

  if items.size == 0 { return State { top: 0, ticks: 0, words: [] } }
  encoded(items[1..], code).pushed(items[0], code)
}

pub proof fn settling_is_valid(top: Int, ticks: Int, words: [u64]) {
  require ticks >= 0, 0 <= top < weight_at(ticks)
  claim settled(top, ticks, words).is_valid()
  decreases ticks

  if ticks >= ticks_per_word {
    bits_double_the_weight(ticks - ticks_per_word, 64)
    settling_is_valid(top / word_values, ticks - ticks_per_word, [u64(top % word_values)] + words)
  }
}

pub proof fn spending_adds_up(top: Int, ticks: Int, words: [u64], more: Int) {
  require top >= 0, ticks >= 0, more >= 0
  claim settled(top, ticks, words).spent(more) == settled(top, ticks + more, words)
  decreases ticks

  if ticks >= ticks_per_word {
    spending_adds_up(
      top / word_values,
      ticks - ticks_per_word,
      [u64(top % word_values)] + words,
      more,
    )
  }
}

pub proof fn bits_are_valid(state: State, number: u64, count: Int) {
  spec top = state.top * (1 << count) + number % (1 << count)

  require state.is_valid(), 0 <= count <= 32

  claim state.with_bits(number, count).is_valid(), 0 <= top < 1 << 111

  weight_is_bounded(state.ticks)
  settling_is_valid(top, state.ticks + count * ticks_per_bit, state.words)
}

pub proof fn bits_come_back(upper: Int, top: i128, number: u64, count: Int) {
  spec low = number % (1 << count)

  require 0 <= count <= 32, upper >= 0, top == upper * (1 << count) + low

  claim u64.wrap(top) & low_mask(count) == low, top >> count == upper
  claim ((number >> count) << count) + low == number

  prove top % (1 << count) == low
  prove u64.wrap(top) % (1 << count) == top % (1 << count)
}

// Whether a one has just been marked: the top is at its weight or above, but by less than a zero.
pub spec fn State.is_marked(self, costs: Costs) -> Bool {
  0 <= @ticks < ticks_per_word and weight_at(@ticks) <= @top < weight_at(@ticks + costs.zero)
}

pub proof fn a_one_fits(state: State, costs: Costs) {
  spec paid = state.ticks + costs.one - costs.zero

  require state.is_valid()

  claim state.marked(costs).is_marked(costs), state.spent(costs.one - costs.zero).is_valid()

  costs.always_leave_room(state.ticks)
  weights_rise(state.ticks, paid)
  settling_is_valid(state.top, paid, state.words)
  if paid >= ticks_per_word {
    bits_double_the_weight(paid - ticks_per_word, 64)
    bits_double_the_weight(paid + costs.zero - ticks_per_word, 64)
  }
}

// After a one, the top is below its weight as soon as a zero has been paid for.
pub proof fn zeros_are_valid(marked: State, costs: Costs, ticks: Int) {
  require marked.is_marked(costs), ticks >= costs.zero
  claim marked.spent(ticks).is_valid()

  weights_rise(marked.ticks + costs.zero, marked.ticks + ticks)
  settling_is_valid(marked.top, marked.ticks + ticks, marked.words)
}

// If the top is below the weight at `guess`, the one was marked further back than that.
pub proof fn guess_is_safe(marked: State, costs: Costs, ticks: Int, guess: Int) {
  spec now = marked.spent(ticks)

  require marked.is_marked(costs), ticks >= 0, 0 <= guess <= now.ticks, now.top < weight_at(guess)

  claim now.ticks - guess < ticks

  if now.ticks - guess >= ticks { weights_rise(guess, marked.ticks) }
}

pub proof fn pushing_is_valid(state: State, item: u64, code: ArithmeticCode) {
  require state.is_valid()
  claim state.pushed(item, code).is_valid(), state.with_low_bits(item, code).is_valid()
  claim state.pushed(item, code).cost() == state.cost() + code.longest(1, item)

  half = code.low_bits / 2
  bits_are_valid(state, item, half)
  with_low = state.with_low_bits(item, code)
  a_one_fits(with_low, code.costs)
  zeros_are_valid(
    with_low.marked(code.costs),
    code.costs,
    ((item >> code.low_bits) + 1) * code.costs.zero,
  )
}

// No list costs more than a plan allows for.
pub proof fn codes_are_valid(items: [u64], code: ArithmeticCode) {
  claim encoded(items, code).is_valid()
  claim items.size <= encoded(items, code).cost() <= code.longest(items.size, items.sum())
  claim if items.size == 0 { encoded(items, code).cost() == 0 }
  decreases items.size

  if items.size > 0 {
    codes_are_valid(items[1..], code)
    pushing_is_valid(encoded(items[1..], code), items[0], code)
    code.bounds_add_up(1, items[0], items.size - 1, items[1..].sum())
  }
}

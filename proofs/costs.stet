part of costs

internal proof fn bits_double_the_weight(ticks: Int, bits: Int) {
  require ticks >= 0, bits >= 0
  claim weight_at(ticks + bits * ticks_per_bit) == weight_at(ticks) * (1 << bits)
}

proof fn next_weight_is_no_less(ticks: Int) {
  require ticks >= 0
  claim weight_at(ticks) <= weight_at(ticks + 1)

  part = ticks % ticks_per_bit
  prove weight_at(part) <= weight_at(part + 1)
  bits_double_the_weight(part, ticks / ticks_per_bit)
  bits_double_the_weight(part + 1, ticks / ticks_per_bit)
}

internal proof fn weights_rise(low: Int, high: Int) {
  require 0 <= low <= high
  claim weight_at(low) <= weight_at(high)
  decreases high - low

  if low < high {
    next_weight_is_no_less(low)
    weights_rise(low + 1, high)
  }
}

internal proof fn weight_is_bounded(ticks: Int) {
  require 0 <= ticks < ticks_per_word
  claim weight_at(ticks) < 1 << 79
}

internal proof fn Costs.always_leave_room(self, ticks: Int) {
  require ticks >= 0
  claim leaves_room(ticks, @zero, @one)

  part = ticks % ticks_per_bit
  bits = ticks / ticks_per_bit
  bits_double_the_weight(part, bits)
  bits_double_the_weight(part + @one - @zero, bits)
  bits_double_the_weight(part + @one, bits)
}

internal proof fn ArithmeticCode.bounds_add_up(
  self,
  size: Int,
  total: Int,
  more: Int,
  more_total: Int,
) {
  require total >= 0, more_total >= 0
  claim @longest(size, total) + @longest(more, more_total)
    <= @longest(size + more, total + more_total)

  prove (total >> @low_bits) + (more_total >> @low_bits) <= (total + more_total) >> @low_bits
}

internal proof fn ArithmeticCode.bound_grows(
  self,
  size: Int,
  total: Int,
  larger: Int,
  greater: Int,
) {
  require 0 <= size <= larger, 0 <= total <= greater
  claim size <= @longest(size, total) <= @longest(larger, greater)
}

// Each new item adds a one and some low bits, and no zero costs more than a bit.
internal proof fn ArithmeticCode.growth_is_bounded(
  self,
  size: Int,
  total: Int,
  more: Int,
  more_total: Int,
) {
  require total >= 0, more_total >= 0
  claim @longest(size + more, total + more_total)
    <= @longest(size, total)
      + more * (@costs.one + @low_bits * ticks_per_bit)
      + more_total * ticks_per_bit
}

// An item costs no less than adding 1 to the total does.
internal proof fn ArithmeticCode.items_cost_more(
  self,
  size: Int,
  total: Int,
  larger: Int,
  other: Int,
) {
  require 0 <= size <= larger, total >= 0, other >= 0, size + total <= larger + other
  claim @longest(size, total) <= @longest(larger, other)
}

// Joining two lists can make one more zero out of their totals' low bits.
internal proof fn ArithmeticCode.bounds_nearly_add_up(
  self,
  size: Int,
  total: Int,
  more: Int,
  more_total: Int,
) {
  require total >= 0, more_total >= 0
  claim @longest(size + more, total + more_total)
    <= @longest(size, total) + @longest(more, more_total) + @costs.zero
}

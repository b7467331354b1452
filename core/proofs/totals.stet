part of totals

spec fn Addend.top(self) -> Int { @magnitude.exponent + @magnitude.width() }

spec fn is_descending(addends: [Addend]) -> Bool {
  every i in 0..addends.size {
    every j in i..addends.size { addends[i].top() >= addends[j].top() }
  }
}

// Whether the rest are still in order, and come to less than half of one in that place.
spec fn Tally.is_cut_at(self, place: Int) -> Bool {
  is_descending(@rest) and 2 * max(true_total(@rest), -true_total(@rest)) < two_to(place)
}

// Numbers that are all across a gap from a place come to less than half of one in it.
proof fn cannot_reach(addends: [Addend], place: Int) {
  require addends.size <= 1 << 56, every addend in addends { addend.top() + headroom <= place }
  claim 2 * max(true_total(addends), -true_total(addends)) < two_to(place)

  if addends.size == 0 { return }
  each_is_small(addends, place - headroom)
  grains.two_to_splits(place, place - headroom)
}

proof fn each_is_small(addends: [Addend], place: Int) {
  require every addend in addends { addend.top() <= place }
  claim max(true_total(addends), -true_total(addends)) <= addends.size * two_to(place)

  if addends.size == 0 { return }
  addends[0].magnitude.is_below_top(place)
  each_is_small(addends[1..], place)
}

// What lies across a gap can take no more than the top bit from the run above it.
proof fn keeps_its_size(leading: Addend, answer: Int, place: Int, bits: Int) {
  spec rest = answer - leading.value()

  require leading.value() != 0, 2 * max(rest, -rest) < two_to(leading.magnitude.exponent)
  require bits >= 1, grains.grain_place <= place <= leading.top() - bits - 2

  claim max(answer, -answer) >= two_to(place + bits) >= 2 * two_to(place)

  leading.magnitude.is_below_top(leading.top() - 1)
  grains.two_to_grows(place + bits, leading.top() - 2)
}

proof fn is_long_enough(leading: Truncated, answer: Int, bits: Int) {
  spec place = leading.kept.exponent

  require bits >= 1, leading.leads(Truth { grains: answer })
  require answer >= two_to(place + bits) >= two_to(place)

  claim leading.kept.width() > bits

  leading.kept.shares_top(answer)
  grains.top_decides(answer, place + bits)
}

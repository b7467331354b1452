// The total of many numbers. It's exact, or else has more than the `bits` bits that it will be
// rounded to.
//
// The numbers are sorted from the largest down, and cut into *runs* wherever there's a gap between
// their bits. Each run is added up exactly. The first that doesn't cancel says where the total's
// bits begin, and of all that lies below those bits, only the sign matters. So no gap is filled
// unless the result spans it.

part proofs/totals

import big { Nat }
import ./dyadic { Dyadic, Exponent, Truncated }
import ./grains { Truth, two_to }
import ./limits { exponent_limit, max_precision }
import ./sums

// No list is long enough for its carries to cross a gap of this many places.
const headroom = 64

// A number with a sign. Its exponent has room for that of any float.
pub data Addend { is_negative: Bool, magnitude: Dyadic }
  where -2 * exponent_limit <= magnitude.exponent <= 2 * exponent_limit

// A total that isn't zero.
pub data Total { is_negative: Bool, magnitude: Truncated }

// The exact total of the larger numbers, and the smaller ones that are still to be added.
data Tally { subtotal: Addend, rest: [Addend] }

// The number, in grains.
pub spec fn Addend.value(self) -> Int {
  if @is_negative { -@magnitude.value() } else { @magnitude.value() }
}

pub spec fn true_total(addends: [Addend]) -> Int { addends.sum(addend => addend.value()) }

// Returns none if the total is exactly zero.
pub fn total(take addends: List<Addend>, bits: Size) -> Total? {
  spec answer = true_total(old addends)

  proved require 1 <= bits <= max_precision

  claim never panics except [Dyadic.mantissa_at, "deep recursion"]
  claim terminates
  claim (result is none) == (answer == 0)
  claim if result is some(Total { is_negative, magnitude }) {
    is_negative == (answer < 0)
      and magnitude.leads(Truth { grains: max(answer, -answer) })
      and magnitude.suffices_for(bits)
      and -3 * exponent_limit <= magnitude.kept.exponent <= 3 * exponent_limit
  }

  addends.sort_by_int(addend => -addend.magnitude.top())
  leading = try first_uncanceled(addends)
  needed = sums.lowest_place(leading.subtotal.magnitude, bits)
  Tally { subtotal, rest } = add_run(leading.subtotal, leading.rest, needed)
  place = min(needed, subtotal.magnitude.exponent)
  proof keeps_its_size(leading.subtotal, answer, place, bits)

  is_negative = subtotal.is_negative
  tail = first_uncanceled(rest)
    else return Total { is_negative, magnitude: Truncated { kept: subtotal.magnitude } }

  magnitude =
    nudged(subtotal.magnitude, place, is_outward: tail.subtotal.is_negative == is_negative)
  proof is_long_enough(magnitude, max(answer, -answer), bits)
  Total { is_negative, magnitude }
}

// The leading bits of a number that has grown or shrunk by less than one in that place.
fn nudged(number: Dyadic, place: Exponent, is_outward: Bool) -> Truncated {
  proved require number.value() > 0, place <= number.exponent
  claim never panics except [Dyadic.mantissa_at]
  claim result.has_more and result.kept.exponent == place
  claim result.kept.value() == number.value() - if is_outward { 0 } else { two_to(place) }

  proof number.is_below_top(place)
  kept = if is_outward {
    Dyadic { mantissa: number.mantissa_at(place), exponent: place }
  } else {
    number.sub(Dyadic { mantissa: Nat.from_u64(1), exponent: place })
  }

  Truncated { kept, has_more: true }
}

// Adds up the first run whose total isn't zero, or returns none if every run cancels.
fn first_uncanceled(addends: [Addend]) -> Tally? {
  proved require is_descending(addends)
  claim never panics except [Dyadic.mantissa_at, "deep recursion"]
  claim terminates
  claim (result is none) == (true_total(addends) == 0)
  claim if result is some(tally) {
    tally.subtotal.value() != 0
      and tally.subtotal.value() + true_total(tally.rest) == true_total(addends)
      and tally.is_cut_at(tally.subtotal.magnitude.exponent)
  }

  var rest = addends
  while not rest.is_empty() {
    invariant is_descending(rest) and true_total(rest) == true_total(addends)
    decreases rest.size

    tally = add_run(rest[0], rest[1..], rest[0].magnitude.exponent)
    if not tally.subtotal.magnitude.is_zero() { return tally }
    rest = tally.rest
  }

  none
}

// Adds numbers to `start` until the rest are well below both `place` and every bit that was added.
fn add_run(start: Addend, addends: [Addend], place: Exponent) -> Tally {
  proved require is_descending(addends), place <= start.magnitude.exponent
  claim never panics except [Dyadic.mantissa_at, "deep recursion"]
  claim terminates
  claim result.subtotal.value() + true_total(result.rest) == start.value() + true_total(addends)
  claim result.is_cut_at(min(place, result.subtotal.magnitude.exponent))
  claim result.rest.size <= addends.size

  var count = 0, lowest = place
  while count < addends.size and addends[count].magnitude.top() + headroom > lowest {
    invariant 0 <= count <= addends.size and lowest <= place
    invariant every addend in addends[..count] { lowest <= addend.magnitude.exponent }

    lowest = min(lowest, addends[count].magnitude.exponent)
    count += 1
  }

  proof cannot_reach(addends[count..], lowest)
  subtotal = if count == 0 { start } else { start.plus(exact_total(addends[..count])) }
  proof grains.two_to_grows(lowest, min(place, subtotal.magnitude.exponent))
  Tally { subtotal, rest: addends[count..] }
}

// Adds by halves. Adding one number at a time would copy a long subtotal for each short number.
// allow(deep-input): each call has half of the list
fn exact_total(addends: [Addend]) -> Addend {
  require not addends.is_empty()
  claim never panics except [Dyadic.mantissa_at, "deep recursion"]
  claim terminates
  claim result.value() == true_total(addends)
  claim any addend in addends { addend.magnitude.exponent == result.magnitude.exponent }

  if addends.size == 1 { return addends[0] }
  half = addends.size / 2
  exact_total(addends[..half]).plus(exact_total(addends[half..]))
}

fn Addend.plus(self, other: Addend) -> Addend {
  claim result.value() == @value() + other.value()
  claim result.magnitude.exponent == min(@magnitude.exponent, other.magnitude.exponent)

  if @is_negative == other.is_negative {
    Addend { is_negative: @is_negative, magnitude: @magnitude.add(other.magnitude) }
  } else if @magnitude.compare(other.magnitude) >= 0 {
    Addend { is_negative: @is_negative, magnitude: @magnitude.sub(other.magnitude) }
  } else {
    Addend { is_negative: other.is_negative, magnitude: other.magnitude.sub(@magnitude) }
  }
}

// The total of many numbers. It's exact, or else has more than the `bits` bits that it will be
// rounded to.
//
// The numbers are sorted from the largest down, and cut into *runs* wherever there's a gap between
// their bits. Each run is added up exactly. The first that doesn't cancel says where the total's
// bits begin, and of all that lies below those bits, only the sign matters. So no gap is filled
// unless the result spans it.

import big { Nat }
import ./dyadic { Dyadic, Exponent, Truncated }
import ./sums

// No list is long enough for its carries to cross a gap of this many places.
const headroom = 64

// A number with a sign. Its exponent has room for that of any float.
pub data Addend { is_negative: Bool, magnitude: Dyadic }
  where -(1 << 61) <= magnitude.exponent <= 1 << 61

// A total that isn't zero.
pub data Total { is_negative: Bool, magnitude: Truncated }

// The exact total of the larger numbers, and the smaller ones that are still to be added.
data Tally { subtotal: Addend, rest: [Addend] }

// Returns none if the total is exactly zero.
pub fn total(take addends: List<Addend>, bits: Size) -> Total? {
  addends.sort_by_int(addend => -addend.magnitude.top())
  leading = try first_uncanceled(addends)
  needed = sums.lowest_place(leading.subtotal.magnitude, bits)
  Tally { subtotal, rest } = add_run(leading.subtotal, leading.rest, needed)
  Addend { is_negative, magnitude } = subtotal
  tail = first_uncanceled(rest)
    else return Total { is_negative, magnitude: Truncated { kept: magnitude } }

  // The rest comes to less than one in the last place. So the total is a little above the subtotal,
  // or a little above the subtotal minus that one.
  exponent = min(needed, magnitude.exponent)
  kept = if tail.subtotal.is_negative == is_negative {
    Dyadic { mantissa: magnitude.mantissa_at(exponent), exponent }
  } else {
    magnitude.sub(Dyadic { mantissa: Nat.from_u64(1), exponent })
  }

  Total { is_negative, magnitude: Truncated { kept, has_more: true } }
}

// Adds up the first run whose total isn't zero, or returns none if every run cancels.
fn first_uncanceled(addends: [Addend]) -> Tally? {
  var rest = addends
  while not rest.is_empty() {
    tally = add_run(rest[0], rest[1..], rest[0].magnitude.exponent)
    if not tally.subtotal.magnitude.is_zero() { return tally }
    rest = tally.rest
  }

  none
}

// Adds numbers to `start` until the rest are well below both `place` and every bit that was added.
fn add_run(start: Addend, addends: [Addend], place: Exponent) -> Tally {
  var count = 0, lowest = place
  while count < addends.size and addends[count].magnitude.top() + headroom > lowest {
    lowest = min(lowest, addends[count].magnitude.exponent)
    count += 1
  }

  subtotal = if count == 0 { start } else { start.plus(exact_total(addends[..count])) }
  Tally { subtotal, rest: addends[count..] }
}

// Adds by halves. Adding one number at a time would copy a long subtotal for each short number.
fn exact_total(addends: [Addend]) -> Addend {
  require not addends.is_empty()

  if addends.size == 1 { return addends[0] }
  half = addends.size / 2
  exact_total(addends[..half]).plus(exact_total(addends[half..]))
}

fn Addend.plus(self, other: Addend) -> Addend {
  if @is_negative == other.is_negative {
    Addend { is_negative: @is_negative, magnitude: @magnitude.add(other.magnitude) }
  } else if @magnitude.compare(other.magnitude) >= 0 {
    Addend { is_negative: @is_negative, magnitude: @magnitude.sub(other.magnitude) }
  } else {
    Addend { is_negative: other.is_negative, magnitude: other.magnitude.sub(@magnitude) }
  }
}

part of powers

proof fn power_of_product(a: Int, b: Int, n: Int) {
  decreases n
  claim power(a * b, n) == power(a, n) * power(b, n)

  if n > 0 { power_of_product(a, b, n - 1) }
}

proof fn power_of_power(a: Int, m: Int, n: Int) {
  require m >= 0, n >= 0
  decreases n
  claim power(power(a, m), n) == power(a, m * n)

  if n == 0 { return }
  power_of_power(a, m, n - 1)
  big.exponents_add(a, m, m * (n - 1))
}

// A root to twice the power gives the same answer.
proof fn root_keeps_power(answer: Int, root: Int, square: Int, exponent: Int, is_inverse: Bool) {
  require root * root == square * two_to(0), exponent >= 0
  claim if is_power(answer, root, 2 * exponent, is_inverse) {
    is_power(answer, square, exponent, is_inverse)
  }

  one = two_to(0)
  big.exponents_add(root, exponent, exponent)
  big.exponents_add(one, exponent, exponent)
  power_of_product(root, root, exponent)
  power_of_product(square, one, exponent)
}

proof fn place_multiplies(place: Int, count: Int) {
  require count >= 0, place >= grains.grain_place, place * count >= grains.grain_place
  decreases count
  claim two_to(place * count) * power(two_to(0), count) == power(two_to(place), count) * two_to(0)

  if count == 0 { return }
  place_multiplies(place, count - 1)
  grains.places_add(place * (count - 1), place)
}

proof fn parts_give_power(answer: Dyadic, base: Dyadic, count: Int, is_inverse: Bool) {
  require count >= 0, answer.mantissa.value() == power(base.mantissa.value(), count)
  require answer.exponent == if is_inverse { -base.exponent * count } else { base.exponent * count }
  require not is_inverse or base.mantissa.value() == 1
  claim is_power(answer.value(), base.value(), count * two_to(0), is_inverse)

  (one, raised) = (two_to(0), power(base.value(), count))
  place_multiplies(base.exponent, count)
  power_of_product(base.mantissa.value(), two_to(base.exponent), count)
  power_of_power(one, count, one)
  if is_inverse {
    power_of_one(count)
    grains.places_add(answer.exponent, base.exponent * count)
    prove answer.value() * raised == power(one, count) * one
    power_of_product(answer.value(), raised, one)
    power_of_product(power(one, count), one, one)
  } else {
    power_of_product(answer.value(), power(one, count), one)
    power_of_product(raised, one, one)
  }
}

proof fn power_of_one(n: Int) {
  decreases n
  claim power(1, n) == 1

  if n > 0 { power_of_one(n - 1) }
}

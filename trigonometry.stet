// Pi and the functions of angles, which are in radians.

part of anyfloat

// Returns pi.
pub fn Float.pi(precision: Precision, rounding: Rounding = :nearest_even) -> Rounded<Float> {
  round_enclosed(precision, rounding, bits => pi(bits).signed(false))
}

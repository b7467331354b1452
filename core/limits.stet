// The limits on a float's precision and exponent. anyfloat.stet says what they mean to a user.

// This keeps sums of exponents inside an Int.
pub const max_precision = 1 << 40

// A float's exponent has up to this many bits, and a sign.
pub const exponent_bits = 60

pub const exponent_limit = 1 << exponent_bits

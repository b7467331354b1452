part of roots

spec fn is_floor_root(root: Int, square: Int) -> Bool {
  root >= 0 and root * root <= square < (root + 1) * (root + 1)
}

// The root of a mantissa gives the leading bits of the root of the whole number.
proof fn root_scales(square: Int, root: Int, unit: Int, scaled: Int) {
  spec found = floor_root(scaled)

  require is_floor_root(root, square), unit > 0, scaled == square * unit * unit

  claim root * unit <= found < root * unit + unit
  claim (root * root == square) == (found == root * unit and found * found == scaled)

  mul_monotonic(root * root, square, unit * unit)
}

proof fn root_is_long(square: Int, root: Int, bits: Int) {
  require is_floor_root(root, square), bits >= 0, bit_size(square) > 2 * bits
  claim bit_size(root) > bits

  grains.size_decides(square, 2 * bits)
  grains.size_decides(root, bits)
  big.exponents_add(2, bits, bits)
}

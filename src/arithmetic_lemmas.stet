// Why an operator's extreme results are found at the ends of its operands' ranges.
part of arithmetic

spec fn is_between(x: Int, a: Int, b: Int) -> Bool { a <= x <= b or b <= x <= a }

proof fn product_between(x: Int, low: Int, high: Int, factor: Int) {
  require low <= x <= high
  claim is_between(x * factor, low * factor, high * factor)
}

proof fn dividend_between(x: Int, low: Int, high: Int, y: Int) {
  require low <= x <= high, y != 0
  claim is_between(x / y, low / y, high / y)
}

proof fn divisor_between(x: Int, y: Int, low: Int, high: Int) {
  require low <= y <= high, low > 0 or high < 0
  claim is_between(x / y, x / low, x / high)
}

proof fn floor_dividend_between(x: Int, low: Int, high: Int, y: Int) {
  require low <= x <= high, y > 0
  claim floor_quotient(low, y) <= floor_quotient(x, y) <= floor_quotient(high, y)
  claim is_between(floor_quotient(x, y), x, 0)
}

proof fn shift_between(x: Int, count: Int, least: Int, most: Int) {
  require least <= count <= most
  claim is_between(
    floor_quotient(x, power(2, count)),
    floor_quotient(x, power(2, least)),
    floor_quotient(x, power(2, most)),
  )

  big.power_of_two_is_monotonic(least, count)
  big.power_of_two_is_monotonic(count, most)
}

proof fn no_higher_bit(x: Int, y: Int, bits: Int) {
  decreases max(bits, 0)
  require 0 <= x < power(2, bits), 0 <= y < power(2, bits)
  claim x + y - common_bits(x, y) < power(2, bits)

  if bits > 0 { no_higher_bit(x / 2, y / 2, bits - 1) }
}

// Go's integer operators, on ranges.
part arithmetic_lemmas

import big { Integer, power }
import ./range { IntegerType, Range, greater, lesser }

pub type Operator =
  | add
  | subtract
  | multiply
  | divide
  | remainder
  | shift_left
  | shift_right
  | bit_and
  | bit_or
  | bit_xor
  | bit_clear
  | minimum
  | maximum
  | convert  // This gives its left operand, and ignores its right.

// Go panics on the right operands that this rules out.
pub spec fn is_defined(operator: Operator, y: Int) -> Bool {
  match operator {
    :divide | :remainder => y != 0
    :shift_left | :shift_right => y >= 0
    else => true
  }
}

// The result that the operator would give if integers had no width.
pub spec fn exact_value(operator: Operator, x: Int, y: Int) -> Int {
  match operator {
    :add => x + y
    :subtract => x - y
    :multiply => x * y
    :divide => if y == 0 { 0 } else { x / y }
    :remainder => if y == 0 { 0 } else { x % y }
    :shift_left => x * power(2, y)
    :shift_right => floor_quotient(x, power(2, y))
    :bit_and => common_bits(x, y)
    :bit_or => x + y - common_bits(x, y)
    :bit_xor => x + y - 2 * common_bits(x, y)
    :bit_clear => x - common_bits(x, y)
    :minimum => min(x, y)
    :maximum => max(x, y)
    :convert => x
  }
}

// Rounds down, where `/` rounds toward 0.
pub spec fn floor_quotient(x: Int, y: Int) -> Int {
  if y <= 0 { 0 } else if x >= 0 { x / y } else { -1 - (-1 - x) / y }
}

// The bitwise AND of two numbers in two's complement.
pub spec fn common_bits(x: Int, y: Int) -> Int {
  decreases max(x, -x)
  claim if x >= 0 { 0 <= result <= x }
  claim if y >= 0 { 0 <= result <= y }

  if x == 0 { return 0 }
  if x == -1 { return y }
  lowest_bit = if x % 2 != 0 and y % 2 != 0 { 1 } else { 0 }
  2 * common_bits(floor_quotient(x, 2), floor_quotient(y, 2)) + lowest_bit
}

// Whether Go may give `value`. A result that doesn't fit its type may become any value of that
// type, which covers Go's wrapping around.
pub spec fn can_give(operator: Operator, type: IntegerType, x: Int, y: Int, value: Int) -> Bool {
  exact = exact_value(operator, x, y)
  is_defined(operator, y) and type.has(value) and (value == exact or not type.has(exact))
}

pub spec fn has_all_results(range: Range, operator: Operator, a: Range, b: Range) -> Bool {
  every x: i128, y: i128 {
    if a.has(x) and b.has(y) and is_defined(operator, y) { range.has(exact_value(operator, x, y)) }
  }
}

// Returns the values that the program may go on with after the operation.
pub fn result_range(operator: Operator, type: IntegerType, a: Range, b: Range) -> Range {
  claim every x: i128, y: i128, value: i128 {
    if a.has(x) and b.has(y) and can_give(operator, type, x, y, value) { result.has(value) }
  }

  whole = type.range()
  if exact_range(operator, a, b) is some(exact) and whole.includes(exact) { exact } else { whole }
}

// Returns the results that the operator would give if integers had no width. Returns none if it
// has no bounds to offer: when the divisor is always 0, when a left shift's count is always
// negative or may be above 64, and for some bitwise operations on negative numbers.
pub fn exact_range(operator: Operator, a: Range, b: Range) -> Range? {
  claim if result is some(range) { has_all_results(range, operator, a, b) }

  match operator {
    :add => Range.between(a.low.add(b.low), a.high.add(b.high))
    :subtract => Range.between(a.low.sub(b.high), a.high.sub(b.low))
    :multiply => products(a, b)
    :divide => quotients(a, b)
    :remainder => remainders(a, b)
    :shift_left => left_shifts(a, b)
    :shift_right => right_shifts(a, b)
    :bit_and | :bit_or | :bit_xor | :bit_clear => bit_patterns(operator, a, b)
    :minimum => Range.between(lesser(a.low, b.low), lesser(a.high, b.high))
    :maximum => Range.between(greater(a.low, b.low), greater(a.high, b.high))
    :convert => a
  }
}

const zero = Integer.from_int(0)
const one = Integer.from_int(1)

fn products(a: Range, b: Range) -> Range {
  claim every x: i128, y: i128 {
    if a.has(x) and b.has(y) { result.has(x * y) }
  } by {
    product_between(x, a.low.value(), a.high.value(), y)
    product_between(y, b.low.value(), b.high.value(), a.low.value())
    product_between(y, b.low.value(), b.high.value(), a.high.value())
  }

  of_low = Range.between(a.low.mul(b.low), a.low.mul(b.high))
  of_low.joined(Range.between(a.high.mul(b.low), a.high.mul(b.high)))
}

// Leaves out a divisor of 0.
fn quotients(a: Range, b: Range) -> Range? {
  claim if result is some(range) { has_all_results(range, :divide, a, b) }

  by_positive = b.at_least(one).map(divisors => quotients_of_one_sign(a, divisors))
  by_negative = b.at_most(one.neg()).map(divisors => quotients_of_one_sign(a, divisors))
  some(first) = by_positive else return by_negative
  if by_negative is some(second) { first.joined(second) } else { first }
}

fn quotients_of_one_sign(a: Range, b: Range) -> Range {
  proved require not b.has(0)
  claim every x: i128, y: i128 {
    if a.has(x) and b.has(y) { result.has(x / y) }
  } by {
    dividend_between(x, a.low.value(), a.high.value(), y)
    divisor_between(a.low.value(), y, b.low.value(), b.high.value())
    divisor_between(a.high.value(), y, b.low.value(), b.high.value())
  }

  of_low = Range.between(quotient(a.low, b.low), quotient(a.low, b.high))
  of_low.joined(Range.between(quotient(a.high, b.low), quotient(a.high, b.high)))
}

fn quotient(x: Integer, y: Integer) -> Integer {
  proved require y.value() != 0
  claim result.value() == x.value() / y.value()

  division = x.div_rem_truncated(y) else panic("the divisors have one sign")
  division.quotient
}

// A remainder has the sign of the dividend, is no larger, and is smaller than the divisor.
fn remainders(a: Range, b: Range) -> Range? {
  claim if result is some(range) { has_all_results(range, :remainder, a, b) }

  largest = greater(b.low.abs(), b.high.abs()).sub_int(1)
  Range.of(greater(lesser(a.low, zero), largest.neg()), lesser(greater(a.high, zero), largest))
}

// No Go integer is wider than this, and 2 to the power of a larger count may not fit in memory.
const widest_shift = 64

type Counts { least: Size, most: Size }

// Leaves out negative counts.
fn shift_counts(b: Range) -> Counts? {
  claim if result is some(counts) {
    counts.least == max(b.low.value(), 0)
      and counts.most == b.high.value()
      and counts.least <= counts.most <= 64
  }

  least = try greater(b.low, zero).to_int()
  most = try b.high.to_int()
  if 0 <= least <= most <= widest_shift { Counts { least, most } } else { none }
}

fn left_shifts(a: Range, b: Range) -> Range? {
  claim if result is some(range) { has_all_results(range, :shift_left, a, b) }

  counts = try shift_counts(b)
  factors = Range.between(one.shl(counts.least), one.shl(counts.most))
  range = products(a, factors)
  prove every x: i128, y: i128 {
    if a.has(x) and counts.least <= y <= counts.most { range.has(x * power(2, y)) }
  } by {
    big.power_of_two_is_monotonic(counts.least, y)
    big.power_of_two_is_shift(y)
  }

  range
}

fn right_shifts(a: Range, b: Range) -> Range {
  claim every x: i128, y: i128 {
    if a.has(x) and b.has(y) and y >= 0 { result.has(floor_quotient(x, power(2, y))) }
  } by {
    floor_dividend_between(x, a.low.value(), a.high.value(), power(2, y))
    shift_between(a.low.value(), y, max(b.low.value(), 0), b.high.value())
    shift_between(a.high.value(), y, max(b.low.value(), 0), b.high.value())
  }

  // Whatever the count, the result lies between the number and 0.
  counts = shift_counts(b) else return a.joined(Range.only(zero))
  of_low = Range.between(shifted(a.low, counts.least), shifted(a.low, counts.most))
  of_low.joined(Range.between(shifted(a.high, counts.least), shifted(a.high, counts.most)))
}

fn shifted(x: Integer, count: Size) -> Integer {
  claim result.value() == floor_quotient(x.value(), power(2, count))

  x.shr(count)
}

fn bit_patterns(operator: Operator, a: Range, b: Range) -> Range? {
  claim if result is some(range) { has_all_results(range, operator, a, b) }

  match (operator, a.low.negative, b.low.negative) {
    (:bit_and, false, false) => Range.between(zero, lesser(a.high, b.high))
    (:bit_and | :bit_clear, false, _) => Range.between(zero, a.high)
    (:bit_and, _, false) => Range.between(zero, b.high)
    (:bit_or, false, false) => Range.between(greater(a.low, b.low), most_with_bits_of(a, b))
    (:bit_xor, false, false) => Range.between(zero, most_with_bits_of(a, b))
    else => none
  }
}

// Combining the bits of two numbers gives no more than their sum, and sets no higher bit.
fn most_with_bits_of(a: Range, b: Range) -> Integer {
  claim every x: i128, y: i128 {
    if 0 <= x <= a.high.value() and 0 <= y <= b.high.value() {
      x + y - common_bits(x, y) <= result.value()
    }
  } by {
    no_higher_bit(x, y, big.bit_size(max(a.high.value(), b.high.value())))
  }

  bits = greater(a.high, b.high).magnitude.bit_length()
  lesser(a.high.add(b.high), one.shl(bits).sub_int(1))
}

// Decides whether an operation is safe, from the ranges of its two operands.
import ./arithmetic { Operator, exact_range, exact_value, is_defined }
import ./range { IntegerType, Range, is_below_zero }

// For an index, the left operand is the index and the right is the array's length.
pub type Check = arithmetic(Operator, IntegerType) | index

// Why an operation is unproven.
pub type Doubt = zero_divisor | negative_count | huge_count | outside_type | outside_array

// What "safe" promises, for one pair of operands.
pub spec fn goes_right(check: Check, x: Int, y: Int) -> Bool {
  match check {
    :arithmetic(operator, type) => is_defined(operator, y) and type.has(exact_value(operator, x, y))
    :index => 0 <= x < y
  }
}

// Returns none if the operation is safe.
pub fn doubt(check: Check, left: Range, right: Range) -> Doubt? {
  claim if result is none {
    every x: i128, y: i128 {
      if left.has(x) and right.has(y) { goes_right(check, x, y) }
    }
  }

  // The harms themselves, without the definitions above.
  claim if result is none and check is :arithmetic(:divide | :remainder, _) { not right.has(0) }
  claim if check is :arithmetic(:add, type) {
    (result is none)
      == (type.low <= left.low.value() + right.low.value()
        and left.high.value() + right.high.value() <= type.high)
  }

  claim if check is :arithmetic(:convert, type) {
    (result is none) == (type.low <= left.low.value() and left.high.value() <= type.high)
  }

  claim if check is :index {
    (result is none) == (0 <= left.low.value() and left.high.value() < right.low.value())
  }

  match check {
    :arithmetic(operator, type) => arithmetic_doubt(operator, type, left, right)
    :index => if is_below_zero(left.low) or left.high.compare(right.low) >= 0 {
      :outside_array
    } else {
      none
    }
  }
}

fn arithmetic_doubt(operator: Operator, type: IntegerType, left: Range, right: Range) -> Doubt? {
  if operator is :divide | :remainder and right.includes(Range(0, 0)) { return :zero_divisor }
  if operator is :shift_left | :shift_right and is_below_zero(right.low) { return :negative_count }

  exact = exact_range(operator, left, right) else {
    return if operator is :shift_left { :huge_count } else { :outside_type }
  }

  if type.range().includes(exact) { none } else { :outside_type }
}

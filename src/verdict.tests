fn int32_doubt(operator: Operator, left: Range, right: Range) -> Doubt? {
  doubt(:arithmetic(operator, :int32), left, right)
}

test "a result is safe up to the very end of its type" {
  type = each(IntegerType.all)
  one = Range(1, 1)
  expect doubt(:arithmetic(:add, type), Range(type.low, type.high - 1), one) is none
  expect doubt(:arithmetic(:add, type), type.range(), one) == :outside_type
  expect doubt(:arithmetic(:subtract, type), Range(type.low + 1, type.high), one) is none
  expect doubt(:arithmetic(:subtract, type), type.range(), one) == :outside_type
}

test "a division is unproven if it may be by 0, or of the lowest number by -1" {
  expect int32_doubt(:divide, Range(0, 9), Range(1, 5)) is none
  expect int32_doubt(:divide, Range(0, 9), Range(-1, 1)) == :zero_divisor
  expect int32_doubt(:remainder, Range(0, 9), Range(0, 0)) == :zero_divisor
  expect int32_doubt(:divide, IntegerType.int32.range(), Range(-5, -1)) == :outside_type
  expect int32_doubt(:divide, IntegerType.int32.range(), Range(-5, -2)) is none
  expect int32_doubt(:remainder, IntegerType.int32.range(), Range(-1, -1)) is none
}

test "a shift is unproven if its count may be negative, or it may lose high bits" {
  expect int32_doubt(:shift_left, Range(0, 1), Range(0, 30)) is none
  expect int32_doubt(:shift_left, Range(0, 1), Range(0, 31)) == :outside_type
  expect int32_doubt(:shift_left, Range(0, 1), Range(0, 65)) == :huge_count
  expect int32_doubt(:shift_right, Range(0, 1), Range(-1, 3)) == :negative_count
  expect int32_doubt(:shift_right, Range(-9, 9), IntegerType.uint64.range()) is none
}

test "an index has to be below the shortest length" {
  expect doubt(:index, Range(0, 7), Range(8, 8)) is none
  expect doubt(:index, Range(0, 8), Range(8, 8)) == :outside_array
  expect doubt(:index, Range(-1, 7), Range(8, 8)) == :outside_array
  expect doubt(:index, Range(0, 7), Range(7, 100)) == :outside_array
  expect doubt(:index, Range(0, 0), Range(0, 0)) == :outside_array
}

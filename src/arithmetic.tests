// Go's operators on small numbers, written with Stet's own. It's none where Go panics.
fn plain_value(operator: Operator, x: Int, y: Int) -> Int? {
  match operator {
    :add => x + y
    :subtract => x - y
    :multiply => x * y
    :divide => if y == 0 { none } else { x / y }
    :remainder => if y == 0 { none } else { x % y }
    :shift_left => if y < 0 { none } else { x * (1 << y) }
    :shift_right => if y < 0 { none } else { x >> y }
    :bit_and => x & y
    :bit_or => x | y
    :bit_xor => x ^ y
    :bit_clear => x & ~y
    :minimum => min(x, y)
    :maximum => max(x, y)
    :convert => x
  }
}

// Tries every pair of operands.
fn plain_range(operator: Operator, a: (Int, Int), b: (Int, Int)) -> Range? {
  var values = List<Int>()
  for x in a.0..=a.1 {
    for y in b.0..=b.1 {
      if plain_value(operator, x, y) is some(value) { values.push(value) }
    }
  }

  Range(try values.min(), try values.max())
}

test "every pair of small ranges has all its results, and most have nothing to spare" {
  operator = each(Operator.all)
  may_be_loose = operator is :remainder | :bit_and | :bit_or | :bit_xor | :bit_clear
  var spans = List<(Int, Int)>()
  for low in -4..=5 {
    for high in low..=5 { spans.push((low, high)) }
  }

  for a in spans {
    for b in spans {
      expected = plain_range(operator, a, b) else continue
      found = result_range(operator, :int16, Range(a.0, a.1), Range(b.0, b.1))
      expect if may_be_loose { found.includes(expected) } else { found == expected }
    }
  }
}

fn shown(operator: Operator, a: Range, b: Range) -> Text {
  if exact_range(operator, a, b) is some(range) { "{range}" } else { "none" }
}

test "bounds far beyond 64 bits are exact" {
  all = IntegerType.uint64.range()
  expect shown(:multiply, all, all) == "0..340282366920938463426481119284349108225"
  expect shown(:shift_left, all, Range(64, 64)) == "0..340282366920938463444927863358058659840"
  expect shown(:divide, IntegerType.int64.range(), Range(-1, -1))
    == "-9223372036854775807..9223372036854775808"
}

test "a huge shift count takes no time" {
  expect shown(:shift_left, Range(1, 1), IntegerType.uint64.range()) == "none"
  expect shown(:shift_right, Range(-9, -5), IntegerType.uint64.range()) == "-9..0"
}

// A result that may wrap around can be any value of its type.
expect result_range(:add, :uint8, Range(0, 200), Range(55, 55)) == Range(55, 255)
expect result_range(:add, :uint8, Range(0, 200), Range(56, 56)) == Range(0, 255)

expect shown(:divide, Range(1, 9), Range(0, 0)) == "none"
expect shown(:remainder, Range(0, 1000), Range(60, 60)) == "0..59"
expect shown(:remainder, Range(-1000, 7), Range(-60, 10)) == "-59..7"
expect shown(:bit_and, Range(-1000, 1000), Range(7, 7)) == "0..7"
expect shown(:bit_xor, Range(0, 7), Range(0, 7)) == "0..7"
expect shown(:bit_or, Range(16, 16), Range(0, 3)) == "16..19"

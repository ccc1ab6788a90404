// Ranges of whole numbers. Their bounds have no size limit, so they can't overflow.
import big { Integer }

// Every whole number from `low` to `high`, including both.
pub type Range { pub readonly low: Integer, pub readonly high: Integer }
  claim @low.value() <= @high.value()

pub spec fn Range.has(self, x: Int) -> Bool { @low.value() <= x <= @high.value() }

pub fn is_below_zero(a: Integer) -> Bool {
  claim result == (a.value() < 0)

  a.negative and not a.is_zero()
}

pub fn lesser(a: Integer, b: Integer) -> Integer {
  claim result.value() == min(a.value(), b.value())

  if a.compare(b) <= 0 { a } else { b }
}

pub fn greater(a: Integer, b: Integer) -> Integer {
  claim result.value() == max(a.value(), b.value())

  if a.compare(b) >= 0 { a } else { b }
}

// Returns none if `low` is above `high`, since a range is never empty.
pub fn Range.of(take low: Integer, take high: Integer) -> Range? {
  claim (result is none) == (low.value() > high.value())
  claim if result is some(range) { range.low == low and range.high == high }

  if low.compare(high) > 0 { none } else { Range { low, high } }
}

// Takes the two ends in either order.
pub fn Range.between(take a: Integer, take b: Integer) -> Range {
  claim result.low.value() == min(a.value(), b.value())
  claim result.high.value() == max(a.value(), b.value())

  if a.compare(b) <= 0 { Range { low: a, high: b } } else { Range { low: b, high: a } }
}

pub fn Range.new(a: i128, b: i128) -> Range {
  claim result.low.value() == min(a, b) and result.high.value() == max(a, b)

  Range.between(Integer.from_i128(a), Integer.from_i128(b))
}

pub fn Range.only(value: Integer) -> Range {
  claim result.low == value and result.high == value

  Range { low: value, high: value }
}

pub fn Range.includes(self, other: Range) -> Bool {
  claim result == (@has(other.low.value()) and @has(other.high.value()))

  @low.compare(other.low) <= 0 and other.high.compare(@high) <= 0
}

// Grows just enough to include `other`.
pub fn Range.include(edit self, other: Range) {
  claim @low.value() == min((old self).low.value(), other.low.value())
  claim @high.value() == max((old self).high.value(), other.high.value())

  if other.low.compare(@low) < 0 { @low = other.low }
  if other.high.compare(@high) > 0 { @high = other.high }
}

// Returns the smallest range that includes both.
pub fn Range.joined(take self, other: Range) -> Range {
  claim result.low.value() == min(@low.value(), other.low.value())
  claim result.high.value() == max(@high.value(), other.high.value())

  var both = self
  both.include(other)
  both
}

// Returns the part that's at least `low`, or none if there's no such part.
pub fn Range.at_least(self, low: Integer) -> Range? { Range.of(greater(@low, low), @high) }

// Returns the part that's at most `high`, or none if there's no such part.
pub fn Range.at_most(self, high: Integer) -> Range? { Range.of(@low, lesser(@high, high)) }

pub Range is Shown {
  fn text(self) -> Text {
    if @low == @high { "{@low}" } else { "{@low}..{@high}" }
  }
}

// Go's integer types. An int, a uint or a uintptr is the one of these that has its width, and a
// bool is 0 or 1.
pub table IntegerType | low: i128              | high: i128 {
  bool                | 0                      | 1
  int8                | -0x80                  | 0x7f
  int16               | -0x8000                | 0x7fff
  int32               | -0x8000_0000           | 0x7fff_ffff
  int64               | -0x8000_0000_0000_0000 | 0x7fff_ffff_ffff_ffff
  uint8               | 0                      | 0xff
  uint16              | 0                      | 0xffff
  uint32              | 0                      | 0xffff_ffff
  uint64              | 0                      | 0xffff_ffff_ffff_ffff
}

pub spec fn IntegerType.has(self, x: Int) -> Bool { @low <= x <= @high }

// The ends of the widest types.
pub const lowest_integer = Integer.from_i128(IntegerType.int64.low)
pub const highest_integer = Integer.from_i128(IntegerType.uint64.high)

// Whether some type has it. A variable's bounds always do, though an exact result's may not.
pub fn is_go_integer(x: Integer) -> Bool {
  claim result == (IntegerType.int64.low <= x.value() <= IntegerType.uint64.high)

  lowest_integer.compare(x) <= 0 and x.compare(highest_integer) <= 0
}

pub fn Range.has_go_bounds(self) -> Bool { is_go_integer(@low) and is_go_integer(@high) }

pub fn IntegerType.range(self) -> Range {
  claim result.low.value() == @low and result.high.value() == @high

  Range(@low, @high)
}

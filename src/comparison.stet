// What a condition says about the ranges of the two numbers that it compares.
import ./range { Range }

pub type Comparison = less | at_most | equal | not_equal | at_least | greater

pub spec fn Comparison.holds(self, x: Int, y: Int) -> Bool {
  match self {
    :less => x < y
    :at_most => x <= y
    :equal => x == y
    :not_equal => x != y
    :at_least => x >= y
    :greater => x > y
  }
}

pub fn Comparison.negated(self) -> Comparison {
  claim every x: i128, y: i128 { result.holds(x, y) != @holds(x, y) }

  match self {
    :less => :at_least
    :at_most => :greater
    :equal => :not_equal
    :not_equal => :equal
    :at_least => :less
    :greater => :at_most
  }
}

// Returns what's left of both ranges where the comparison is true, or none if it can't be.
pub fn Comparison.narrow(self, a: Range, b: Range) -> (Range, Range)? {
  claim every x: i128, y: i128 {
    if a.has(x) and b.has(y) and @holds(x, y) {
      result is some((left, right)) and left.has(x) and right.has(y)
    }
  }

  match self {
    :less => (try a.at_most(b.high.sub_int(1)), try b.at_least(a.low.add_int(1)))
    :at_most => (try a.at_most(b.high), try b.at_least(a.low))
    :equal => (try overlap(a, b), try overlap(b, a))
    :not_equal => (try unequal_part(a, b), try unequal_part(b, a))
    :at_least => (try a.at_least(b.low), try b.at_most(a.high))
    :greater => (try a.at_least(b.low.add_int(1)), try b.at_most(a.high.sub_int(1)))
  }
}

fn overlap(a: Range, b: Range) -> Range? { (try a.at_least(b.low)).at_most(b.high) }

// A range has no holes, so it can only lose a single number at one of its ends.
fn unequal_part(a: Range, b: Range) -> Range? {
  if b.low != b.high { return a }
  if a.low == b.low { return a.at_least(a.low.add_int(1)) }
  if a.high == b.low { return a.at_most(a.high.sub_int(1)) }
  a
}

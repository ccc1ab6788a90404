type Small = Int where -3 <= it <= 3

fn is_true(comparison: Comparison, x: Int, y: Int) -> Bool {
  [x < y, x <= y, x == y, x != y, x >= y, x > y][Int(comparison)]
}

fn span(values: [Int]) -> Range? { Range(try values.min(), try values.max()) }

test "narrowing keeps exactly the span of the pairs that pass" (
  comparison: Comparison,
  a: (Small, Small),
  b: (Small, Small),
) {
  var lefts = List<Int>(), rights = List<Int>()
  for x in min(a.0, a.1)..=max(a.0, a.1) {
    for y in min(b.0, b.1)..=max(b.0, b.1) {
      if is_true(comparison, x, y) {
        lefts.push(x)
        rights.push(y)
      }
    }
  }

  found = comparison.narrow(Range(a.0, a.1), Range(b.0, b.1))
  expect found.map(pair => pair.0) == span(lefts)
  expect found.map(pair => pair.1) == span(rights)
}

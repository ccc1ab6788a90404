// These follow Go source all the way to the report on its function f.
import ./declarations { Declarations }
import ./go_source
import ./report { report }
import ./review { review_each }

// Returns the last cell of each row for a result or an operation.
fn rows(source: Str, ranges: Str = "") -> List<Text> {
  functions = go_source.read(source)
  var declarations = Declarations()
  for range in ranges.words() { declarations.add(range, "test") }
  declarations.check(functions)

  at = functions.find_where(function => function.name == "f") else panic("there's no f")
  text = report(functions, review_each(functions, [at], declarations, 100), 64)
  (section, _) = text.cut_text("\n\n")
  section.lines()[1..]
    .filter(line => not ["  input", "  assigned", "  local"].any(role => line.starts_with(role)))
    .map(line => "{(line.split_text("  ").last() else "").trim()}")
}

test "each call has the results of its own arguments, whatever is declared for the helper" {
  source = `func g(x int) int { return x * 2 }; func f(x int) { g(x); g(3) }`
  expect rows(source, "f.x=0..9 g.x=0..9") == ["g(0..9) = 0..18", "g(3) = 6"]
  expect rows(source, "f.x=0..10 g.x=0..9")
    == ["g(0..10) = 0..20 but x may be outside 0..9", "g(3) = 6"]
}

test "the first argument that's outside its range is named, before any operation" {
  source = `func g(a, b, c int) { _ = a / b }; func f() { g(1, 0, 7) }`
  expect rows(source, "g.c=1 g.b=1..5") == ["g(1, 0, 7) but b may be outside 1..5"]
}

test "a call reaches the unproven operation that's first in the source" {
  expect rows(`func g(x int) { _ = int8(9 / x * 99) }; func f(x int) { g(x) }`, "f.x=0..1")
    == ["g(0..1) but reaches a.go:2:25: conversion `int8(9 / x * 99)`: 891 may not fit int8"]
}

test "a call reaches a deeper one whose argument is outside its range" {
  source = `func i(x int) {}; func h(x int) { i(x) }; func g(x int) { h(x) }; func f() { g(9) }`
  expect rows(source, "i.x=0..8")
    == ["g(9) but reaches a.go:2:36: call `i(x)`: i(9) but x may be outside 0..8"]
}

test "bools, arrays, slices and receivers are passed, as copies" {
  source = `
    type M int
    var table []int
    func (m M) g(on bool, s []int, a [2]int) [2]int { m = 0; a[0] = len(s); return a }
    func f(m M, a [2]int) (M, [2]int) { m.g(m > 0, table, a); M.g(7, false, table, a); return m, a }
    `
  expect rows(source, "f.m=3 f.a=1..2 f.table=4..5 f.len(table)=9")
    == ["3", "1..2", "M.g(3, 1, 4..5, 9, 1..2) = 1..9", "M.g(7, 0, 4..5, 9, 1..2) = 1..9"]
}

test "an argument that has no input row is left out, but its operations are judged" {
  source = `func g(name string, _ int8, v any, x int8) {}; func f(x int8) { g("a", -x, x+1, 5) }`
  expect rows(source, "f.x=127")
    == ["g(5)", "-127 = -127 fits int8", "127 + 1 = 128 may not fit int8"]
}

test "a package's variable has the range that's declared for the function that reads it" {
  source = `var n int8; func g() int8 { return n }; func f() int8 { _ = g(); return n }`
  expect rows(source, "f.n=1 g.n=2") == ["1", "g() = 2"]
  expect rows(source, "f.n=1") == ["1", "g() = -128..127"]
}

const never_reached = "never reached with these inputs"

test "what follows a call that can't return is never reached, but what comes before it is" {
  ending = each("panic(1)", "for \{}")
  statement = each(
    "_ = -x; stop(); _ = -x",
    "_ = [3]int\{-x, stop(), -x}",
    "return -x, fail(), -x",
    "var _, err, _ = -x, fail(), -x; _ = err",
  )
  source = """
    func stop() int \{ {ending} }
    func fail() error \{ {ending} }
    func f(x int) (int, error, int) \{ {statement}; return 1, nil, 2 }
    """
  call = if statement.contains("stop") { "stop()" } else { "fail()" }
  expect rows(source, "f.x=1")
    == ["never reached", "never reached", "-1 = -1 fits int64", call, never_reached]
}

test "an index on the left is worked out before a call on the right" {
  source = `func g(x int) int { return x }; func stop() int { panic(1) }; func f(a [2]int) { _, a[g(1)] = stop(), 1 }`
  expect rows(source) == ["1 fits length 2", "g(1) = 1", "stop()"]
}

test "a call is followed wherever an error or a text is made" {
  statement = each("_ = g(0) != nil", "panic(g(0))", `_ = fmt.Errorf("%w", g(0))`, "return g(0)")
  source = """
    import "fmt"
    func g(x int) error \{ return fmt.Errorf("%d", 1/x) }
    func f() error \{ {statement}; return nil }
    """
  expect rows(source)
    == ["g(0) but reaches a.go:3:48: division `1/x`: 1 / 0 but the divisor may be 0"]
}

test "a helper's loop has its exact passes again at each call" {
  source = `
    func g(x int) int { for range 90 { x++ }; return x }
    func f() (x int) { for range 90 { x = g(x) }; return }
    `
  expect rows(source) == ["8100", "g(0..8010) = 90..8100"]
}

test "a long loop is held by a helper's clamp" {
  source = `
    func g(x int) int { return min(x+1, 3000) }
    func f(n int) (x int) { for range n { x = g(x) }; return }
    `
  expect rows(source) == ["0..3000", "g(0..3000) = 1..3000"]
}

// A helper may hide a built-in function.
expect rows(`func min(a, b int) int { return 9 }; func f() { _ = min(2, 1) }`) == ["min(2, 1) = 9"]

test "several results are assigned, returned or passed on" {
  helpers = `
    type M int
    func three() (int, error, int, int) { return 1, nil, 2, 3 }
    func ends(a int, err error, _, c int) (int, error, int) { return a, err, c }
    func (m M) ends(a int, _ error, _, c int) (int, error, int) { return int(m) - a, nil, c }
    func wider() (int, error, any, int) { return three() }
    `
  body = each(
    "a, err, _, c := three(); return a, err, c",
    "var a, _, _, c = (three()); return a, nil, c",
    "x, err, y, y = three(); return",
    "x, _, _, y = wider(); return",
    "a := [1]int\{3}; x, _, _, a[0] = three(); return x, nil, a[0]",
    "return ends(three())",
    "return M(2).ends(three())",
  )
  expect rows("{helpers}\nfunc f() (x int, err error, y int) \{ {body} }")[..2] == ["1", "3"]
}

test "results that are swapped don't overwrite each other" {
  source = `
    func swap(a, b int) (int, int) { return b, a }
    func f(a, b int) (int, int) { a, b = swap(swap(swap(a, b))); return a, b }
    `
  expect rows(source, "f.a=1 f.b=2")
    == ["2", "1", "swap(1, 2) = 2, 1", "swap(2, 1) = 1, 2", "swap(1, 2) = 2, 1"]
}

// Helpers h1 to h{count}, of which each but the last has this body. NEXT stands for the next one.
fn chain(count: Size, body: Str, last: Str) -> Text {
  List
    .filled_by(count, i => {
      code = if i + 1 < count { body.replace("NEXT", "h{i + 2}") } else { last }
      "func h{i + 1}(x int32) int32 \{ {code} }\n"
    })
    .join("")
}

const any_int32 = "-2147483648..2147483647"

test "calls are followed 200 deep, and a deeper one takes its helper's own section" {
  f = "func f() \{ h1(5) }"
  expect rows(chain(200, "return NEXT(x)", "return x") + f) == ["h1(5) = 5"]

  deeper = chain(201, "return NEXT(x)", "return x") + f
  expect rows(deeper) == ["h1(5) = {any_int32}"]
  expect rows(deeper, "h1.x=0..9") == ["h1(5) = 0..9"]
}

test "past the limit, nothing is cut down to a declared range or called safe unseen" {
  source = chain(201, "return NEXT(x)", "return 90 / x") + "func f() \{ h1(0) }"
  expect rows(source, "h1.x=1..9") == ["h1(0) = {any_int32} but x may be outside 1..9"]
  expect rows(source, "h1.x=0..9")[0].starts_with("h1(0) = 10..90 but reaches a.go:202:")
}

test "a helper is analyzed once for the same arguments" {
  expect rows(chain(40, "return max(NEXT(x), NEXT(x+1))", "return x") + "func f() \{ h1(0) }")
    == ["h1(0) = 39"]
}

test "a call that costs too much doesn't spoil the next" {
  source = chain(20, "return NEXT(NEXT(x))", "return x + 1") + "func f() \{ h1(0); h15(0) }"
  [first, second] = rows(source) else panic("there are two calls")
  expect first.starts_with("h1(0) = {any_int32} but reaches a.go:21:") and second == "h15(0) = 32"
}

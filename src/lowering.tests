// These follow Go source all the way to its ranges.
import ./calls { Follower }
import ./evidence { Evidence }
import ./go_source
import ./range { IntegerType, Range }
import ./state { State }

// The last function's first variables start in these ranges, and the others anywhere in their type.
fn evidence_for(source: Str, inputs: [(Int, Int)], exact_passes: Size = 100) -> Evidence {
  function = go_source.read(source).last() else panic("there's no function")
  code = match function.body {
    :understood(code) => code
    :refused(refusal) => panic("refused: {refusal.reason}")
  }

  program = lower(code, function.operations.size)
  var ranges = code.variables.map(variable => variable.range())
  ranges.grow_to(program.slot_count, Range(0, 0))
  for slot, (low, high) in inputs { ranges[slot] = Range(low, high) }
  var follower = Follower(exact_passes)
  evidence.gather([], program, State(ranges), edit follower)
}

fn returned(source: Str, inputs: [(Int, Int)] = [], exact_passes: Size = 100) -> Text {
  ranges = evidence_for(source, inputs, exact_passes).returned
  ranges.map(range => range.map(found => "{found}") else "none").join(", ")
}

fn verdicts(source: Str, inputs: [(Int, Int)] = [], exact_passes: Size = 100) -> Text {
  found = evidence_for(source, inputs, exact_passes).verdicts.map(verdict => match verdict {
    :unreached => "unreached"
    :safe(_, _) => "safe"
    :unproven(_, _, reason) => reason.name
    :call(_) => panic("calls are tested in calls.tests")
  })

  found.join(" ")
}

type Repeats = Int where 0 <= it <= 4
type LoopForm = ranging | counting | breaking | continuing
type Nesting = open(LoopForm, Repeats) | close
type Nest = List<Nesting> where it.size <= 7

// Returns the start of a loop, up to its body, and what ends it.
fn loop_around(form: LoopForm, repeats: Repeats, label: Size) -> (Text, Text) {
  match form {
    :ranging => ("for range {repeats} \{", "}")
    :counting => ("for i := {repeats}; i > 0; i-- \{", "}")
    :breaking => ("if i := {repeats}; i > 0 \{ for \{", "if i--; i == 0 \{ break } } }")
    :continuing => ("l{label}: for range {repeats} \{", "for \{ continue l{label} } }")
  }
}

// Arithmetic and constants

expect returned(`func f(x uint8) (y uint8, z int) { y = ^x; return }`, [(1, 5)]) == "250..254, 0"
expect returned(`func f(x int8) (int8, int8) { return ^x, -x }`, [(1, 5)]) == "-6..-2, -5..-1"
expect returned(`func f(x int) int { return max(min(x, 80, 90), 3) }`) == "3..80"
expect returned(`func f(n uint8) int16 { return 1 << n >> 1.0 }`, [(1, 14)]) == "1..8192"
expect verdicts(`func f(x uint) uint { return -x }`, [(0, 1)]) == "outside_type"

test "a value that may have wrapped around can be anything in its type" {
  source = `func f(x int) int { return 1000 / (int(uint8(x)) - 1) }`
  expect verdicts(source, [(2, 255)]) == "safe safe safe safe"
  expect verdicts(source, [(2, 257)]) == "zero_divisor safe outside_type safe"
}

test "an untyped constant that's shifted takes its width from where it's used" {
  expect verdicts(`func f(n uint) uint8 { return 1<<n + 1 }`, [(0, 8)])
    == "outside_type outside_type"
  expect verdicts(`func f(n uint) uint16 { return 1<<n + 1 }`, [(0, 8)]) == "safe safe"
}

test "the time and math packages give their constants" {
  source = `
    import ("math"; "time")
    func f(s int64) (time.Duration, uint64) { return time.Duration(s) * time.Hour, math.MaxUint64 }
    `
  expect returned(source, [(1, 2)]) == "3600000000000..7200000000000, 18446744073709551615"
}

test "each limit in the math package is the end of its type" {
  type = each(IntegerType.all[1..])
  name = type.name.replace("uint", "Uint").replace("int", "Int").replace("UInt", "Uint")
  low = if type.low < 0 { "math.Min{name}" } else { "0" }
  source = "import \"math\"; func f() (a, b {type.name}) \{ return {low}, math.Max{name} }"
  expect returned(source) == "{type.low}, {type.high}"
}

test "a duration's whole units are rounded toward 0, and aren't listed" {
  source = `
    import "time"
    func f(d time.Duration) (a, b, c, e int64) {
      return d.Milliseconds(), time.Duration.Microseconds(d), (d.Nanoseconds)(), time.Hour.Milliseconds()
    }
    `
  expect returned(source, [(-1_999_999, 2_999_999)])
    == "-1..2, -1999..2999, -1999999..2999999, 3600000"
  expect verdicts(source) == ""
}

// Assignments, returns and panics

test "ranges pass through assignments" {
  source = `func f(v, t int32) int32 { d := v * t; d += 5; d--; var z int32; return d/2 + z }`
  expect returned(source, [(0, 90), (1, 10)]) == "2..452"
  expect verdicts(source, [(0, 90), (1, 10)]) == "safe safe safe safe safe"
  expect verdicts(source) == "outside_type outside_type outside_type safe safe"
}

test "a swap reads both values first" {
  expect returned(`func f(a, b int8) (int8, int) { a, b = b, a; return a, int(b) }`, [
    (1, 2),
    (8, 9),
  ]) == "8..9, 1..2"
  expect returned(`func f(a int8, b int) int { a, b = 0, int(a); return b }`, [(1, 2)]) == "1..2"
}

test "an inner variable is apart from the one that it hides" {
  expect returned(`func f(x int) int { { x := 7; x++ }; return x }`, [(1, 2)]) == "1..2"
}

test "a variable's range has all that's assigned to it" {
  expect evidence_for(`func f() { x := 5; x = 9; _ = x }`, []).assigned[0] == Range(5, 9)
}

test "a return assigns to the results that have names" {
  found = evidence_for(`func f() (a, b int) { a = 7; return 5, a }`, [])
  expect found.assigned[0] == Range(0, 7) and found.assigned[1] == Range(0, 7)
  expect found.returned[0] == Range(5, 5) and found.returned[1] == Range(7, 7)
}

test "operations after a return are never reached, but those after a doubtful one are judged" {
  expect verdicts(`func f(x int) int { return 0; return x + 1 }`) == "unreached"
  expect verdicts(`func f(x int) int { return 1/x + 1 }`, [(0, 0)]) == "zero_divisor outside_type"
}

expect returned(`func f(x int) int { panic(x) }`) == "none"
expect verdicts(`func f(x int) int8 { panic(x + 1) }`) == "outside_type"

// Conditions

test "a condition narrows each arm" {
  source = `func f(x int) (int, int) { if x < 10 { return x, 0 } else if x <= 20 { return 0, x }; panic(x) }`
  expect returned(source, [(3, 50)]) == "0..9, 0..20"
  expect returned(`func f(x int) int { if y := -x; x < 0 { return y }; return 0 }`, [(1, 5)]) == "0"
  expect returned(`func f(x int8) int8 { if int64(x) > 9 { return 9 }; return x }`) == "-128..9"
}

test "a conversion that may change the value says nothing about the original" {
  expect returned(`func f(x int) int { if int8(x) < 9 { return x }; return 0 }`, [(0, 300)])
    == "0..300"
}

test "the right side of && and || is only judged where it's worked out" {
  expect verdicts(`func f(x uint) bool { return x != 0 && 9/x > 1 }`) == "safe"
  expect verdicts(`func f(x uint) bool { return x == 0 || 9/x > 1 }`) == "safe"
  expect verdicts(`func f(x uint) bool { return !(x == 0) || 9/x > 1 }`) == "zero_divisor"
  expect returned(`func f(x int) int { if !(x < 1 || x > 5) { return x }; return 3 }`) == "1..5"
}

test "a bool is 0 or 1" {
  source = `func f(x int, on bool) (bool, bool) { big := x > 9; return big, on == big && true }`
  expect returned(source, [(10, 20)]) == "1, 0..1"
  expect returned(source, [(0, 9), (1, 1)]) == "0, 0"
}

test "a test of a package's variable says nothing about its next reading" {
  expect verdicts(`var n uint; func f() uint { if n > 0 { return 9 / n }; return 0 }`)
    == "zero_divisor"
  expect verdicts(`var n uint; func f() uint { if m := n; m > 0 { return 9 / m }; return 0 }`)
    == "safe"
}

test "a switch takes the first case that matches, or its default" {
  source = `
    func f(x int) (y int) {
      switch x {
      case 1, 2: y = 10 * x
      default: y = 500; fallthrough
      case 3: y++; if x == 3 { break }; y += 7
      }
      return
    }
    `
  expect returned(source, [(1, 2)]) == "10..20"
  expect returned(source, [(3, 3)]) == "1"
  expect returned(source, [(4, 9)]) == "508"
  expect returned(`func f(x int) int { switch { case x < 0: x = 0; case x > 9: x = 9 }; return x }`)
    == "0..9"
}

test "a long sum and a long chain of else-ifs are followed" {
  expect returned("func f(x int) int \{ return x{" + x".repeat(999)} }", [(1, 2)]) == "1000..2000"

  arms = List.filled_by(600, i => "if x == {i} \{ return {i + 5} }").join(" else ")
  expect returned("func f(x int) int \{ {arms}; return 0 }", [(0, 599)]) == "5..604"
}

// Loops

test "a short loop gives an exact total" {
  source = `func f(step int32) (total int32) { for i := 0; i < 100; i++ { total += step }; return }`
  expect returned(source, [(1, 5000)]) == "100..500000"
  expect verdicts(source, [(1, 5000)]) == "safe safe"

  // With one pass too few, the total is widened and nothing holds it back.
  expect verdicts(source, [(1, 5000)], 99) == "safe outside_type"
}

test "a long loop is held by its condition or by a clamp" {
  passes = each(0, 100)
  catch_up = `func f(end, step int32) (x int32) { for x < end { x += step }; return }`
  expect returned(catch_up, [(500, 1_000_000), (1, 100)], passes) == "500..1000099"

  clamp = `func f(n int, a int16) (v int16) { for range n { v = min(v+a, 300) }; return }`
  expect returned(clamp, [(0, 1_000_000_000), (0, 2)], passes) == "0..300"
  expect verdicts(clamp, [(0, 1_000_000_000), (0, 2)], passes) == "safe"

  ring = `func f(n int) (i int) { for range n { i++; if i == 1000 { i = 0 } }; return }`
  expect returned(ring, [], passes) == "0..999"
}

test "a counter that can't pass its limit wraps around" {
  source = `func f(n uint8) { for i := uint8(0); i <= n; i++ {} }`
  expect verdicts(source, [(0, 254)]) == "safe"
  expect verdicts(source, [(0, 255)]) == "outside_type"
}

test "a range is worked out once, and its key can be changed" {
  expect returned(
    `func f(n int) (c int) { for i := range n { n++; i = 50; c++; _ = i }; return }`,
    [(3, 3)],
  ) == "3"
  expect returned(`func f() (i uint8) { i = 9; for i = range 4 {}; return }`) == "3"
  expect returned(`func f(n int) (c int) { for range n { c++ }; return }`, [(-5, 0)]) == "0"
}

test "a range over an array reads a copy of it" {
  source = `func f(a [4]int) (sum int) { for _, v := range a { a = [4]int{}; sum += v }; return }`
  expect returned(source, [(10, 20)]) == "40..80"
}

test "break and continue go where their labels say" {
  source = `
    func f() (a, b, c int) {
    outer:
      for i := 0; ; i++ {
        for j := range 5 {
          switch {
          case j == 1: continue
          case j == 2: break
          case j == 3: continue outer
          case i == 3: break outer
          }
          a++
        }
        b++
      }
      c++
      return
    }
    `
  expect returned(source) == "6, 0, 1"
}

expect returned(`func f() int { for {}; return 1 }`) == "none"

test "an inner loop doesn't widen the outer counter" {
  source =
    `func f(n, m int) (last int) { for i := range n / 3 { for range m { last = i } }; return }`
  expect returned(source, [(0, 3000)], 0) == "0..999"
}

test "an inner loop is exact for as many passes as a single one, and no more" {
  (rows, columns) = each((300, 3), (32, 32), (1000, 1))
  source = """
    func f(a [{rows}][{columns}]int32) (t int32) \{
      for i := range a \{ for j := range a[i] \{ t += a[i][j] } }
      return
    }
    """
  expect returned(source, [(0, 2800)], rows * columns) == "0..{rows * columns * 2800}"
  expect verdicts(source, [(0, 2800)], rows * columns - 1).contains("outside_type")
}

test "no loop is widened if none makes more than its exact passes, however they nest" (nest: Nest) {
  var body = "", all_passes = List<Int>()
  var around = List<(Int, Text)>()  // Each open loop's passes in all, and what ends it.
  for label, item in nest {
    if item is :open(form, repeats) {
      (start, end) = loop_around(form, repeats, label)
      passes = repeats * (around.last().map(outer => outer.0) else 1)
      body.add("{start} t += step\n")
      all_passes.push(passes)
      around.push((passes, end))
    } else if around.pop() is some((_, end)) {
      body.add("{end}\n")
    }
  }

  for (_, end) in reverse around { body.add("{end}\n") }

  // Nothing holds a widened total back, so only exact passes give this range.
  total = all_passes.sum()
  source = "func f(step int) (t int) \{\n{body}return }"
  expect returned(source, [(3, 7)], all_passes.max() else 0) == "{Range(3 * total, 7 * total)}"
}

test "loops that are nested deeply settle" {
  source = "func f(n int) (c int) \{ {"for range n \{ ".repeat(12)} c++ {"}".repeat(12)}; return }"
  expect verdicts(source) == "outside_type"
}

// Arrays and slices

test "an index is checked when it's read, written or updated" {
  source = `func f(i int, a [8]int8) { _ = a[i]; a[i] = 1; a[i] /= 2 }`
  expect verdicts(source, [(0, 7)]) == "safe safe safe safe"
  expect verdicts(source, [(0, 8)]) == "outside_array outside_array outside_array safe"
  expect verdicts(`func f(i int, a [2][9]int) { a[i][i] = 0 }`, [(0, 5)]) == "outside_array safe"
}

test "an index on the left is worked out before anything is assigned" {
  expect verdicts(`func f(i int, a [2]int) { i, a[i] = 0, 1 }`, [(5, 5)]) == "outside_array"
}

test "an element may be any that was put in its array" {
  expect returned(`func f(i int) int { return [...]int{30, 60, 160}[i] }`) == "30..160"
  expect returned(`func f(i int) int { return [...]int{1: 30, 60}[i] }`) == "0..60"
  expect returned(`func f(i int) int { return [2][2]int{{3, 4}, {5}}[i][i] }`) == "0..5"
  expect returned(`func f(a [2]int) int { a[0] = 50; return a[1] }`, [(1, 2)]) == "1..50"
  expect returned(`func f() (a [2]int) { a[0] = 50; return }`) == "0..50"
}

test "a condition on one element says nothing about another" {
  expect verdicts(`func f(a [2]uint) uint { if a[0] > 0 { return 9 / a[1] }; return 0 }`)
    == "safe zero_divisor safe"
}

test "a slice's length is an input of its own" {
  sum = `func f(s []int16) (sum int32) { for _, v := range s { sum += int32(v) }; return }`
  expect returned(sum, [(0, 5000), (1, 64)]) == "0..320000"

  first = `func f(s []int) int { if len(s) == 0 { return 0 }; return s[0] + s[1] }`
  expect verdicts(first, [(0, 9)]) == "safe safe outside_array"
}

// Errors

test "an error is kept in a local with no row, and the operations that make it are judged" {
  source = `
    import "fmt"
    func f(x int8) (n int8, err error) {
      var first error
      second, y := fmt.Errorf("%d", x+1), x
      first, err = second, nil
      _ = first
      return y, err
    }
    `
  expect verdicts(source) == "outside_type"
  expect returned(source, [(1, 2)]) == "1..2"
  expect evidence_for(source, [(1, 2)]).assigned[2] == Range(1, 2)
}

test "comparing an error with nil may go either way" {
  condition = each("err == nil", "nil != err", "(given) != (nil)", "shared == nil")
  start = "var shared error; func f(given error) (int, bool) \{ var err error; _ = err"
  expect returned("{start}; if {condition} \{ return 1, true }; return 2, true }") == "1..2, 1"
  expect returned("{start}; return 0, {condition} }") == "0, 0..1"
}

expect verdicts(`import "fmt"; func f(x int) bool { return fmt.Errorf("%d", -x) != nil }`)
  == "outside_type"

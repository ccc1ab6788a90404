import ./go_source

const source = `
  var limit uint64
  type M int8
  func F(x int8, name string, s []int8) { y := limit; { x := y; _ = x } }
  func (m M) G() {}
  func Refused(x int) { Refused(x) }
  `

// Returns the ranges that the file gives to variables, or what's wrong with it.
fn outcome(file: [u8]) -> Text {
  functions = go_source.read(source)
  var declarations = Declarations(), found = List<Text>()
  declarations.add_file("r", file) catch e { return "{e.place}: {e.problem}" }
  declarations.check(functions) catch e { return "{e.place}: {e.problem}" }
  for function in functions {
    :understood(code) = function.body else continue
    for variable in code.variables {
      if declarations.input_range(function, variable) is some(input)
          and input.source is :declaration {
        found.push("{variable.name} {input.range}")
      }
    }
  }

  found.join(", ")
}

test "parameters, receivers and package variables take ranges" {
  expect outcome("F.x=-128..127\nM.G.m = 5\nF.limit = 1 .. 18446744073709551615\nRefused.x=1")
    == "x -128..127, limit 1..18446744073709551615, m 5"
}

test "a file from Windows, with comments in Latin-1, is read" {
  expect outcome(concat(["\u{feff}F.x=1..2 # d", [0xe9], "but\r\n\r\n# F.x=3\r\n"])) == "x 1..2"
}

test "a line that's malformed is refused" {
  line = each("F.x", "x=1..2", "F.x=", "F.x=1..", "F.x=..2", "F.x=1.5", "F.x=1..2..3", "F.x=1 000")
  expect outcome("\n{line}") == "r:2: expected FUNCTION.INPUT=LOW..HIGH"
}

test "a range that can't be used is refused" {
  expect outcome("F.x=2..1") == "r:1: 2 is above 1"
  expect outcome("F.x=1\nF.x=1") == "r:2: F.x has a range already, from r:1"
  expect outcome("H.x=1") == "r:1: there's no function H"
  expect outcome("F.y=1") == "r:1: F has no integer input y"
  expect outcome("F.name=1") == "r:1: F has no integer input name"
  expect outcome("F.x=0..128") == "r:1: x can only be -128..127"
}

test "a slice takes one range for its elements, and one for its length" {
  expect outcome("F.s=-5..5\nF.len(s)=0..64") == "s -5..5, len(s) 0..64"
  expect outcome("F.len(s)=-1..64") == "r:1: len(s) can only be 0..9223372036854775807"
}

test "a range is read exactly as it's written" (a: i128, b: i128) {
  var declarations = Declarations()
  declarations.add("M.G.len(s) = {min(a, b)}..{max(a, b)}", "r")
  expect declarations.by_name.get(("M.G", "len(s)"))?.range == Range(a, b)
}

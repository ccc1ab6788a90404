// The ranges that a reviewer declares for inputs, as in `BrakingDistance.speed = 0..320`.
import big { Integer }
import ./range { Range }
import ./syntax { Function, Variable }

// `place` says where it was written, for messages.
type Declaration { range: Range, place: Text }

// Each is filed under the names of its function and its input.
pub type Declarations { by_name: Map<(Text, Text), Declaration> }

pub data InvalidDeclaration { place: Text, problem: Text }

pub fn Declarations.new() -> Declarations { Declarations { by_name: Map() } }

pub fn Declarations.add(edit self, text: Str, place: Str) {
  // No range is dropped or replaced.
  claim every key, earlier in old @by_name { @by_name.get(key) == earlier }
  claim @by_name.size == (old @by_name).size + if succeeds { 1 } else { 0 }

  malformed = InvalidDeclaration { place, problem: "expected FUNCTION.INPUT=LOW..HIGH" }
  (name, some(bounds)) = text.cut('=') else fail malformed
  (function, some(input)) = name.trim().cut_last('.') else fail malformed
  (first, second) = bounds.cut_text("..")
  low = Integer.parse_decimal(first.trim()) else fail malformed
  high = Integer.parse_decimal((second else first).trim()) else fail malformed
  range = Range.of(low, high)
    else fail InvalidDeclaration { place, problem: "{low} is above {high}" }

  key: (Text, Text) = (function, input)
  if @by_name.get(key) is some(earlier) {
    fail InvalidDeclaration {
      place,
      problem: "{name.trim()} has a range already, from {earlier.place}",
    }
  }

  @by_name[key] = Declaration { range, place }
}

// A file has a declaration on each line, and `#` starts a comment.
pub fn Declarations.add_file(edit self, name: Str, contents: [u8]) {
  text = contents.utf8_lossy()
  for index, line in text.trim_prefix("\u{feff}").lines() {
    (declaration, _) = line.cut('#')
    if not declaration.is_blank() { @add(declaration, "{name}:{index + 1}") }
  }
}

// Whether the function has this input, with room for the whole range. The inputs of a function that
// was refused aren't known, so any will do there.
pub spec fn can_use(function: Function, input: Text, range: Range) -> Bool {
  :understood(code) = function.body else return true
  variable =
    code.variables.first_where(found => found.is_input() and found.name == input) else return false
  lowest = if variable.is_length { 0 } else { variable.type.low }
  lowest <= range.low.value() and range.high.value() <= variable.type.high
}

pub spec fn can_be_used(functions: [Function], name: Text, input: Text, range: Range) -> Bool {
  any function in functions { function.name == name }
    and every function in functions { function.name != name or can_use(function, input, range) }
}

pub fn Declarations.check(self, functions: [Function]) {
  claim succeeds == every key, declaration in @by_name {
    can_be_used(functions, key.0, key.1, declaration.range)
  }

  var positions = Map<Text, List<Size>>()
  for at, function in functions {
    invariant every name, named in positions {
      named.size > 0 and every i in named { i < at and functions[i].name == name }
    }

    invariant every i in 0..at {
      positions.get(functions[i].name) is some(named) and named.has(i)
    }

    positions.get_or_insert(function.name, []).push(at)
  }

  for (name, input), declaration in @by_name {
    place = declaration.place
    named = positions.get(name)
      else fail InvalidDeclaration { place, problem: "there's no function {name}" }
    for at in named { check_input(functions[at], input, declaration) }
  }
}

fn check_input(function: Function, input: Text, declaration: Declaration) {
  claim succeeds == can_use(function, input, declaration.range)

  place = declaration.place
  :understood(code) = function.body else return
  variable = code.variables.first_where(found => found.is_input() and found.name == input)
    else fail InvalidDeclaration { place, problem: "{function.name} has no integer input {input}" }

  if not variable.range().includes(declaration.range) {
    fail InvalidDeclaration { place, problem: "{input} can only be {variable.range()}" }
  }
}

// The range that was declared under these names, if any.
pub spec fn Declarations.given(self, function: Text, input: Text) -> Range? {
  if @by_name.get((function, input)) is some(declaration) { declaration.range } else { none }
}

pub type RangeSource = declaration | initializer | whole_type

// The range that a function is reviewed with, for one of its inputs.
pub data InputRange { range: Range, source: RangeSource }

// Whether the range is just what its source gives, and no source that comes first gives any.
pub spec fn InputRange.is_true_of(self, variable: Variable, declared: Range?) -> Bool {
  low = @range.low.value()
  high = @range.high.value()
  match @source {
    :declaration => declared == @range
    :initializer => declared is none
      and variable.initial is some(initial)
      and low == min(initial.least.value(), initial.greatest.value())
      and high == max(initial.least.value(), initial.greatest.value())
    :whole_type => declared is none
      and variable.initial is none
      and low == (if variable.is_length { 0 } else { variable.type.low })
      and high == variable.type.high
  }
}

// A local never has one, even if it hides an input of the same name.
pub fn Declarations.input_range(self, function: Function, variable: Variable) -> InputRange? {
  claim (result is none) == (variable.origin is :local)
  claim if result is some(input) {
    input.is_true_of(variable, @given(function.name, variable.name))
  }

  if not variable.is_input() { return none }
  if @by_name.get((function.name, variable.name)) is some(declaration) {
    InputRange { range: declaration.range, source: :declaration }
  } else if variable.initial is some(initial) {
    InputRange { range: Range.between(initial.least, initial.greatest), source: :initializer }
  } else {
    InputRange { range: variable.range(), source: :whole_type }
  }
}

// Go functions as go_source.go hands them over, with every name resolved, every constant worked out
// and every operator given its width.
import big { Integer }
import ./arithmetic { Operator }
import ./comparison { Comparison }
import ./range { IntegerType, Range }

// The column counts bytes from 1, as Go's tools do.
pub data Position { file: Text, line: Size, column: Size }

pub Position is Shown {
  fn text(self) -> Text { "{@file}:{@line}:{@column}" }
}

pub type OperationKind =
  | addition
  | subtraction
  | negation
  | multiplication
  | division
  | remainder
  | shift
  | conversion
  | index

// An operation that needs a verdict. Its position is that of its operator or its opening bracket.
pub data Operation { position: Position, kind: OperationKind, source: Text }

pub data Function { name: Text, position: Position, operations: List<Operation>, body: Body }

pub type Body = understood(Code) | refused(Refusal)

// The first thing in a function that the checker can't follow.
pub data Refusal { position: Position, reason: Text }

// `result_types` has just the results that hold integers.
pub data Code { variables: List<Variable>, result_types: List<Text>, statements: List<Statement> }

pub type Origin = parameter | package_level | local

// An array or a slice is one variable, whose `type` is that of its elements. A slice's length is
// another.
pub data Variable {
  name: Text,
  line: Size,
  origin: Origin,
  type: IntegerType,
  type_name: Text,
  is_length: Bool,
}

pub fn Variable.is_input(self) -> Bool { @origin is not :local }

// Every value that it could hold.
pub fn Variable.range(self) -> Range {
  if @is_length { Range(0, @type.high) } else { @type.range() }
}

// A variable or an operation is named by its place in the function's list of them. No expression
// changes anything.
pub type Expression =
  | constant(Integer)
  | variable(Size)
  | arithmetic(
    operator: Operator,
    type: IntegerType,
    left: Expression,
    right: Expression,
    operation: Size?,
  )
  | conversion(value: Expression, source: IntegerType, target: IntegerType, operation: Size?)
  | compare(comparison: Comparison, left: Expression, right: Expression)
  | opposite(Expression)
  | both(left: Expression, right: Expression)
  | either(left: Expression, right: Expression)
  | element(array: Expression, index: Expression, length: Expression, operation: Size?)
  | array(first: Expression, rest: List<Expression>)  // Its elements, in any order.

// An element's index is checked by a separate reading of that element.
pub type Target = variable(Size) | element_of(Size) | blank

pub data Assignment { target: Target, value: Expression }

// A case with no tests is the default.
pub data Case { tests: List<Expression>, body: List<Statement>, falls_through: Bool }

// A `for … range`. Its limit and its elements are worked out once, before the first pass.
pub data Count {
  limit: Expression,
  elements: Expression?,
  key: Target,
  value: Target,
  body: List<Statement>,
}

// A `depth` picks one of the loops and switches around a statement, counting from 0 for the
// outermost.
pub type Statement =
  | assign(List<Assignment>)          // All the values are worked out before any is assigned.
  | leave(results: List<Expression>)  // A return, or with no results a panic.
  | branch(condition: Expression, then: List<Statement>, otherwise: List<Statement>)
  | choose(tag: Expression?, cases: List<Case>)
  | repeat(condition: Expression, body: List<Statement>, post: List<Statement>)
  | count(Count)
  | break_out(depth: Size)
  | next_pass(depth: Size)

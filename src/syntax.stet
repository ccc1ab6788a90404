// Go functions as go_source.go hands them over, with every name resolved, every constant worked out
// and every operator given its width.
import big { Integer }
import ./arithmetic { Operator }
import ./comparison { Comparison }
import ./range { IntegerType, Range }

// The column counts bytes from 1, as Go's tools do.
pub data Position { file: Text, line: Size, column: Size }

pub Position is Shown {
  fn text(self) -> Text { "{@file}:{@line}:{@column}" }
}

pub type OperationKind =
  | addition
  | subtraction
  | negation
  | multiplication
  | division
  | remainder
  | shift
  | conversion
  | index
  | call  // A direct call to one of the package's own functions or methods.

// An operation that needs a verdict. Its position is that of its operator or its opening bracket.
pub data Operation { position: Position, kind: OperationKind, source: Text }

pub data Function { name: Text, position: Position, operations: List<Operation>, body: Body }

pub type Body = understood(Code) | refused(Refusal)

// The first thing in a function that the checker can't follow.
pub data Refusal { position: Position, reason: Text }

// Its number counts all of the function's results, from 1.
pub data IntegerResult { number: Size, type_name: Text }

// Expressions and blocks refer to each other by their places in these lists, because a value that's
// nested hundreds deep can't cross from Go.
pub data Code {
  variables: List<Variable>,
  results: List<IntegerResult>,
  expressions: List<Expression>,
  blocks: List<List<Statement>>,
  body: BlockId,
}

pub type ExpressionId = Size
pub type BlockId = Size

pub type Origin = parameter | package_level | local

// An array or a slice is one variable, whose `type` is that of its elements. A slice's length is
// another. `initial` is for a package's variable that's sure to keep the constants in its
// initializer.
pub data Variable {
  name: Text,
  line: Size,
  origin: Origin,
  type: IntegerType,
  type_name: Text,
  is_length: Bool,
  initial: Extremes?,
}

pub data Extremes { least: Integer, greatest: Integer }

pub spec fn Extremes.has(self, x: Int) -> Bool {
  min(@least.value(), @greatest.value()) <= x <= max(@least.value(), @greatest.value())
}

pub fn Variable.is_input(self) -> Bool {
  claim result == (@origin is :parameter | :package_level)

  @origin is not :local
}

// Every value that it could hold.
pub fn Variable.range(self) -> Range {
  if @is_length { Range(0, @type.high) } else { @type.range() }
}

// A variable or an operation is named by its place in the function's list of them. No expression
// changes anything.
pub type Expression =
  | constant(Integer)
  | variable(Size)
  | arithmetic(
    operator: Operator,
    type: IntegerType,
    left: ExpressionId,
    right: ExpressionId,
    operation: Size?,
  )
  | conversion(value: ExpressionId, source: IntegerType, target: IntegerType, operation: Size?)
  | compare(comparison: Comparison, left: ExpressionId, right: ExpressionId)
  | opposite(ExpressionId)
  | both(left: ExpressionId, right: ExpressionId)
  | either(left: ExpressionId, right: ExpressionId)
  | element(array: ExpressionId, index: ExpressionId, length: ExpressionId, operation: Size?)
  | array(first: ExpressionId, rest: List<ExpressionId>)  // Its elements, in any order.
  | call(HelperCall)
  | ignored(List<ExpressionId>)    // These are worked out, but it has no value.
  | nil_test(error: ExpressionId)  // It may be true or false, whatever the error is.

// `helper` is a place in the package's list of functions. The arguments have a value for each of
// its variables that's a parameter. `results` has the types of its results that hold integers, and
// the call's own values are those that are at the places in `used`.
pub data HelperCall {
  helper: Size,
  arguments: List<ExpressionId>,
  results: List<IntegerType>,
  used: List<Size>,
  operation: Size,
}

// An element's index is checked by a separate reading of that element.
pub type Target = variable(Size) | element_of(Size) | blank

// A case with no tests is the default.
pub data Case { tests: List<ExpressionId>, body: BlockId, falls_through: Bool }

// A `for … range`. Its limit and its elements are worked out once, before the first pass.
pub data Count {
  limit: ExpressionId,
  elements: ExpressionId?,
  key: Target,
  value: Target,
  body: BlockId,
}

// A `depth` picks one of the loops and switches around a statement, counting from 0 for the
// outermost.
pub type Statement =
  | assign(List<Target>, List<ExpressionId>)  // All are worked out before any is assigned.
  | leave(results: List<ExpressionId>)        // A return.
  | abort                                     // A panic.
  | branch(condition: ExpressionId, then: BlockId, otherwise: BlockId)
  | choose(tag: ExpressionId?, cases: List<Case>)
  | repeat(condition: ExpressionId, body: BlockId, post: BlockId)
  | count(Count)
  | break_out(depth: Size)
  | next_pass(depth: Size)

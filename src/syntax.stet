// Go functions as go_source.go hands them over.

// The column counts bytes from 1, as Go's tools do.
pub data Position { file: Text, line: Size, column: Size }

pub Position is Shown {
  fn text(self) -> Text { "{@file}:{@line}:{@column}" }
}

pub type OperationKind =
  | addition
  | subtraction
  | negation
  | multiplication
  | division
  | remainder
  | shift
  | conversion
  | index

// An operation that needs a verdict. Its position is that of its operator or its opening bracket.
pub data Operation { position: Position, kind: OperationKind, source: Text }

pub data Function { name: Text, position: Position, operations: List<Operation> }

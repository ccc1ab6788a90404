package translate

import "math/big"

// A Builder makes one function's Code, with a method for each kind of expression and statement in
// syntax.stet, which says what they mean. Only go_source.go can name the Go types that stet writes
// for that file, so it implements this.
type Builder interface {
	Constant(value *big.Int) ExpressionID
	Variable(variable int) ExpressionID
	Arithmetic(operator Operator, of IntegerType, left, right ExpressionID, operation *int) ExpressionID
	Conversion(value ExpressionID, source, target IntegerType, operation *int) ExpressionID
	Compare(comparison Comparison, left, right ExpressionID) ExpressionID
	Opposite(value ExpressionID) ExpressionID
	Both(left, right ExpressionID) ExpressionID
	Either(left, right ExpressionID) ExpressionID
	Element(array, index, length ExpressionID, operation *int) ExpressionID
	Array(first ExpressionID, rest []ExpressionID) ExpressionID
	Call(call HelperCall) ExpressionID
	Ignored(parts []ExpressionID) ExpressionID
	NilTest(err ExpressionID) ExpressionID

	Assign(targets []Target, values []ExpressionID) StatementID
	Leave(results []ExpressionID) StatementID
	Abort() StatementID
	Branch(condition ExpressionID, then, otherwise BlockID) StatementID
	Choose(tag *ExpressionID, cases []Case) StatementID
	Repeat(condition ExpressionID, body, post BlockID) StatementID
	Count(limit ExpressionID, elements *ExpressionID, key, value Target, body BlockID) StatementID
	BreakOut(depth int) StatementID
	NextPass(depth int) StatementID

	Block(statements []StatementID) BlockID

	// Finish is called last, unless the function is refused.
	Finish(variables []Variable, results []IntegerResult, body BlockID)
}

// These stand for what a Builder has made.
type (
	ExpressionID = int
	StatementID  int
	BlockID      = int
)

// Each of these holds the name of a case of the Stet type that it's called after.
type (
	Comparison    string
	IntegerType   string
	OperationKind string
	Operator      string
	Origin        string
)

// These are the origins that a variable can have.
const (
	OriginParameter    Origin = "parameter"
	OriginPackageLevel Origin = "package_level"
	OriginLocal        Origin = "local"
)

// A Target is what an assignment changes.
type Target struct {
	Kind     TargetKind
	Variable int // A blank has none.
}

// A TargetKind says how much of the variable is changed.
type TargetKind int

const (
	TargetBlank TargetKind = iota
	TargetVariable
	TargetElementOf
)

// These have the fields of syntax.stet's records.
type (
	Variable struct {
		Name     string
		Line     int
		Origin   Origin
		Type     IntegerType
		TypeName string
		IsLength bool
		Initial  *Extremes
	}

	Extremes struct{ Least, Greatest *big.Int }

	IntegerResult struct {
		Number   int
		TypeName string
	}

	HelperCall struct {
		Helper    int
		Arguments []ExpressionID
		Results   []IntegerType
		Used      []int
		Operation int
	}

	Case struct {
		Tests        []ExpressionID
		Body         BlockID
		FallsThrough bool
	}
)

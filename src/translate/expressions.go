package translate

import (
	"go/ast"
	"go/token"
	"go/types"
	"math/big"

	"glue/src/typecheck"
)

// Expressions, apart from calls.

var operators = map[token.Token]Operator{
	token.ADD: "add", token.ADD_ASSIGN: "add", token.INC: "add",
	token.SUB: "subtract", token.SUB_ASSIGN: "subtract", token.DEC: "subtract",
	token.MUL: "multiply", token.MUL_ASSIGN: "multiply",
	token.QUO: "divide", token.QUO_ASSIGN: "divide",
	token.REM: "remainder", token.REM_ASSIGN: "remainder",
	token.SHL: "shift_left", token.SHL_ASSIGN: "shift_left",
	token.SHR: "shift_right", token.SHR_ASSIGN: "shift_right",
	token.AND: "bit_and", token.AND_ASSIGN: "bit_and",
	token.OR: "bit_or", token.OR_ASSIGN: "bit_or",
	token.XOR: "bit_xor", token.XOR_ASSIGN: "bit_xor",
	token.AND_NOT: "bit_clear", token.AND_NOT_ASSIGN: "bit_clear",
}

var comparisons = map[token.Token]Comparison{
	token.LSS: "less", token.LEQ: "at_most",
	token.EQL: "equal", token.NEQ: "not_equal",
	token.GEQ: "at_least", token.GTR: "greater",
}

func (t *translator) number(n int64) ExpressionID { return t.build.Constant(big.NewInt(n)) }

func (t *translator) expression(e ast.Expr) ExpressionID {
	defer t.nest(e, 1)()
	if t.IsConstant(e) {
		return t.constant(e)
	}
	switch e := e.(type) {
	case *ast.ParenExpr:
		return t.expression(e.X)
	case *ast.Ident:
		return t.build.Variable(t.variable(e))
	case *ast.UnaryExpr:
		return t.unary(e)
	case *ast.BinaryExpr:
		return t.binary(e)
	case *ast.CallExpr:
		return t.call(e)
	case *ast.IndexExpr:
		return t.build.Element(t.expression(e.X), t.expression(e.Index), t.length(e.X), t.operation(e))
	case *ast.CompositeLit:
		return t.array(e)
	}
	panic(t.refuse(e, "isn't supported"))
}

func (t *translator) constant(e ast.Expr) ExpressionID {
	// An untyped constant is left only where it's a shift's count, and may be written as a float.
	if basic, ok := t.Info.TypeOf(e).(*types.Basic); !ok || basic.Info()&types.IsUntyped == 0 {
		t.typeOf(e)
	}
	value := typecheck.WholeNumber(t.Info.Types[e].Value)
	if value == nil || !value.IsUint64() && !value.IsInt64() {
		panic(t.refuse(e, "isn't known to be an integer"))
	}
	return t.build.Constant(value)
}

func (t *translator) unary(e *ast.UnaryExpr) ExpressionID {
	switch e.Op {
	case token.ADD:
		return t.expression(e.X)
	case token.SUB:
		return t.build.Arithmetic("subtract", t.typeOf(e), t.number(0), t.expression(e.X), t.operation(e))
	case token.NOT:
		return t.build.Opposite(t.expression(e.X))
	case token.XOR:
		return t.build.Arithmetic("subtract", t.typeOf(e), t.allOnes(e), t.expression(e.X), nil)
	}
	panic(t.refuse(e, "isn't supported"))
}

// allOnes returns the number of e's type that has every bit set.
func (t *translator) allOnes(e ast.Expr) ExpressionID {
	basic := t.Info.TypeOf(e).Underlying().(*types.Basic)
	if basic.Info()&types.IsUnsigned == 0 {
		return t.number(-1)
	}
	return t.build.Constant(new(big.Int).SetUint64(^uint64(0) >> (64 - 8*t.Sizes.Sizeof(basic))))
}

func (t *translator) binary(e *ast.BinaryExpr) ExpressionID {
	for _, pair := range [][2]ast.Expr{{e.X, e.Y}, {e.Y, e.X}} {
		if t.isError(pair[0]) && t.Info.Types[pair[1]].IsNil() {
			return t.build.NilTest(t.ignored(pair[0]))
		}
	}
	left, right := t.expression(e.X), t.expression(e.Y)
	if comparison, ok := comparisons[e.Op]; ok {
		t.typeOf(e.X) // This refuses a comparison of whole arrays.
		return t.build.Compare(comparison, left, right)
	}
	switch e.Op {
	case token.LAND:
		return t.build.Both(left, right)
	case token.LOR:
		return t.build.Either(left, right)
	}
	return t.build.Arithmetic(operators[e.Op], t.typeOf(e), left, right, t.operation(e))
}

func (t *translator) length(e ast.Expr) ExpressionID {
	if array, ok := typecheck.Underlying(t.Info.TypeOf(e)).(*types.Array); ok {
		return t.number(array.Len())
	}
	if name, ok := ast.Unparen(e).(*ast.Ident); ok && t.isSlice(e) {
		return t.build.Variable(t.variable(name) + 1)
	}
	panic(t.refuse(e, "isn't an array, or a slice that's an input"))
}

func (t *translator) array(e *ast.CompositeLit) ExpressionID {
	if _, ok := t.elementType(t.Info.TypeOf(e)); !ok {
		panic(t.refuse(e, "isn't an array of integers"))
	}
	var items []ExpressionID
	for _, item := range e.Elts {
		items = append(items, t.expression(typecheck.ItemValue(item)))
	}
	if length := t.Info.TypeOf(e).Underlying().(*types.Array).Len(); length == 0 || int64(len(items)) < length {
		items = append(items, t.number(0))
	}
	return t.build.Array(items[0], items[1:])
}

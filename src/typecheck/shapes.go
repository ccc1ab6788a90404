package typecheck

import (
	"go/ast"
	"go/constant"
	"go/types"
	"math/big"
)

// These ask about the shape of a type, an expression or a constant, and need no Package.

// Underlying also takes the nil that go/types has for an expression that it couldn't check.
func Underlying(t types.Type) types.Type {
	if t == nil {
		return types.Typ[types.Invalid]
	}
	return t.Underlying()
}

// IsUnknown is true of a type that isn't loaded, or that go/types couldn't work out.
func IsUnknown(t types.Type) bool { return Underlying(t) == types.Typ[types.Invalid] }

// IsSlice is true of a named slice too.
func IsSlice(t types.Type) bool { return is[*types.Slice](t) }

func isReference(t types.Type) bool { return IsSlice(t) || is[*types.Pointer](t) }

func is[Kind types.Type](t types.Type) bool {
	_, ok := Underlying(t).(Kind)
	return ok
}

// pointee returns the T of `*T`, and any other type as it is.
func pointee(t types.Type) types.Type {
	if pointer, ok := t.Underlying().(*types.Pointer); ok {
		return pointer.Elem()
	}
	return t
}

// IsBlank is true of `_`.
func IsBlank(e ast.Expr) bool {
	name, ok := ast.Unparen(e).(*ast.Ident)
	return ok && name.Name == "_"
}

// uninstantiated returns the f of `f`, `(f)` or `f[int]`.
func uninstantiated(e ast.Expr) ast.Expr {
	switch e := e.(type) {
	case *ast.ParenExpr:
		return uninstantiated(e.X)
	case *ast.IndexExpr:
		return uninstantiated(e.X)
	case *ast.IndexListExpr:
		return uninstantiated(e.X)
	}
	return e
}

// ItemValue returns an item of a literal without its key, if it has one.
func ItemValue(item ast.Expr) ast.Expr {
	if keyed, ok := item.(*ast.KeyValueExpr); ok {
		return keyed.Value
	}
	return item
}

// WholeNumber returns a constant's value, with 0 or 1 for a bool, or nil if it has no such value.
func WholeNumber(value constant.Value) *big.Int {
	if value.Kind() == constant.Bool {
		if constant.BoolVal(value) {
			return big.NewInt(1)
		}
		return big.NewInt(0)
	}
	switch exact := constant.Val(constant.ToInt(value)).(type) {
	case int64:
		return big.NewInt(exact)
	case *big.Int:
		return exact
	}
	return nil
}

package translate

import (
	"go/ast"
	"go/types"
	"math/big"

	"glue/src/typecheck"
)

// A function's inputs and locals, which are numbered as they're first met.

// A parameter of another type does no harm unless it's used.
func (t *translator) isInput(parameter *types.Var) bool {
	_, ok := t.inputType(parameter.Type())
	return ok && parameter.Name() != "" && parameter.Name() != "_"
}

func (t *translator) isLocalError(e ast.Expr) bool {
	name, _ := ast.Unparen(e).(*ast.Ident)
	v, ok := t.Info.ObjectOf(name).(*types.Var)
	return ok && t.isError(name) && !t.IsPackageLevel(v)
}

// addVariable returns false if the variable doesn't hold integers. Slices may share their elements,
// so they're accepted only as inputs that are never changed.
func (t *translator) addVariable(v *types.Var, origin Origin) bool {
	isSlice := typecheck.IsSlice(v.Type())
	integerType, ok := t.inputType(v.Type())
	if !ok || isSlice && origin == OriginLocal {
		return false
	}

	line, initial := t.Position(v.Pos()).Line, t.initials[v]
	t.numbers[v] = len(t.variables)
	t.variables = append(t.variables, Variable{v.Name(), line, origin, integerType, typeName(v.Type()), false, extremes(initial.Least, initial.Greatest)})
	if isSlice {
		intType, _ := t.integerType(types.Typ[types.Int])
		t.variables = append(t.variables, Variable{"len(" + v.Name() + ")", line, origin, intType, "int", true, extremes(initial.Length, initial.Length)})
	}
	return true
}

func extremes(least, greatest *big.Int) *Extremes {
	if least == nil {
		return nil
	}
	return &Extremes{least, greatest}
}

// findVariable returns false if the name isn't that of a variable which holds integers.
func (t *translator) findVariable(name *ast.Ident) (int, bool) {
	v, ok := t.Info.ObjectOf(name).(*types.Var)
	if _, isKnown := t.numbers[v]; ok && !isKnown {
		origin := OriginLocal
		if t.IsPackageLevel(v) {
			origin = OriginPackageLevel
		}
		ok = t.addVariable(v, origin)
	}
	return t.numbers[v], ok
}

func (t *translator) variable(name *ast.Ident) int {
	variable, ok := t.findVariable(name)
	if !ok {
		panic(t.refuse(name, "isn't known to be an integer"))
	}
	return variable
}

package translate

import (
	"fmt"
	"go/ast"
	"go/types"

	"glue/src/typecheck"
)

// Conversions, built-in functions, a duration's methods and calls to helpers.

const notFollowed = "is a call, so the function isn't self-contained"

// Each of these methods divides a duration by its unit, rounding toward 0.
var durationUnits = map[string]int64{
	"(time.Duration).Milliseconds": 1_000_000,
	"(time.Duration).Microseconds": 1_000,
	"(time.Duration).Nanoseconds":  1,
}

func (t *translator) call(e *ast.CallExpr) ExpressionID {
	if t.Info.Types[e.Fun].IsType() {
		if types.IsInterface(t.Info.TypeOf(e.Fun)) {
			t.refuseFormattedSlice(e.Args[0], messagePlace)
		}
		return t.build.Conversion(t.expression(e.Args[0]), t.typeOf(e.Args[0]), t.typeOf(e), t.operation(e))
	}
	switch t.Callee(e) {
	case "len":
		if t.isSlice(e.Args[0]) {
			return t.length(e.Args[0])
		}
		panic(t.refuse(e, "isn't supported"))
	case "min":
		return t.fold("minimum", e)
	case "max":
		return t.fold("maximum", e)
	}
	if method, _ := t.Named(e); method != nil && len(t.operands(e)) == 1 {
		if unit, ok := durationUnits[method.FullName()]; ok {
			return t.build.Arithmetic("divide", "int64", t.expression(t.operands(e)[0]), t.number(unit), nil)
		}
	}
	return t.helperCall(e, integerPlace)
}

func (t *translator) fold(operator Operator, call *ast.CallExpr) ExpressionID {
	defer t.nest(call, len(call.Args))()
	result := t.expression(call.Args[0])
	for _, next := range call.Args[1:] {
		result = t.build.Arithmetic(operator, t.typeOf(call), result, t.expression(next), nil)
	}
	return result
}

// helperCall has a value for each result whose place is followed. With no places, it has none.
func (t *translator) helperCall(e *ast.CallExpr, places ...place) ExpressionID {
	defer t.nest(e, 1)()
	call := HelperCall{Helper: t.helper(e), Operation: *t.operation(e)}
	signature := t.signatureOf(t.Helper(e))
	if signature.Variadic() || signature.TypeParams().Len()+signature.RecvTypeParams().Len() > 0 {
		panic(t.refuse(e, notFollowed))
	}
	if len(places) > 0 && len(places) != signature.Results().Len() {
		panic(t.refuse(e, "isn't supported")) // go/types overlooks this if a result's type isn't loaded.
	}
	call.Arguments = t.arguments(e, typecheck.Parameters(signature))
	for i := range signature.Results().Len() {
		integerType, isInteger := t.elementType(signature.Results().At(i).Type())
		if len(places) > 0 && places[i].isFollowed() {
			if !isInteger {
				panic(t.refuse(e, "returns a value that isn't known to be an integer"))
			}
			call.Used = append(call.Used, len(call.Results))
		}
		if isInteger {
			call.Results = append(call.Results, integerType)
		}
	}
	return t.build.Call(call)
}

// helper returns the index of the function that a call runs, in the list of functions.
func (t *translator) helper(call *ast.CallExpr) int {
	helper := t.Helper(call)
	index, isUnderstood := t.understood[helper]
	switch {
	case isUnderstood:
		return index
	case helper == nil:
		panic(t.refuse(call, notFollowed))
	case t.recursive[t.decl] != nil:
		panic(t.refuse(t.recursive[t.decl], "is recursive"))
	}
	panic(t.refuse(call, fmt.Sprintf("calls %s, which isn't analyzed", functionName(helper))))
}

// arguments has a value for each input that a helper gets from its parameters.
func (t *translator) arguments(call *ast.CallExpr, parameters []*types.Var) (values []ExpressionID) {
	places := make([]place, len(parameters))
	for i, parameter := range parameters {
		places[i] = placeOfType(parameter.Type(), t.isInput(parameter))
	}

	// In `x.Method(f())`, the call that fills several places comes after the receiver.
	operands := t.operands(call)
	matches, isComplete := t.matchUp(operands, places, len(operands)-1)
	for i, m := range matches {
		if t.takesAddress(call, parameters[i], m.value) {
			panic(t.refuse(m.value, "has its address taken"))
		}
		values = t.appendValues(values, m)
	}
	if !isComplete {
		panic(t.refuse(call, "isn't supported"))
	}
	return values
}

// takesAddress says whether the helper uses a pointer to the operand's integers, as it does if Go
// passes a receiver's address. An error could carry that on to code that changes them.
func (t *translator) takesAddress(call *ast.CallExpr, parameter *types.Var, operand ast.Expr) bool {
	_, takesPointer := typecheck.Underlying(parameter.Type()).(*types.Pointer)
	_, holdsIntegers := t.inputType(t.Info.TypeOf(operand))
	return takesPointer && holdsIntegers && t.Mentions(t.Helper(call), parameter)
}

// operands returns a call's receiver, if it has one, and its arguments.
func (t *translator) operands(call *ast.CallExpr) []ast.Expr {
	if _, receiver := t.Named(call); receiver != nil {
		return append([]ast.Expr{receiver}, call.Args...)
	}
	return call.Args
}

// asHelperCall returns nil unless e is a direct call to the package's own code.
func (t *translator) asHelperCall(e ast.Expr) *ast.CallExpr {
	if call, ok := ast.Unparen(e).(*ast.CallExpr); ok && t.Helper(call) != nil {
		return call
	}
	return nil
}

// resultsOf returns nil, which is an empty tuple, unless e is a call to a helper.
func (t *translator) resultsOf(e ast.Expr) *types.Tuple {
	if call := t.asHelperCall(e); call != nil {
		return t.signatureOf(t.Helper(call)).Results()
	}
	return nil
}

func (r reader) signatureOf(decl *ast.FuncDecl) *types.Signature {
	return r.Info.Defs[decl.Name].Type().(*types.Signature)
}

package translate

import (
	"go/ast"
	"go/types"
	"slices"

	"glue/src/typecheck"
)

// fmt may run a slice's method, which could change its elements behind the analysis's back.

// refuseFormattedSlice refuses the function if one of e's values is a slice that fmt could change, by
// running a method on it once it's in its place.
func (t *translator) refuseFormattedSlice(e ast.Expr, places ...place) {
	if len(places) == 1 && places[0] == messagePlace && t.resultsOf(e).Len() > 1 {
		places = slices.Repeat(places, t.resultsOf(e).Len()) // `fmt.Errorf(f())` takes all of f's results.
	}
	for i, to := range places {
		if to.isFollowed() {
			continue
		}
		if from := t.valueType(e, i); typecheck.IsSlice(from) && t.mayBeChangedByFmt(from, to) {
			panic(t.refuse(e, "may be changed by a method that formats it"))
		}
	}
}

func (t *translator) mayBeChangedByFmt(slice types.Type, in place) bool {
	switch in {
	case messagePlace, interfacePlace: // An interface can't be traced, so it counts as formatted.
		return t.HasMethod(slice, isRunByFmt)
	case unloadedPlace: // That type may be an interface, or may bring methods of its own.
		_, holdsIntegers := t.inputType(slice)
		return holdsIntegers || t.HasMethod(slice, isRunByFmt)
	}
	return false
}

// valueType returns e's type, or that of result i if it calls a helper. That comes from the helper's
// signature, since go/types gives a call no type if it doesn't know an argument's.
func (t *translator) valueType(e ast.Expr, i int) types.Type {
	if results := t.resultsOf(e); i < results.Len() {
		return results.At(i).Type()
	}
	return t.Info.TypeOf(e)
}

func isRunByFmt(method string) bool {
	return method == "String" || method == "GoString" || method == "Error" || method == "Format"
}

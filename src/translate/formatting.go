package translate

import (
	"go/ast"
	"go/types"
	"slices"

	"glue/src/typecheck"
)

// fmt may run a slice's method, which could change its elements behind the analysis's back.

// refuseFormattedSlice refuses the function if one of e's values is a slice that fmt could change, by
// running a method on it once it's in its place.
func (t *translator) refuseFormattedSlice(e ast.Expr, places ...place) {
	from := t.valueTypes(e)
	if len(places) == 1 && places[0] == messagePlace {
		places = slices.Repeat(places, len(from)) // `fmt.Errorf(f())` takes all of f's results.
	}
	for i, to := range places {
		if typecheck.IsSlice(from[i]) && t.mayBeChangedByFmt(from[i], to) {
			panic(t.refuse(e, "may be changed by a method that formats it"))
		}
	}
}

func (t *translator) mayBeChangedByFmt(slice types.Type, in place) bool {
	switch in {
	case messagePlace, interfacePlace: // An interface can't be traced, so it counts as formatted.
		return t.HasMethod(slice, isRunByFmt)
	case unloadedPlace: // That type may be an interface, or may bring methods of its own.
		_, holdsIntegers := t.inputType(slice)
		return holdsIntegers || t.HasMethod(slice, isRunByFmt)
	}
	return false
}

// valueTypes returns e's type, or its results' if it calls a helper. Those come from the helper's
// signature, since go/types gives a call no type if it doesn't know an argument's.
func (t *translator) valueTypes(e ast.Expr) (all []types.Type) {
	results := t.resultsOf(e)
	if results.Len() == 0 {
		return []types.Type{t.Info.TypeOf(e)}
	}
	for i := range results.Len() {
		all = append(all, results.At(i).Type())
	}
	return all
}

func isRunByFmt(method string) bool {
	return method == "String" || method == "GoString" || method == "Error" || method == "Format"
}

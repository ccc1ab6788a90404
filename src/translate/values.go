package translate

import (
	"go/ast"
	"go/types"

	"glue/src/typecheck"
)

// How values meet their places, alike in assignments, arguments and returns.

// A place is where a value goes: a variable, a parameter, a result or a message. This says all that
// the translation needs to know of it.
type place int

const (
	// The values in these are followed.
	integerPlace place = iota // It holds an integer, or an array of them.
	slicePlace                // It holds a slice's elements and its length.

	// The values in these aren't, though the operations that make them are judged.
	interfacePlace // It holds an interface.
	unloadedPlace  // Its type is from a package that isn't loaded.
	messagePlace   // It's in a message, a panic or a local error.
	otherPlace     // It holds anything else, or nothing.
)

func (p place) isFollowed() bool { return p == integerPlace || p == slicePlace }

// placeOfType returns the place for a parameter or a result.
func placeOfType(of types.Type, isFollowed bool) place {
	switch {
	case isFollowed && typecheck.IsSlice(of):
		return slicePlace
	case isFollowed:
		return integerPlace
	case typecheck.IsUnknown(of):
		return unloadedPlace
	case types.IsInterface(of):
		return interfacePlace
	}
	return otherPlace
}

// A match is an expression and the places that it fills. Only a call to a helper fills several.
type match struct {
	value  ast.Expr
	places []place
}

// matchUp gives each expression one place. But if the list ends at `spreadAt` with a helper's call, as
// in `a, b = f()`, that gets all the other places, provided that it has a result for each. If an
// expression or a place is left over, it returns the matches before that, and false.
func (t *translator) matchUp(list []ast.Expr, places []place, spreadAt int) (matches []match, isComplete bool) {
	matches = make([]match, min(len(list), len(places)))
	for i := range matches {
		rest := places[i:]
		if i == spreadAt && i == len(list)-1 && len(rest) > 1 && t.resultsOf(list[i]).Len() == len(rest) {
			matches[i] = match{ast.Unparen(list[i]), rest}
			return matches, true
		}
		matches[i] = match{list[i], rest[:1]}
	}
	return matches, len(list) == len(places)
}

// appendValues translates a match. Only the places that are followed get values.
func (t *translator) appendValues(values []ExpressionID, m match) []ExpressionID {
	t.refuseFormattedSlice(m.value, m.places...)
	switch {
	case len(m.places) > 1:
		return append(values, t.helperCall(t.asHelperCall(m.value), m.places...))
	case m.places[0] == integerPlace:
		return append(values, t.expression(m.value))
	case m.places[0] == slicePlace:
		return append(values, t.expression(m.value), t.length(m.value))
	}
	return append(values, t.ignored(m.value))
}

// ignored accepts errors and texts as well as integers. Their values don't matter, but any integer
// operation inside them does.
func (t *translator) ignored(e ast.Expr) ExpressionID {
	return t.build.Ignored(t.partsToJudge(e))
}

func (t *translator) partsToJudge(e ast.Expr) (parts []ExpressionID) {
	e = ast.Unparen(e)
	if name, ok := e.(*ast.Ident); ok {
		t.findVariable(name) // A package's variable that's read only here is still an input.
		return nil
	}
	if t.IsConstant(e) {
		return nil
	}
	if call := t.asHelperCall(e); call != nil {
		return []ExpressionID{t.helperCall(call)}
	}
	if call, ok := e.(*ast.CallExpr); ok {
		switch t.Callee(call) {
		case "errors.New", "fmt.Errorf", "fmt.Sprintf":
			for _, argument := range call.Args {
				t.refuseFormattedSlice(argument, messagePlace)
				parts = append(parts, t.partsToJudge(argument)...)
			}
			return parts
		}
	}
	return []ExpressionID{t.expression(e)}
}

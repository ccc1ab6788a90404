package translate

import (
	"go/ast"
	"go/token"

	"glue/src/typecheck"
)

// Declarations, assignments and returns.

func (t *translator) assign(target Target, value ExpressionID) StatementID {
	return t.build.Assign([]Target{target}, []ExpressionID{value})
}

// workOut takes an expression that has no value.
func (t *translator) workOut(ignored ExpressionID) StatementID {
	return t.build.Assign(nil, []ExpressionID{ignored})
}

func (t *translator) declaration(decl *ast.GenDecl) (statements []StatementID) {
	if decl.Tok != token.VAR {
		return nil
	}
	for _, spec := range decl.Specs {
		spec := spec.(*ast.ValueSpec)
		var names []ast.Expr
		for _, name := range spec.Names {
			names = append(names, name)
			if len(spec.Values) == 0 && !t.isLocalError(name) {
				statements = append(statements, t.assign(t.target(name), t.number(0)))
			}
		}
		if len(spec.Values) > 0 {
			statements = append(statements, t.assignment(spec, names, spec.Values)...)
		}
	}
	return statements
}

func (t *translator) assignment(s ast.Node, left, right []ast.Expr) []StatementID {
	places := make([]place, len(left))
	for i, e := range left {
		places[i] = t.placeOfTarget(e, right[min(i, len(right)-1)])
	}

	// Go works out the indexes on the left before anything on the right.
	var blanks, targets []Target
	var elements, values []ExpressionID
	matches, isComplete := t.matchUp(right, places, 0)
	for first, m := range matches {
		values = t.appendValues(values, m)
		for i := first; i < first+len(m.places); i++ {
			if !places[i].isFollowed() {
				continue
			}
			target := t.target(left[i])
			if target.Kind == TargetElementOf {
				blanks, elements = append(blanks, Target{Kind: TargetBlank}), append(elements, t.expression(left[i]))
			}
			targets = append(targets, target)
		}
	}
	if !isComplete {
		panic(t.refuse(s, "isn't supported"))
	}
	return []StatementID{t.build.Assign(append(blanks, targets...), append(elements, values...))}
}

// placeOfTarget returns the place for something on the left of an assignment. Apart from a local
// error, only `_` may be given what isn't an integer, and then only an error or a helper's result.
func (t *translator) placeOfTarget(target, value ast.Expr) place {
	switch {
	case t.isLocalError(target):
		return messagePlace
	case typecheck.IsBlank(target) && (t.isError(value) || t.asHelperCall(value) != nil):
		return otherPlace
	}
	return integerPlace
}

// update is for statements such as `x += 2` and `x++`.
func (t *translator) update(s ast.Stmt, target ast.Expr, op token.Token, value ExpressionID) []StatementID {
	result := t.build.Arithmetic(operators[op], t.typeOf(target), t.expression(target), value, t.operation(s))
	return []StatementID{t.assign(t.target(target), result)}
}

func (t *translator) target(e ast.Expr) Target {
	switch e := ast.Unparen(e).(type) {
	case *ast.Ident:
		if typecheck.IsBlank(e) {
			return Target{Kind: TargetBlank}
		}
		return Target{TargetVariable, t.changed(e)}
	case *ast.IndexExpr:
		return Target{TargetElementOf, t.changed(e)}
	}
	panic(t.refuse(e, "isn't supported"))
}

// changed returns the variable that an assignment to e changes.
func (t *translator) changed(e ast.Expr) int {
	switch e := ast.Unparen(e).(type) {
	case *ast.IndexExpr:
		return t.changed(e.X)
	case *ast.Ident:
		variable := t.variable(e)
		if t.variables[variable].Origin == OriginPackageLevel || t.isSlice(e) {
			panic(t.refuse(e, "is changed, so the function isn't self-contained"))
		}
		return variable
	}
	panic(t.refuse(e, "isn't supported"))
}

func (t *translator) returning(s *ast.ReturnStmt) []StatementID {
	results := t.signature.Results()
	var targets []Target
	var named, values []ExpressionID
	places := make([]place, results.Len())
	for i := range places {
		_, isInteger := t.elementType(results.At(i).Type())
		places[i] = placeOfType(results.At(i).Type(), isInteger)
		if variable, isNamed := t.numbers[results.At(i)]; isNamed {
			targets, named = append(targets, Target{TargetVariable, variable}), append(named, t.build.Variable(variable))
		}
	}
	if len(s.Results) == 0 {
		return []StatementID{t.build.Leave(named)}
	}

	matches, isComplete := t.matchUp(s.Results, places, 0)
	if !isComplete {
		panic(t.refuse(s.Results[0], notFollowed))
	}
	for _, m := range matches {
		values = t.appendValues(values, m)
	}
	if len(named) == 0 {
		return []StatementID{t.build.Leave(values)}
	}
	return []StatementID{t.build.Assign(targets, values), t.build.Leave(named)}
}

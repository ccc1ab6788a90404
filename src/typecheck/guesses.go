package typecheck

import (
	"go/ast"
	"go/constant"
	"go/token"
	"go/types"
	"math"
	"slices"
)

// hideGuesses edits the syntax where go/types would guess about a package that isn't loaded, or about
// which copy of a function is built, so that the next check gives an invalid type there, and to all
// that depends on it. It returns a function to undo each edit.
func (p *Package) hideGuesses() (undo []func()) {
	for _, copies := range p.copies {
		undo = append(undo, hideResults(copies)...)
	}
	for _, file := range p.Files {
		ast.Inspect(file, func(node ast.Node) bool {
			switch node := node.(type) {
			case *ast.GenDecl:
				if node.Tok == token.CONST {
					for _, spec := range node.Specs {
						undo = append(undo, p.hideValue(spec.(*ast.ValueSpec))...)
					}
				}
			case *ast.CompositeLit:
				undo = append(undo, p.hideItemTypes(node)...)
				undo = append(undo, p.hideLength(node)...)
			case *ast.SelectorExpr:
				undo = append(undo, p.hidePromotion(node)...)
			case *ast.CallExpr:
				undo = append(undo, p.hideInference(node)...)
			}
			return true
		})
	}
	return undo
}

// After `const c int = track.Limit`, go/types takes `c > 3` to be false and `max(1, c)` to be 1. It
// doesn't after `const c = int(track.Limit)`.
func (p *Package) hideValue(spec *ast.ValueSpec) (undo []func()) {
	written := *spec
	if spec.Type == nil || p.areKnown(spec.Values...) {
		return nil
	}
	spec.Type, spec.Values = nil, nil
	for _, value := range written.Values {
		conversion := ast.CallExpr{Fun: written.Type, Args: []ast.Expr{value}, Rparen: value.End() - 1}
		spec.Values = append(spec.Values, &conversion)
	}
	return []func(){func() { *spec = written }}
}

// go/types takes `[...]int{track.Red: 80}` to have one element, as if it had no key.
func (p *Package) hideLength(literal *ast.CompositeLit) (undo []func()) {
	array, ok := literal.Type.(*ast.ArrayType)
	if !ok {
		return nil
	}
	if _, ok := array.Len.(*ast.Ellipsis); !ok {
		return nil
	}
	for _, item := range literal.Elts {
		if keyed, ok := item.(*ast.KeyValueExpr); ok && !p.areKnown(keyed.Key) {
			// The items go into a slice, where they're checked just as they were in the array.
			written, items := *literal, *literal
			items.Type = &ast.ArrayType{Lbrack: array.Lbrack, Elt: array.Elt}
			literal.Type, literal.Elts = &ast.BadExpr{From: array.Pos(), To: array.End()}, []ast.Expr{&items}
			return []func(){func() { *literal = written }}
		}
	}
	return nil
}

// In `track.Route{{1, 2}}`, go/types takes it for a mistake that the item has no type.
func (p *Package) hideItemTypes(literal *ast.CompositeLit) (undo []func()) {
	if !IsUnknown(p.Info.TypeOf(literal)) {
		return nil
	}
	for _, item := range literal.Elts {
		if inner, ok := ItemValue(item).(*ast.CompositeLit); ok && inner.Type == nil {
			inner.Type = &ast.BadExpr{From: inner.Lbrace, To: inner.Lbrace}
			undo = append(undo, func() { inner.Type = nil })
		}
	}
	return undo
}

// In a `struct{ track.Base; Local }`, go/types can't see Base's fields and methods, so it may pick a
// deeper one of the same name. Go rejects a tie, so that one has to be at least two levels down.
//
// There are two tests, and neither covers the other. Only the one by type sees through `x := Train{}`,
// since dependsOnUnloaded doesn't follow `:=`. The one by name is more cautious: it distrusts a value
// that's declared with an import anywhere in its type, even in a field that isn't embedded.
func (p *Package) hidePromotion(selector *ast.SelectorExpr) (undo []func()) {
	if mayBeHiddenByType(p.Info.Selections[selector]) || p.mayBeHiddenByName(selector) {
		return hide(&selector.X)
	}
	return nil
}

// mayBeHiddenByType says whether the type in front of the dot embeds an unloaded one above the member.
func mayBeHiddenByType(found *types.Selection) bool {
	return isDeepAndExported(found) && embedsUnloaded(found.Recv(), len(found.Index())-2)
}

// mayBeHiddenByName says whether a name in front of the dot is declared in terms of anything unloaded.
func (p *Package) mayBeHiddenByName(selector *ast.SelectorExpr) bool {
	return isDeepAndExported(p.Info.Selections[selector]) && p.dependsOnUnloaded(selector.X)
}

func isDeepAndExported(found *types.Selection) bool {
	return found != nil && len(found.Index()) > 2 && found.Obj().Exported()
}

// Given `func sum[T any](track.List[T], T) T`, go/types takes `sum([]uint64{}, 0)` to be an int.
func (p *Package) hideInference(call *ast.CallExpr) (undo []func()) {
	name, _ := uninstantiated(call.Fun).(*ast.Ident)
	function, ok := p.Info.Uses[name].(*types.Func)
	if !ok || function.Signature().TypeParams().Len() == 0 || !p.dependsOnUnloaded(call) && !mayInferFromHidden(p.Info, call) {
		return nil
	}
	return hide(&call.Fun)
}

// Given `func next[T any](interface{ Next() T }) T`, go/types takes T from a Next that may be hidden.
// It does the same where that interface is a type parameter's constraint.
func mayInferFromHidden(info *types.Info, call *ast.CallExpr) bool {
	name, _ := uninstantiated(call.Fun).(*ast.Ident)
	function, isFunction := info.Uses[name].(*types.Func)
	instance, isGeneric := info.Instances[name]
	if !isFunction || !isGeneric {
		return false
	}
	var wanted, given []types.Type
	for i := range instance.TypeArgs.Len() {
		wanted, given = append(wanted, function.Signature().TypeParams().At(i)), append(given, instance.TypeArgs.At(i))
	}
	for _, parameter := range Parameters(function.Signature()) {
		wanted = append(wanted, parameter.Type())
	}
	for _, argument := range call.Args {
		given = append(given, info.TypeOf(argument))
	}
	return slices.ContainsFunc(wanted, asksForMethods) && slices.ContainsFunc(given, func(of types.Type) bool {
		return of != nil && embedsUnloaded(of, math.MaxInt)
	})
}

// asksForMethods looks inside a slice, since a variadic parameter is one.
func asksForMethods(of types.Type) bool {
	if slice, ok := of.(*types.Slice); ok {
		of = slice.Elem()
	}
	methods, ok := of.Underlying().(*types.Interface)
	return ok && methods.NumMethods() > 0
}

// After `var v = step()`, go/types takes v's type from the first copy of step, whatever the others return.
func hideResults(copies []*ast.FuncDecl) (undo []func()) {
	differs := func(other *ast.FuncDecl) bool { return !slices.Equal(resultTypes(other), resultTypes(copies[0])) }
	if copies[0].Type.Results == nil || !slices.ContainsFunc(copies[1:], differs) {
		return nil
	}
	for _, field := range copies[0].Type.Results.List {
		written := field.Type
		if _, isHidden := written.(*ast.BadExpr); !isHidden {
			field.Type = &ast.BadExpr{From: written.Pos(), To: written.End()}
			undo = append(undo, func() { field.Type = written })
		}
	}
	return undo
}

// resultTypes returns each result's type as it's written.
func resultTypes(function *ast.FuncDecl) (all []string) {
	if function.Type.Results == nil {
		return nil
	}
	for _, field := range function.Type.Results.List {
		all = append(all, slices.Repeat([]string{types.ExprString(field.Type)}, max(len(field.Names), 1))...)
	}
	return all
}

// hide passes an expression to a function that isn't known, so that what's in it is still checked.
func hide(place *ast.Expr) (undo []func()) {
	written := *place
	unknown := &ast.BadExpr{From: written.Pos(), To: written.Pos()}
	*place = &ast.CallExpr{Fun: unknown, Args: []ast.Expr{written}, Rparen: written.End() - 1}
	return []func(){func() { *place = written }}
}

// areKnown looks at the names in each expression too. One that later lines of a group repeat has just
// the last line's value, and that may be a guess from an earlier line's constant.
func (p *Package) areKnown(constants ...ast.Expr) bool {
	areKnown := true
	for _, e := range constants {
		value := p.Info.Types[e].Value
		areKnown = areKnown && value != nil && value.Kind() != constant.Unknown
		eachName(e, func(name *ast.Ident) {
			if named, ok := p.Info.Uses[name].(*types.Const); ok && named.Val().Kind() == constant.Unknown {
				areKnown = false
			}
		})
	}
	return areKnown
}

// IsConstant is false for `len(grid[track.Row()])`. Go runs the operand of len if it has a call or a
// receive, but go/types overlooks any that it couldn't check.
func (p *Package) IsConstant(e ast.Expr) bool {
	isConstant := p.Info.Types[e].Value != nil
	ast.Inspect(e, func(node ast.Node) bool {
		switch node := node.(type) {
		case *ast.CallExpr:
			isConstant = isConstant && (p.Info.Types[node.Fun].IsType() || p.Info.Types[node].Value != nil)
		case *ast.UnaryExpr:
			isConstant = isConstant && node.Op != token.ARROW
		}
		return isConstant
	})
	return isConstant
}

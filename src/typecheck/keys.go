package typecheck

import (
	"go/ast"
	"go/types"
)

// go/types doesn't look in the keys of another package's literal, such as `track.Table{f(x): 1}`,
// since it can't tell them from the names of fields. A key may still call a helper or change a table.
// So the function of a call comes from callInfo, and the meaning of a name from usedObject, and both
// look where go/types hasn't. None of this goes into p.Info, so a key's type stays unknown.

// callInfo returns what's known about the function that a call names.
func (p *Package) callInfo(call *ast.CallExpr) *types.Info {
	if info := p.callsInKeys[call]; info != nil {
		return info
	}
	return p.Info
}

// usedObject returns what a name refers to, or nil. One that go/types passed over is looked up in its
// scope, so the field in `track.Config{Steps: 3}` is taken for any variable that's called Steps.
func (p *Package) usedObject(name *ast.Ident, parent ast.Node) types.Object {
	if object := p.Info.Uses[name]; object != nil {
		return object
	}
	_, isDeclaration := p.Info.Defs[name]
	if selector, ok := parent.(*ast.SelectorExpr); isDeclaration || ok && selector.Sel == name {
		return nil
	}
	_, object := p.checked.Scope().Innermost(name.Pos()).LookupParent(name.Name, name.Pos())
	return object
}

// findCallsInKeys fills in p.callsInKeys, from the latest check.
func (p *Package) findCallsInKeys() {
	p.callsInKeys = map[*ast.CallExpr]*types.Info{}
	for _, file := range p.Files {
		ast.Inspect(file, func(node ast.Node) bool {
			keyed, ok := node.(*ast.KeyValueExpr)
			if !ok || p.Info.TypeOf(keyed.Key) != nil {
				return true
			}
			for inner := range ast.Preorder(keyed.Key) {
				if call, ok := inner.(*ast.CallExpr); ok && p.callsInKeys[call] == nil {
					p.callsInKeys[call] = p.checkAlone(call.Fun)
				}
			}
			return true
		})
	}
}

// checkAlone asks go/types about one expression. It resolves nothing if the answer may be a guess.
func (p *Package) checkAlone(e ast.Expr) *types.Info {
	info := newInfo()
	// An error leaves the name unresolved, like any that's from another package.
	_ = types.CheckExpr(p.Fset, p.checked, e.Pos(), e, info)
	if restsOnHidden(info, e) {
		return newInfo()
	}
	return info
}

// restsOnHidden is for an expression that's checked on its own, where no guess has been hidden.
func restsOnHidden(info *types.Info, e ast.Expr) (rests bool) {
	for node := range ast.Preorder(e) {
		switch node := node.(type) {
		case *ast.SelectorExpr:
			rests = rests || mayBeHiddenByType(info.Selections[node])
		case *ast.CallExpr:
			rests = rests || mayInferFromHidden(info, node)
		}
	}
	return rests
}

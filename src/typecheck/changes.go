package typecheck

import (
	"go/ast"
	"go/token"
	"go/types"
	"slices"
)

// Changes says which of the package's variables may not keep their initializers' values.
type Changes struct {
	*Package
	replaced map[*types.Var]bool // It may be given a whole new value.
	edited   map[*types.Var]bool // An integer that it holds or refers to may be changed.
}

// FindChanges looks at each use of a variable, in all the code, whether or not it's analyzed.
func (p *Package) FindChanges() Changes {
	c := Changes{p, map[*types.Var]bool{}, map[*types.Var]bool{}}
	for _, file := range p.Files {
		var path []ast.Node
		ast.Inspect(file, func(node ast.Node) bool {
			if node == nil {
				path = path[:len(path)-1]
				return true
			}
			if name, ok := node.(*ast.Ident); ok {
				if v := p.usedVariable(name, path[len(path)-1]); v != nil && p.isPackageLevel(v) {
					c.useVariable(v, name, path)
				}
			}
			path = append(path, node)
			return true
		})
	}
	return c
}

// MayChange says whether any integer in the variable may be changed.
func (c Changes) MayChange(v *types.Var) bool { return c.edited[v] || c.MayBeReplaced(v) }

// MayBeReplaced says whether it may be given a whole new value, as it takes to change a slice's length.
func (c Changes) MayBeReplaced(v *types.Var) bool { return c.replaced[v] || c.isOpenToImporters(v) }

func (p *Package) isPackageLevel(v *types.Var) bool { return v.Parent() == p.checked.Scope() }

func (p *Package) isOpenToImporters(v *types.Var) bool {
	return p.isPackageLevel(v) && v.Exported() && p.checked.Name() != "main"
}

// usedVariable also finds a name where go/types hasn't looked, as in a key of another package's literal.
func (p *Package) usedVariable(name *ast.Ident, parent ast.Node) *types.Var {
	object := p.Info.Uses[name]
	selector, _ := parent.(*ast.SelectorExpr)
	if _, isDeclaration := p.Info.Defs[name]; object == nil && !isDeclaration && (selector == nil || selector.Sel != name) {
		_, object = p.checked.Scope().Innermost(name.Pos()).LookupParent(name.Name, name.Pos())
	}
	v, _ := object.(*types.Var)
	return v
}

// These note what's done with e, which comes from v. `path` has the nodes around e.

// useVariable takes v itself.
func (c Changes) useVariable(v *types.Var, e ast.Expr, path []ast.Node) {
	parent, outer := path[len(path)-1], path[:len(path)-1]
	_, isSliced := parent.(*ast.SliceExpr)
	if parenthesized, ok := parent.(*ast.ParenExpr); ok {
		c.useVariable(v, parenthesized, outer)
	} else if !is[*types.Slice](v.Type()) {
		c.useValue(v, e, path)
	} else if isAssigned(e, parent) || !isSliced && c.isAddressed(e, parent) {
		c.replaced[v] = true
	} else {
		c.useReference(v, e, path)
	}
}

// useValue takes an integer or an array. Any use but those that are named here makes a copy.
func (c Changes) useValue(v *types.Var, e ast.Expr, path []ast.Node) {
	parent, outer := path[len(path)-1], path[:len(path)-1]
	switch parent := parent.(type) {
	case *ast.ParenExpr:
		c.useValue(v, parent, outer)
	case *ast.IndexExpr:
		if parent.X == e {
			c.useValue(v, parent, outer)
		}
	default:
		if isAssigned(e, parent) || c.isAddressed(e, parent) {
			c.edited[v] = true
		}
	}
}

// useReference takes a slice. Any use but those that are named here may change its elements.
func (c Changes) useReference(v *types.Var, e ast.Expr, path []ast.Node) {
	parent, outer := path[len(path)-1], path[:len(path)-1]
	switch parent := parent.(type) {
	case *ast.ParenExpr, *ast.SliceExpr:
		c.useReference(v, parent.(ast.Expr), outer)
		return
	case *ast.IndexExpr:
		if parent.X == e {
			c.useValue(v, parent, outer)
			return
		}
	case *ast.RangeStmt, *ast.BinaryExpr:
		return
	case *ast.AssignStmt:
		if i := slices.Index(parent.Rhs, e); i >= 0 && len(parent.Lhs) == len(parent.Rhs) && IsBlank(parent.Lhs[i]) {
			return
		}
	case *ast.CallExpr:
		if name := c.Callee(parent); name == "len" || name == "cap" {
			return
		}
	}
	c.edited[v] = true
}

func isAssigned(e ast.Expr, parent ast.Node) bool {
	switch parent := parent.(type) {
	case *ast.AssignStmt:
		return e.Pos() < parent.TokPos
	case *ast.RangeStmt:
		return parent.X != e
	case *ast.IncDecStmt:
		return true
	}
	return false
}

// isAddressed is true of the x in `&x`, in `x[:]`, and in `x.Reset` if that may take a pointer.
func (p *Package) isAddressed(e ast.Expr, parent ast.Node) bool {
	switch parent := parent.(type) {
	case *ast.UnaryExpr:
		return parent.Op == token.AND
	case *ast.SliceExpr:
		return parent.X == e
	case *ast.SelectorExpr:
		method, isKnown := p.Info.Uses[parent.Sel].(*types.Func)
		return !isKnown || is[*types.Pointer](method.Signature().Recv().Type())
	}
	return false
}

func is[Kind types.Type](t types.Type) bool {
	_, ok := t.Underlying().(Kind)
	return ok
}

// IsBlank is true of `_`.
func IsBlank(e ast.Expr) bool {
	name, ok := ast.Unparen(e).(*ast.Ident)
	return ok && name.Name == "_"
}

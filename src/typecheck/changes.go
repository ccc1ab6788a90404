package typecheck

import (
	"go/ast"
	"go/token"
	"go/types"
)

// Changes says which of the package's variables may not keep their initializers' values.
type Changes struct {
	*Package
	changed map[*types.Var]bool
}

// FindChanges looks at each use of a variable, in all the code, whether or not it's analyzed.
func (p *Package) FindChanges() Changes {
	c := Changes{p, map[*types.Var]bool{}}
	for _, file := range p.Files {
		var path []ast.Node
		ast.Inspect(file, func(node ast.Node) bool {
			if node == nil {
				path = path[:len(path)-1]
				return true
			}
			if name, ok := node.(*ast.Ident); ok {
				if v := p.usedVariable(name, path[len(path)-1]); v != nil && p.isPackageLevel(v) {
					c.use(v, name, path)
				}
			}
			path = append(path, node)
			return true
		})
	}
	return c
}

// MayChange says whether any integer in the variable may be changed.
func (c Changes) MayChange(v *types.Var) bool { return c.changed[v] || c.isOpenToImporters(v) }

func (p *Package) isPackageLevel(v *types.Var) bool { return v.Parent() == p.checked.Scope() }

func (p *Package) isOpenToImporters(v *types.Var) bool {
	return p.isPackageLevel(v) && v.Exported() && p.checked.Name() != "main"
}

// usedVariable also finds a name where go/types hasn't looked, as in a key of another package's literal.
func (p *Package) usedVariable(name *ast.Ident, parent ast.Node) *types.Var {
	object := p.Info.Uses[name]
	selector, _ := parent.(*ast.SelectorExpr)
	if _, isDeclaration := p.Info.Defs[name]; object == nil && !isDeclaration && (selector == nil || selector.Sel != name) {
		_, object = p.checked.Scope().Innermost(name.Pos()).LookupParent(name.Name, name.Pos())
	}
	v, _ := object.(*types.Var)
	return v
}

// use notes what's done with e, which is v or a part of it. `path` has the nodes around e.
func (c Changes) use(v *types.Var, e ast.Expr, path []ast.Node) {
	parent, outer := path[len(path)-1], path[:len(path)-1]
	switch parent := parent.(type) {
	case *ast.ParenExpr:
		c.use(v, parent, outer)
	case *ast.IndexExpr:
		if parent.X == e {
			c.use(v, parent, outer)
		}
	default:
		if isAssigned(e, parent) || c.isAddressed(e, parent) {
			c.changed[v] = true
		}
	}
}

func isAssigned(e ast.Expr, parent ast.Node) bool {
	switch parent := parent.(type) {
	case *ast.AssignStmt:
		return e.Pos() < parent.TokPos
	case *ast.RangeStmt:
		return parent.X != e
	case *ast.IncDecStmt:
		return true
	}
	return false
}

// isAddressed is true of the x in `&x`, in `x[:]`, and in `x.Reset` if that may take a pointer.
func (p *Package) isAddressed(e ast.Expr, parent ast.Node) bool {
	switch parent := parent.(type) {
	case *ast.UnaryExpr:
		return parent.Op == token.AND
	case *ast.SliceExpr:
		return parent.X == e
	case *ast.SelectorExpr:
		method, isKnown := p.Info.Uses[parent.Sel].(*types.Func)
		return !isKnown || is[*types.Pointer](method.Signature().Recv().Type())
	}
	return false
}

func is[Kind types.Type](t types.Type) bool {
	_, ok := t.Underlying().(Kind)
	return ok
}

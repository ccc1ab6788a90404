package typecheck

import (
	"go/ast"
	"go/types"
)

// Named returns the function or the method that a call names, or nil if it names neither. It also
// returns the x of `x.Method()`, which is nil in `T.Method(x)`.
func (p *Package) Named(call *ast.CallExpr) (function *types.Func, receiver ast.Expr) {
	switch name := uninstantiated(call.Fun).(type) {
	case *ast.Ident:
		object := p.Info.Uses[name]
		if object == nil { // go/types doesn't look in the keys of another package's literal.
			object = p.scope.Lookup(name.Name)
		}
		function, _ = object.(*types.Func)
	case *ast.SelectorExpr:
		function, _ = p.Info.Uses[name.Sel].(*types.Func)
		if found := p.Info.Selections[name]; found != nil && found.Kind() == types.MethodVal {
			receiver = name.X
		}
	}
	return function, receiver
}

// Helper returns the package's own function or method that a call runs directly, or nil.
func (p *Package) Helper(call *ast.CallExpr) *ast.FuncDecl {
	if function, _ := p.Named(call); function != nil {
		return p.declarations[function.Origin()]
	}
	return nil
}

// functions returns the functions and methods in the order of the source.
func (p *Package) functions() (functions []*ast.FuncDecl) {
	for _, file := range p.Files {
		for _, decl := range file.Decls {
			if function, ok := decl.(*ast.FuncDecl); ok {
				functions = append(functions, function)
			}
		}
	}
	return functions
}

// findDeclarations fills in p.declarations, from the latest check.
func (p *Package) findDeclarations() {
	p.declarations = map[types.Object]*ast.FuncDecl{}
	for _, function := range p.functions() {
		p.declarations[p.Info.Defs[function.Name]] = function
	}
}

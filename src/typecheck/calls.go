package typecheck

import (
	"go/ast"
	"go/types"
	"math"
)

// Named returns the function or the method that a call names, or nil if it names neither. It also
// returns the x of `x.Method()`, which is nil in `T.Method(x)`.
func (p *Package) Named(call *ast.CallExpr) (function *types.Func, receiver ast.Expr) {
	info := p.callInfo(call)
	switch name := uninstantiated(call.Fun).(type) {
	case *ast.Ident:
		function, _ = info.Uses[name].(*types.Func)
	case *ast.SelectorExpr:
		function, _ = info.Uses[name.Sel].(*types.Func)
		if found := info.Selections[name]; found != nil && found.Kind() == types.MethodVal {
			receiver = name.X
		}
	}
	return function, receiver
}

// Helper returns the package's own function or method that a call runs directly, or nil.
func (p *Package) Helper(call *ast.CallExpr) *ast.FuncDecl {
	if function, _ := p.Named(call); function != nil {
		return p.declarations[function.Origin()]
	}
	return nil
}

// Callee names a built-in function, as in "min", or one from another package, as in "fmt.Errorf".
func (p *Package) Callee(call *ast.CallExpr) string {
	switch function := ast.Unparen(call.Fun).(type) {
	case *ast.Ident:
		if builtin, ok := p.Info.Uses[function].(*types.Builtin); ok {
			return builtin.Name()
		}
	case *ast.SelectorExpr:
		prefix, _ := function.X.(*ast.Ident)
		if name, ok := p.Info.Uses[prefix].(*types.PkgName); ok {
			return name.Imported().Path() + "." + function.Sel.Name
		}
	}
	return ""
}

// Parameters puts a method's receiver first.
func Parameters(signature *types.Signature) (all []*types.Var) {
	if signature.Recv() != nil {
		all = append(all, signature.Recv())
	}
	for i := range signature.Params().Len() {
		all = append(all, signature.Params().At(i))
	}
	return all
}

// Mentions says whether a function names the variable anywhere but where it's declared.
func (p *Package) Mentions(function *ast.FuncDecl, v *types.Var) (mentions bool) {
	eachName(function, func(name *ast.Ident) { mentions = mentions || p.Info.Uses[name] == v })
	return mentions
}

// functions returns the functions and methods in the order of the source.
func (p *Package) functions() (functions []*ast.FuncDecl) {
	for _, file := range p.Files {
		for _, decl := range file.Decls {
			if function, ok := decl.(*ast.FuncDecl); ok {
				functions = append(functions, function)
			}
		}
	}
	return functions
}

// findDeclarations fills in p.declarations, from the latest check.
func (p *Package) findDeclarations() {
	p.declarations = map[types.Object]*ast.FuncDecl{}
	for _, function := range p.functions() {
		p.declarations[p.Info.Defs[function.Name]] = function
	}
}

// HelpersFirst orders the functions so that each comes after those that it calls, unless they can
// call it back. It also returns, for each that can call itself, its first call that leads back to it.
func (p *Package) HelpersFirst() (order []*ast.FuncDecl, recursive map[*ast.FuncDecl]*ast.CallExpr) {
	// This is Tarjan's search for strongly connected components. A function stays pending for as long
	// as it can reach one that's still being visited.
	const finished = math.MaxInt
	var pending []*ast.FuncDecl
	earliest := map[*ast.FuncDecl]int{} // The first place in `pending` that each is known to reach.
	recursive = map[*ast.FuncDecl]*ast.CallExpr{}

	var visit func(*ast.FuncDecl)
	visit = func(function *ast.FuncDecl) {
		if _, isVisited := earliest[function]; isVisited {
			return
		}
		place := len(pending)
		pending, earliest[function] = append(pending, function), place
		for node := range ast.Preorder(function) {
			call, isCall := node.(*ast.CallExpr)
			if !isCall || p.Helper(call) == nil {
				continue
			}
			helper := p.Helper(call)
			visit(helper)
			earliest[function] = min(earliest[function], earliest[helper])
			if earliest[helper] != finished && recursive[function] == nil {
				recursive[function] = call
			}
		}
		if earliest[function] == place {
			for _, member := range pending[place:] {
				earliest[member] = finished
			}
			order, pending = append(order, pending[place:]...), pending[:place]
		}
	}
	for _, function := range p.functions() {
		visit(function)
	}
	return order, recursive
}

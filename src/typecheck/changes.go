package typecheck

import (
	"go/ast"
	"go/token"
	"go/types"
	"regexp"
	"slices"
	"strings"
)

// Changes says which of the package's variables may not keep their initializers' values.
type Changes struct {
	*Package
	replaced map[*types.Var]bool // It may be given a whole new value.
	edited   map[*types.Var]bool // An integer that it holds or refers to may be changed.
	linked   map[string]bool     // The names that //go:linkname lets other packages reach.

	// sources has, for a slice or a pointer, the variables whose integers it may refer to.
	sources map[*types.Var][]*types.Var
}

// FindChanges looks at each use of a variable, in all the code, whether or not it's analyzed.
func (p *Package) FindChanges() Changes {
	c := Changes{p, map[*types.Var]bool{}, map[*types.Var]bool{}, p.linkedNames(), map[*types.Var][]*types.Var{}}
	for _, file := range p.Files {
		var path []ast.Node
		ast.Inspect(file, func(node ast.Node) bool {
			if node == nil {
				path = path[:len(path)-1]
				return true
			}
			if name, ok := node.(*ast.Ident); ok {
				v, isVariable := p.usedObject(name, path[len(path)-1]).(*types.Var)
				if isVariable && (p.IsPackageLevel(v) || isReference(v.Type())) {
					c.useVariable(v, name, path)
				}
			}
			if function, ok := node.(*ast.FuncType); ok {
				c.returnResults(function)
			}
			path = append(path, node)
			return true
		})
	}

	// What's edited through one variable is edited in all of its sources.
	var pending []*types.Var
	for v := range c.edited {
		pending = append(pending, v)
	}
	for at := 0; at < len(pending); at++ {
		for _, source := range c.sources[pending[at]] {
			if !c.edited[source] {
				c.edited[source], pending = true, append(pending, source)
			}
		}
	}
	return c
}

// MayChange says whether any integer in the variable may be changed.
func (c Changes) MayChange(v *types.Var) bool { return c.edited[v] || c.MayBeReplaced(v) }

// MayBeReplaced says whether it may be given a whole new value, as it takes to change a slice's length.
func (c Changes) MayBeReplaced(v *types.Var) bool { return c.replaced[v] || c.isOpenToOtherPackages(v) }

// IsPackageLevel says whether a variable is declared outside every function.
func (p *Package) IsPackageLevel(v *types.Var) bool { return v.Parent() == p.checked.Scope() }

func (c Changes) isOpenToOtherPackages(v *types.Var) bool {
	return c.IsPackageLevel(v) && (v.Exported() && c.checked.Name() != "main" || c.linked[v.Name()])
}

// linkedNames has the first name in each //go:linkname. Go rejects one whose second is our variable too.
func (p *Package) linkedNames() map[string]bool {
	linked := map[string]bool{}
	for _, file := range p.Files {
		for _, group := range file.Comments {
			for _, comment := range group.List {
				if words := strings.Fields(comment.Text); len(words) > 1 && words[0] == "//go:linkname" {
					linked[words[1]] = true
				}
			}
		}
	}
	return linked
}

// returnResults notes that a named result may be returned, even by a bare return or after a panic.
func (c Changes) returnResults(function *ast.FuncType) {
	if function.Results == nil {
		return
	}
	for _, field := range function.Results.List {
		for _, name := range field.Names {
			if v, ok := c.Info.Defs[name].(*types.Var); ok {
				c.edited[v] = true
			}
		}
	}
}

// Each of the next three notes what's done with e, which comes from v. `path` has the nodes around e.

// useVariable takes v itself.
func (c Changes) useVariable(v *types.Var, e ast.Expr, path []ast.Node) {
	parent, outer := path[len(path)-1], path[:len(path)-1]
	parenthesized, isParenthesized := parent.(*ast.ParenExpr)
	switch {
	case isParenthesized:
		c.useVariable(v, parenthesized, outer)
	case !isReference(v.Type()):
		c.useValue(v, e, path)
	case isAssigned(e, parent):
		c.replaced[v] = true
	case isAddressOf(parent) || IsSlice(v.Type()) && c.mayTakePointer(parent):
		c.replaced[v], c.edited[v] = true, true
	default:
		c.useReference(v, e, path)
	}
}

// useValue takes an integer or an array. Any use but those that are named here makes a copy.
func (c Changes) useValue(v *types.Var, e ast.Expr, path []ast.Node) {
	parent, outer := path[len(path)-1], path[:len(path)-1]
	switch parent := parent.(type) {
	case *ast.ParenExpr:
		c.useValue(v, parent, outer)
	case *ast.IndexExpr:
		if parent.X == e {
			c.useValue(v, parent, outer)
		}
	case *ast.SliceExpr:
		if parent.X == e {
			c.useReference(v, parent, outer)
		}
	case *ast.UnaryExpr:
		if isAddressOf(parent) {
			c.useReference(v, parent, outer)
		}
	case *ast.SelectorExpr:
		if c.mayTakePointer(parent) {
			c.share(v, c.receiver(parent))
		}
	default:
		if isAssigned(e, parent) {
			c.edited[v] = true
		}
	}
}

// useReference takes a slice or a pointer. Any use but those that are named here may be an edit.
func (c Changes) useReference(v *types.Var, e ast.Expr, path []ast.Node) {
	parent, outer := path[len(path)-1], path[:len(path)-1]
	switch parent := parent.(type) {
	case *ast.RangeStmt, *ast.BinaryExpr:
	case *ast.ParenExpr, *ast.SliceExpr:
		c.useReference(v, parent.(ast.Expr), outer)
	case *ast.StarExpr:
		c.useValue(v, parent, outer)
	case *ast.IndexExpr:
		if parent.X == e {
			c.useValue(v, parent, outer)
		} else {
			c.edited[v] = true
		}
	case *ast.SelectorExpr:
		if receiver := c.receiver(parent); receiver == nil || isReference(receiver.Type()) {
			c.share(v, receiver)
		}
	case *ast.AssignStmt:
		if at := slices.Index(parent.Rhs, e); at >= 0 && len(parent.Lhs) == len(parent.Rhs) {
			c.assign(v, parent.Lhs[at])
		} else {
			c.edited[v] = true
		}
	case *ast.ValueSpec:
		if at := slices.Index(parent.Values, e); at >= 0 && len(parent.Names) == len(parent.Values) {
			c.assign(v, parent.Names[at])
		} else {
			c.edited[v] = true
		}
	case *ast.CallExpr:
		if target := c.Info.Types[parent.Fun]; target.IsType() && isReference(target.Type) {
			c.useReference(v, parent, outer)
		} else if !c.onlyReads(parent, e) {
			c.share(v, c.parameter(parent, e))
		}
	default:
		c.edited[v] = true
	}
}

// assign notes that a reference to v's integers is stored in the target.
func (c Changes) assign(v *types.Var, target ast.Expr) {
	if !IsBlank(target) {
		name, _ := ast.Unparen(target).(*ast.Ident)
		holder, _ := c.Info.ObjectOf(name).(*types.Var)
		c.share(v, holder)
	}
}

// share notes that the holder refers to v's integers. It's nil if it isn't known.
func (c Changes) share(v, holder *types.Var) {
	if holder == nil || !isReference(holder.Type()) || c.isOpenToOtherPackages(holder) {
		c.edited[v] = true
	} else {
		c.sources[holder] = append(c.sources[holder], v)
	}
}

// signature returns nil unless the function is the package's own, with a body that has been checked.
func (p *Package) signature(function *ast.FuncDecl) *types.Signature {
	if _, isBroken := p.Broken[function]; function == nil || function.Body == nil || isBroken {
		return nil
	}
	return p.Info.Defs[function.Name].Type().(*types.Signature)
}

// receiver returns the variable that gets the x of `x.Method`, or nil if that isn't known.
func (p *Package) receiver(selector *ast.SelectorExpr) *types.Var {
	if method, ok := p.Info.Uses[selector.Sel].(*types.Func); ok {
		if signature := p.signature(p.declarations[method.Origin()]); signature != nil {
			return signature.Recv()
		}
	}
	return nil
}

// parameter returns the variable that gets an argument, or nil if that isn't known.
func (p *Package) parameter(call *ast.CallExpr, argument ast.Expr) *types.Var {
	signature, at := p.signature(p.Helper(call)), slices.Index(call.Args, argument)
	if signature == nil || at < 0 || signature.Variadic() != call.Ellipsis.IsValid() {
		return nil
	}
	// They're matched from the end, since `T.Method(x, y)` has its receiver as an argument.
	all := Parameters(signature)
	if at += len(all) - len(call.Args); at < 0 {
		return nil
	}
	return all[at]
}

var (
	readers  = regexp.MustCompile(`^(len|cap|slices\.(BinarySearch|Clone|Contains|Equal|Index|IsSorted|Max|Min)|sort\.SearchInts)$`)
	printers = regexp.MustCompile(`^fmt\.(Errorf|(Print|Sprint|Fprint)(f|ln)?)$`)
)

// onlyReads says whether a conversion or a call outside the package neither edits nor keeps an argument.
func (p *Package) onlyReads(call *ast.CallExpr, argument ast.Expr) bool {
	if target := p.Info.Types[call.Fun]; target.IsType() {
		return is[*types.Array](target.Type) || types.Identical(target.Type.Underlying(), types.Typ[types.String])
	}
	switch name := p.Callee(call); {
	case name == "copy" || name == "append" && call.Ellipsis.IsValid():
		return slices.Index(call.Args, argument) == 1
	case printers.MatchString(name):
		of, anyName := p.Info.TypeOf(argument), func(string) bool { return true }
		return isReference(of) && !p.HasMethod(of, anyName) // fmt may call a method.
	default:
		return readers.MatchString(name)
	}
}

// mayTakePointer is true of `x.Reset`, unless that's known to be a method which takes a copy of x.
func (p *Package) mayTakePointer(node ast.Node) bool {
	selector, ok := node.(*ast.SelectorExpr)
	if !ok {
		return false
	}
	method, isKnown := p.Info.Uses[selector.Sel].(*types.Func)
	if !isKnown {
		return true
	}
	_, takesPointer := p.receiverKinds(method)
	return takesPointer
}

func isAssigned(e ast.Expr, parent ast.Node) bool {
	switch parent := parent.(type) {
	case *ast.AssignStmt:
		return e.Pos() < parent.TokPos
	case *ast.RangeStmt:
		return parent.X != e
	case *ast.IncDecStmt:
		return true
	}
	return false
}

func isAddressOf(node ast.Node) bool {
	unary, ok := node.(*ast.UnaryExpr)
	return ok && unary.Op == token.AND
}

package typecheck

import (
	"go/ast"
	"go/constant"
	"go/token"
	"go/types"
	"math/big"
)

// Initial is what a package's variable is sure to hold, going by its initializer.
type Initial struct {
	Least, Greatest *big.Int // These are nil if it has no integers, or they may be changed.
}

// InitialValues has each variable whose initializer is a constant or a literal of constants.
func (p *Package) InitialValues() map[*types.Var]Initial {
	initials, changes := map[*types.Var]Initial{}, p.FindChanges()
	for _, initializer := range p.initializers() {
		v := initializer.variable
		var initial Initial
		if p.addValues(&initial, initializer.value, v.Type()) && !changes.MayChange(v) {
			initials[v] = initial
		}
	}
	return initials
}

type initializer struct {
	variable *types.Var
	value    ast.Expr
}

// initializers leaves out `var a, b = f()`, where no variable has a value of its own.
func (p *Package) initializers() (all []initializer) {
	for _, file := range p.Files {
		for _, decl := range file.Decls {
			group, ok := decl.(*ast.GenDecl)
			if !ok || group.Tok != token.VAR {
				continue
			}
			for _, spec := range group.Specs {
				spec := spec.(*ast.ValueSpec)
				for i, name := range spec.Names {
					if v, ok := p.Info.Defs[name].(*types.Var); ok && len(spec.Values) == len(spec.Names) {
						all = append(all, initializer{v, spec.Values[i]})
					}
				}
			}
		}
	}
	return all
}

func (i *Initial) add(value *big.Int) {
	if i.Least == nil || value.Cmp(i.Least) < 0 {
		i.Least = value
	}
	if i.Greatest == nil || value.Cmp(i.Greatest) > 0 {
		i.Greatest = value
	}
}

// addValues adds each integer in e, which has to be of this type. It returns false if any isn't known.
func (p *Package) addValues(initial *Initial, e ast.Expr, of types.Type) bool {
	// go/types' objections are ignored in a declaration that depends on an import.
	if found := p.Info.TypeOf(e); found == nil || !types.Identical(found.Underlying(), of.Underlying()) {
		return false
	}
	literal, isLiteral := ast.Unparen(e).(*ast.CompositeLit)
	if !isLiteral {
		value := p.integer(e)
		if value != nil {
			initial.add(value)
		}
		return value != nil
	}

	array, isArray := of.Underlying().(*types.Array)
	if !isArray {
		return false
	}
	for _, item := range literal.Elts {
		if keyed, ok := item.(*ast.KeyValueExpr); ok {
			item = keyed.Value
		}
		if !p.addValues(initial, item, array.Elem()) {
			return false
		}
	}
	if int64(len(literal.Elts)) < array.Len() && !isEmptyArray(array.Elem()) {
		initial.add(new(big.Int))
	}
	return true
}

func isEmptyArray(t types.Type) bool {
	array, ok := t.Underlying().(*types.Array)
	return ok && (array.Len() == 0 || isEmptyArray(array.Elem()))
}

// integer returns a constant's value, with 0 or 1 for a bool. It returns nil for anything else.
func (p *Package) integer(e ast.Expr) *big.Int {
	if !p.IsConstant(e) || !p.areKnown(e) {
		return nil
	}
	value := p.Info.Types[e].Value
	if value.Kind() == constant.Bool {
		if constant.BoolVal(value) {
			return big.NewInt(1)
		}
		return big.NewInt(0)
	}
	switch exact := constant.Val(constant.ToInt(value)).(type) {
	case int64:
		return big.NewInt(exact)
	case *big.Int:
		return exact
	}
	return nil
}

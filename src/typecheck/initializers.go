package typecheck

import (
	"go/ast"
	"go/token"
	"go/types"
	"math/big"
)

// Initial is what a package's variable is sure to hold, going by its initializer.
type Initial struct {
	Least, Greatest *big.Int // These are nil if it has no integers, or they may be changed.
	Length          *big.Int // This is nil unless it's a slice that keeps its length.
}

// InitialValues has each variable whose initializer is a constant or a literal of constants.
func (p *Package) InitialValues() map[*types.Var]Initial {
	initials, changes := map[*types.Var]Initial{}, p.FindChanges()
	for _, initializer := range p.initializers() {
		v := initializer.variable
		var initial Initial
		if !p.addValues(&initial, initializer.value, v.Type()) {
			continue
		}
		if changes.MayChange(v) {
			initial.Least, initial.Greatest = nil, nil
		}
		if changes.MayBeReplaced(v) {
			initial.Length = nil
		}
		initials[v] = initial
	}
	return initials
}

type initializer struct {
	variable *types.Var
	value    ast.Expr
}

// initializers leaves out `var a, b = f()`, where no variable has a value of its own.
func (p *Package) initializers() (all []initializer) {
	for _, file := range p.Files {
		for _, decl := range file.Decls {
			group, ok := decl.(*ast.GenDecl)
			if !ok || group.Tok != token.VAR {
				continue
			}
			for _, spec := range group.Specs {
				spec := spec.(*ast.ValueSpec)
				for i, name := range spec.Names {
					if v, ok := p.Info.Defs[name].(*types.Var); ok && len(spec.Values) == len(spec.Names) {
						all = append(all, initializer{v, spec.Values[i]})
					}
				}
			}
		}
	}
	return all
}

func (i *Initial) add(value *big.Int) {
	if i.Least == nil || value.Cmp(i.Least) < 0 {
		i.Least = value
	}
	if i.Greatest == nil || value.Cmp(i.Greatest) > 0 {
		i.Greatest = value
	}
}

// addValues adds each integer in e, which has to be of this type. It returns false if any isn't known.
func (p *Package) addValues(initial *Initial, e ast.Expr, of types.Type) bool {
	// go/types' objections are ignored in a declaration that depends on an import.
	if found := p.Info.TypeOf(e); found == nil || !types.Identical(found.Underlying(), of.Underlying()) {
		return false
	}
	literal, isLiteral := ast.Unparen(e).(*ast.CompositeLit)
	if !isLiteral {
		value := p.knownNumber(e)
		if value != nil {
			initial.add(value)
		}
		return value != nil
	}

	var element types.Type
	var length int64
	switch of := of.Underlying().(type) {
	case *types.Array:
		element, length = of.Elem(), of.Len()
	case *types.Slice:
		if initial.Length = p.sliceLength(literal); initial.Length == nil {
			return false
		}
		element, length = of.Elem(), initial.Length.Int64()
	default:
		return false
	}
	for _, item := range literal.Elts {
		if !p.addValues(initial, ItemValue(item), element) {
			return false
		}
	}
	if int64(len(literal.Elts)) < length && !isEmptyArray(element) {
		initial.add(new(big.Int))
	}
	return true
}

// sliceLength returns nil if the literal is empty, has a key that isn't known, or is too long to exist.
func (p *Package) sliceLength(literal *ast.CompositeLit) *big.Int {
	length, next := new(big.Int), new(big.Int)
	for _, item := range literal.Elts {
		if keyed, ok := item.(*ast.KeyValueExpr); ok {
			if next = p.knownNumber(keyed.Key); next == nil {
				return nil
			}
		}
		if next = new(big.Int).Add(next, big.NewInt(1)); next.Cmp(length) > 0 {
			length = next
		}
	}
	if length.Sign() == 0 || int64(length.BitLen()) >= 8*p.Sizes.Sizeof(types.Typ[types.Int]) {
		return nil
	}
	return length
}

func isEmptyArray(t types.Type) bool {
	array, ok := t.Underlying().(*types.Array)
	return ok && (array.Len() == 0 || isEmptyArray(array.Elem()))
}

// knownNumber returns nil unless e is a constant whole number or bool that doesn't rest on a guess.
func (p *Package) knownNumber(e ast.Expr) *big.Int {
	if !p.IsConstant(e) || !p.areKnown(e) {
		return nil
	}
	return WholeNumber(p.Info.Types[e].Value)
}

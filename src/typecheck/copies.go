package typecheck

import (
	"go/ast"
	"go/types"
)

// A function or a method may be declared once for each machine. Build constraints are ignored, so any
// of its copies may be the one that's built, though go/types takes every use to be of the first.

type member struct {
	owner *types.TypeName // This is nil for a plain function.
	name  string
}

// findCopies fills in p.copies, from the latest check.
func (p *Package) findCopies() {
	p.copies = map[member][]*ast.FuncDecl{}
	for _, function := range p.functions() {
		key, isUnique := memberOf(p.Info.Defs[function.Name])
		if function.Recv == nil {
			key, isUnique = member{nil, function.Name.Name}, function.Name.Name != "init"
		}
		if isUnique && key.name != "_" {
			p.copies[key] = append(p.copies[key], function)
		}
	}
}

// memberOf returns false unless it's a method of a named type.
func memberOf(object types.Object) (member, bool) {
	method, ok := object.(*types.Func)
	if !ok || method.Signature().Recv() == nil {
		return member{}, false
	}
	owner, ok := types.Unalias(pointee(method.Signature().Recv().Type())).(*types.Named)
	if !ok {
		return member{}, false
	}
	return member{owner.Obj(), method.Name()}, true
}

// breakCopies blames each copy of a method, as go/types does those of a plain function.
func (p *Package) breakCopies() {
	for key, copies := range p.copies {
		for _, function := range copies {
			if _, isBroken := p.Broken[function]; len(copies) > 1 && !isBroken {
				p.Broken[function] = Problem{function.Name.Pos(), "other declaration of " + key.name}
			}
		}
	}
}

// receiverKinds says whether any copy of a method takes a value, and whether any takes a pointer.
func (p *Package) receiverKinds(method *types.Func) (takesValue, takesPointer bool) {
	versions := []*types.Func{method}
	key, _ := memberOf(method)
	for _, function := range p.copies[key] {
		versions = append(versions, p.Info.Defs[function.Name].(*types.Func))
	}
	for _, version := range versions {
		isPointer := is[*types.Pointer](version.Signature().Recv().Type())
		takesValue, takesPointer = takesValue || !isPointer, takesPointer || isPointer
	}
	return takesValue, takesPointer
}

// HasMethod says whether a slice or a pointer of this type has a method with such a name, on any machine.
func (p *Package) HasMethod(of types.Type, isWanted func(name string) bool) bool {
	// A pointer has the same methods whichever copies are built.
	if is[*types.Pointer](of) {
		methods := types.NewMethodSet(of)
		for i := range methods.Len() {
			if isWanted(methods.At(i).Obj().Name()) {
				return true
			}
		}
		return false
	}

	// A slice has only those that take a value, which the copy that go/types has kept may not.
	if named, ok := types.Unalias(of).(*types.Named); ok {
		for i := range named.NumMethods() {
			if method := named.Origin().Method(i); isWanted(method.Name()) {
				if takesValue, _ := p.receiverKinds(method); takesValue {
					return true
				}
			}
		}
	}
	return false
}

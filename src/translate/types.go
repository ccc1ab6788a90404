package translate

import (
	"go/ast"
	"go/types"

	"glue/src/typecheck"
)

// Which types hold integers, and of what width.

var (
	signedTypes = map[int64]IntegerType{
		1: "int8", 2: "int16", 4: "int32", 8: "int64",
	}
	unsignedTypes = map[int64]IntegerType{
		1: "uint8", 2: "uint16", 4: "uint32", 8: "uint64",
	}
)

func (t *translator) integerType(of types.Type) (IntegerType, bool) {
	basic, ok := typecheck.Underlying(of).(*types.Basic)
	switch {
	case !ok:
		return "", false
	case basic.Info()&types.IsBoolean != 0:
		return "bool", true
	case basic.Info()&types.IsInteger == 0 || basic.Info()&types.IsUntyped != 0:
		return "", false
	case basic.Info()&types.IsUnsigned != 0:
		return unsignedTypes[t.Sizes.Sizeof(basic)], true
	}
	return signedTypes[t.Sizes.Sizeof(basic)], true
}

// elementType takes an integer type, or an array of them with any number of dimensions.
func (t *translator) elementType(of types.Type) (IntegerType, bool) {
	if array, ok := typecheck.Underlying(of).(*types.Array); ok && array.Len() >= 0 {
		return t.elementType(array.Elem())
	}
	return t.integerType(of)
}

// inputType also takes a slice of what elementType does.
func (t *translator) inputType(of types.Type) (IntegerType, bool) {
	if slice, ok := typecheck.Underlying(of).(*types.Slice); ok {
		of = slice.Elem()
	}
	return t.elementType(of)
}

func (t *translator) typeOf(e ast.Expr) IntegerType {
	integerType, ok := t.integerType(t.Info.TypeOf(e))
	if !ok {
		panic(t.refuse(e, "isn't known to be an integer"))
	}
	return integerType
}

func (t *translator) isSlice(e ast.Expr) bool {
	return typecheck.IsSlice(t.Info.TypeOf(e))
}

func (t *translator) isError(e ast.Expr) bool {
	return types.Identical(typecheck.Underlying(t.Info.TypeOf(e)), types.Universe.Lookup("error").Type().Underlying())
}

func typeName(of types.Type) string {
	return types.TypeString(of, func(p *types.Package) string {
		if p.Path() == typecheck.Path {
			return ""
		}
		return p.Name()
	})
}

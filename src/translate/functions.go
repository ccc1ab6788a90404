// Package translate lists each function's operations, and puts its body in the terms of syntax.stet.
package translate

import (
	"go/ast"
	"go/token"
	"go/types"
	"strings"

	"glue/src/typecheck"
)

// A Function is a declared one, or a package variable's initializer that has to be reported.
type Function struct {
	Name       string
	Position   token.Position
	Operations []Operation

	// Just one of these isn't nil.
	Code    Builder
	Refusal *Refusal
}

// Functions takes a package that has been checked, and returns its functions in the order of the source.
func Functions(p *typecheck.Package, newBuilder func() Builder) []Function {
	r := reader{Package: p, newBuilder: newBuilder, initials: p.InitialValues(), understood: map[*ast.FuncDecl]int{}}

	var functions []Function
	indexes := map[*ast.FuncDecl]int{}
	for _, file := range r.Files {
		for _, decl := range file.Decls {
			switch decl := decl.(type) {
			case *ast.FuncDecl:
				indexes[decl] = len(functions)
				functions = append(functions, Function{})
			case *ast.GenDecl:
				functions = append(functions, r.refusedInitializers(decl)...)
			}
		}
	}

	var order []*ast.FuncDecl
	order, r.recursive = r.HelpersFirst()
	for _, decl := range order {
		function := r.function(decl)
		functions[indexes[decl]] = function
		if function.Refusal == nil {
			r.understood[decl] = indexes[decl]
		}
	}
	return functions
}

// A reader has what the translations of all the functions share.
type reader struct {
	*typecheck.Package
	newBuilder func() Builder
	initials   map[*types.Var]typecheck.Initial
	recursive  map[*ast.FuncDecl]*ast.CallExpr
	understood map[*ast.FuncDecl]int // Those so far, with their indexes in the list of functions.
}

func (r reader) function(decl *ast.FuncDecl) Function {
	function := Function{Name: functionName(decl), Position: r.Position(decl.Name.Pos())}
	sites := r.sites(decl)
	function.Operations = r.operations(sites)
	function.Code, function.Refusal = r.body(decl, sites)
	return function
}

func functionName(decl *ast.FuncDecl) string {
	if decl.Recv.NumFields() == 0 {
		return decl.Name.Name
	}
	receiver := strings.Trim(types.ExprString(decl.Recv.List[0].Type), "(*)")
	receiver, _, _ = strings.Cut(receiver, "[")
	return receiver + "." + decl.Name.Name
}

// refusedInitializers reports the operations that are outside any function, so that none goes unseen.
func (r reader) refusedInitializers(decl *ast.GenDecl) (functions []Function) {
	if decl.Tok != token.VAR {
		return nil
	}
	for _, spec := range decl.Specs {
		sites, at := r.sites(spec), r.Position(spec.Pos())
		refusal := Refusal{at, "it's outside any declared function"}
		if call := r.possibleConversion(spec); call != nil {
			refusal = r.refuse(call, "may be a conversion, outside any declared function")
		} else if len(sites) == 0 {
			continue
		}
		name := "var " + spec.(*ast.ValueSpec).Names[0].Name
		functions = append(functions, Function{name, at, r.operations(sites), nil, &refusal})
	}
	return functions
}

// The Go side of go_source.stet. stet adds its types and a main function to this package.
package main

import (
	"go/ast"
	"go/token"
	"go/types"
	"slices"
	"strings"

	"glue/src/typecheck"
)

func ReadPackage(files []SourceFile, intBits Int) ([]Function, error) {
	r := reader{typecheck.New(intBits)}
	for _, file := range files {
		if problem := r.Parse(file.Name, file.Contents); problem != nil {
			return nil, r.invalid(*problem)
		}
	}
	if problem := r.Check(); problem != nil {
		return nil, r.invalid(*problem)
	}

	var functions []Function
	for _, file := range r.Files {
		for _, decl := range file.Decls {
			switch decl := decl.(type) {
			case *ast.FuncDecl:
				functions = append(functions, r.function(decl))
			}
		}
	}
	return functions, nil
}

type reader struct{ *typecheck.Package }

func (r reader) invalid(problem typecheck.Problem) InvalidSource {
	return InvalidSource{r.position(problem.Pos), validText(problem.Message)}
}

// position ignores //line comments, so that it's always a place in the files that were given.
func (r reader) position(pos token.Pos) Position {
	at := r.Fset.PositionFor(pos, false)
	return Position{at.Filename, at.Line, at.Column}
}

func validText(text string) string { return strings.ToValidUTF8(text, "") }

// excerpt returns a node's source on one line, without its middle if it's long.
func (r reader) excerpt(node ast.Node) string {
	const endSize = 28
	oneLine := func(part []byte) string {
		return strings.Join(strings.Fields(validText(string(part))), " ")
	}
	source := r.Source(node)
	if len(source) <= 2*endSize+len(" ... ") {
		return oneLine(source)
	}
	return oneLine(source[:endSize]) + " ... " + oneLine(source[len(source)-endSize:])
}

func (r reader) function(decl *ast.FuncDecl) Function {
	function := Function{Name: decl.Name.Name, Position: r.position(decl.Name.Pos())}
	if decl.Recv.NumFields() > 0 {
		receiver := strings.Trim(types.ExprString(decl.Recv.List[0].Type), "(*)")
		receiver, _, _ = strings.Cut(receiver, "[")
		function.Name = receiver + "." + function.Name
	}
	function.Operations = r.operations(r.sites(decl))
	return function
}

// A site is where an operation is written.
type site struct {
	node ast.Node
	pos  token.Pos
	kind OperationKind
}

var operationKinds = map[token.Token]OperationKind{
	token.ADD: OperationKindAddition, token.ADD_ASSIGN: OperationKindAddition,
	token.SUB: OperationKindSubtraction, token.SUB_ASSIGN: OperationKindSubtraction,
	token.INC: OperationKindAddition, token.DEC: OperationKindSubtraction,
	token.MUL: OperationKindMultiplication, token.MUL_ASSIGN: OperationKindMultiplication,
	token.QUO: OperationKindDivision, token.QUO_ASSIGN: OperationKindDivision,
	token.REM: OperationKindRemainder, token.REM_ASSIGN: OperationKindRemainder,
	token.SHL: OperationKindShift, token.SHL_ASSIGN: OperationKindShift,
	token.SHR: OperationKindShift, token.SHR_ASSIGN: OperationKindShift,
}

// sites finds the operations in any Go code, in the order of the source. It leaves out constant
// expressions, which go/types has worked out exactly and found to fit.
func (r reader) sites(root ast.Node) []site {
	var sites []site
	add := func(node ast.Node, pos token.Pos, kind OperationKind, result ast.Expr) {
		if kind != "" && mayBeInteger(r.Info.TypeOf(result)) {
			sites = append(sites, site{node, pos, kind})
		}
	}
	ast.Inspect(root, func(node ast.Node) bool {
		if e, ok := node.(ast.Expr); ok && (r.Info.Types[e].Value != nil || r.Info.Types[e].IsType()) {
			return false
		}
		switch node := node.(type) {
		case *ast.BinaryExpr:
			add(node, node.OpPos, operationKinds[node.Op], node)
		case *ast.AssignStmt:
			add(node, node.TokPos, operationKinds[node.Tok], node.Lhs[0])
		case *ast.IncDecStmt:
			add(node, node.TokPos, operationKinds[node.Tok], node.X)
		case *ast.UnaryExpr:
			if node.Op == token.SUB {
				add(node, node.OpPos, OperationKindNegation, node)
			}
		case *ast.CallExpr:
			if r.Info.Types[node.Fun].IsType() {
				add(node, node.Lparen, OperationKindConversion, node)
			}
		case *ast.IndexExpr:
			switch underlying(r.Info.TypeOf(node.X)).(type) {
			case *types.Map, *types.Signature:
			default:
				sites = append(sites, site{node, node.Lbrack, OperationKindIndex})
			}
		}
		return true
	})
	slices.SortFunc(sites, func(a, b site) int { return int(a.pos - b.pos) })
	return sites
}

func (r reader) operations(sites []site) []Operation {
	operations := make([]Operation, len(sites))
	for i, site := range sites {
		operations[i] = Operation{r.position(site.pos), site.kind, r.excerpt(site.node)}
	}
	return operations
}

// underlying also takes the nil that go/types has for an expression that it couldn't check.
func underlying(t types.Type) types.Type {
	if t == nil {
		return types.Typ[types.Invalid]
	}
	return t.Underlying()
}

func mayBeInteger(t types.Type) bool {
	if basic, ok := underlying(t).(*types.Basic); ok {
		return basic.Kind() == types.Invalid || basic.Info()&types.IsInteger != 0
	}
	_, isParameter := types.Unalias(t).(*types.TypeParam)
	return isParameter
}

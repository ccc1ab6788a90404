package translate

import (
	"go/ast"
	"go/token"
	"go/types"
	"slices"

	"glue/src/typecheck"
)

// Finds the operations that need a verdict, whether or not the code around them can be followed.

// An Operation's position is that of its operator or its opening bracket.
type Operation struct {
	Position token.Position
	Kind     OperationKind
	Source   string
}

// A site is where an operation is written.
type site struct {
	node ast.Node
	pos  token.Pos
	kind OperationKind
}

var operationKinds = map[token.Token]OperationKind{
	token.ADD: "addition", token.ADD_ASSIGN: "addition",
	token.SUB: "subtraction", token.SUB_ASSIGN: "subtraction",
	token.INC: "addition", token.DEC: "subtraction",
	token.MUL: "multiplication", token.MUL_ASSIGN: "multiplication",
	token.QUO: "division", token.QUO_ASSIGN: "division",
	token.REM: "remainder", token.REM_ASSIGN: "remainder",
	token.SHL: "shift", token.SHL_ASSIGN: "shift",
	token.SHR: "shift", token.SHR_ASSIGN: "shift",
}

// sites finds the operations in any Go code, in the order of the source. It leaves out constant
// expressions, which go/types has worked out exactly and found to fit.
func (r reader) sites(root ast.Node) []site {
	var sites []site
	add := func(node ast.Node, pos token.Pos, kind OperationKind, result ast.Expr) {
		// Only a shift can be untyped without being a constant, and it then becomes an integer.
		if kind != "" && mayBe(types.IsInteger|types.IsUntyped, r.Info.TypeOf(result)) {
			sites = append(sites, site{node, pos, kind})
		}
	}
	ast.Inspect(root, func(node ast.Node) bool {
		if e, ok := node.(ast.Expr); ok && (r.IsConstant(e) || r.Info.Types[e].IsType()) {
			return false
		}
		switch node := node.(type) {
		case *ast.BinaryExpr:
			add(node, node.OpPos, operationKinds[node.Op], node)
		case *ast.AssignStmt:
			add(node, node.TokPos, operationKinds[node.Tok], node.Lhs[0])
		case *ast.IncDecStmt:
			add(node, node.TokPos, operationKinds[node.Tok], node.X)
		case *ast.UnaryExpr:
			if node.Op == token.SUB {
				add(node, node.OpPos, "negation", node)
			}
		case *ast.CallExpr:
			if r.Info.Types[node.Fun].IsType() {
				add(node, node.Lparen, "conversion", node)
			} else if r.Helper(node) != nil {
				sites = append(sites, site{node, node.Lparen, "call"})
			}
		case *ast.IndexExpr:
			switch typecheck.Underlying(r.Info.TypeOf(node.X)).(type) {
			case *types.Map, *types.Signature:
			default:
				sites = append(sites, site{node, node.Lbrack, "index"})
			}
		}
		return true
	})
	slices.SortFunc(sites, func(a, b site) int { return int(a.pos - b.pos) })
	return sites
}

func (r reader) operations(sites []site) []Operation {
	operations := make([]Operation, len(sites))
	for i, site := range sites {
		operations[i] = Operation{r.Position(site.pos), site.kind, r.excerpt(site.node)}
	}
	return operations
}

// possibleConversion finds a call such as `track.Metres(total)`, which can't be told from the
// conversion of a number. It returns nil if there's none.
func (r reader) possibleConversion(root ast.Node) (found *ast.CallExpr) {
	ast.Inspect(root, func(node ast.Node) bool {
		if call, ok := node.(*ast.CallExpr); ok && found == nil && len(call.Args) == 1 {
			if r.IsUnknownName(call.Fun) && !r.IsConstant(call.Args[0]) && mayBe(types.IsNumeric, r.Info.TypeOf(call.Args[0])) {
				found = call
			}
		}
		return found == nil
	})
	return found
}

// mayBe is true of a type that has any of these properties, or isn't known.
func mayBe(properties types.BasicInfo, t types.Type) bool {
	if basic, ok := typecheck.Underlying(t).(*types.Basic); ok {
		return basic.Kind() == types.Invalid || basic.Info()&properties != 0
	}
	_, isParameter := types.Unalias(t).(*types.TypeParam)
	return isParameter
}

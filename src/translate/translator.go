package translate

import (
	"go/ast"
	"go/types"

	"glue/src/typecheck"
)

// A translator hands one function's body to a Builder. It accepts only what it knows, and panics with
// a Refusal on anything else.
type translator struct {
	reader
	build       Builder
	decl        *ast.FuncDecl
	signature   *types.Signature
	operationAt map[ast.Node]*int
	translated  map[ast.Node]bool
	variables   []Variable
	numbers     map[*types.Var]int
	enclosing   []ast.Stmt // The loops and switches around the statement at hand, from the outermost.
	labeled     map[string]ast.Stmt
	nesting     int // How many statements and expressions are being translated, one inside another.
}

// The lowering recurses, and its stack has room to spare at this depth.
const maxNesting = 50_000

// nest counts these levels until the function that it returns is called.
func (t *translator) nest(node ast.Node, levels int) (leave func()) {
	if t.nesting += levels; t.nesting > maxNesting {
		panic(t.refuse(node, "is nested too deeply"))
	}
	return func() { t.nesting -= levels }
}

// body returns a function's code, or else why it's refused.
func (r reader) body(decl *ast.FuncDecl, sites []site) (code Builder, refusal *Refusal) {
	if problem, isBroken := r.Broken[decl]; isBroken {
		cause := "it can't be checked without its imports: "
		if r.IsMistake(problem, decl) {
			cause = "type error: "
		}
		return nil, &Refusal{r.Position(problem.Pos), cause + OneLine(problem.Message)}
	}
	if decl.Body == nil {
		return nil, &Refusal{r.Position(decl.Pos()), "it has no body"}
	}
	defer func() {
		switch cause := recover().(type) {
		case nil:
		case Refusal:
			refusal = &cause
		default:
			panic(cause)
		}
	}()

	t := &translator{
		reader:      r,
		build:       r.newBuilder(),
		decl:        decl,
		signature:   r.signatureOf(decl),
		operationAt: map[ast.Node]*int{},
		translated:  map[ast.Node]bool{},
		numbers:     map[*types.Var]int{},
		labeled:     map[string]ast.Stmt{},
	}
	for number, site := range sites {
		t.operationAt[site.node] = &number
	}
	t.translateBody()

	// The translation passes over what has to be constant, such as a key in an array. An operation
	// is listed there only if go/types couldn't work it out.
	for _, site := range sites {
		if !t.translated[site.node] {
			panic(t.refuse(site.node, "isn't known to be a constant"))
		}
	}
	return t.build, nil
}

// operation returns a node's place in the list of operations, or nil if it needs no verdict.
func (t *translator) operation(node ast.Node) *int {
	t.translated[node] = true
	return t.operationAt[node]
}

func (t *translator) translateBody() {
	var results []IntegerResult
	var first []StatementID
	for _, parameter := range typecheck.Parameters(t.signature) {
		if t.isInput(parameter) {
			t.addVariable(parameter, OriginParameter)
		}
	}
	for i := range t.signature.Results().Len() {
		result := t.signature.Results().At(i)
		if _, ok := t.elementType(result.Type()); !ok {
			continue
		}
		results = append(results, IntegerResult{i + 1, typeName(result.Type())})
		if result.Name() != "" {
			t.addVariable(result, OriginLocal)
			first = append(first, t.assign(Target{TargetVariable, t.numbers[result]}, t.number(0)))
		}
	}
	body := t.build.Block(append(first, t.statements(t.decl.Body.List)...))
	t.build.Finish(t.variables, results, body)
}

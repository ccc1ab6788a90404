// The Go side of go_source.stet. stet adds its types and a main function to this package.
package main

import (
	"fmt"
	"go/ast"
	"go/token"
	"go/types"
	"math/big"
	"slices"
	"strings"

	"glue/src/translate"
	"glue/src/typecheck"
)

func ReadPackage(files []SourceFile, intBits Int) ([]Function, error) {
	r := reader{Package: typecheck.New(intBits), understood: map[*ast.FuncDecl]Int{}}
	for _, file := range files {
		if problem := r.Parse(file.Name, file.Contents); problem != nil {
			return nil, r.invalid(*problem)
		}
	}
	if problem := r.Check(); problem != nil {
		return nil, r.invalid(*problem)
	}

	r.initials = r.InitialValues()

	var functions []Function
	places := map[*ast.FuncDecl]Int{}
	for _, file := range r.Files {
		for _, decl := range file.Decls {
			switch decl := decl.(type) {
			case *ast.FuncDecl:
				places[decl] = len(functions)
				functions = append(functions, Function{})
			case *ast.GenDecl:
				functions = append(functions, r.initializers(decl)...)
			}
		}
	}

	var order []*ast.FuncDecl
	order, r.recursive = r.HelpersFirst()
	for _, decl := range order {
		function := r.function(decl)
		functions[places[decl]] = function
		if _, ok := function.Body.(BodyUnderstood); ok {
			r.understood[decl] = places[decl]
		}
	}
	return functions, nil
}

type reader struct {
	*typecheck.Package
	initials   map[*types.Var]typecheck.Initial
	recursive  map[*ast.FuncDecl]*ast.CallExpr
	understood map[*ast.FuncDecl]Int // Those so far, with their places in the list of functions.
}

func (r reader) invalid(problem typecheck.Problem) InvalidSource {
	return InvalidSource{r.position(problem.Pos), oneLine(problem.Message)}
}

// position ignores //line comments, so that it's always a place in the files that were given.
func (r reader) position(pos token.Pos) Position {
	at := r.Fset.PositionFor(pos, false)
	return Position{at.Filename, at.Line, at.Column}
}

func oneLine(text string) string {
	return strings.Join(strings.Fields(strings.ToValidUTF8(text, "")), " ")
}

// excerpt returns a node's source on one line, without its middle if it's long.
func (r reader) excerpt(node ast.Node) string {
	const endSize = 28
	source := r.Source(node)
	if len(source) <= 2*endSize+len(" ... ") {
		return oneLine(string(source))
	}
	return oneLine(string(source[:endSize])) + " ... " + oneLine(string(source[len(source)-endSize:]))
}

func (r reader) refuse(node ast.Node, why string) Refusal {
	return Refusal{r.position(node.Pos()), fmt.Sprintf("`%s` %s", r.excerpt(node), why)}
}

func functionName(decl *ast.FuncDecl) string {
	if decl.Recv.NumFields() == 0 {
		return decl.Name.Name
	}
	receiver := strings.Trim(types.ExprString(decl.Recv.List[0].Type), "(*)")
	receiver, _, _ = strings.Cut(receiver, "[")
	return receiver + "." + decl.Name.Name
}

func (r reader) function(decl *ast.FuncDecl) Function {
	function := Function{Name: functionName(decl), Position: r.position(decl.Name.Pos())}
	sites := r.sites(decl)
	function.Operations = r.operations(sites)
	function.Body = r.body(decl, sites)
	return function
}

// initializers reports the operations that are outside any function, so that none goes unseen.
func (r reader) initializers(decl *ast.GenDecl) (functions []Function) {
	if decl.Tok != token.VAR {
		return nil
	}
	for _, spec := range decl.Specs {
		sites, at := r.sites(spec), r.position(spec.Pos())
		refusal := Refusal{at, "it's outside any declared function"}
		if call := r.possibleConversion(spec); call != nil {
			refusal = r.refuse(call, "may be a conversion, outside any declared function")
		} else if len(sites) == 0 {
			continue
		}
		name := "var " + spec.(*ast.ValueSpec).Names[0].Name
		functions = append(functions, Function{name, at, r.operations(sites), BodyRefused{refusal}})
	}
	return functions
}

// possibleConversion finds a call such as `track.Metres(total)`, which can't be told from the
// conversion of a number. It returns nil if there's none.
func (r reader) possibleConversion(root ast.Node) (found *ast.CallExpr) {
	ast.Inspect(root, func(node ast.Node) bool {
		if call, ok := node.(*ast.CallExpr); ok && found == nil && len(call.Args) == 1 {
			if r.IsUnknownName(call.Fun) && !r.IsConstant(call.Args[0]) && mayBe(types.IsNumeric, r.Info.TypeOf(call.Args[0])) {
				found = call
			}
		}
		return found == nil
	})
	return found
}

// A site is where an operation is written.
type site struct {
	node ast.Node
	pos  token.Pos
	kind OperationKind
}

var operationKinds = map[token.Token]OperationKind{
	token.ADD: OperationKindAddition, token.ADD_ASSIGN: OperationKindAddition,
	token.SUB: OperationKindSubtraction, token.SUB_ASSIGN: OperationKindSubtraction,
	token.INC: OperationKindAddition, token.DEC: OperationKindSubtraction,
	token.MUL: OperationKindMultiplication, token.MUL_ASSIGN: OperationKindMultiplication,
	token.QUO: OperationKindDivision, token.QUO_ASSIGN: OperationKindDivision,
	token.REM: OperationKindRemainder, token.REM_ASSIGN: OperationKindRemainder,
	token.SHL: OperationKindShift, token.SHL_ASSIGN: OperationKindShift,
	token.SHR: OperationKindShift, token.SHR_ASSIGN: OperationKindShift,
}

// sites finds the operations in any Go code, in the order of the source. It leaves out constant
// expressions, which go/types has worked out exactly and found to fit.
func (r reader) sites(root ast.Node) []site {
	var sites []site
	add := func(node ast.Node, pos token.Pos, kind OperationKind, result ast.Expr) {
		// Only a shift can be untyped without being a constant, and it then becomes an integer.
		if kind != "" && mayBe(types.IsInteger|types.IsUntyped, r.Info.TypeOf(result)) {
			sites = append(sites, site{node, pos, kind})
		}
	}
	ast.Inspect(root, func(node ast.Node) bool {
		if e, ok := node.(ast.Expr); ok && (r.IsConstant(e) || r.Info.Types[e].IsType()) {
			return false
		}
		switch node := node.(type) {
		case *ast.BinaryExpr:
			add(node, node.OpPos, operationKinds[node.Op], node)
		case *ast.AssignStmt:
			add(node, node.TokPos, operationKinds[node.Tok], node.Lhs[0])
		case *ast.IncDecStmt:
			add(node, node.TokPos, operationKinds[node.Tok], node.X)
		case *ast.UnaryExpr:
			if node.Op == token.SUB {
				add(node, node.OpPos, OperationKindNegation, node)
			}
		case *ast.CallExpr:
			if r.Info.Types[node.Fun].IsType() {
				add(node, node.Lparen, OperationKindConversion, node)
			} else if r.Helper(node) != nil {
				sites = append(sites, site{node, node.Lparen, OperationKindCall})
			}
		case *ast.IndexExpr:
			switch typecheck.Underlying(r.Info.TypeOf(node.X)).(type) {
			case *types.Map, *types.Signature:
			default:
				sites = append(sites, site{node, node.Lbrack, OperationKindIndex})
			}
		}
		return true
	})
	slices.SortFunc(sites, func(a, b site) int { return int(a.pos - b.pos) })
	return sites
}

func (r reader) operations(sites []site) []Operation {
	operations := make([]Operation, len(sites))
	for i, site := range sites {
		operations[i] = Operation{r.position(site.pos), site.kind, r.excerpt(site.node)}
	}
	return operations
}

// mayBe is true of a type that has any of these properties, or isn't known.
func mayBe(properties types.BasicInfo, t types.Type) bool {
	if basic, ok := typecheck.Underlying(t).(*types.Basic); ok {
		return basic.Kind() == types.Invalid || basic.Info()&properties != 0
	}
	_, isParameter := types.Unalias(t).(*types.TypeParam)
	return isParameter
}

// A translator turns one function into the types of syntax.stet. It accepts only what it knows, and
// panics with a Refusal on anything else.
type translator struct {
	reader
	build       translate.Builder
	decl        *ast.FuncDecl
	signature   *types.Signature
	operationAt map[ast.Node]*int
	translated  map[ast.Node]bool
	variables   []translate.Variable
	numbers     map[*types.Var]int
	enclosing   []ast.Stmt // The loops and switches around the statement at hand, from the outermost.
	labeled     map[string]ast.Stmt
	nesting     int // How many statements and expressions are being translated, one inside another.
}

// The lowering recurses, and its stack has room to spare at this depth.
const maxNesting = 50_000

// nest counts these levels until the function that it returns is called.
func (t *translator) nest(node ast.Node, levels int) (leave func()) {
	if t.nesting += levels; t.nesting > maxNesting {
		panic(t.refuse(node, "is nested too deeply"))
	}
	return func() { t.nesting -= levels }
}

func (r reader) body(decl *ast.FuncDecl, sites []site) (body Body) {
	if problem, isBroken := r.Broken[decl]; isBroken {
		cause := "it can't be checked without its imports: "
		if r.IsMistake(problem, decl) {
			cause = "type error: "
		}
		return BodyRefused{Refusal{r.position(problem.Pos), cause + oneLine(problem.Message)}}
	}
	if decl.Body == nil {
		return BodyRefused{Refusal{r.position(decl.Pos()), "it has no body"}}
	}
	defer func() {
		switch cause := recover().(type) {
		case nil:
		case Refusal:
			body = BodyRefused{cause}
		default:
			panic(cause)
		}
	}()

	t := &translator{
		reader:      r,
		build:       &builder{},
		decl:        decl,
		signature:   r.signatureOf(decl),
		operationAt: map[ast.Node]*int{},
		translated:  map[ast.Node]bool{},
		numbers:     map[*types.Var]int{},
		labeled:     map[string]ast.Stmt{},
	}
	for number, site := range sites {
		t.operationAt[site.node] = &number
	}
	t.translateBody()

	// The translation passes over what has to be constant, such as a key in an array. An operation
	// is listed there only if go/types couldn't work it out.
	for _, site := range sites {
		if !t.translated[site.node] {
			panic(t.refuse(site.node, "isn't known to be a constant"))
		}
	}
	return BodyUnderstood{t.build.(*builder).code}
}

// operation returns a node's place in the list of operations, or nil if it needs no verdict.
func (t *translator) operation(node ast.Node) *int {
	t.translated[node] = true
	return t.operationAt[node]
}

func (t *translator) translateBody() {
	var results []translate.IntegerResult
	var first []translate.StatementID
	for _, parameter := range typecheck.Parameters(t.signature) {
		if t.isInput(parameter) {
			t.addVariable(parameter, translate.OriginParameter)
		}
	}
	for i := range t.signature.Results().Len() {
		result := t.signature.Results().At(i)
		if _, ok := t.elementType(result.Type()); !ok {
			continue
		}
		results = append(results, translate.IntegerResult{i + 1, typeName(result.Type())})
		if result.Name() != "" {
			t.addVariable(result, translate.OriginLocal)
			first = append(first, t.assign(translate.Target{translate.TargetVariable, t.numbers[result]}, t.number(0)))
		}
	}
	body := t.build.Block(append(first, t.statements(t.decl.Body.List)...))
	t.build.Finish(t.variables, results, body)
}

// Types and variables

var (
	signedTypes = map[int64]translate.IntegerType{
		1: "int8", 2: "int16", 4: "int32", 8: "int64",
	}
	unsignedTypes = map[int64]translate.IntegerType{
		1: "uint8", 2: "uint16", 4: "uint32", 8: "uint64",
	}
)

func (t *translator) integerType(of types.Type) (translate.IntegerType, bool) {
	basic, ok := typecheck.Underlying(of).(*types.Basic)
	switch {
	case !ok:
		return "", false
	case basic.Info()&types.IsBoolean != 0:
		return "bool", true
	case basic.Info()&types.IsInteger == 0 || basic.Info()&types.IsUntyped != 0:
		return "", false
	case basic.Info()&types.IsUnsigned != 0:
		return unsignedTypes[t.Sizes.Sizeof(basic)], true
	}
	return signedTypes[t.Sizes.Sizeof(basic)], true
}

// elementType takes an integer type, or an array of them with any number of dimensions.
func (t *translator) elementType(of types.Type) (translate.IntegerType, bool) {
	if array, ok := typecheck.Underlying(of).(*types.Array); ok && array.Len() >= 0 {
		return t.elementType(array.Elem())
	}
	return t.integerType(of)
}

func (t *translator) isSlice(e ast.Expr) bool {
	return typecheck.IsSlice(t.Info.TypeOf(e))
}

func (t *translator) isError(e ast.Expr) bool {
	return types.Identical(typecheck.Underlying(t.Info.TypeOf(e)), types.Universe.Lookup("error").Type().Underlying())
}

func (t *translator) isLocalError(e ast.Expr) bool {
	name, _ := ast.Unparen(e).(*ast.Ident)
	v, ok := t.Info.ObjectOf(name).(*types.Var)
	return ok && t.isError(name) && !t.IsPackageLevel(v)
}

func (t *translator) typeOf(e ast.Expr) translate.IntegerType {
	integerType, ok := t.integerType(t.Info.TypeOf(e))
	if !ok {
		panic(t.refuse(e, "isn't known to be an integer"))
	}
	return integerType
}

func typeName(of types.Type) string {
	return types.TypeString(of, func(p *types.Package) string {
		if p.Path() == typecheck.Path {
			return ""
		}
		return p.Name()
	})
}

// inputType also takes a slice of what elementType does.
func (t *translator) inputType(of types.Type) (translate.IntegerType, bool) {
	if slice, ok := typecheck.Underlying(of).(*types.Slice); ok {
		of = slice.Elem()
	}
	return t.elementType(of)
}

func (r reader) signatureOf(decl *ast.FuncDecl) *types.Signature {
	return r.Info.Defs[decl.Name].Type().(*types.Signature)
}

// A parameter of another type does no harm unless it's used.
func (t *translator) isInput(parameter *types.Var) bool {
	_, ok := t.inputType(parameter.Type())
	return ok && parameter.Name() != "" && parameter.Name() != "_"
}

// addVariable returns false if the variable doesn't hold integers. Slices may share their elements,
// so they're accepted only as inputs that are never changed.
func (t *translator) addVariable(v *types.Var, origin translate.Origin) bool {
	isSlice := typecheck.IsSlice(v.Type())
	integerType, ok := t.inputType(v.Type())
	if !ok || isSlice && origin == translate.OriginLocal {
		return false
	}

	line, initial := t.position(v.Pos()).Line, t.initials[v]
	t.numbers[v] = len(t.variables)
	t.variables = append(t.variables, translate.Variable{v.Name(), line, origin, integerType, typeName(v.Type()), false, extremes(initial.Least, initial.Greatest)})
	if isSlice {
		intType, _ := t.integerType(types.Typ[types.Int])
		t.variables = append(t.variables, translate.Variable{"len(" + v.Name() + ")", line, origin, intType, "int", true, extremes(initial.Length, initial.Length)})
	}
	return true
}

func extremes(least, greatest *big.Int) *translate.Extremes {
	if least == nil {
		return nil
	}
	return &translate.Extremes{least, greatest}
}

// findVariable returns false if the name isn't that of a variable which holds integers.
func (t *translator) findVariable(name *ast.Ident) (int, bool) {
	v, ok := t.Info.ObjectOf(name).(*types.Var)
	if _, isKnown := t.numbers[v]; ok && !isKnown {
		origin := translate.OriginLocal
		if t.IsPackageLevel(v) {
			origin = translate.OriginPackageLevel
		}
		ok = t.addVariable(v, origin)
	}
	return t.numbers[v], ok
}

func (t *translator) variable(name *ast.Ident) int {
	variable, ok := t.findVariable(name)
	if !ok {
		panic(t.refuse(name, "isn't known to be an integer"))
	}
	return variable
}

// Expressions

var operators = map[token.Token]translate.Operator{
	token.ADD: "add", token.ADD_ASSIGN: "add", token.INC: "add",
	token.SUB: "subtract", token.SUB_ASSIGN: "subtract", token.DEC: "subtract",
	token.MUL: "multiply", token.MUL_ASSIGN: "multiply",
	token.QUO: "divide", token.QUO_ASSIGN: "divide",
	token.REM: "remainder", token.REM_ASSIGN: "remainder",
	token.SHL: "shift_left", token.SHL_ASSIGN: "shift_left",
	token.SHR: "shift_right", token.SHR_ASSIGN: "shift_right",
	token.AND: "bit_and", token.AND_ASSIGN: "bit_and",
	token.OR: "bit_or", token.OR_ASSIGN: "bit_or",
	token.XOR: "bit_xor", token.XOR_ASSIGN: "bit_xor",
	token.AND_NOT: "bit_clear", token.AND_NOT_ASSIGN: "bit_clear",
}

var comparisons = map[token.Token]translate.Comparison{
	token.LSS: "less", token.LEQ: "at_most",
	token.EQL: "equal", token.NEQ: "not_equal",
	token.GEQ: "at_least", token.GTR: "greater",
}

func (t *translator) number(n int64) translate.ExpressionID { return t.build.Constant(big.NewInt(n)) }

func (t *translator) expression(e ast.Expr) translate.ExpressionID {
	defer t.nest(e, 1)()
	if t.IsConstant(e) {
		return t.constant(e)
	}
	switch e := e.(type) {
	case *ast.ParenExpr:
		return t.expression(e.X)
	case *ast.Ident:
		return t.build.Variable(t.variable(e))
	case *ast.UnaryExpr:
		return t.unary(e)
	case *ast.BinaryExpr:
		return t.binary(e)
	case *ast.CallExpr:
		return t.call(e)
	case *ast.IndexExpr:
		return t.build.Element(t.expression(e.X), t.expression(e.Index), t.length(e.X), t.operation(e))
	case *ast.CompositeLit:
		return t.array(e)
	}
	panic(t.refuse(e, "isn't supported"))
}

func (t *translator) constant(e ast.Expr) translate.ExpressionID {
	// An untyped constant is left only where it's a shift's count, and may be written as a float.
	if basic, ok := t.Info.TypeOf(e).(*types.Basic); !ok || basic.Info()&types.IsUntyped == 0 {
		t.typeOf(e)
	}
	value := typecheck.WholeNumber(t.Info.Types[e].Value)
	if value == nil || !value.IsUint64() && !value.IsInt64() {
		panic(t.refuse(e, "isn't known to be an integer"))
	}
	return t.build.Constant(value)
}

func (t *translator) unary(e *ast.UnaryExpr) translate.ExpressionID {
	switch e.Op {
	case token.ADD:
		return t.expression(e.X)
	case token.SUB:
		return t.build.Arithmetic("subtract", t.typeOf(e), t.number(0), t.expression(e.X), t.operation(e))
	case token.NOT:
		return t.build.Opposite(t.expression(e.X))
	case token.XOR:
		return t.build.Arithmetic("subtract", t.typeOf(e), t.allOnes(e), t.expression(e.X), nil)
	}
	panic(t.refuse(e, "isn't supported"))
}

// allOnes returns the number of e's type that has every bit set.
func (t *translator) allOnes(e ast.Expr) translate.ExpressionID {
	basic := t.Info.TypeOf(e).Underlying().(*types.Basic)
	if basic.Info()&types.IsUnsigned == 0 {
		return t.number(-1)
	}
	return t.build.Constant(new(big.Int).SetUint64(^uint64(0) >> (64 - 8*t.Sizes.Sizeof(basic))))
}

func (t *translator) binary(e *ast.BinaryExpr) translate.ExpressionID {
	for _, pair := range [][2]ast.Expr{{e.X, e.Y}, {e.Y, e.X}} {
		if t.isError(pair[0]) && t.Info.Types[pair[1]].IsNil() {
			return t.build.NilTest(t.ignored(pair[0]))
		}
	}
	left, right := t.expression(e.X), t.expression(e.Y)
	if comparison, ok := comparisons[e.Op]; ok {
		t.typeOf(e.X) // This refuses a comparison of whole arrays.
		return t.build.Compare(comparison, left, right)
	}
	switch e.Op {
	case token.LAND:
		return t.build.Both(left, right)
	case token.LOR:
		return t.build.Either(left, right)
	}
	return t.build.Arithmetic(operators[e.Op], t.typeOf(e), left, right, t.operation(e))
}

// Each of these methods divides a duration by its unit, rounding toward 0.
var durationUnits = map[string]int64{
	"(time.Duration).Milliseconds": 1_000_000,
	"(time.Duration).Microseconds": 1_000,
	"(time.Duration).Nanoseconds":  1,
}

func (t *translator) call(e *ast.CallExpr) translate.ExpressionID {
	if t.Info.Types[e.Fun].IsType() {
		if types.IsInterface(t.Info.TypeOf(e.Fun)) {
			t.refuseFormattedSlice(e.Args[0], messagePlace)
		}
		return t.build.Conversion(t.expression(e.Args[0]), t.typeOf(e.Args[0]), t.typeOf(e), t.operation(e))
	}
	switch t.Callee(e) {
	case "len":
		if t.isSlice(e.Args[0]) {
			return t.length(e.Args[0])
		}
		panic(t.refuse(e, "isn't supported"))
	case "min":
		return t.fold("minimum", e)
	case "max":
		return t.fold("maximum", e)
	}
	if method, _ := t.Named(e); method != nil && len(t.operands(e)) == 1 {
		if unit, ok := durationUnits[method.FullName()]; ok {
			return t.build.Arithmetic("divide", "int64", t.expression(t.operands(e)[0]), t.number(unit), nil)
		}
	}
	return t.helperCall(e, integerPlace)
}

// operands returns a call's receiver, if it has one, and its arguments.
func (t *translator) operands(call *ast.CallExpr) []ast.Expr {
	if _, receiver := t.Named(call); receiver != nil {
		return append([]ast.Expr{receiver}, call.Args...)
	}
	return call.Args
}

// asHelperCall returns nil unless e is a direct call to the package's own code.
func (t *translator) asHelperCall(e ast.Expr) *ast.CallExpr {
	if call, ok := ast.Unparen(e).(*ast.CallExpr); ok && t.Helper(call) != nil {
		return call
	}
	return nil
}

// helperCall has a value for each result whose place is followed. With no places, it has none.
func (t *translator) helperCall(e *ast.CallExpr, places ...place) translate.ExpressionID {
	defer t.nest(e, 1)()
	call := translate.HelperCall{Helper: t.helper(e), Operation: *t.operation(e)}
	signature := t.signatureOf(t.Helper(e))
	if signature.Variadic() || signature.TypeParams().Len()+signature.RecvTypeParams().Len() > 0 {
		panic(t.refuse(e, notFollowed))
	}
	if len(places) > 0 && len(places) != signature.Results().Len() {
		panic(t.refuse(e, "isn't supported")) // go/types overlooks this if a result's type isn't loaded.
	}
	call.Arguments = t.arguments(e, typecheck.Parameters(signature))
	for i := range signature.Results().Len() {
		integerType, isInteger := t.elementType(signature.Results().At(i).Type())
		if len(places) > 0 && places[i].isFollowed() {
			if !isInteger {
				panic(t.refuse(e, "returns a value that isn't known to be an integer"))
			}
			call.Used = append(call.Used, len(call.Results))
		}
		if isInteger {
			call.Results = append(call.Results, integerType)
		}
	}
	return t.build.Call(call)
}

// arguments has a value for each input that a helper gets from its parameters.
func (t *translator) arguments(call *ast.CallExpr, parameters []*types.Var) (values []translate.ExpressionID) {
	places := make([]place, len(parameters))
	for i, parameter := range parameters {
		places[i] = placeOfType(parameter.Type(), t.isInput(parameter))
	}

	// The last operand is matched apart, since in `x.Method(f())` it fills all that x leaves.
	operands := t.operands(call)
	last := max(min(len(operands), len(places))-1, 0)
	first, _ := t.matchUp(operands[:last], places[:last])
	rest, isComplete := t.matchUp(operands[last:], places[last:])

	for i, m := range append(first, rest...) {
		if t.takesAddress(call, parameters[i], m.value) {
			panic(t.refuse(m.value, "has its address taken"))
		}
		values = append(values, t.valuesOf(m)...)
	}
	if !isComplete {
		panic(t.refuse(call, "isn't supported"))
	}
	return values
}

// takesAddress says whether the helper uses a pointer to the operand's integers, as it does if Go
// passes a receiver's address. An error could carry that on to code that changes them.
func (t *translator) takesAddress(call *ast.CallExpr, parameter *types.Var, operand ast.Expr) bool {
	_, takesPointer := typecheck.Underlying(parameter.Type()).(*types.Pointer)
	_, holdsIntegers := t.inputType(t.Info.TypeOf(operand))
	return takesPointer && holdsIntegers && t.Mentions(t.Helper(call), parameter)
}

const notFollowed = "is a call, so the function isn't self-contained"

// helper returns the place of the function that a call runs, in the list of functions.
func (t *translator) helper(call *ast.CallExpr) int {
	helper := t.Helper(call)
	place, isUnderstood := t.understood[helper]
	switch {
	case isUnderstood:
		return place
	case helper == nil:
		panic(t.refuse(call, notFollowed))
	case t.recursive[t.decl] != nil:
		panic(t.refuse(t.recursive[t.decl], "is recursive"))
	}
	panic(t.refuse(call, fmt.Sprintf("calls %s, which isn't analyzed", functionName(helper))))
}

func (t *translator) fold(operator translate.Operator, call *ast.CallExpr) translate.ExpressionID {
	defer t.nest(call, len(call.Args))()
	result := t.expression(call.Args[0])
	for _, next := range call.Args[1:] {
		result = t.build.Arithmetic(operator, t.typeOf(call), result, t.expression(next), nil)
	}
	return result
}

func (t *translator) length(e ast.Expr) translate.ExpressionID {
	if array, ok := typecheck.Underlying(t.Info.TypeOf(e)).(*types.Array); ok {
		return t.number(array.Len())
	}
	if name, ok := ast.Unparen(e).(*ast.Ident); ok && t.isSlice(e) {
		return t.build.Variable(t.variable(name) + 1)
	}
	panic(t.refuse(e, "isn't an array, or a slice that's an input"))
}

func (t *translator) array(e *ast.CompositeLit) translate.ExpressionID {
	if _, ok := t.elementType(t.Info.TypeOf(e)); !ok {
		panic(t.refuse(e, "isn't an array of integers"))
	}
	var items []translate.ExpressionID
	for _, item := range e.Elts {
		items = append(items, t.expression(typecheck.ItemValue(item)))
	}
	if length := t.Info.TypeOf(e).Underlying().(*types.Array).Len(); length == 0 || int64(len(items)) < length {
		items = append(items, t.number(0))
	}
	return t.build.Array(items[0], items[1:])
}

// Statements

func (t *translator) assign(target translate.Target, value translate.ExpressionID) translate.StatementID {
	return t.build.Assign([]translate.Target{target}, []translate.ExpressionID{value})
}

// workOut takes an expression that has no value.
func (t *translator) workOut(ignored translate.ExpressionID) translate.StatementID {
	return t.build.Assign(nil, []translate.ExpressionID{ignored})
}

func (t *translator) statements(list []ast.Stmt) (statements []translate.StatementID) {
	for _, s := range list {
		statements = append(statements, t.statement(s)...)
	}
	return statements
}

func (t *translator) statement(s ast.Stmt) []translate.StatementID {
	if s == nil {
		return nil
	}
	defer t.nest(s, 1)()
	switch s := s.(type) {
	case *ast.EmptyStmt:
		return nil
	case *ast.BlockStmt:
		return t.statements(s.List)
	case *ast.DeclStmt:
		return t.declaration(s.Decl.(*ast.GenDecl))
	case *ast.IncDecStmt:
		return t.update(s, s.X, s.Tok, t.number(1))
	case *ast.AssignStmt:
		if s.Tok == token.ASSIGN || s.Tok == token.DEFINE {
			return t.assignment(s, s.Lhs, s.Rhs)
		}
		return t.update(s, s.Lhs[0], s.Tok, t.expression(s.Rhs[0]))
	case *ast.IfStmt:
		first := t.statement(s.Init)
		return append(first, t.build.Branch(t.expression(s.Cond), t.build.Block(t.statement(s.Body)), t.build.Block(t.statement(s.Else))))
	case *ast.SwitchStmt:
		return append(t.statement(s.Init), t.choice(s))
	case *ast.ForStmt:
		first, condition := t.statement(s.Init), t.number(1)
		if s.Cond != nil {
			condition = t.expression(s.Cond)
		}
		return append(first, t.build.Repeat(condition, t.inside(s, s.Body.List), t.build.Block(t.statement(s.Post))))
	case *ast.RangeStmt:
		return []translate.StatementID{t.count(s)}
	case *ast.LabeledStmt:
		t.labeled[s.Label.Name] = s.Stmt
		return t.statement(s.Stmt)
	case *ast.BranchStmt:
		switch s.Tok {
		case token.BREAK:
			return []translate.StatementID{t.build.BreakOut(t.depth(s))}
		case token.CONTINUE:
			return []translate.StatementID{t.build.NextPass(t.depth(s))}
		}
	case *ast.ReturnStmt:
		return t.returning(s)
	case *ast.ExprStmt:
		if call, ok := ast.Unparen(s.X).(*ast.CallExpr); ok && t.Callee(call) == "panic" {
			t.refuseFormattedSlice(call.Args[0], messagePlace)
			return []translate.StatementID{t.workOut(t.ignored(call.Args[0])), t.build.Abort()}
		}
		if t.asHelperCall(s.X) != nil {
			return []translate.StatementID{t.workOut(t.ignored(s.X))}
		}
		return []translate.StatementID{t.assign(translate.Target{Kind: translate.TargetBlank}, t.expression(s.X))}
	}
	panic(t.refuse(s, "isn't supported"))
}

func (t *translator) declaration(decl *ast.GenDecl) (statements []translate.StatementID) {
	if decl.Tok != token.VAR {
		return nil
	}
	for _, spec := range decl.Specs {
		spec := spec.(*ast.ValueSpec)
		var names []ast.Expr
		for _, name := range spec.Names {
			names = append(names, name)
			if len(spec.Values) == 0 && !t.isLocalError(name) {
				statements = append(statements, t.assign(t.target(name), t.number(0)))
			}
		}
		if len(spec.Values) > 0 {
			statements = append(statements, t.assignment(spec, names, spec.Values)...)
		}
	}
	return statements
}

func (t *translator) assignment(s ast.Node, left, right []ast.Expr) []translate.StatementID {
	places := make([]place, len(left))
	for i, e := range left {
		places[i] = t.placeOfTarget(e, right[min(i, len(right)-1)])
	}

	// Go works out the indexes on the left before anything on the right.
	var blanks, targets []translate.Target
	var elements, values []translate.ExpressionID
	matches, isComplete := t.matchUp(right, places)
	for first, m := range matches {
		values = append(values, t.valuesOf(m)...)
		for i := first; i < first+len(m.places); i++ {
			if !places[i].isFollowed() {
				continue
			}
			target := t.target(left[i])
			if target.Kind == translate.TargetElementOf {
				blanks, elements = append(blanks, translate.Target{Kind: translate.TargetBlank}), append(elements, t.expression(left[i]))
			}
			targets = append(targets, target)
		}
	}
	if !isComplete {
		panic(t.refuse(s, "isn't supported"))
	}
	return []translate.StatementID{t.build.Assign(append(blanks, targets...), append(elements, values...))}
}

// placeOfTarget returns the place for something on the left of an assignment. Apart from a local
// error, only `_` may be given what isn't an integer, and then only an error or a helper's result.
func (t *translator) placeOfTarget(target, value ast.Expr) place {
	switch {
	case t.isLocalError(target):
		return messagePlace
	case typecheck.IsBlank(target) && (t.isError(value) || t.asHelperCall(value) != nil):
		return otherPlace
	}
	return integerPlace
}

// update is for statements such as `x += 2` and `x++`.
func (t *translator) update(s ast.Stmt, target ast.Expr, op token.Token, value translate.ExpressionID) []translate.StatementID {
	result := t.build.Arithmetic(operators[op], t.typeOf(target), t.expression(target), value, t.operation(s))
	return []translate.StatementID{t.assign(t.target(target), result)}
}

func (t *translator) target(e ast.Expr) translate.Target {
	switch e := ast.Unparen(e).(type) {
	case *ast.Ident:
		if typecheck.IsBlank(e) {
			return translate.Target{Kind: translate.TargetBlank}
		}
		return translate.Target{translate.TargetVariable, t.changed(e)}
	case *ast.IndexExpr:
		return translate.Target{translate.TargetElementOf, t.changed(e)}
	}
	panic(t.refuse(e, "isn't supported"))
}

// changed returns the variable that an assignment to e changes.
func (t *translator) changed(e ast.Expr) int {
	switch e := ast.Unparen(e).(type) {
	case *ast.IndexExpr:
		return t.changed(e.X)
	case *ast.Ident:
		variable := t.variable(e)
		if t.variables[variable].Origin == translate.OriginPackageLevel || t.isSlice(e) {
			panic(t.refuse(e, "is changed, so the function isn't self-contained"))
		}
		return variable
	}
	panic(t.refuse(e, "isn't supported"))
}

// inside translates statements that may jump out of s.
func (t *translator) inside(s ast.Stmt, body []ast.Stmt) translate.BlockID {
	t.enclosing = append(t.enclosing, s)
	statements := t.statements(body)
	t.enclosing = t.enclosing[:len(t.enclosing)-1]
	return t.build.Block(statements)
}

// depth finds the statement that a break or a continue refers to.
func (t *translator) depth(jump *ast.BranchStmt) int {
	if jump.Label != nil {
		return slices.Index(t.enclosing, t.labeled[jump.Label.Name])
	}
	depth := len(t.enclosing) - 1
	for jump.Tok == token.CONTINUE {
		if _, isSwitch := t.enclosing[depth].(*ast.SwitchStmt); !isSwitch {
			break
		}
		depth--
	}
	return depth
}

func (t *translator) count(s *ast.RangeStmt) translate.StatementID {
	over, key, value := t.expression(s.X), t.loopVariable(s.Key), t.loopVariable(s.Value)
	if _, isInteger := t.integerType(t.Info.TypeOf(s.X)); isInteger {
		return t.build.Count(over, nil, key, value, t.inside(s, s.Body.List))
	}
	return t.build.Count(t.length(s.X), &over, key, value, t.inside(s, s.Body.List))
}

func (t *translator) loopVariable(e ast.Expr) translate.Target {
	if e == nil {
		return translate.Target{Kind: translate.TargetBlank}
	}
	if _, isName := ast.Unparen(e).(*ast.Ident); !isName {
		panic(t.refuse(e, "isn't supported as a loop's variable"))
	}
	return t.target(e)
}

func (t *translator) choice(s *ast.SwitchStmt) translate.StatementID {
	var tag *translate.ExpressionID
	if s.Tag != nil {
		value := t.expression(s.Tag)
		tag = &value
		t.typeOf(s.Tag) // This refuses a comparison of whole arrays.
	}
	var cases []translate.Case
	for _, clause := range s.Body.List {
		var next translate.Case
		for _, test := range clause.(*ast.CaseClause).List {
			next.Tests = append(next.Tests, t.expression(test))
		}
		body := clause.(*ast.CaseClause).Body
		if last := len(body) - 1; last >= 0 {
			if jump, ok := body[last].(*ast.BranchStmt); ok && jump.Tok == token.FALLTHROUGH {
				body, next.FallsThrough = body[:last], true
			}
		}
		next.Body = t.inside(s, body)
		cases = append(cases, next)
	}
	return t.build.Choose(tag, cases)
}

func (t *translator) returning(s *ast.ReturnStmt) []translate.StatementID {
	results := t.signature.Results()
	var targets []translate.Target
	var named, values []translate.ExpressionID
	places := make([]place, results.Len())
	for i := range places {
		_, isInteger := t.elementType(results.At(i).Type())
		places[i] = placeOfType(results.At(i).Type(), isInteger)
		if variable, isNamed := t.numbers[results.At(i)]; isNamed {
			targets, named = append(targets, translate.Target{translate.TargetVariable, variable}), append(named, t.build.Variable(variable))
		}
	}
	if len(s.Results) == 0 {
		return []translate.StatementID{t.build.Leave(named)}
	}

	matches, isComplete := t.matchUp(s.Results, places)
	if !isComplete {
		panic(t.refuse(s.Results[0], notFollowed))
	}
	for _, m := range matches {
		values = append(values, t.valuesOf(m)...)
	}
	if len(named) == 0 {
		return []translate.StatementID{t.build.Leave(values)}
	}
	return []translate.StatementID{t.build.Assign(targets, values), t.build.Leave(named)}
}

// Values and their places

// A place is where a value goes: a variable, a parameter, a result or a message. This says all that
// the translation needs to know of it.
type place int

const (
	// The values in these are followed.
	integerPlace place = iota // It holds an integer, or an array of them.
	slicePlace                // It holds a slice's elements and its length.

	// The values in these aren't, though the operations that make them are judged.
	interfacePlace // It holds an interface.
	unloadedPlace  // Its type is from a package that isn't loaded.
	messagePlace   // It's in a message, a panic or a local error.
	otherPlace     // It holds anything else, or nothing.
)

func (p place) isFollowed() bool { return p == integerPlace || p == slicePlace }

// placeOfType returns the place for a parameter or a result.
func placeOfType(of types.Type, isFollowed bool) place {
	switch {
	case isFollowed && typecheck.IsSlice(of):
		return slicePlace
	case isFollowed:
		return integerPlace
	case typecheck.IsUnknown(of):
		return unloadedPlace
	case types.IsInterface(of):
		return interfacePlace
	}
	return otherPlace
}

// A match is an expression and the places that it fills. Only a call to a helper fills several.
type match struct {
	value  ast.Expr
	places []place
}

// matchUp gives each expression one place, or gives them all to the f() of `a, b = f()`, `return f()`
// or `g(f())`. If an expression or a place is left over, it returns the matches before that, and false.
func (t *translator) matchUp(list []ast.Expr, places []place) (matches []match, isComplete bool) {
	if len(list) == 1 && len(places) > 1 && t.resultsOf(list[0]).Len() == len(places) {
		return []match{{ast.Unparen(list[0]), places}}, true
	}
	for i := range min(len(list), len(places)) {
		matches = append(matches, match{list[i], places[i : i+1]})
	}
	return matches, len(list) == len(places)
}

// valuesOf translates a match. Only the places that are followed get values.
func (t *translator) valuesOf(m match) []translate.ExpressionID {
	t.refuseFormattedSlice(m.value, m.places...)
	switch {
	case len(m.places) > 1:
		return []translate.ExpressionID{t.helperCall(t.asHelperCall(m.value), m.places...)}
	case m.places[0] == integerPlace:
		return []translate.ExpressionID{t.expression(m.value)}
	case m.places[0] == slicePlace:
		return []translate.ExpressionID{t.expression(m.value), t.length(m.value)}
	}
	return []translate.ExpressionID{t.ignored(m.value)}
}

// ignored accepts errors and texts as well as integers. Their values don't matter, but any integer
// operation inside them does.
func (t *translator) ignored(e ast.Expr) translate.ExpressionID {
	return t.build.Ignored(t.partsToJudge(e))
}

func (t *translator) partsToJudge(e ast.Expr) (parts []translate.ExpressionID) {
	e = ast.Unparen(e)
	if name, ok := e.(*ast.Ident); ok {
		t.findVariable(name) // A package's variable that's read only here is still an input.
		return nil
	}
	if t.IsConstant(e) {
		return nil
	}
	if call := t.asHelperCall(e); call != nil {
		return []translate.ExpressionID{t.helperCall(call)}
	}
	if call, ok := e.(*ast.CallExpr); ok {
		switch t.Callee(call) {
		case "errors.New", "fmt.Errorf", "fmt.Sprintf":
			for _, argument := range call.Args {
				t.refuseFormattedSlice(argument, messagePlace)
				parts = append(parts, t.partsToJudge(argument)...)
			}
			return parts
		}
	}
	return []translate.ExpressionID{t.expression(e)}
}

// resultsOf returns nil, which is an empty tuple, unless e is a call to a helper.
func (t *translator) resultsOf(e ast.Expr) *types.Tuple {
	if call := t.asHelperCall(e); call != nil {
		return t.signatureOf(t.Helper(call)).Results()
	}
	return nil
}

// Slices that may be changed while a message is formatted

// refuseFormattedSlice refuses the function if one of e's values is a slice that fmt could change, by
// running a method on it once it's in its place.
func (t *translator) refuseFormattedSlice(e ast.Expr, places ...place) {
	from := t.valueTypes(e)
	if len(places) == 1 && places[0] == messagePlace {
		places = slices.Repeat(places, len(from)) // `fmt.Errorf(f())` takes all of f's results.
	}
	for i, to := range places {
		if typecheck.IsSlice(from[i]) && t.mayBeChangedByFmt(from[i], to) {
			panic(t.refuse(e, "may be changed by a method that formats it"))
		}
	}
}

func (t *translator) mayBeChangedByFmt(slice types.Type, in place) bool {
	switch in {
	case messagePlace, interfacePlace: // An interface can't be traced, so it counts as formatted.
		return t.HasMethod(slice, isRunByFmt)
	case unloadedPlace: // That type may be an interface, or may bring methods of its own.
		_, holdsIntegers := t.inputType(slice)
		return holdsIntegers || t.HasMethod(slice, isRunByFmt)
	}
	return false
}

// valueTypes returns e's type, or its results' if it calls a helper. Those come from the helper's
// signature, since go/types gives a call no type if it doesn't know an argument's.
func (t *translator) valueTypes(e ast.Expr) (all []types.Type) {
	results := t.resultsOf(e)
	if results.Len() == 0 {
		return []types.Type{t.Info.TypeOf(e)}
	}
	for i := range results.Len() {
		all = append(all, results.At(i).Type())
	}
	return all
}

func isRunByFmt(method string) bool {
	return method == "String" || method == "GoString" || method == "Error" || method == "Format"
}

// builder implements translate.Builder.
type builder struct {
	code       Code
	statements []Statement
}

func (b *builder) expression(e Expression) Int {
	b.code.Expressions = append(b.code.Expressions, e)
	return len(b.code.Expressions) - 1
}

func (b *builder) statement(s Statement) translate.StatementID {
	b.statements = append(b.statements, s)
	return translate.StatementID(len(b.statements) - 1)
}

func (b *builder) Constant(value *big.Int) Int     { return b.expression(ExpressionConstant{value}) }
func (b *builder) Variable(variable Int) Int       { return b.expression(ExpressionVariable{variable}) }
func (b *builder) Opposite(value Int) Int          { return b.expression(ExpressionOpposite{value}) }
func (b *builder) Both(left, right Int) Int        { return b.expression(ExpressionBoth{left, right}) }
func (b *builder) Either(left, right Int) Int      { return b.expression(ExpressionEither{left, right}) }
func (b *builder) Array(first Int, rest []Int) Int { return b.expression(ExpressionArray{first, rest}) }
func (b *builder) Ignored(parts []Int) Int         { return b.expression(ExpressionIgnored{parts}) }
func (b *builder) NilTest(err Int) Int             { return b.expression(ExpressionNilTest{err}) }

func (b *builder) Arithmetic(operator translate.Operator, of translate.IntegerType, left, right Int, operation *Int) Int {
	return b.expression(ExpressionArithmetic{Operator(operator), IntegerType(of), left, right, operation})
}

func (b *builder) Conversion(value Int, source, target translate.IntegerType, operation *Int) Int {
	return b.expression(ExpressionConversion{value, IntegerType(source), IntegerType(target), operation})
}

func (b *builder) Compare(comparison translate.Comparison, left, right Int) Int {
	return b.expression(ExpressionCompare{Comparison(comparison), left, right})
}

func (b *builder) Element(array, index, length Int, operation *Int) Int {
	return b.expression(ExpressionElement{array, index, length, operation})
}

func (b *builder) Call(call translate.HelperCall) Int {
	results := convertEach(call.Results, func(of translate.IntegerType) IntegerType { return IntegerType(of) })
	return b.expression(ExpressionCall{HelperCall{call.Helper, call.Arguments, results, call.Used, call.Operation}})
}

func (b *builder) Assign(targets []translate.Target, values []Int) translate.StatementID {
	return b.statement(StatementAssign{convertEach(targets, toTarget), values})
}

func (b *builder) Leave(results []Int) translate.StatementID {
	return b.statement(StatementLeave{results})
}

func (b *builder) Abort() translate.StatementID { return b.statement(StatementAbort{}) }

func (b *builder) Branch(condition, then, otherwise Int) translate.StatementID {
	return b.statement(StatementBranch{condition, then, otherwise})
}

func (b *builder) Choose(tag *Int, cases []translate.Case) translate.StatementID {
	return b.statement(StatementChoose{tag, convertEach(cases, func(c translate.Case) Case { return Case(c) })})
}

func (b *builder) Repeat(condition, body, post Int) translate.StatementID {
	return b.statement(StatementRepeat{condition, body, post})
}

func (b *builder) Count(limit Int, elements *Int, key, value translate.Target, body Int) translate.StatementID {
	return b.statement(StatementCount{Count{limit, elements, toTarget(key), toTarget(value), body}})
}

func (b *builder) BreakOut(depth Int) translate.StatementID {
	return b.statement(StatementBreakOut{depth})
}

func (b *builder) NextPass(depth Int) translate.StatementID {
	return b.statement(StatementNextPass{depth})
}

func (b *builder) Block(statements []translate.StatementID) Int {
	block := convertEach(statements, func(id translate.StatementID) Statement { return b.statements[id] })
	b.code.Blocks = append(b.code.Blocks, block)
	return len(b.code.Blocks) - 1
}

func (b *builder) Finish(variables []translate.Variable, results []translate.IntegerResult, body Int) {
	b.code.Variables = convertEach(variables, toVariable)
	b.code.Results = convertEach(results, func(r translate.IntegerResult) IntegerResult { return IntegerResult(r) })
	b.code.Body = body
}

func toVariable(v translate.Variable) Variable {
	return Variable{v.Name, v.Line, Origin(v.Origin), IntegerType(v.Type), v.TypeName, v.IsLength, (*Extremes)(v.Initial)}
}

func toTarget(target translate.Target) Target {
	switch target.Kind {
	case translate.TargetVariable:
		return TargetVariable{target.Variable}
	case translate.TargetElementOf:
		return TargetElementOf{target.Variable}
	}
	return TargetBlank{}
}

func convertEach[From, To any](items []From, convert func(From) To) []To {
	converted := make([]To, len(items))
	for i, item := range items {
		converted[i] = convert(item)
	}
	return converted
}

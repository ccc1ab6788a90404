// The Go side of go_source.stet. stet adds its types and a main function to this package, and builds no
// other file with it. So typecheck/ and translate/ do the work, and this puts it into those types.
package main

import (
	"go/token"
	"math/big"

	"glue/src/translate"
	"glue/src/typecheck"
)

func ReadPackage(files []SourceFile, intBits Int) ([]Function, error) {
	p := typecheck.New(intBits)
	for _, file := range files {
		if problem := p.Parse(file.Name, file.Contents); problem != nil {
			return nil, invalidSource(p, *problem)
		}
	}
	if problem := p.Check(); problem != nil {
		return nil, invalidSource(p, *problem)
	}
	functions := translate.Functions(p, func() translate.Builder { return &builder{} })
	return convertEach(functions, toFunction), nil
}

func invalidSource(p *typecheck.Package, problem typecheck.Problem) InvalidSource {
	return InvalidSource{toPosition(p.Position(problem.Pos)), translate.OneLine(problem.Message)}
}

func toPosition(at token.Position) Position { return Position{at.Filename, at.Line, at.Column} }

func toFunction(f translate.Function) Function {
	return Function{f.Name, toPosition(f.Position), convertEach(f.Operations, toOperation), toBody(f)}
}

func toOperation(o translate.Operation) Operation {
	return Operation{toPosition(o.Position), OperationKind(o.Kind), o.Source}
}

func toBody(f translate.Function) Body {
	if f.Refusal != nil {
		return BodyRefused{Refusal{toPosition(f.Refusal.Position), f.Refusal.Reason}}
	}
	return BodyUnderstood{f.Code.(*builder).code}
}

func toVariable(v translate.Variable) Variable {
	return Variable{v.Name, v.Line, Origin(v.Origin), IntegerType(v.Type), v.TypeName, v.IsLength, (*Extremes)(v.Initial)}
}

func toTarget(target translate.Target) Target {
	switch target.Kind {
	case translate.TargetVariable:
		return TargetVariable{target.Variable}
	case translate.TargetElementOf:
		return TargetElementOf{target.Variable}
	}
	return TargetBlank{}
}

func convertEach[From, To any](items []From, convert func(From) To) []To {
	converted := make([]To, len(items))
	for i, item := range items {
		converted[i] = convert(item)
	}
	return converted
}

// builder implements translate.Builder.
type builder struct {
	code       Code
	statements []Statement
}

func (b *builder) expression(e Expression) Int {
	b.code.Expressions = append(b.code.Expressions, e)
	return len(b.code.Expressions) - 1
}

func (b *builder) statement(s Statement) translate.StatementID {
	b.statements = append(b.statements, s)
	return translate.StatementID(len(b.statements) - 1)
}

func (b *builder) Constant(value *big.Int) Int     { return b.expression(ExpressionConstant{value}) }
func (b *builder) Variable(variable Int) Int       { return b.expression(ExpressionVariable{variable}) }
func (b *builder) Opposite(value Int) Int          { return b.expression(ExpressionOpposite{value}) }
func (b *builder) Both(left, right Int) Int        { return b.expression(ExpressionBoth{left, right}) }
func (b *builder) Either(left, right Int) Int      { return b.expression(ExpressionEither{left, right}) }
func (b *builder) Array(first Int, rest []Int) Int { return b.expression(ExpressionArray{first, rest}) }
func (b *builder) Ignored(parts []Int) Int         { return b.expression(ExpressionIgnored{parts}) }
func (b *builder) NilTest(err Int) Int             { return b.expression(ExpressionNilTest{err}) }

func (b *builder) Arithmetic(operator translate.Operator, of translate.IntegerType, left, right Int, operation *Int) Int {
	return b.expression(ExpressionArithmetic{Operator(operator), IntegerType(of), left, right, operation})
}

func (b *builder) Conversion(value Int, source, target translate.IntegerType, operation *Int) Int {
	return b.expression(ExpressionConversion{value, IntegerType(source), IntegerType(target), operation})
}

func (b *builder) Compare(comparison translate.Comparison, left, right Int) Int {
	return b.expression(ExpressionCompare{Comparison(comparison), left, right})
}

func (b *builder) Element(array, index, length Int, operation *Int) Int {
	return b.expression(ExpressionElement{array, index, length, operation})
}

func (b *builder) Call(call translate.HelperCall) Int {
	results := convertEach(call.Results, func(of translate.IntegerType) IntegerType { return IntegerType(of) })
	return b.expression(ExpressionCall{HelperCall{call.Helper, call.Arguments, results, call.Used, call.Operation}})
}

func (b *builder) Assign(targets []translate.Target, values []Int) translate.StatementID {
	return b.statement(StatementAssign{convertEach(targets, toTarget), values})
}

func (b *builder) Leave(results []Int) translate.StatementID {
	return b.statement(StatementLeave{results})
}

func (b *builder) Abort() translate.StatementID { return b.statement(StatementAbort{}) }

func (b *builder) Branch(condition, then, otherwise Int) translate.StatementID {
	return b.statement(StatementBranch{condition, then, otherwise})
}

func (b *builder) Choose(tag *Int, cases []translate.Case) translate.StatementID {
	return b.statement(StatementChoose{tag, convertEach(cases, func(c translate.Case) Case { return Case(c) })})
}

func (b *builder) Repeat(condition, body, post Int) translate.StatementID {
	return b.statement(StatementRepeat{condition, body, post})
}

func (b *builder) Count(limit Int, elements *Int, key, value translate.Target, body Int) translate.StatementID {
	return b.statement(StatementCount{Count{limit, elements, toTarget(key), toTarget(value), body}})
}

func (b *builder) BreakOut(depth Int) translate.StatementID {
	return b.statement(StatementBreakOut{depth})
}

func (b *builder) NextPass(depth Int) translate.StatementID {
	return b.statement(StatementNextPass{depth})
}

func (b *builder) Block(statements []translate.StatementID) Int {
	block := convertEach(statements, func(id translate.StatementID) Statement { return b.statements[id] })
	b.code.Blocks = append(b.code.Blocks, block)
	return len(b.code.Blocks) - 1
}

func (b *builder) Finish(variables []translate.Variable, results []translate.IntegerResult, body Int) {
	b.code.Variables = convertEach(variables, toVariable)
	b.code.Results = convertEach(results, func(r translate.IntegerResult) IntegerResult { return IntegerResult(r) })
	b.code.Body = body
}

package translate

import (
	"go/ast"
	"go/token"
	"slices"
)

// Statements, and the branches and loops among them.

func (t *translator) statements(list []ast.Stmt) (statements []StatementID) {
	for _, s := range list {
		statements = append(statements, t.statement(s)...)
	}
	return statements
}

func (t *translator) statement(s ast.Stmt) []StatementID {
	if s == nil {
		return nil
	}
	defer t.nest(s, 1)()
	switch s := s.(type) {
	case *ast.EmptyStmt:
		return nil
	case *ast.BlockStmt:
		return t.statements(s.List)
	case *ast.DeclStmt:
		return t.declaration(s.Decl.(*ast.GenDecl))
	case *ast.IncDecStmt:
		return t.update(s, s.X, s.Tok, t.number(1))
	case *ast.AssignStmt:
		if s.Tok == token.ASSIGN || s.Tok == token.DEFINE {
			return t.assignment(s, s.Lhs, s.Rhs)
		}
		return t.update(s, s.Lhs[0], s.Tok, t.expression(s.Rhs[0]))
	case *ast.IfStmt:
		first := t.statement(s.Init)
		return append(first, t.build.Branch(t.expression(s.Cond), t.build.Block(t.statement(s.Body)), t.build.Block(t.statement(s.Else))))
	case *ast.SwitchStmt:
		return append(t.statement(s.Init), t.choice(s))
	case *ast.ForStmt:
		first, condition := t.statement(s.Init), t.number(1)
		if s.Cond != nil {
			condition = t.expression(s.Cond)
		}
		return append(first, t.build.Repeat(condition, t.inside(s, s.Body.List), t.build.Block(t.statement(s.Post))))
	case *ast.RangeStmt:
		return []StatementID{t.count(s)}
	case *ast.LabeledStmt:
		t.labeled[s.Label.Name] = s.Stmt
		return t.statement(s.Stmt)
	case *ast.BranchStmt:
		switch s.Tok {
		case token.BREAK:
			return []StatementID{t.build.BreakOut(t.depth(s))}
		case token.CONTINUE:
			return []StatementID{t.build.NextPass(t.depth(s))}
		}
	case *ast.ReturnStmt:
		return t.returning(s)
	case *ast.ExprStmt:
		if call, ok := ast.Unparen(s.X).(*ast.CallExpr); ok && t.Callee(call) == "panic" {
			t.refuseFormattedSlice(call.Args[0], messagePlace)
			return []StatementID{t.workOut(t.ignored(call.Args[0])), t.build.Abort()}
		}
		if t.asHelperCall(s.X) != nil {
			return []StatementID{t.workOut(t.ignored(s.X))}
		}
		return []StatementID{t.assign(Target{Kind: TargetBlank}, t.expression(s.X))}
	}
	panic(t.refuse(s, "isn't supported"))
}

// inside translates statements that may jump out of s.
func (t *translator) inside(s ast.Stmt, body []ast.Stmt) BlockID {
	t.enclosing = append(t.enclosing, s)
	statements := t.statements(body)
	t.enclosing = t.enclosing[:len(t.enclosing)-1]
	return t.build.Block(statements)
}

// depth finds the statement that a break or a continue refers to.
func (t *translator) depth(jump *ast.BranchStmt) int {
	if jump.Label != nil {
		return slices.Index(t.enclosing, t.labeled[jump.Label.Name])
	}
	depth := len(t.enclosing) - 1
	for jump.Tok == token.CONTINUE {
		if _, isSwitch := t.enclosing[depth].(*ast.SwitchStmt); !isSwitch {
			break
		}
		depth--
	}
	return depth
}

func (t *translator) count(s *ast.RangeStmt) StatementID {
	over, key, value := t.expression(s.X), t.loopVariable(s.Key), t.loopVariable(s.Value)
	if _, isInteger := t.integerType(t.Info.TypeOf(s.X)); isInteger {
		return t.build.Count(over, nil, key, value, t.inside(s, s.Body.List))
	}
	return t.build.Count(t.length(s.X), &over, key, value, t.inside(s, s.Body.List))
}

func (t *translator) loopVariable(e ast.Expr) Target {
	if e == nil {
		return Target{Kind: TargetBlank}
	}
	if _, isName := ast.Unparen(e).(*ast.Ident); !isName {
		panic(t.refuse(e, "isn't supported as a loop's variable"))
	}
	return t.target(e)
}

func (t *translator) choice(s *ast.SwitchStmt) StatementID {
	var tag *ExpressionID
	if s.Tag != nil {
		value := t.expression(s.Tag)
		tag = &value
		t.typeOf(s.Tag) // This refuses a comparison of whole arrays.
	}
	var cases []Case
	for _, clause := range s.Body.List {
		var next Case
		for _, test := range clause.(*ast.CaseClause).List {
			next.Tests = append(next.Tests, t.expression(test))
		}
		body := clause.(*ast.CaseClause).Body
		if last := len(body) - 1; last >= 0 {
			if jump, ok := body[last].(*ast.BranchStmt); ok && jump.Tok == token.FALLTHROUGH {
				body, next.FallsThrough = body[:last], true
			}
		}
		next.Body = t.inside(s, body)
		cases = append(cases, next)
	}
	return t.build.Choose(tag, cases)
}

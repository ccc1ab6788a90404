// Package typecheck parses and type-checks one Go package, without reading anything from disk.
package typecheck

import (
	"errors"
	"go/ast"
	"go/parser"
	"go/scanner"
	"go/token"
	"go/types"
)

// Path is the import path that the package under review is given.
const Path = "reviewed"

// Problem is a syntax error or a type error.
type Problem struct {
	Pos     token.Pos
	Message string
}

// Package is built by New, then Parse for each file, then Check.
type Package struct {
	Fset  *token.FileSet
	Files []*ast.File
	Info  *types.Info
	Sizes types.Sizes

	// Broken has the first type error in each function that has one. Being declared twice is one.
	Broken map[*ast.FuncDecl]Problem

	checked      *types.Package
	contents     map[*token.File][]byte
	declarations map[types.Object]*ast.FuncDecl
	copies       map[member][]*ast.FuncDecl
	callsInKeys  map[*ast.CallExpr]*types.Info

	// unloaded has the place of each name that's taken from a package that isn't loaded, and of each
	// that's declared in terms of one.
	unloaded map[token.Pos]bool
}

// New returns an empty package, for a machine whose int has this many bits.
func New(intBits int) *Package {
	word := int64(intBits / 8)
	return &Package{
		Fset:     token.NewFileSet(),
		Sizes:    &types.StdSizes{WordSize: word, MaxAlign: word},
		contents: map[*token.File][]byte{},
	}
}

// Parse adds a file, or returns a syntax error in it.
func (p *Package) Parse(name string, contents []byte) *Problem {
	base := token.Pos(p.Fset.Base())
	file, err := parser.ParseFile(p.Fset, name, contents, parser.SkipObjectResolution|parser.ParseComments)
	var list scanner.ErrorList
	if errors.As(err, &list) {
		return &Problem{base + token.Pos(list[0].Pos.Offset), list[0].Msg}
	} else if err != nil {
		panic(err) // The parser has been given the contents, so it has nothing else to fail on.
	}
	p.Files = append(p.Files, file)
	p.contents[p.Fset.File(base)] = contents
	return nil
}

// Check fills in Info and Broken, and returns the first mistake that's outside every function.
func (p *Package) Check() *Problem {
	// One guess may rest on another, so hiding those that are in sight can bring more to light.
	for {
		first := p.checkOnce()
		edits := p.hideGuesses()
		if len(edits) == 0 {
			return first
		}
		for _, undo := range edits {
			defer undo()
		}
	}
}

func newInfo() *types.Info {
	return &types.Info{
		Types:      map[ast.Expr]types.TypeAndValue{},
		Defs:       map[*ast.Ident]types.Object{},
		Uses:       map[*ast.Ident]types.Object{},
		Instances:  map[*ast.Ident]types.Instance{},
		Selections: map[*ast.SelectorExpr]*types.Selection{},
	}
}

func (p *Package) checkOnce() (first *Problem) {
	p.Broken, p.Info = map[*ast.FuncDecl]Problem{}, newInfo()
	var problems []Problem
	config := types.Config{Importer: outlines{p.Sizes}, Sizes: p.Sizes}
	config.Error = func(err error) {
		typeError := err.(types.Error)
		problems = append(problems, Problem{typeError.Pos, typeError.Msg})
	}
	p.checked, _ = config.Check(Path, p.Fset, p.Files, p.Info) // Every error has gone to config.Error.
	p.findDeclarations()
	p.findCopies()
	p.findCallsInKeys()
	p.findUnloaded()

	for _, problem := range problems {
		switch node := p.enclosing(problem.Pos).(type) {
		case *ast.ImportSpec: // No import is loaded in full, so each one is reported.
		case *ast.FuncDecl:
			if _, isBroken := p.Broken[node]; !isBroken {
				p.Broken[node] = problem
			}
		default:
			if first == nil && p.IsMistake(problem, node) {
				first = &problem
			}
		}
	}
	p.breakCopies()
	return first
}

// enclosing returns the function or the top-level spec that pos is in, or nil.
func (p *Package) enclosing(pos token.Pos) ast.Node {
	isAround := func(node ast.Node) bool { return node.Pos() <= pos && pos < node.End() }
	for _, file := range p.Files {
		for _, decl := range file.Decls {
			if !isAround(decl) {
				continue
			}
			group, ok := decl.(*ast.GenDecl)
			if !ok {
				return decl
			}
			for _, spec := range group.Specs {
				if isAround(spec) {
					return spec
				}
			}
		}
	}
	return nil
}

// Position ignores //line comments, so that it's always a place in the files that were given.
func (p *Package) Position(pos token.Pos) token.Position { return p.Fset.PositionFor(pos, false) }

// Source returns a node as it's written.
func (p *Package) Source(node ast.Node) []byte {
	start := node.Pos()
	file := p.Fset.File(start)
	return p.contents[file][file.Offset(start):file.Offset(node.End())]
}

package typecheck

import (
	"go/ast"
	"go/token"
	"go/types"
	"regexp"
	"strings"
)

// dependsOnUnloaded says whether a node names anything from a package that isn't loaded, either
// itself or through the declarations of the names in it.
func (p *Package) dependsOnUnloaded(node ast.Node) (depends bool) {
	eachName(node, func(name *ast.Ident) { depends = depends || p.unloaded[p.origin(name)] })
	return depends
}

// embedsUnloaded says whether a type that isn't loaded is embedded in this one, at most this many
// levels down.
func embedsUnloaded(outer types.Type, levels int) bool {
	isSeen := map[types.Type]bool{}
	for level := embeddedIn(outer); len(level) > 0 && levels > 0; levels-- {
		var next []types.Type
		for _, inner := range level {
			if hasUnloadedMembers(pointee(inner)) {
				return true
			}
			if !isSeen[inner] {
				isSeen[inner], next = true, append(next, embeddedIn(inner)...)
			}
		}
		level = next
	}
	return false
}

// embeddedIn takes a struct or a pointer to one, and returns nil for any other type.
func embeddedIn(outer types.Type) (all []types.Type) {
	if fields, ok := pointee(outer).Underlying().(*types.Struct); ok {
		for i := range fields.NumFields() {
			if fields.Field(i).Embedded() {
				all = append(all, fields.Field(i).Origin().Type())
			}
		}
	}
	return all
}

// hasUnloadedMembers is true of a type that isn't loaded, and of an interface that embeds one.
func hasUnloadedMembers(of types.Type) bool {
	if methods, ok := of.Underlying().(*types.Interface); ok {
		for i := range methods.NumEmbeddeds() {
			if hasUnloadedMembers(methods.EmbeddedType(i)) {
				return true
			}
		}
	}
	return IsUnknown(of)
}

var repeated = regexp.MustCompile(` redeclared|other declaration of |^method .* already declared`)

// IsMistake says whether a type error is sure to be one with every import loaded. After
// `type M track.Metres`, go/types objects to `var m M = 3`. `around` is the function or the top-level
// spec that it's in, or nil.
func (p *Package) IsMistake(problem Problem, around ast.Node) bool {
	if strings.HasPrefix(problem.Message, "undefined: ") {
		return !p.unloaded[problem.Pos]
	}

	// go/types keeps the first of two declarations, which may not be the one that's built.
	if repeated.MatchString(problem.Message) {
		return true
	}

	switch around := around.(type) {
	case *ast.FuncDecl:
		return !p.dependsOnUnloaded(around)
	case *ast.ValueSpec:
		return !p.unloaded[around.Names[0].Pos()]
	case *ast.TypeSpec:
		return !p.unloaded[around.Name.Pos()]
	}
	return true
}

// IsUnknownName is true of `track.Metres` or `track.Scaled[int]`, and of any name in a key of another
// package's literal, where go/types doesn't look. Such a name may be a type's.
func (p *Package) IsUnknownName(e ast.Expr) bool {
	switch e := uninstantiated(e).(type) {
	case *ast.Ident:
		return p.Info.Uses[e] == nil
	case *ast.SelectorExpr:
		prefix, isName := e.X.(*ast.Ident)
		_, isImport := p.Info.Uses[prefix].(*types.PkgName)
		return isName && (isImport || p.Info.Uses[prefix] == nil) && p.Info.Uses[e.Sel] == nil
	}
	return false
}

// findUnloaded fills in p.unloaded, from the names that the latest check resolved.
func (p *Package) findUnloaded() {
	dependents := map[token.Pos][]*ast.Ident{}
	var pending []*ast.Ident
	for _, file := range p.Files {
		pending = append(pending, p.importedNames(file)...)
		eachDeclaration(file, func(definition ast.Node, names ...*ast.Ident) {
			eachName(definition, func(used *ast.Ident) {
				dependents[p.origin(used)] = append(dependents[p.origin(used)], names...)
			})
		})
	}

	p.unloaded = map[token.Pos]bool{}
	for at := 0; at < len(pending); at++ {
		if pos := pending[at].Pos(); !p.unloaded[pos] {
			p.unloaded[pos] = true
			pending = append(pending, dependents[pos]...)
		}
	}
}

// origin returns where this package declares a name, or else where the name itself is.
func (p *Package) origin(name *ast.Ident) token.Pos {
	if object := p.Info.Uses[name]; object != nil && object.Pkg() != nil && object.Pkg().Path() == Path {
		return object.Pos()
	}
	return name.Pos()
}

// importedNames returns the names in a file that may stand for something that isn't loaded.
func (p *Package) importedNames(file *ast.File) (names []*ast.Ident) {
	var hasDotImport, hasGuessedName bool
	for _, spec := range file.Imports {
		_, isOutlined := outlineSources[strings.Trim(spec.Path.Value, "\"`")]
		hasDotImport = hasDotImport || spec.Name != nil && spec.Name.Name == "."
		hasGuessedName = hasGuessedName || spec.Name == nil && !isOutlined
	}

	ast.Inspect(file, func(node ast.Node) bool {
		switch node := node.(type) {
		case *ast.Ident:
			if hasDotImport && node.IsExported() && p.Info.Uses[node] == nil && !p.isDeclared(node) {
				names = append(names, node)
			}
		case *ast.SelectorExpr:
			if prefix, ok := node.X.(*ast.Ident); ok && p.Info.Uses[node.Sel] == nil {
				_, isImport := p.Info.Uses[prefix].(*types.PkgName)
				if isImport || hasGuessedName && p.Info.Uses[prefix] == nil {
					names = append(names, prefix, node.Sel)
				}
			}
		}
		return true
	})
	return names
}

// isDeclared is false for an embedded field, whose name is also that of its type.
func (p *Package) isDeclared(name *ast.Ident) bool {
	field, isVariable := p.Info.Defs[name].(*types.Var)
	return p.Info.Defs[name] != nil && !(isVariable && field.Embedded())
}

// eachDeclaration visits the syntax that gives names their types or their constant values. It leaves
// out `:=`, since a function is refused if what's on the right isn't made of known integers.
func eachDeclaration(file *ast.File, visit func(definition ast.Node, names ...*ast.Ident)) {
	ast.Inspect(file, func(node ast.Node) bool {
		switch node := node.(type) {
		case *ast.FuncDecl:
			visit(node.Type, node.Name)
		case *ast.Field:
			visit(node.Type, node.Names...)
		case *ast.TypeSpec:
			visit(node, node.Name)
		case *ast.GenDecl:
			var definition *ast.ValueSpec // A constant with no value repeats the one before it.
			for _, spec := range node.Specs {
				if spec, ok := spec.(*ast.ValueSpec); ok {
					if definition == nil || spec.Type != nil || spec.Values != nil {
						definition = spec
					}
					visit(definition, spec.Names...)
				}
			}
		}
		return true
	})
}

func eachName(root ast.Node, visit func(*ast.Ident)) {
	ast.Inspect(root, func(node ast.Node) bool {
		if name, ok := node.(*ast.Ident); ok {
			visit(name)
		}
		return true
	})
}

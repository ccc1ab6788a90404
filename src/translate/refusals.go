package translate

import (
	"fmt"
	"go/ast"
	"go/token"
	"strings"
)

// A Refusal is the first thing in a function that the checker can't follow.
type Refusal struct {
	Position token.Position
	Reason   string
}

func (r reader) refuse(node ast.Node, why string) Refusal {
	return Refusal{r.Position(node.Pos()), fmt.Sprintf("`%s` %s", r.excerpt(node), why)}
}

// excerpt returns a node's source on one line, without its middle if it's long.
func (r reader) excerpt(node ast.Node) string {
	const endSize = 28
	source := r.Source(node)
	if len(source) <= 2*endSize+len(" ... ") {
		return OneLine(string(source))
	}
	return OneLine(string(source[:endSize])) + " ... " + OneLine(string(source[len(source)-endSize:]))
}

// OneLine makes source or a message fit to show in a row of the report.
func OneLine(text string) string {
	return strings.Join(strings.Fields(strings.ToValidUTF8(text, "")), " ")
}

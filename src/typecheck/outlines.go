package typecheck

import (
	"errors"
	"go/ast"
	"go/parser"
	"go/token"
	"go/types"
	"regexp"
	"strings"
)

// The parts of Go's library that integer routines use. With these, a report doesn't depend on
// whether Go is installed where it's made.
var outlineSources = map[string]string{
	"errors": `package errors
		func New(text string) error`,

	"fmt": `package fmt
		func Errorf(format string, a ...any) error
		func Sprintf(format string, a ...any) string`,

	"math": `package math
		const (
			MinInt8, MaxInt8, MaxUint8    = -1 << 7, 1<<7 - 1, 1<<8 - 1
			MinInt16, MaxInt16, MaxUint16 = -1 << 15, 1<<15 - 1, 1<<16 - 1
			MinInt32, MaxInt32, MaxUint32 = -1 << 31, 1<<31 - 1, 1<<32 - 1
			MinInt64, MaxInt64, MaxUint64 = -1 << 63, 1<<63 - 1, 1<<64 - 1
			bits                          = 32 << (^uint(0) >> 63)
			MinInt, MaxInt, MaxUint       = -1 << (bits - 1), 1<<(bits-1) - 1, 1<<bits - 1
		)`,

	"time": `package time
		type Duration int64
		const (
			Nanosecond  Duration = 1
			Microsecond          = 1000 * Nanosecond
			Millisecond          = 1000 * Microsecond
			Second               = 1000 * Millisecond
			Minute               = 60 * Second
			Hour                 = 60 * Minute
		)
		func (Duration) Abs() Duration
		func (Duration) Hours() float64
		func (Duration) Microseconds() int64
		func (Duration) Milliseconds() int64
		func (Duration) Minutes() float64
		func (Duration) Nanoseconds() int64
		func (Duration) Round(Duration) Duration
		func (Duration) Seconds() float64
		func (Duration) String() string
		func (Duration) Truncate(Duration) Duration`,
}

type outlines struct{ sizes types.Sizes }

// Import always fails, even when it returns an outline. go/types then takes the package to be
// incomplete, and gives a name that's missing from it an invalid type instead of an error.
func (o outlines) Import(path string) (*types.Package, error) {
	notLoaded := errors.New("imports aren't loaded")
	source, ok := outlineSources[path]
	if !ok {
		return types.NewPackage(path, usualName(path)), notLoaded
	}

	fset := token.NewFileSet()
	file, err := parser.ParseFile(fset, path, source, 0)
	if err != nil {
		panic(err)
	}
	config := types.Config{Sizes: o.sizes, IgnoreFuncBodies: true}
	outline, err := config.Check(path, fset, []*ast.File{file}, nil)
	if err != nil {
		panic(err)
	}
	return outline, notLoaded
}

var majorVersion = regexp.MustCompile(`\.v[0-9]+$|/v([2-9]|[1-9][0-9]+)$`)

// usualName returns "track" for "example.com/track/v2" or "example.com/go-track". A package whose
// path ends in "v1" is usually called that.
func usualName(path string) string {
	path = majorVersion.ReplaceAllString(path, "")
	return strings.TrimPrefix(path[strings.LastIndex(path, "/")+1:], "go-")
}

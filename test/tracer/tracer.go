//go:build ignore

// The functions that against_go.py's traced code calls. The program prints the lowest and highest
// value met under each name. The name N.wrong appears if operation N overflowed or panicked.
// What a call meets in its helpers isn't noted, but whatever goes wrong there counts against that call.
package main

import (
	"fmt"
	"math/big"
	"math/rand"
	"reflect"
)

type integer interface {
	int | int8 | int16 | int32 | int64 | uint | uint8 | uint16 | uint32 | uint64 | uintptr
}

type key struct {
	operation int
	part      string
}

var (
	met   = map[key]*[2]*big.Int{}
	ticks int
	luck  = rand.New(rand.NewSource(1))
	calls []int // The calls that are under way, from the outermost.
)

func wide[T integer](x T) *big.Int {
	if x < 0 {
		return big.NewInt(int64(x))
	}
	return new(big.Int).SetUint64(uint64(x))
}

func meet(operation int, part string, x *big.Int) {
	span := met[key{operation, part}]
	switch {
	case len(calls) > 0 && part != "wrong":
	case span == nil:
		met[key{operation, part}] = &[2]*big.Int{x, x}
	case x.Cmp(span[0]) < 0:
		span[0] = x
	case x.Cmp(span[1]) > 0:
		span[1] = x
	}
}

func wrongIf(isWrong bool, operation int) {
	if len(calls) > 0 {
		operation = calls[0]
	}
	if isWrong {
		meet(operation, "wrong", new(big.Int))
	}
}

func note[T any](name string, x T) T {
	notePart(0, name, x)
	return x
}

func notePart(n int, part string, x any) {
	eachInteger(reflect.ValueOf(x), func(value *big.Int) { meet(n, part, value) })
}

func eachInteger(x reflect.Value, visit func(*big.Int)) {
	switch {
	case x.Kind() == reflect.Array || x.Kind() == reflect.Slice:
		for i := 0; i < x.Len(); i++ {
			eachInteger(x.Index(i), visit)
		}
	case x.CanInt():
		visit(wide(x.Int()))
	case x.CanUint():
		visit(wide(x.Uint()))
	case x.Bool():
		visit(wide(1))
	default:
		visit(wide(0))
	}
}

// keepTo holds an argument of call n to the range that's declared for it.
func keepTo(n int, x any, low, high string) {
	least, _ := new(big.Int).SetString(low, 10)
	most, _ := new(big.Int).SetString(high, 10)
	eachInteger(reflect.ValueOf(x), func(value *big.Int) { wrongIf(value.Cmp(least) < 0 || value.Cmp(most) > 0, n) })
}

func follow(n int, call func()) {
	tick()
	calls = append(calls, n)
	call()
	calls = calls[:len(calls)-1]
}

// anyOf reads a package's variable, which other code may have changed since the last time.
func anyOf[T any](values []T) T { return values[luck.Intn(len(values))] }

func op[T, U integer](n int, operator string, x T, y U) T {
	a, b, exact := wide(x), wide(y), new(big.Int)
	meet(n, "left", a)
	meet(n, "right", b)
	wrongIf((operator == "/" || operator == "%") && y == 0 || len(operator) == 2 && y < 0, n)

	var result T
	switch operator {
	case "+":
		result, exact = x+T(y), exact.Add(a, b)
	case "-":
		result, exact = x-T(y), exact.Sub(a, b)
	case "*":
		result, exact = x*T(y), exact.Mul(a, b)
	case "/":
		result, exact = x/T(y), exact.Quo(a, b)
	case "%":
		result, exact = x%T(y), exact.Rem(a, b)
	case "<<":
		result = x << y // This has to panic first, or Lsh takes a negative count for a huge one.
		exact.Lsh(a, uint(min(y, 100)))
	case ">>":
		result, exact = x>>y, exact.Rsh(a, uint(min(y, 100)))
	}
	meet(n, "exact", exact)
	wrongIf(exact.Cmp(wide(result)) != 0, n)
	return result
}

func convert[T, U integer](n int, x U) T {
	meet(n, "left", wide(x))
	wrongIf(wide(T(x)).Cmp(wide(x)) != 0, n)
	return T(x)
}

func index[T integer](n int, i T, length int) T {
	meet(n, "left", wide(i))
	meet(n, "right", wide(length))
	wrongIf(i < 0 || uint64(i) >= uint64(length), n)
	return i
}

func element[E any, T integer](n int, slice []E, i T) E { return slice[index(n, i, len(slice))] }

// tick ends a call that loops for too long. What it met until then still counts.
func tick() {
	if ticks++; ticks > 1500 {
		panic("too long")
	}
}

func try(call func()) {
	defer func() { recover() }()
	ticks, calls = 0, nil
	call()
}

// The traced code has run by now, from its init functions.
func main() {
	for key, span := range met {
		if key.operation == 0 {
			fmt.Println(key.part, span[0], span[1])
		} else {
			fmt.Printf("%d.%s %v %v\n", key.operation, key.part, span[0], span[1])
		}
	}
}

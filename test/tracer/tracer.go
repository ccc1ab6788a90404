//go:build ignore

// The functions that against_go.py's traced code calls. The program prints the lowest and highest
// value met under each name. The name N.wrong appears if operation N overflowed or panicked.
package main

import (
	"fmt"
	"math/big"
	"math/rand"
	"reflect"
)

type integer interface {
	int | int8 | int16 | int32 | int64 | uint | uint8 | uint16 | uint32 | uint64 | uintptr
}

type key struct {
	operation int
	part      string
}

var (
	met   = map[key]*[2]*big.Int{}
	ticks int
	luck  = rand.New(rand.NewSource(1))
)

func wide[T integer](x T) *big.Int {
	if x < 0 {
		return big.NewInt(int64(x))
	}
	return new(big.Int).SetUint64(uint64(x))
}

func meet(operation int, part string, x *big.Int) {
	span := met[key{operation, part}]
	switch {
	case span == nil:
		met[key{operation, part}] = &[2]*big.Int{x, x}
	case x.Cmp(span[0]) < 0:
		span[0] = x
	case x.Cmp(span[1]) > 0:
		span[1] = x
	}
}

func wrongIf(isWrong bool, operation int) {
	if isWrong {
		meet(operation, "wrong", new(big.Int))
	}
}

func note[T any](name string, x T) T {
	noteValue(name, reflect.ValueOf(x))
	return x
}

func noteValue(name string, x reflect.Value) {
	switch {
	case x.Kind() == reflect.Array:
		for i := 0; i < x.Len(); i++ {
			noteValue(name, x.Index(i))
		}
	case x.CanInt():
		meet(0, name, wide(x.Int()))
	case x.CanUint():
		meet(0, name, wide(x.Uint()))
	case x.Bool():
		meet(0, name, wide(1))
	default:
		meet(0, name, wide(0))
	}
}

// anyOf reads a package's variable, which other code may have changed since the last time.
func anyOf[T any](values []T) T { return values[luck.Intn(len(values))] }

func op[T, U integer](n int, operator string, x T, y U) T {
	a, b, exact := wide(x), wide(y), new(big.Int)
	meet(n, "left", a)
	meet(n, "right", b)
	wrongIf((operator == "/" || operator == "%") && y == 0 || len(operator) == 2 && y < 0, n)

	var result T
	switch operator {
	case "+":
		result, exact = x+T(y), exact.Add(a, b)
	case "-":
		result, exact = x-T(y), exact.Sub(a, b)
	case "*":
		result, exact = x*T(y), exact.Mul(a, b)
	case "/":
		result, exact = x/T(y), exact.Quo(a, b)
	case "%":
		result, exact = x%T(y), exact.Rem(a, b)
	case "<<":
		result, exact = x<<y, exact.Lsh(a, uint(min(y, 100)))
	case ">>":
		result, exact = x>>y, exact.Rsh(a, uint(min(y, 100)))
	}
	meet(n, "exact", exact)
	wrongIf(exact.Cmp(wide(result)) != 0, n)
	return result
}

func convert[T, U integer](n int, x U) T {
	meet(n, "left", wide(x))
	wrongIf(wide(T(x)).Cmp(wide(x)) != 0, n)
	return T(x)
}

func index[T integer](n int, i T, length int) T {
	meet(n, "left", wide(i))
	meet(n, "right", wide(length))
	wrongIf(i < 0 || uint64(i) >= uint64(length), n)
	return i
}

func element[E any, T integer](n int, slice []E, i T) E { return slice[index(n, i, len(slice))] }

// tick ends a call that loops for too long. What it met until then still counts.
func tick() {
	if ticks++; ticks > 1500 {
		panic("too long")
	}
}

func try(call func()) {
	defer func() { recover() }()
	ticks = 0
	call()
}

// The traced code has run by now, from its init functions.
func main() {
	for key, span := range met {
		if key.operation == 0 {
			fmt.Println(key.part, span[0], span[1])
		} else {
			fmt.Printf("%d.%s %v %v\n", key.operation, key.part, span[0], span[1])
		}
	}
}

fn read(source: Str, int_bits: IntBits = 64) -> List<Function> {
  file = SourceFile { name: "a.go", contents: concat(["package p\n", source]) }
  GoSource.read_package([file], int_bits)
}

fn operations(source: Str) -> List<Text> {
  read(source).flat_map(function => function.operations.map(operation => {
    "{operation.position} {operation.kind} {operation.source}"
  }))
}

test "every kind of operation is listed, in the order of the source" {
  source = `
    func f(a [4]int, x int) int8 {
    x++
    x %= -x >> 1
    return int8(a[x-1] * x / 2)
    }
    `
  expect operations(source) == [
    "a.go:3:2 addition x++",
    "a.go:4:3 remainder x %= -x >> 1",
    "a.go:4:6 negation -x",
    "a.go:4:9 shift -x >> 1",
    "a.go:5:12 conversion int8(a[x-1] * x / 2)",
    "a.go:5:14 index a[x-1]",
    "a.go:5:16 subtraction x-1",
    "a.go:5:20 multiplication a[x-1] * x",
    "a.go:5:24 division a[x-1] * x / 2",
  ]
}

test "constants, bit masks, floats, strings and maps aren't listed" {
  source = `
    import "time"
    func f(x int, y float64, s string, m map[int]int) {
      _, _, _, _, _, _ = int8(1 + 2), 3 * time.Second, x & 7, y / y, s + s, m[x]
    }
    `
  expect operations(source).is_empty()
}

test "a long operation loses its middle" {
  expect operations("func f(x int) \{ x += min({"x, ".repeat(30)}x) }")
    == ["a.go:2:19 addition x += min(x, x, x, x, x, x, x ... , x, x, x, x, x, x, x, x, x)"]
}

test "a //line comment doesn't move an operation" {
  expect operations("func f(x int) \{\n//line b.go:90\nx++\n}") == ["a.go:4:2 addition x++"]
}

test "a method is named after its receiver" {
  functions = read(`type M int; type B[T any] struct{}; func (m M) A() {}; func (b *B[T]) C() {}`)
  expect functions.map(function => function.name) == ["M.A", "B.C"]
}

test "an error outside every function is refused" {
  expect read("func f( \{") fails InvalidSource { position: Position { line: 2, .. }, .. }
  expect read("\nconst c int8 = 128") fails InvalidSource { position: Position { line: 3, .. }, .. }
}

test "the width of int is the caller's choice" {
  source = `import "math"; const c int32 = math.MaxInt`
  expect read(source, 32).is_empty()
  expect read(source, 64) fails InvalidSource { .. }
}

test "the files of a package see each other" {
  files = [
    SourceFile { name: "a.go", contents: concat(["package p; const c = d"]) },
    SourceFile { name: "b.go", contents: concat(["package p; const d = 1; func f() \{}"]) },
  ]

  expect GoSource.read_package(files, 64).map(function => "{function.position}") == ["b.go:1:30"]
}

expect read(`import "example.com/track"; var start = track.Origin()`).is_empty()

import big

// Helpers

fn source_file(name: Str, source: Str) -> SourceFile {
  SourceFile { name, contents: concat([source]) }
}

// Reads declarations as the file a.go of a package p, where they start on line 2.
pub fn read(source: Str, int_bits: IntBits = 64) -> List<Function> {
  GoSource.read_package([source_file("a.go", "package p\n{source}")], int_bits)
}

fn operations(source: Str) -> List<Text> {
  read(source).flat_map(function => function.operations.map(operation => {
    "{operation.position} {operation.kind} {operation.source}"
  }))
}

// Returns why the last function is refused.
fn refusal(source: Str) -> Text {
  function = read(source).last() else return "no function"
  if function.body is :refused(found) { found.reason } else { "understood" }
}

fn refusals(source: Str) -> List<Text> {
  read(source).map(function => if function.body is :refused(found) { found.reason } else { "" })
}

fn is_refused_without_error(source: Str) -> Bool { refusal(source).starts_with("`") }

// Returns what each of f's inputs takes from its initializer, with "-" for nothing.
fn initial_ranges(functions: [Function]) -> Text {
  f = functions.first_where(function => function.name == "f") else panic("there's no f")
  :understood(code) = f.body else return "refused"
  code.variables
    .map(variable => variable.initial.map(found => "{found.least}..{found.greatest}") else "-")
    .join(" ")
}

// Returns what the package's variable v takes from its initializer.
fn initial_v(source: Str) -> Text {
  initial_ranges(read("import \"track\"\n{source}\nfunc f() \{ _ = v }"))
}

type Member = Int where 0 <= it < 6  // One of six functions that call each other.

// Go declarations that several tests share

const callable = `
  import "track"
  type (M int; Box[T any] struct{ M }; Getter interface{ Get() int }; Far track.Metres)
  var (m M; box Box[int]; getter Getter; value = one; far Far)
  func (m M) Get() int { return 1 }
  func (m *M) Reset() int { *m = 0; return 1 }
  func (b Box[T]) Size() int { return 1 }
  func (f Far) Get() int { return 1 }
  func one() int { return 1 }
  func generic[T any](x T) int { return 1 }
  func variadic(xs ...int) int { return 1 }
  `

// It ends inside f, so a test adds that function's body and its closing brace.
const formatting = `
  import ("fmt"; "track")
  type (Fault []int; Names []string; Reset []int; Twice []int; List[T any] []T; Cell int)
  func (f Fault) Error() string { return "" }
  func (n Names) String() string { return "" }
  func (r *Reset) String() string { return "" }
  func (t *Twice) String() string { return "" }
  func (t Twice) String() string { return "" }
  func (c Cell) String() string { return "" }
  func same(f Fault, far track.Metres) Fault { return f }
  func keep(_ Fault, _ any) {}
  func (l List[T]) GoString() string { return "" }
  var (table Fault; list List[int])
  func f(f Fault, names Names, reset Reset, twice Twice, cells []Cell, far track.Metres) error {
  `

const array_table = `
  type (M int; Row [2]M)
  func (m M) Get() M { m++; return m }
  func (m *M) Reset() int { *m = 0; return 0 }
  func (r Row) Copy() Row { r[0] = 0; return r }
  func (r *Row) Clear() { *r = Row{} }
  var v = [1]Row{{4, 8}}
  `

const slice_table = `
  type (M int; Steps []M)
  func (m *M) Reset() { *m = 0 }
  func (s Steps) Clear() { s[0] = 0 }
  func (s *Steps) Drop() { *s = nil }
  var v = Steps{4, 8}
  `

const sharing = """
  import ("fmt"; "slices"; "sort")
  type Steps []byte
  func (s Steps) First() byte \{ return s[0] }
  func (s Steps) Give(other []byte) \{ other[0] = s[0] }
  func (s Steps) String() string \{ s[0] = 0; return "" }
  func sum(s []byte) (t byte) \{ for ; len(s) > 0; s = s[1:] \{ t += s[0] }; return }
  func again(n int, s []byte) \{ if n > 0 \{ again(n-1, s[1:]) } }
  func move(to, from []byte) \{ to[0] = from[0] }
  func deep(s []byte) \{ move(s, nil) }
  func same(s []byte) []byte \{ return s }
  func named(s []byte) (r []byte) \{ r = s; return }
  func first[T any](s []T) T \{ return s[0] }
  func zero[T any](s []T) \{ s[0] = *new(T) }
  func least(s ...byte) byte \{ return s[0] }
  func all(rows ...[]byte) \{ for _, row := range rows \{ row[0] = 0 } }
  func assembly(s []byte)
  func twice(s []byte) \{}; func twice(s []byte) \{ s[0] = 0 }
  var (hook = sum; kept, Open []byte; line struct\{ s []byte })
  var v = []byte\{4, 8}
  """

// Reading a package

test "the files of a package see each other" {
  files = [
    source_file("a.go", "package p; const c = d"),
    source_file("b.go", "package p; const d = 1; func f() \{}"),
  ]

  expect GoSource.read_package(files, 64).map(function => "{function.position}") == ["b.go:1:30"]
}

test "a method is named after its receiver" {
  functions = read(`type M int; type B[T any] struct{}; func (m M) A() {}; func (b *B[T]) C() {}`)
  expect functions.map(function => function.name) == ["M.A", "B.C"]
}

test "the width of int is the caller's choice" {
  source = `import "math"; const c int32 = math.MaxInt`
  expect read(source, 32).is_empty()
  expect read(source, 64) fails InvalidSource { .. }
}

test "widths and constant values come from go/types" {
  [function] = read(`type M int16; const k = 1 << 3; func f(m M) M { return m * (k + 1) }`) else {
    panic("there's one function")
  }

  :understood(code) = function.body else panic("it's self-contained")
  expect code.blocks == [[:leave([2])]]
  expect code.expressions
    == [:variable(0), :constant(big.Integer.from_int(9)), :arithmetic(:multiply, :int16, 0, 1, 0)]
}

test "an error outside every function is refused" {
  expect read("func f( \{") fails InvalidSource { position: Position { line: 2, .. }, .. }
  expect read("\nconst c int8 = 128") fails InvalidSource { position: Position { line: 3, .. }, .. }
}

// Finding operations

test "every kind of operation is listed, in the order of the source" {
  source = `
    func f(a [4]int, x int) int8 {
    x++
    x %= -x >> 1
    return int8(a[x-1] * x / 2)
    }
    `
  expect operations(source) == [
    "a.go:3:2 addition x++",
    "a.go:4:3 remainder x %= -x >> 1",
    "a.go:4:6 negation -x",
    "a.go:4:9 shift -x >> 1",
    "a.go:5:12 conversion int8(a[x-1] * x / 2)",
    "a.go:5:14 index a[x-1]",
    "a.go:5:16 subtraction x-1",
    "a.go:5:20 multiplication a[x-1] * x",
    "a.go:5:24 division a[x-1] * x / 2",
  ]
}

test "constants, bit masks, floats, strings and maps aren't listed" {
  source = `
    import "time"
    func f(x int, y float64, s string, m map[int]int) {
      _, _, _, _, _, _ = int8(1 + 2), 3 * time.Second, x & 7, y / y, s + s, m[x]
    }
    `
  expect operations(source).is_empty()
}

test "a long operation loses its middle" {
  expect operations("func f(x int) \{ x += min({"x, ".repeat(30)}x) }")
    == ["a.go:2:19 addition x += min(x, x, x, x, x, x, x ... , x, x, x, x, x, x, x, x, x)"]
}

test "a //line comment doesn't move an operation" {
  expect operations("func f(x int) \{\n//line b.go:90\nx++\n}") == ["a.go:4:2 addition x++"]
}

test "a direct call to the package's own code is listed, wherever it is" {
  call = each(
    "one()",
    "(one)()",
    "m.Get()",
    "M.Get(3)",
    "m.Reset()",
    "box.Get()",
    "box.Size()",
    "far.Get()",
    "generic(1)",
    "generic[int](1)",
    "generic(track.Limit)",
    "variadic(1, 2)",
  )
  place = each("var v = #", "func f() \{ defer # }", "func f() \{ _ = func() \{ # } }")
  listed = operations("{callable}\n{place.replace("#", call)}")
  expect listed.size == 1 and listed[0].ends_with(" call {call}")
}

expect operations("{callable}\nvar v = track.Table\{one(): 1}") == ["a.go:12:24 call one()"]

test "a call in a key of another package's literal is listed if it's the package's own" {
  expect operations("{callable}\nvar v = track.Table\{m.Get(): 1}") == ["a.go:12:26 call m.Get()"]

  keys = "track.Table\{one(): 1, track.One(): 2, x.Get(): 3}"
  expect operations("{callable}\nfunc f(one func() int, x M) \{ _ = {keys} }")
    == ["a.go:12:78 call x.Get()"]
}

test "no other call is listed" {
  call = each("value()", "getter.Get()", "Getter.Get(m)", "track.One()", "one := value; one()")
  expect operations("{callable}\nfunc f() \{ {call} }").is_empty()
}

test "an initializer is reported if it may convert or shift into a type that isn't loaded" {
  initializer =
    each("= track.Metres(total)", "= track.Table\{int8(total): 1}", "track.Metres = 1.0 << total")
  functions = read("import \"track\"; var total int64; var short {initializer}")
  expect functions.map(function => function.name) == ["var short"]
  expect functions[0].body is :refused(_)
}

test "an initializer isn't reported for a call that can't be a conversion of a number" {
  call = each(
    "track.Load(name)",
    "track.Load(3)",
    "track.Load(n, n)",
    "line.Load(n)",
    "same(n)",
    "float64(n)",
  )
  source = """
    import "track"
    var (name string; n int; line track.Line; same func(int) int)
    var loaded = {call}
    """
  expect read(source).is_empty()
}

// What's followed, and what's refused

test "what the checker can't follow is refused, with the reason" {
  expect refusal(`var g func() int; func f() int { return g() + 1 }`)
    == "`g()` is a call, so the function isn't self-contained"
  expect refusal(`var n int; func f() { n++ }`)
    == "`n` is changed, so the function isn't self-contained"
  expect refusal(`func f(x float64) int { return int(x) }`) == "`x` isn't known to be an integer"
  expect refusal(`func f(x int) { p := &x; *p = 1 }`) == "`&x` isn't supported"
  expect refusal(`func f(x int) { defer func() { x++ }() }`)
    == "`defer func() \{ x++ }()` isn't supported"
  expect refusal(`func f[T ~int](x T) T { return x + 1 }`) == "`x` isn't known to be an integer"
  expect refusal(`func f() { again: goto again }`) == "`goto again` isn't supported"
  expect refusal(`func f(s string) { for range s {} }`) == "`s` isn't known to be an integer"
  expect refusal(`func f() { for range "ab" {} }`) == "`\"ab\"` isn't known to be an integer"
  expect refusal(`func f() int { return y }`) == "type error: undefined: y"
  expect refusal(`func f() int { return }`)
    == "type error: not enough return values have () want (int)"
  expect refusal(`func f(x int) int`).contains("body")
  expect refusal(`var a = 1; var b = a + 1`) == "it's outside any declared function"
}

test "whatever could share or compare whole arrays is refused" {
  body = each(
    "s[0] = 1",
    "s = s",
    "t := s; _ = t",
    "table[0] = 1",
    "_ = a[:]",
    "_ = p[0]",
    "for range p \{}",
    "_ = a == a",
    "switch a \{ case a: }",
    "for a[0] = range 3 \{}",
    "_ = []int\{1}[0]",
    "_ = m[0]",
  )
  found =
    refusal("var table [2]int; func f(s []int, a [2]int, p *[2]int, m map[int]int) \{ {body} }")
  expect found != "understood" and not found.starts_with("type error")
}

test "only a duration's own whole units are followed" {
  call = each("d.Seconds()", "d.Abs()", "p.Milliseconds()", "s.Milliseconds()", "i.Milliseconds()")
  source = """
    import "time"
    type (S struct\{ time.Duration }; I interface\{ Milliseconds() int64 })
    func f(d time.Duration, p *time.Duration, s S, i I) \{ _ = {call} }
    """
  expect is_refused_without_error(source)
}

test "a function may return an error, panic, and ignore parameters of other types" {
  source = `
    import ("errors"; "fmt")
    var errFast = errors.New("fast")
    func a(name string, x int) (int, error) { return x, errFast }
    func b(x int) (int, error) { return 0, fmt.Errorf("%d is too fast", x+1) }
    func c(x int) (y int, err error) { return }
    func d(x int) int { panic(fmt.Sprintf("%d", x)) }
    `
  expect read(source).all(function => function.body is :understood(_))
}

test "any other use of an error is refused" {
  body = each("shared = err", "_ = err == shared", "_ = err.Error()", "_ = &err", "_ = s == nil")
  expect is_refused_without_error("var shared error; func f(err error, s []int) \{ {body} }")
}

test "a package's variable is an input even if it's only read for a message" {
  source = `import "fmt"; var limit int8; func f() error { return fmt.Errorf("over %d", limit) }`
  expect read(source)[0].body is :understood(code) and code.variables.map(v => v.name) == ["limit"]
}

// Calls

test "a name that hides a built-in function is a call" {
  expect refusal(`var min func(a, b int) int; func f(x int) int { return min(x, 1) }`)
    == "`min(x, 1)` is a call, so the function isn't self-contained"
}

test "generic and variadic helpers, values, interfaces and other packages aren't followed" {
  call = each("generic(1)", "box.Size()", "variadic(1)", "value()", "getter.Get()", "track.One()")
  expect refusal("{callable}\nfunc f() \{ {call} }")
    == "`{call}` is a call, so the function isn't self-contained"
}

test "a call is refused if its receiver, an argument or its result can't be followed" {
  helpers = `func (m *M) Peek() any { return m }; func same(s []int) []int { return s }`
  body = each("box.Get()", "p.Get()", "x.Peek()", "same(nil)", "same(same(s))", "_ = same(s)[0]")
  expect is_refused_without_error("{callable}\n{helpers}; func f(x M, p *M, s []int) \{ {body} }")
}

test "several results are refused if one that's used doesn't hold integers" {
  helpers = `func two() (int, []int) { return 1, nil }; func both(n int, s []int) {}`
  body = each("n, s := two(); _, _ = n, s", "both(two())")
  expect refusal("{helpers}; func f() \{ {body} }")
    == "`two()` returns a value that isn't known to be an integer"
}

test "a call with the wrong number of values is refused, even beside a type that isn't loaded" {
  call = each("g(far)", "g(far, 1, 2)", "g(1, two())", "_ = 1 + two()", "_ = two() > 0")
  source = `
    import "track"
    var far track.Metres
    func g(_ any, n int) {}
    func two() (int, track.Metres) { return 1, far }
    `
  expect refusal("{source}\nfunc f() \{ {call} }") != "understood"
}

test "a function that can call itself is refused, and so are its callers" {
  source = `
    type M int
    func top(m M) bool { return caller(m) }
    func (m M) Even() bool { return m == 0 || odd(m - 1) }
    func odd(m M) bool { return scaled(1) > 0 && m.Even() }
    func caller(m M) bool { return m.Even() }
    func scaled(x float64) int { return int(x) }
    `
  expect refusals(source) == [
    "`caller(m)` calls caller, which isn't analyzed",
    "`odd(m - 1)` is recursive",
    "`m.Even()` is recursive",
    "`m.Even()` calls M.Even, which isn't analyzed",
    "`x` isn't known to be an integer",
  ]
}

test "recursion is found through code that isn't followed" {
  expect refusals(`func f() { g() }; func g() { defer f() }`)
    == ["`g()` is recursive", "`defer f()` isn't supported"]
}

test "a function is called recursive just when its calls lead back to it" (
  calls: List<(Member, Member)>,
) {
  var bodies = List<Text>.filled(6, ""), reaches = [[false; 6]; 6]
  for (caller, helper) in calls {
    bodies[caller].add("f{helper}(); ")
    reaches[caller][helper] = true
  }

  for via in 0..6 {
    for from in 0..6 {
      for to in 0..6 {
        if reaches[from][via] and reaches[via][to] { reaches[from][to] = true }
      }
    }
  }

  source = List.filled_by(6, n => "func f{n}() \{ {bodies[n]} _ = 1.5 }").join("\n")
  for n, reason in refusals(source) {
    first = calls.first_where(call => call.0 == n and reaches[call.1][n])
    expect match first {
      some((_, helper)) => reason == "`f{helper}()` is recursive"
      none => not reason.ends_with("is recursive")
    }
  }
}

// Formatted slices

test "the reason points at a slice that may be changed as it's formatted" {
  (statement, slice) = each(
    ("return f", "f"),
    ("return error(f)", "f"),
    ("var _ error = f", "f"),
    ("panic(f)", "f"),
    ("keep(f, table)", "table"),
    (`_ = fmt.Errorf("%v %v", far, same(f, far))`, "same(f, far)"),
    (`_ = fmt.Errorf("%v", f[1:])`, "f[1:]"),
    (`_ = fmt.Errorf("%v", names)`, "names"),
    (`_ = fmt.Errorf("%v", twice)`, "twice"),
    (`_ = fmt.Errorf("%v", list)`, "list"),
  )
  expect refusal("{formatting}{statement}; return nil }")
    == "`{slice}` may be changed by a method that formats it"
}

test "a slice is followed if fmt can't run a method on it" {
  statement = each(
    `_ = fmt.Errorf("%d %d", f[0], len(f))`,
    `_ = fmt.Errorf("%v %v", reset, cells)`,
    `_ = same(f, far)`,
    `_ = f.Error()`,
    `keep(f, cells)`,
  )
  expect refusal("{formatting}{statement}; return nil }") == "understood"
}

// Nothing is guessed about a package that isn't loaded

test "a constant from a package that isn't loaded is never guessed" {
  use = each("track.Limit", "limit", "typed", "len(table)")
  source = `import "track"; const limit = track.Limit; const typed int = track.Limit; var table [track.Limit]int`
  expect refusal("{source}; func f(x int) int \{ return x + {use} }") != "understood"
}

test "an operation on a constant that isn't loaded is refused wherever it's written" {
  body = each(
    "const c = track.Limit + 1",
    "const (a, b = 1, track.Limit + 1; c, d)",
    "_ = [2]int\{track.Limit + 1: 3}",
  )
  expect refusal("import \"track\"; func f() \{ {body} }")
    == "`track.Limit + 1` isn't known to be a constant"
}

test "nothing is worked out from a constant that isn't loaded, even if it's given a type" {
  constants = `
    const typed int = track.Limit
    const name string = track.Name
    const least int = max(1, typed)
    const isLarge bool = min(9, least) > 3
    const (first int = track.Limit + iota; second)
    type Row [typed]int
    `
  use = each(
    "typed > 3",
    "max(1, typed)",
    "len(name)",
    "least == 1",
    "isLarge == false",
    "second == 0",
    "len(Row\{})",
  )
  expect is_refused_without_error("import \"track\"\n{constants}\nfunc f() \{ _ = {use} }")
  expect is_refused_without_error("import \"track\"\nfunc f() \{\n{constants}\n_ = {use} }")
}

test "a constant isn't guessed where a later line repeats its expression" {
  source = `
    import "track"
    const limit = track.Limit
    func f() bool { const (limit int = max(1, limit); next); return limit > 3 }
    `
  expect is_refused_without_error(source)
}

test "the length of an array isn't guessed from a key that isn't loaded" {
  declarations = `
    import "track"
    const typed int = track.Red
    var speeds = [...]int{track.Red: 0, track.Green: 80}
    var same = speeds
    const count = len(speeds)
    type Row [count]int
    `
  use = each(
    "speeds[0]",
    "same[0]",
    "count",
    "Row\{}[0]",
    "[...]int\{track.Red: 3}[0]",
    "len([...]int\{max(1, typed): 3})",
  )
  expect is_refused_without_error("{declarations}\nfunc f() int \{ return {use} }")
}

test "what doesn't depend on a constant that isn't loaded is still followed" {
  source = `
    import "track"
    const small, large int8 = 1, track.Limit
    var fixed = [2]int{track.Red: 0, track.Green: 80}
    var listed = [...]int{track.Slow, track.Fast}
    var start int = track.Origin()
    var rows = [...][2]int{track.Red: {0, 1}, 1 + 1: {2, 3}}
    func f() (int8, int) { return small, fixed[0] + listed[1] + start }
    `
  expect refusal(source) == "understood"
  expect read(source)[0].body is :understood(code) and code.variables.size == 3
}

test "the width of a type from a package that isn't loaded is never guessed" {
  function = each(
    "(n uint) track.Metres \{ return 1 << n }",
    "(m track.Metres) \{ m++ }",
    "(x int) \{ _ = track.Metres(x) }",
  )
  expect refusal("import \"track\"; func f{function}") != "understood"
}

test "the width of an argument isn't guessed if its parameter's type isn't loaded" {
  source = `import "track"; func g(m track.Metres) {}; func f(n uint) { g(1 << n) }`
  expect refusal(source) != "understood"
}

// If its type isn't loaded, nothing keeps a constant within 64 bits.
expect refusal(`import "track"; func f() { var _ track.Ratio = 1 << 64 }`)
  == "`1 << 64` isn't known to be an integer"

// go/types reports no mismatch when one of the values has a type that it doesn't know.
expect refusal(`import "track"; func f(x int) { x = 1, 2, track.Limit }`)
  == "`x = 1, 2, track.Limit` isn't supported"

test "a field isn't guessed if an embedded type that isn't loaded may hide it" {
  declarations = `
    import "track"
    type Defaults struct{ Limit int8; Speeds [2]int }
    type Local struct{ Defaults }
    type Line struct{ track.Base; Local }
    var line Line
    var limit = line.Limit
    `
  use = each("int16(limit)", "len(line.Speeds)", "len(given.Speeds)")
  expect is_refused_without_error("{declarations}\nfunc f(given Line) \{ _ = {use} }")
}

test "a method is our own where no imported type is embedded above it" {
  fields = each(
    "Options; base track.Base",
    "Options; Far",
    "Options; *Train",
    "Options; *Chain[int]",
    "Options; Loop",
  )
  source = """
    type (defaults struct\{}; Options struct\{ defaults }; Far struct\{ track.Base }; Train struct\{ {fields} })
    type (Chain[T any] struct\{ *Chain[int] }; Loop interface\{ Next() Loop })
    func (defaults) Apply([]int) \{}
    func same[T any](x T) T \{ return x }
    func g() \{ t := Train\{}; t.Apply(v); same(t).Apply(v) }
    var v = []int\{4, 8}
    """
  expect initial_v(source) == "4..8 2..2"
}

test "a deep method isn't trusted on a variable that's declared with an import in its type" {
  source = `
    type (defaults struct{}; Options struct{ defaults }; Train struct{ Options; base track.Base })
    func (defaults) Apply([]int) {}
    func g() { var t Train; t.Apply(v) }
    var v = []int{4, 8}
    `
  expect initial_v(source) == "- 2..2"
}

test "a type argument isn't guessed from a constant if a type that isn't loaded may decide it" {
  signature =
    each("[T any](list track.List[T], first T)", "[S track.Slice[T], T any](list S, first T)")
  source = """
    import "track"
    func sum{signature} T \{ return first }
    var total = sum([]uint64\{1 << 63}, 0)
    func f() int64 \{ return int64(total) }
    """
  expect is_refused_without_error(source)
}

test "the operand of len is run if it has a call, even one that isn't loaded" {
  source = `import "track"; func f(a [2][3]int, x int) int { return len(a[track.Row(x + 1)]) }`
  expect operations(source).size == 2 and is_refused_without_error(source)
}

test "the operand of len is run if it has a receive, or a built-in call that isn't constant" {
  index = each("min(x + 1, track.Limit)", "x / len(track.Items)", "x + <-track.Updates")
  source = "import \"track\"; func f(a [2][3]int, x int) int \{ return len(a[{index}]) }"
  expect operations(source).size == 2 and is_refused_without_error(source)
}

test "a call inside len is a call, even with no operation around it" {
  body = each("_ = len([2]int\{track.Reset()})", "panic(len([2]int\{track.Reset()}))")
  expect is_refused_without_error("import \"track\"; func f() \{ {body} }")
}

// Telling a mistake from a use of a package that isn't loaded

test "valid Go that uses a package that isn't loaded is never a mistake outside a function" {
  declarations = each(
    `import "track"; type M track.Metres; var limit M = 3`,
    `import "track"; type M track.Metres; const (first = M(iota); second)`,
    `import "track"; type Line struct{ track.Base }; var line Line; var limit = line.Limit`,
    `import "track"; var g = func(key int) track.Table { k := key; return track.Table{k: 1} }`,
    `import . "track"; var start = Origin()`,
    `import "example.com/track-data"; var start = trackdata.Origin()`,
  )
  expect refusal("{declarations}; func f(x int) int \{ return x + 1 }") == "understood"
}

test "valid Go that uses a package that isn't loaded isn't blamed for a type error" {
  source = each(
    `import "track"; type M track.Metres; func f() M { return 3 }`,
    `import "track"; type Line struct{ track.Base }; func f(line Line) int { return line.Limit }`,
    `import . "track"; func f() int { return Limit }`,
  )
  expect refusal(source).starts_with("it can't be checked without its imports: ")
}

expect read(`import "example.com/track"; var start = track.Origin()`).is_empty()

test "an import's name leaves out its version" {
  path = each("example.com/track/v2", "gopkg.in/track.v1", "example.com/go-track/v10")
  expect read("import \"{path}\"; var start = track.Origin()").is_empty()
  expect read(`import "example.com/track/v1"; var start = v1.Origin()`).is_empty()
}

test "the items of a type that isn't loaded can leave out their own types" {
  expect read(`import "track"; var a, b = track.Route{{1, 2}}, [track.Size][1][1]int{0: {{1}}}`)
    .is_empty()
  expect read(`var a = [1]int{{1}}`) fails InvalidSource { .. }
}

test "a real mistake is reported where a guess would be hidden" {
  mistake = each("const c int = missing", "var a = [...]int\{missing: 1}")
  expect read(mistake) fails InvalidSource { message: "undefined: missing", .. }
}

test "a missing name or a repeated one is a mistake, even beside a package that isn't loaded" {
  mistake = each(
    `import "track"; var start = track.Origin(Missing)`,
    `import . "track"; var start = Origin(missing)`,
    `import "track"; var speeds = [2]int{track.Slow}; var speeds = [4]int{track.Fast}`,
    `import "track"; type M track.Metres; var limit M; const large int8 = 128`,
  )
  expect read(mistake) fails InvalidSource { .. }
}

expect refusal(`import "track"; func f() int { return track.Limit + y }`)
  == "type error: undefined: y"

// Functions that are declared once for each machine

test "every copy of a method has a type error, whatever its receiver" {
  receiver = each("Far", "Box[T]", "*Box[_]")
  source = "{callable}\n" + "func (x {receiver}) Step() \{}\n".repeat(3)
  expect refusals(source).last_items(3).all(reason => reason.starts_with("type error: "))
}

expect refusals(
  `type (M int; N int); func (M) _() {}; func (M) _() {}; func (M) a() {}; func (N) a() {}`
) == ["", "", "", ""]

test "a table keeps what no copy of a method can reach" {
  source = `type T #; var v = T{4, 8}; func (t T) Tune() { t[0] = 0 }; func (T) Tune() {}; func g() { v.Tune() }`
  expect initial_v(source.replace("#", "[2]int")) == "4..8"
  expect initial_v(source.replace("#", "[]int")) == "- 2..2"
}

test "a result's type isn't taken from one copy of a function, if another's differs" {
  (heading, call) = each(("step()", "step()"), ("(M) step()", "M(0).step()"))
  source =
    "type M int; func {heading} int8 \{ return 1 }; func {heading} # \{ return 2 }; var v = {call}"
  expect initial_v(source.replace("#", "int64")) == "refused"
  expect initial_v(source.replace("#", "(n int8)")) == "-"
}

// Ranges from initializers

test "a constant gives its value, however it's written" {
  expect initial_v(`var v uint64 = 1<<64 - 1`) == "18446744073709551615..18446744073709551615"
  expect initial_v(`var v int8 = (-1e2)`) == "-100..-100"
  expect initial_v(`var _, v = track.Limit, 'a'`) == "97..97"
  expect initial_v(`type On bool; var v On = 1 > 2`) == "0..0"
  expect initial_v(`var a [3]int; var v = len(a)`) == "3..3"
}

test "an array's range takes in every row, and all that's left out" {
  expect initial_v(`var v = [2][2]int8{{5, -3}, [2]int8{7, 1}}`) == "-3..7"
  expect initial_v(`var v = [2][2]int8{{5, 3}, {7}}`) == "0..7"
  expect initial_v(`var v = [2][2]int8{1: {-5, -3}}`) == "-5..0"
  expect initial_v(`var v = ([4]int8{})`) == "0..0"
  expect initial_v(`type T [2]bool; var v T = [...]bool{true, 1 < 2}`) == "1..1"
  expect initial_v(`var v = [2]int8{track.Red: 4, track.Green: 8}`) == "4..8"
}

test "no other initializer gives a range" {
  source = each(
    `var v [2]int`,
    `var v = [0]int{}`,
    `var v = [2][0]int{}`,
    `var w = 1; var v = w`,
    `var w = [1]int{1}; var v = [2][1]int{{2}, w}`,
    `type T [1]int; var v = T([1]int{1})`,
    `func one() int { return 1 }; var v = one()`,
    `var v, ok = map[int]int{}[1]`,
    `var v int = track.Limit`,
    `const c int = track.Limit; var v = [2]int{1, max(1, c)}`,
    `var grid [2][2]int; var v = len(grid[track.Row()])`,
    `var v [3]int = [...]int{track.Red: 1}`,
    `var v = [2]int8{track.Red: 300}`,
    `var v = [2]int8{track.Red: int64(300)}`,
  )
  expect initial_v(source) == "-"
}

test "a slice's length reaches its highest index, and any gap counts as 0" {
  expect initial_v(`var v = []int8{3: 7, 9, 0: 1, 2, 3}`) == "1..9 5..5"
  expect initial_v(`var v = []int8{3: 7, 9, 0: 1, 2}`) == "0..9 5..5"
  expect initial_v(`var v = []int8{1e3: -7}`) == "-7..0 1001..1001"
  expect initial_v(`var v = [][2]int8{{5, 3}, {7, 1}, {2, 2}}`) == "1..7 3..3"
  expect initial_v(`var v = [][0]int8{{}, 2: {}}`) == "- 3..3"
}

test "a slice takes nothing unless its literal has elements, and is all known" {
  value = each(
    "nil",
    "[]byte\{}",
    "[]byte(\"ab\")",
    "make([]byte, 2)",
    "[]byte\{1, track.Limit}",
    "[]byte\{1, track.Red: 2}",
    "[]byte\{1<<63 - 1: 1}",
  )
  expect initial_v("var v []byte = {value}") == "- -"
}

test "a parameter or a local that hides a variable takes nothing from its initializer" {
  source = `var v, w = 1, 2; func f(v int) { _ = w; w := v; w++ }`
  expect initial_ranges(read(source)) == "- 2..2 -"
}

// Tables that may be changed

test "an array that may be changed takes nothing from its initializer" {
  change = each(
    "v = [1]Row\{}",
    "(v)[0][1] = 0",
    "_, (v[0]) = 1, Row\{}",
    "v[0][0] *= 9",
    "v[0][0]--",
    "v[0][0], _ = track.Both()",
    "for v[0][0] = range 3 \{}",
    "for _, v[0] = range track.Rows \{}",
    "select \{ case v[0] = <-make(chan Row): }",
    "p := &v; p[0][0] = 0",
    "track.Load(&(v[0][1]))",
    "clear(v[0][:])",
    "v[0].Clear()",
    "defer v[0][0].Reset()",
    "reset := v[0][0].Reset; reset()",
    "_ = track.Table\{v[0][0].Reset(): 1}",
    "_ = track.Table\{func() int \{ v[0][0] = 0; return 0 }(): 1}",
  )
  place = each("func g() \{ # }", "func init() \{ _ = missing; # }", "var _ = func() \{ # }")
  expect initial_v("{array_table}\n{place.replace("#", change)}") == "-"
}

test "an array that's only read or copied keeps its initializer's range" {
  use = each(
    "w := v; w[0][0] = 0",
    "var v [1]Row; v[0].Clear()",
    "var a [9]int; a[v[0][0]]++; _ = a[v[0][0]:]",
    "for _, row := range v \{ row.Clear() }",
    "v[0].Copy(); v[0][0].Get()",
    "track.Show(v, -v[0][0], track.Line.v)",
    "var line struct\{ v int }; line.v = 1",
    "_ = track.Table\{v[0][0]: v}",
  )
  expect initial_v("{array_table}\nfunc g() \{ {use} }") == "4..8"
}

test "an array keeps its range if its slices and pointers are only read" {
  helpers = `func (r *Row) First() M { return r[0].Get() }; func first(s []M) M { return s[0] }`
  use = each(
    "first(v[0][:])",
    "v[0].First()",
    "for range &v \{}",
    "p := &v[0]; p.Copy(); p.First()",
  )
  expect initial_v("{array_table}\n{helpers}\nfunc g() \{ {use} }") == "4..8"
}

test "a slice that may be replaced takes nothing from its initializer" {
  change =
    each("v = nil", "(v) = v[1:]", "for _, v = range track.Rows \{}", "track.Load(&v)", "v.Drop()")
  expect initial_v("{slice_table}\nfunc g() \{ {change} }") == "- -"
}

test "a slice whose elements may be changed keeps just its length" {
  change = each(
    "v[0] = 0",
    "(v[1:])[0]++",
    "v[0].Reset()",
    "p := &v[0]; *p = 0",
    "w := v; w[0] = 0",
    "v.Clear()",
    "clear(v)",
    "copy(v, Steps\{0})",
    "_ = append(v[:0], 0)",
    "track.Load(v)",
    "track.Shared = v",
    "track.Updates <- v",
    "_ = []Steps\{v}",
    "panic(v)",
    "len := Steps.Clear; len(v)",
  )
  expect initial_v("{slice_table}\nfunc g() \{ {change} }") == "- 2..2"
}

test "a slice that's only read keeps its initializer's ranges" {
  use = each(
    "m := v[0]; m.Reset()",
    "for _, m := range v[1:] \{ m++ }",
    "_ = v != nil && cap(v) > 1",
  )
  expect initial_v("{slice_table}\nfunc g() \{ {use} }") == "4..8 2..2"
}

test "a slice keeps its range if it only goes where it's read" {
  use = each(
    "sum(v)",
    "again(2, v[:1])",
    "move(nil, v)",
    "first(v)",
    "least(v...)",
    "Steps(v).First()",
    "Steps.Give(v, nil)",
    "w := v; var x = w[1:]; w = nil; sum(x)",
    "kept = v; sum(kept)",
    "p := &v[0]; _ = *p + 1",
    "a := [2]byte(v); a[0] = 0; _ = string(v)",
    "copy(kept, v); kept = append(kept, v...); kept[0] = 0",
    "_ = fmt.Errorf(\"%v\", v); fmt.Println(v)",
    "_ = slices.Contains(v, 4)",
  )
  expect initial_v("{sharing}\nfunc g() \{ {use} }") == "4..8 2..2"
}

test "a slice loses its range if it goes where it's changed, or out of sight" {
  use = each(
    "move(v, nil)",
    "deep(v)",
    "zero(v)",
    "all(v)",
    "same(v)",
    "named(v)",
    "assembly(v)",
    "twice(v)",
    "hook(v)",
    "Steps.Give(nil, v)",
    "Steps\{1}.Give(v)",
    "fmt.Println(Steps(v))",
    "fmt.Append(v[:0], 1)",
    "slices.Reverse(v)",
    "sort.Slice(v, nil)",
    "var a, b []byte; a[0] = 0; a = b; b = v",
    "kept = v; go func() \{ kept[0]++ }()",
    "Open = v",
    "line.s = v",
    "var x any = v; _ = x",
    "w := v; p := &w; (*p)[0] = 0",
    "(*[2]byte)(v)[0] = 0",
    "p := &v[0]; track.Seen[p] = true",
    "_ = track.Table\{func() int \{ w := v; w[0] = 0; return 0 }(): 1}",
    "w := v; _ = track.Table\{func() int \{ w[0] = 0; return 0 }(): 1}",
  )
  expect initial_v("{sharing}\nfunc g() \{ {use} }") == "- 2..2"
}

test "an exported variable may be changed by an importer, unless it's in main" {
  (name, expected) = each(("p", "- - -"), ("main", "3..3 4..4 1..1"))
  file = source_file("a.go", "package {name}; var V, S = 3, []int\{4}; func f() \{ _, _ = V, S }")
  expect initial_ranges(GoSource.read_package([file], 64)) == expected
}

test "a link is only to a package's variable, and not to a local of the same name" {
  source = "//go:linkname w\nvar v, w = []int\{4}, 1; func g() \{ w := v; _ = w[0] }"
  expect initial_v(source) == "4..4 1..1"
}

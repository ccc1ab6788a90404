# Reviews

## 2027-01-08, of 9bb41da
**Tried:** each kind of initializer, tables that are changed or shared, the order of initialization, the edges of division, shifts and negation, calls that can't return, and good and bad ranges, also with CR LF, a byte-order mark and a pipe. Files that are empty, cut short, linked, given twice or meant for different machines. The four random comparisons with Go, at three new seeds each, which all passed. For speed: 20,000 tables, a literal of 100,000 imported structs, 12 nested loops, 300 loops in a row and switches of up to 3,000 cases.

### Bugs, worst first
In the first three, the report calls a division safe and exits with 0, and `go run` panics at that division with "integer divide by zero". Each needs unusual code.

**1. A table that's changed keeps its initializer's range, if an embedded imported struct hides a method.** With `module m`, track/t.go has `type Base struct{}` and `func (Base) Apply(s []int32) { s[0] = 0 }`. p.go is:

    package main
    import "m/track"
    var decel = []int32{50, 70}
    type defaults struct{}
    func (defaults) Apply(s []int32) {}
    type Options struct{ defaults }
    type Train struct { track.Base; Options }
    func Stop(v int32) int32 { return v / decel[0] }
    func main() { t := Train{}; t.Apply(decel); println(Stop(100)) }

- Run: `main p.go -f Stop`
- Right: `decel` is `(none declared)` and the division is unproven, since Go runs `track.Base.Apply`, and README.md counts passing a slice to another package as a change. That's the report with `var t Train` in place of `t := Train{}`.
- Seen: `decel  50..70 (from its initializer)`, and the division is safe, against rules 1 and 3. Without `-f`, `t.Apply(decel)` is also listed as a call to the package's own code.

**2. A method that's declared once for each machine is taken from whichever file comes first.** All three files are in package main:

    // p.go
    type Metres int32
    func Pace(m Metres) int32 { return 3600 / m.Step() }
    func main() { println(Pace(1)) }
    // step_arm.go
    func (m Metres) Step() int32 { return 4 }
    // step_other.go, under //go:build !arm
    func (m Metres) Step() int32 { return 0 }

- Run: `main *.go -f Pace`
- Right: Pace isn't analyzed, or there's no report. Build constraints are ignored, so the checker can't tell which Step is built (rules 1, 3 and 4). If Step is a plain function, Pace is indeed not analyzed.
- Seen: `3600 / 4 = 900 fits int32`, all safe, and no word of the second Step. Without `-f`, the second Step is reported as a type error, but Pace is still all safe.
- Tables go wrong too. Given `var decel = Rates{50, 70}` and a call of `decel.Tune()`, where the first `func (r *Rates) Tune()` is empty and the second does `r[0] = 0`, the row says `50..70 (from its initializer)`.

**3. A slice keeps its range after its own `String` method has changed it.**

    type Profile []int32
    func (p Profile) String() string {
        for i := range p { p[i] /= 10 }
        return fmt.Sprint([]int32(p))
    }
    func Time(p Profile) (int32, error) {
        var warning error
        if p[0] < 10 { warning = fmt.Errorf("slow profile %v", p) }
        return 3600 / p[0], warning
    }

- Run: `main p.go -f Time -r Time.p=5..320 -r 'Time.len(p)=1..8'`
- Right: Time isn't analyzed, or its division is unproven, since `Time(Profile{5})` is in range and divides by 0 (rules 1 and 3). The settled limit on formatting methods excuses the method's operations, but this one is Time's own.
- Seen: `safe  division  3600 / (5..320) = 11..720 fits int32`. Without `-f`, String is reported as not analyzed, but Time's section is the same.

**4. A range for an `init` is refused if the package has another `init` that doesn't read that variable.**

    var limit int32
    func init() { if limit*2 > 100 { panic("limit") } }
    func init() {}

- Run: `main p.go -r init.limit=0..40`
- Right: the first `init` is reviewed with 0..40 (rule 7). With no range, its section has the row `input  limit`, so the input exists.
- Seen: `init has no integer input limit`, exit code 2 and no report.

### For the owner to decide
These are documented or arguable, but could hurt.
- **A range that's declared for a helper's table also holds for its callers, whose sections don't show it.** Take `var rate = [2]int32{0, 70}`, a `Step(v)` that returns `v / rate[0]` and a `Caller()` that returns `Step(100)`. With `-r Step.rate=1..70`, Caller has no input row and reads `safe  Step(100) = 1..100`, though it always divides by 0. The ticket says both "for that function alone" and "whoever calls it". Should the caller's section name the range that it rests on?
- **Leaving out a file can turn unproven into safe, with no warning.** If another file has `func init() { decel[0] = 0 }`, then `v / decel[0]` is unproven with that file and safe without it.
- **Slicing in an initializer passes in silence.** `var n = 9; var head = []int{1, 2}[:n]` gives no section and exit code 0, and Go panics as it starts. Slicing isn't a listed operation, but inside a function it's reported as not analyzed. Does rule 4 cover it?
- **With `-f`, a formatting method isn't shown at all.** A function that returns `fmt.Errorf("%v", M(0))` exits with 0 even if M's `String` divides by its receiver. That's the settled limit, but the method's own section is then left out too.
- **One large loop can take minutes,** as README.md warns. A loop over a switch of 800 cases, each adding to its own counter, took 3.5 minutes. With one counter, 3,000 cases took 35 s.

## 2027-01-08, of 6be2d3a
The code is the same as in the review above, so its four bugs are still open. This one looked elsewhere, and found no new way to a range that leaves out a value.

**Tried:**
- Real code: 706 packages of Go 1.26's library and commands, with their in-package tests, and the 3,339 files of Go's own test suite. Every package, and every file that's marked to compile or run, got a report. Nothing crashed, and the slowest took 6 s.
- 321 of the library's functions, each run by Go on 25 sets of arguments and compared with the report for those arguments. The results differed only where Go's compiler replaces a function's body, as it does for `bits.Add64`.
- Shadowed names, untyped shifts, swapped results, labels and `fallthrough`. 30 statements with a call that can't return, to see that Go keeps the order that the checker assumes. Tables that are changed through generics, method values, iterators, `select` and a type switch on an import.
- Odd numbers and encodings in ranges, odd file names, two packages at once, a linked or incomplete program, and a full or closed output.
- For speed: helpers with loops that are called in loops and from hundreds of places, large local tables, thousands of locals, and `--exact-passes 1000000`.

### Bugs, worst first
All three are false alarms: the exit code is 1 where it should be 0.

**1. An inner loop is widened before it has made 1,024 passes.**

    package p
    func Total(a [300][3]int32) (t int32) {
        for i := range a { for j := range a[i] { t += a[i][j] } }
        return
    }

- Run: `main p.go -r Total.a=0..2800`
- Right: the addition is safe, with `0..2520000`. README.md follows each loop for its first 1,024 passes, NOTES.md counts an inner loop's over all the outer ones, and that makes 900. One loop over a `[900]int32` gets that answer.
- Seen: `unproven`, with `(-2147483648..2147483647) + (0..2800)`. It's still unproven with `--exact-passes 1198`, and safe with 1199. A total over 32 passes inside 32, or over 1 inside 1,000, is unproven too.

**2. A table loses its initializer's range if an imported struct has a field of the same name.** With `module m`, track/t.go has `type Config struct{ Steps int }`. p.go is:

    package main
    import "m/track"
    var Steps = []uint8{30, 60, 80}
    func F(v uint8) uint8 { return v / Steps[0] }
    func main() { c := track.Config{Steps: 3}; println(c.Steps, F(90)) }

- Run: `main p.go -f F`
- Right: `Steps  30..80 (from its initializer)` and a safe division, as the ticket says. Nothing changes or shares the table, and a slice can't be a key, so `Steps:` can only name a field. That's the report with `track.Config{3}`.
- Seen: `Steps  0..255 (none declared)`, and `the divisor may be 0`.

**3. A type argument is listed as an index.**

    package main
    import "sync/atomic"
    var current = new(atomic.Pointer[int])
    func main() {}

- Run: `main p.go`
- Right: no operation and exit code 0, since `int` is a type and can't be an index. `var current atomic.Pointer[int]` rightly gets no section.
- Seen: a section `var current` that isn't analyzed, with `unproven  3:33  index  atomic.Pointer[int]`. No range can clear it.

### For the owner to decide
- **A ranges file whose lines end in CR alone is ignored in silence, if it starts with a comment.** Given `var rate = [2]int32{50, 70}` and an F that returns `v / rate[0]`, the file `# Trial␍F.rate = 0..70␍` gives `50..70 (from its initializer)`, a safe division and exit code 0. Such files are rare today, but should rules 4 and 7 have it refused?
- **Converting a slice to an array in an initializer passes in silence,** like the slicing in the review above. `var steps = []int32{30, 60, 80}; var first = [4]int32(steps)` gives no section and exit code 0, and Go panics as it starts. SPEC.md says that every conversion is marked, but may mean only those between integers.
- **A slice of imported constants has no known length.** After `var k = []int{track.A, track.B}`, `k[1]` is unproven, and `len(k)` is `(none declared)`. The ticket says that a slice's length is the literal's, and NOTES.md gives only an imported key as an exception.
- **Memory grows with the square of a switch's size, if each case has a local.** With cases like `case 7: d := x*8; return d+7`, 3,000 took 0.6 GB, 6,000 took 2.3 GB and 10,000 took 6.2 GB, in 7 s. README.md doesn't warn of it, and generated track data could be that large.
- **Many small loops in one function are slow too,** though README.md warns only of one large loop. With `for i := 0; i < x; i++ { s += K }` and a different K in each, 200 in a row took 2.4 s and 1,000 took 2.5 minutes.

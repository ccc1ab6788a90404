# Reviews

## 2027-01-08, of 9bb41da
**Tried:** each kind of initializer, tables that are changed or shared, the order of initialization, the edges of division, shifts and negation, calls that can't return, and good and bad ranges, also with CR LF, a byte-order mark and a pipe. Files that are empty, cut short, linked, given twice or meant for different machines. The four random comparisons with Go, at three new seeds each, which all passed. For speed: 20,000 tables, a literal of 100,000 imported structs, 12 nested loops, 300 loops in a row and switches of up to 3,000 cases.

### Bugs, worst first
In the first three, the report calls a division safe and exits with 0, and `go run` panics at that division with "integer divide by zero". Each needs unusual code.

**1. A table that's changed keeps its initializer's range, if an embedded imported struct hides a method.** With `module m`, track/t.go has `type Base struct{}` and `func (Base) Apply(s []int32) { s[0] = 0 }`. p.go is:

    package main
    import "m/track"
    var decel = []int32{50, 70}
    type defaults struct{}
    func (defaults) Apply(s []int32) {}
    type Options struct{ defaults }
    type Train struct { track.Base; Options }
    func Stop(v int32) int32 { return v / decel[0] }
    func main() { t := Train{}; t.Apply(decel); println(Stop(100)) }

- Run: `main p.go -f Stop`
- Right: `decel` is `(none declared)` and the division is unproven, since Go runs `track.Base.Apply`, and README.md counts passing a slice to another package as a change. That's the report with `var t Train` in place of `t := Train{}`.
- Seen: `decel  50..70 (from its initializer)`, and the division is safe, against rules 1 and 3. Without `-f`, `t.Apply(decel)` is also listed as a call to the package's own code.

**2. A method that's declared once for each machine is taken from whichever file comes first.** All three files are in package main:

    // p.go
    type Metres int32
    func Pace(m Metres) int32 { return 3600 / m.Step() }
    func main() { println(Pace(1)) }
    // step_arm.go
    func (m Metres) Step() int32 { return 4 }
    // step_other.go, under //go:build !arm
    func (m Metres) Step() int32 { return 0 }

- Run: `main *.go -f Pace`
- Right: Pace isn't analyzed, or there's no report. Build constraints are ignored, so the checker can't tell which Step is built (rules 1, 3 and 4). If Step is a plain function, Pace is indeed not analyzed.
- Seen: `3600 / 4 = 900 fits int32`, all safe, and no word of the second Step. Without `-f`, the second Step is reported as a type error, but Pace is still all safe.
- Tables go wrong too. Given `var decel = Rates{50, 70}` and a call of `decel.Tune()`, where the first `func (r *Rates) Tune()` is empty and the second does `r[0] = 0`, the row says `50..70 (from its initializer)`.

**3. A slice keeps its range after its own `String` method has changed it.**

    type Profile []int32
    func (p Profile) String() string {
        for i := range p { p[i] /= 10 }
        return fmt.Sprint([]int32(p))
    }
    func Time(p Profile) (int32, error) {
        var warning error
        if p[0] < 10 { warning = fmt.Errorf("slow profile %v", p) }
        return 3600 / p[0], warning
    }

- Run: `main p.go -f Time -r Time.p=5..320 -r 'Time.len(p)=1..8'`
- Right: Time isn't analyzed, or its division is unproven, since `Time(Profile{5})` is in range and divides by 0 (rules 1 and 3). The settled limit on formatting methods excuses the method's operations, but this one is Time's own.
- Seen: `safe  division  3600 / (5..320) = 11..720 fits int32`. Without `-f`, String is reported as not analyzed, but Time's section is the same.

**4. A range for an `init` is refused if the package has another `init` that doesn't read that variable.**

    var limit int32
    func init() { if limit*2 > 100 { panic("limit") } }
    func init() {}

- Run: `main p.go -r init.limit=0..40`
- Right: the first `init` is reviewed with 0..40 (rule 7). With no range, its section has the row `input  limit`, so the input exists.
- Seen: `init has no integer input limit`, exit code 2 and no report.

### For the owner to decide
These are documented or arguable, but could hurt.
- **A range that's declared for a helper's table also holds for its callers, whose sections don't show it.** Take `var rate = [2]int32{0, 70}`, a `Step(v)` that returns `v / rate[0]` and a `Caller()` that returns `Step(100)`. With `-r Step.rate=1..70`, Caller has no input row and reads `safe  Step(100) = 1..100`, though it always divides by 0. The ticket says both "for that function alone" and "whoever calls it". Should the caller's section name the range that it rests on?
- **Leaving out a file can turn unproven into safe, with no warning.** If another file has `func init() { decel[0] = 0 }`, then `v / decel[0]` is unproven with that file and safe without it.
- **Slicing in an initializer passes in silence.** `var n = 9; var head = []int{1, 2}[:n]` gives no section and exit code 0, and Go panics as it starts. Slicing isn't a listed operation, but inside a function it's reported as not analyzed. Does rule 4 cover it?
- **With `-f`, a formatting method isn't shown at all.** A function that returns `fmt.Errorf("%v", M(0))` exits with 0 even if M's `String` divides by its receiver. That's the settled limit, but the method's own section is then left out too.
- **One large loop can take minutes,** as README.md warns. A loop over a switch of 800 cases, each adding to its own counter, took 3.5 minutes. With one counter, 3,000 cases took 35 s.

import server/scenarios { CommandResult, run_command }

const distance = `
  package p

  func Distance(speed, seconds int32) int16 {
    metres := speed * seconds
    seconds = -metres
    return int16(metres / speed)
  }
  `

const calls = `
  package p

  func Twice(x int) int { return scaled(x + 1) }
  func Nothing() { scaled(1) }
  func double(x int) int { return x * 2 }
  var scaled = double
  `

const samples: [(Str, [u8])] = [
  ("distance.go", distance),
  ("calls.go", calls),
  ("ranges", "Distance.seconds = 1..60\n"),
]

// Runs the tool once, on a machine that has just these files.
fn run(files: [(Str, [u8])], arguments: Str) -> CommandResult {
  var finished: CommandResult? = none
  scenarios.run(main, autostart: false, files: files, () => { finished = run_command(arguments) })
  finished else panic("the scene has run")
}

fn refused(message: Str) -> CommandResult {
  CommandResult { exit_code: 2, stderr: "range-evidence: {message}\n" }
}

// The report, the options and the exit code

test "the report shows each range, and lists what's unproven" with scenarios {
  stdout = """
    Distance (distance.go:3)
      input     speed            int32  0..90
      input     seconds          int32  1..60
      assigned  seconds          int32  -5400..0
      local     metres (line 4)  int32  0..5400
      result    1                int16  0..5400
      safe      4:19  multiplication  speed * seconds        (0..90) * (1..60) = 0..5400 fits int32
      safe      5:13  negation        -metres                -(0..5400) = -5400..0 fits int32
      safe      6:15  conversion      int16(metres / speed)  0..5400 fits int16
      unproven  6:23  division        metres / speed         (0..5400) / (0..90) = 0..5400 but the divisor may be 0

    Not shown safe:
      distance.go:6:23: division `metres / speed`: (0..5400) / (0..90) = 0..5400 but the divisor may be 0

    Functions: 1 analyzed, 0 not analyzed. An int has 64 bits.
    Operations: 3 safe, 1 unproven.

    """
  expect run(samples, "distance.go --ranges ranges -r Distance.speed=0..90")
    == CommandResult { exit_code: 1, stdout }
}

test "it exits with 0 only if everything is safe" with scenarios {
  expect run(samples, "distance.go --ranges ranges -r Distance.speed=1..90").exit_code == 0
  expect run(samples, "distance.go --ranges ranges -r Distance.speed=1..900").exit_code == 1
  expect run(samples, "calls.go -f double -r double.x=0..9").exit_code == 0
  expect run(samples, "calls.go -f Nothing").exit_code == 1
}

test "an input with no range can be anything in its type" with scenarios {
  expect run(samples, "calls.go -f double --int-bits 32").stdout
    .contains("input   x  int  -2147483648..2147483647 (none declared)\n")
}

test "a result has the number that it has in the source" with scenarios {
  source = "package p\nfunc Limits() (string, int8, int8) \{ return \"Nord\", 30, 90 }"
  expect run([("limits.go", source)], "limits.go").stdout
    .contains("  result  2  int8  30\n  result  3  int8  90\n")
}

test "the operations of a function that isn't analyzed are unproven" with scenarios {
  stdout = """
    Twice (calls.go:3)
      not analyzed, because of line 3: `scaled(x + 1)` is a call, so the function isn't self-contained
      unproven  3:41  addition  x + 1  not analyzed

    Not shown safe:
      calls.go:3:32: Twice isn't analyzed: `scaled(x + 1)` is a call, so the function isn't self-contained

    Functions: 0 analyzed, 1 not analyzed. An int has 64 bits.
    Operations: 0 safe, 1 unproven.

    """
  expect run(samples, "calls.go -f Twice") == CommandResult { exit_code: 1, stdout }
}

test "an import or a type error stops only the code that depends on it" with scenarios {
  source = `
    package p

    import "m/track"

    const limit int32 = track.Limit

    var total int64
    var short = track.Metres(total)

    func Over(v int32) int32 { return v - limit }

    func Typo(v int32) int32 { return v + margin }

    func Half(v uint8) uint8 { return v / 2 }
    `
  stdout = """
    var short (p.go:8)
      not analyzed, because of line 8: `track.Metres(total)` may be a conversion, outside any declared function

    Over (p.go:10)
      not analyzed, because of line 10: `limit` isn't known to be an integer
      unproven  10:37  subtraction  v - limit  not analyzed

    Typo (p.go:12)
      not analyzed, because of line 12: type error: undefined: margin
      unproven  12:37  addition  v + margin  not analyzed

    Half (p.go:14)
      input   v  uint8  0..255 (none declared)
      result  1  uint8  0..127
      safe  14:37  division  v / 2  (0..255) / 2 = 0..127 fits uint8

    Not shown safe:
      p.go:8:13: var short isn't analyzed: `track.Metres(total)` may be a conversion, outside any declared function
      p.go:10:39: Over isn't analyzed: `limit` isn't known to be an integer
      p.go:12:39: Typo isn't analyzed: type error: undefined: margin

    Functions: 1 analyzed, 3 not analyzed. An int has 64 bits.
    Operations: 1 safe, 2 unproven.

    """
  arguments = "p.go"
  expect run([("p.go", source)], arguments) == CommandResult { exit_code: 1, stdout }
}

test "a mistake in the input gives no report" with scenarios {
  expect run([], "missing.go") == refused(`"missing.go": no such file or folder`)
  expect run([("broken.go", "package p\nfunc (")], "broken.go")
    == refused("broken.go:2:7: expected ')', found 'EOF'")
  expect run(samples, "calls.go -f Thrice") == refused("there's no function Thrice")
  expect run(samples, "calls.go --ranges ranges")
    == refused("ranges:1: there's no function Distance")
  expect run(samples, "calls.go -r double.y=1")
    == refused("--range double.y=1: double has no integer input y")
  expect run(samples, "calls.go --int-bits 16").exit_code == 2
  expect run([], "").exit_code == 2
}

test "a range that doesn't fit its input's type gives no report" with scenarios {
  source = `
    package p

    func Half(v uint8) uint8 { return v / 2 }
    `
  ranges = `
    # Line speed.
    Half.v = 0..320
    `
  expect run([("p.go", source), ("p.ranges", ranges)], "p.go --ranges p.ranges")
    == refused("p.ranges:2: v can only be 0..255")
}

test "an int and a uint have the width that's asked for" with scenarios {
  source = `
    package p

    func Millimetres(km int) int { return km * 1000000 }

    func Unsigned(km uint) uint { return 1000000 * km }
    `
  ranges = `
    # The longest route.
    Millimetres.km = 0..2148

    Unsigned.km = 0..2148  # The same.
    `
  stdout = """
    Millimetres (p.go:3)
      input   km  int  0..2148
      result  1   int  -2147483648..2147483647
      unproven  3:42  multiplication  km * 1000000  (0..2148) * 1000000 = 0..2148000000 may not fit int32

    Unsigned (p.go:5)
      input   km  uint  0..2148
      result  1   uint  0..2148000000
      safe  5:46  multiplication  1000000 * km  1000000 * (0..2148) = 0..2148000000 fits uint32

    Not shown safe:
      p.go:3:42: multiplication `km * 1000000`: (0..2148) * 1000000 = 0..2148000000 may not fit int32

    Functions: 2 analyzed, 0 not analyzed. An int has 32 bits.
    Operations: 1 safe, 1 unproven.

    """
  arguments = "p.go --ranges p.ranges --int-bits 32"
  expect run([("p.go", source), ("p.ranges", ranges)], arguments)
    == CommandResult { exit_code: 1, stdout }
}

// Operations, branches and loops

test "a negation may overflow, and a shift's count may be negative" with scenarios {
  source = `
    package p

    func Downhill(g int8) int8 { return -g }

    func Mask(n uint8) uint16 { return 1 << n }

    func Scale(v int32, n int8) int32 { return v >> n }
    `
  stdout = """
    Downhill (p.go:3)
      input   g  int8  -128..35
      result  1  int8  -128..127
      unproven  3:37  negation  -g  -(-128..35) = -35..128 may not fit int8

    Mask (p.go:5)
      input   n  uint8   0..15
      result  1  uint16  1..32768
      safe  5:38  shift  1 << n  1 << (0..15) = 1..32768 fits uint16

    Scale (p.go:7)
      input   v  int32  40..320
      input   n  int8   -1..2
      result  1  int32  10..320
      unproven  7:46  shift  v >> n  (40..320) >> (-1..2) = 10..320 but the count may be negative

    Not shown safe:
      p.go:3:37: negation `-g`: -(-128..35) = -35..128 may not fit int8
      p.go:7:46: shift `v >> n`: (40..320) >> (-1..2) = 10..320 but the count may be negative

    Functions: 3 analyzed, 0 not analyzed. An int has 64 bits.
    Operations: 1 safe, 2 unproven.

    """
  arguments = "p.go -r Downhill.g=-128..35 -r Mask.n=0..15 -r Scale.v=40..320 -r Scale.n=-1..2"
  expect run([("p.go", source)], arguments) == CommandResult { exit_code: 1, stdout }
}

test "a case falls through into the default" with scenarios {
  source = `
    package p

    func Limit(aspect uint8, v int16) int16 {
     switch aspect {
     case 0:
      return 0
     case 1:
      v /= 2
      fallthrough
     default:
      v -= 10
     }
     return v
    }
    `
  stdout = """
    Limit (p.go:3)
      input     aspect  uint8  1..2
      input     v       int16  60..320
      assigned  v       int16  20..310
      result    1       int16  20..310
      safe  8:5   division     v /= 2   (60..320) / 2 = 30..160 fits int16
      safe  11:5  subtraction  v -= 10  (30..320) - 10 = 20..310 fits int16

    Functions: 1 analyzed, 0 not analyzed. An int has 64 bits.
    Operations: 2 safe, 0 unproven.

    """
  arguments = "p.go -r Limit.aspect=1..2 -r Limit.v=60..320"
  expect run([("p.go", source)], arguments) == CommandResult { exit_code: 0, stdout }
}

test "a loop is widened only once it's past its exact passes" with scenarios {
  source = `
    package p

    func Nine(a int32) (s int32) {
     for range 9 {
      s += a
     }
     return s
    }

    func Ten(b int32) (t int32) {
     for range 10 {
      t += b
     }
     return t
    }

    func Reach(end int32) (x int32) {
     for x < end {
      x += 7
     }
     return x
    }
    `
  stdout = """
    Nine (p.go:3)
      input   a           int32  0..90
      local   s (line 3)  int32  0..810
      result  1           int32  0..810
      safe  5:5  addition  s += a  (0..720) + (0..90) = 0..810 fits int32

    Ten (p.go:10)
      input   b            int32  0..90
      local   t (line 10)  int32  -2147483648..2147483647
      result  1            int32  -2147483648..2147483647
      unproven  12:5  addition  t += b  (-2147483648..2147483647) + (0..90) = -2147483648..2147483737 may not fit int32

    Reach (p.go:17)
      input   end          int32  1000000
      local   x (line 17)  int32  0..1000006
      result  1            int32  1000000..1000006
      safe  19:5  addition  x += 7  (0..999999) + 7 = 7..1000006 fits int32

    Not shown safe:
      p.go:12:5: addition `t += b`: (-2147483648..2147483647) + (0..90) = -2147483648..2147483737 may not fit int32

    Functions: 3 analyzed, 0 not analyzed. An int has 64 bits.
    Operations: 2 safe, 1 unproven.

    """
  arguments = "p.go --exact-passes 9 -r Nine.a=0..90 -r Ten.b=0..90 -r Reach.end=1000000"
  expect run([("p.go", source)], arguments) == CommandResult { exit_code: 1, stdout }
}

test "an inner loop that makes 1,024 passes in all isn't widened" with scenarios {
  source = `
    package p

    func Total(a [256][4]int32) (t int32) {
     for i := range a {
      for j := range a[i] {
       t += a[i][j]
      }
     }
     return t
    }
    `
  stdout = """
    Total (p.go:3)
      input   a           [256][4]int32  0..2800
      local   t (line 3)  int32          0..2867200
      local   i (line 4)  int            0..255
      local   j (line 5)  int            0..3
      result  1           int32          0..2867200
      safe  5:19  index     a[i]          0..255 fits length 256
      safe  6:6   addition  t += a[i][j]  (0..2864400) + (0..2800) = 0..2867200 fits int32
      safe  6:10  index     a[i]          0..255 fits length 256
      safe  6:13  index     a[i][j]       0..3 fits length 4

    Functions: 1 analyzed, 0 not analyzed. An int has 64 bits.
    Operations: 4 safe, 0 unproven.

    """
  arguments = "p.go -r Total.a=0..2800"
  expect run([("p.go", source)], arguments) == CommandResult { exit_code: 0, stdout }
}

// Calls

test "a helper in another file is followed, and keeps its own section" with scenarios {
  source = `
    package p

    func Margin(v int32) int16 {
     return int16(toCmS(v) + toCmS(18))
    }
    `
  units = `
    package p

    func toCmS(kmh int32) int32 { return kmh * 250 / 9 }
    `
  stdout = """
    Margin (p.go:3)
      input   v  int32  0..160
      result  1  int16  500..4944
      safe  4:14  conversion  int16(toCmS(v) + toCmS(18))  500..4944 fits int16
      safe  4:20  call        toCmS(v)                     toCmS(0..160) = 0..4444
      safe  4:24  addition    toCmS(v) + toCmS(18)         (0..4444) + 500 = 500..4944 fits int32
      safe  4:31  call        toCmS(18)                    toCmS(18) = 500

    toCmS (units.go:3)
      input   kmh  int32  0..320
      result  1    int32  0..8888
      safe  3:42  multiplication  kmh * 250      (0..320) * 250 = 0..80000 fits int32
      safe  3:48  division        kmh * 250 / 9  (0..80000) / 9 = 0..8888 fits int32

    Functions: 2 analyzed, 0 not analyzed. An int has 64 bits.
    Operations: 6 safe, 0 unproven.

    """
  arguments = "p.go units.go -r toCmS.kmh=0..320 -r Margin.v=0..160"
  expect run([("p.go", source), ("units.go", units)], arguments)
    == CommandResult { exit_code: 0, stdout }
}

test "an argument outside the helper's range is unproven, and its result isn't cut down"
    with scenarios {
  source = `
    package p

    func Margin(v int32) int16 {
     return int16(toCmS(v) + toCmS(18))
    }
    `
  units = `
    package p

    func toCmS(kmh int32) int32 { return kmh * 250 / 9 }
    `
  stdout = """
    Margin (p.go:3)
      input   v  int32  0..1200
      result  1  int16  -32768..32767
      unproven  4:14  conversion  int16(toCmS(v) + toCmS(18))  500..33833 may not fit int16
      unproven  4:20  call        toCmS(v)                     toCmS(0..1200) = 0..33333 but kmh may be outside 0..320
      safe      4:24  addition    toCmS(v) + toCmS(18)         (0..33333) + 500 = 500..33833 fits int32
      safe      4:31  call        toCmS(18)                    toCmS(18) = 500

    Not shown safe:
      p.go:4:14: conversion `int16(toCmS(v) + toCmS(18))`: 500..33833 may not fit int16
      p.go:4:20: call `toCmS(v)`: toCmS(0..1200) = 0..33333 but kmh may be outside 0..320

    Functions: 1 analyzed, 0 not analyzed. An int has 64 bits.
    Operations: 2 safe, 2 unproven.

    """
  arguments = "p.go units.go -f Margin -r toCmS.kmh=0..320 -r Margin.v=0..1200"
  expect run([("p.go", source), ("units.go", units)], arguments)
    == CommandResult { exit_code: 1, stdout }
}

test "a call says which operation it reaches, however deep" with scenarios {
  source = `
    package p

    func per(a, b int32) int32 { return a / b }

    func pace(metres, seconds int32) int32 { return per(seconds, metres) }

    func Moving(m int32) int32 { return pace(m+1, 600) }

    func Standing(m int32) int32 { return pace(m, 600) }
    `
  stdout = """
    Moving (p.go:7)
      input   m  int32  0..99
      result  1  int32  6..600
      safe  7:41  call      pace(m+1, 600)  pace(1..100, 600) = 6..600
      safe  7:43  addition  m+1             (0..99) + 1 = 1..100 fits int32

    Standing (p.go:9)
      input   m  int32  0..99
      result  1  int32  6..600
      unproven  9:43  call  pace(m, 600)  pace(0..99, 600) = 6..600 but reaches p.go:3:39: division `a / b`: 600 / (0..99) = 6..600 but the divisor may be 0

    Not shown safe:
      p.go:9:43: call `pace(m, 600)`: pace(0..99, 600) = 6..600 but reaches p.go:3:39: division `a / b`: 600 / (0..99) = 6..600 but the divisor may be 0

    Functions: 2 analyzed, 0 not analyzed. An int has 64 bits.
    Operations: 2 safe, 1 unproven.

    """
  arguments = "p.go -f Moving -f Standing -r Moving.m=0..99 -r Standing.m=0..99"
  expect run([("p.go", source)], arguments) == CommandResult { exit_code: 1, stdout }
}

test "a helper's results and its error are assigned" with scenarios {
  source = `
    package p

    import (
     "errors"
     "time"
    )

    func split(s int64) (int64, int64, error) {
     if s < 0 {
      return 0, 0, errors.New("negative")
     }
     return s / 60, s % 60, nil
    }

    func Clock(d time.Duration) (uint16, error) {
     m, r, err := split(d.Milliseconds() / 1000)
     if err != nil {
      return 9999, err
     }
     return uint16(m*100 + r), nil
    }
    `
  stdout = """
    Clock (p.go:15)
      input   d            time.Duration  -5000000001..3599999999999
      local   m (line 16)  int64          0..59
      local   r (line 16)  int64          0..59
      result  1            uint16         0..9999
      safe  16:20  call            split(d.Milliseconds() / 1000)  split(-5..3599) = 0..59, 0..59
      safe  16:38  division        d.Milliseconds() / 1000         (-5000..3599999) / 1000 = -5..3599 fits int64
      safe  20:15  conversion      uint16(m*100 + r)               0..5959 fits uint16
      safe  20:17  multiplication  m*100                           (0..59) * 100 = 0..5900 fits int64
      safe  20:22  addition        m*100 + r                       (0..5900) + (0..59) = 0..5959 fits int64

    Functions: 1 analyzed, 0 not analyzed. An int has 64 bits.
    Operations: 5 safe, 0 unproven.

    """
  arguments = "p.go -f Clock -r Clock.d=-5000000001..3599999999999"
  expect run([("p.go", source)], arguments) == CommandResult { exit_code: 0, stdout }
}

test "a method's row has its receiver, and a slice's elements and length" with scenarios {
  source = `
    package p

    type Metres int32

    var overlap Metres

    func (m Metres) Plus(extra []Metres) Metres {
     m += extra[0]
     return m + overlap
    }

    func Gain(m Metres, steps []Metres) Metres { return m.Plus(steps) - m }
    `
  stdout = """
    Gain (p.go:12)
      input   m           Metres    100
      input   steps       []Metres  1..5
      input   len(steps)  int       1..9
      result  1           Metres    11..25
      unproven  12:59  call         m.Plus(steps)      Metres.Plus(100, 1..5, 1..9) = 111..125 but len(extra) may be outside 1..8
      safe      12:67  subtraction  m.Plus(steps) - m  (111..125) - 100 = 11..25 fits int32

    Not shown safe:
      p.go:12:59: call `m.Plus(steps)`: Metres.Plus(100, 1..5, 1..9) = 111..125 but len(extra) may be outside 1..8

    Functions: 1 analyzed, 0 not analyzed. An int has 64 bits.
    Operations: 1 safe, 1 unproven.

    """
  arguments = "p.go -f Gain -r Metres.Plus.overlap=10..20 -r Metres.Plus.len(extra)=1..8 -r Gain.m=100 -r Gain.steps=1..5 -r Gain.len(steps)=1..9"
  expect run([("p.go", source)], arguments) == CommandResult { exit_code: 1, stdout }
}

test "a call in a loop is followed at each pass" with scenarios {
  source = `
    package p

    func add(a, b uint16) uint16 { return a + b }

    func Route(sections [4]uint16) (total uint16) {
     for _, s := range sections {
      total = add(total, s)
     }
     return total
    }
    `
  stdout = """
    Route (p.go:5)
      input   sections        [4]uint16  50..2800
      local   total (line 5)  uint16     0..11200
      local   s (line 6)      uint16     50..2800
      result  1               uint16     200..11200
      safe  7:14  call  add(total, s)  add(0..8400, 50..2800) = 50..11200

    Functions: 1 analyzed, 0 not analyzed. An int has 64 bits.
    Operations: 1 safe, 0 unproven.

    """
  arguments = "p.go -f Route -r Route.sections=50..2800"
  expect run([("p.go", source)], arguments) == CommandResult { exit_code: 0, stdout }
}

test "what follows a call that can't return is never reached" with scenarios {
  source = `
    package p

    func slow(v int32) bool { return 3600/v > 90 }

    func mustMove(v int32) {
     if v == 0 {
      panic("standing")
     }
    }

    func Headway(speed int32) int32 {
     if speed > 0 && slow(speed) {
      return 90
     }
     mustMove(speed)
     return 3600 / speed
    }
    `
  stdout = """
    Headway (p.go:11)
      input   speed  int32  0
      result  1      int32  never reached
      safe  12:22  call      slow(speed)      never reached with these inputs
      safe  15:10  call      mustMove(speed)  mustMove(0)
      safe  16:14  division  3600 / speed     never reached with these inputs

    Functions: 1 analyzed, 0 not analyzed. An int has 64 bits.
    Operations: 3 safe, 0 unproven.

    """
  arguments = "p.go -f Headway -r Headway.speed=0"
  expect run([("p.go", source)], arguments) == CommandResult { exit_code: 0, stdout }
}

test "recursion leaves a function and its callers not analyzed" with scenarios {
  source = `
    package p

    var common = gcd(12, 18)

    func gcd(a, b uint32) uint32 {
     if b == 0 {
      return a
     }
     return gcd(b, a%b)
    }

    func Period(n uint32) uint32 { return 60 / gcd(n, 60) }
    `
  stdout = """
    var common (p.go:3)
      not analyzed, because of line 3: it's outside any declared function
      unproven  3:17  call  gcd(12, 18)  not analyzed

    gcd (p.go:5)
      not analyzed, because of line 9: `gcd(b, a%b)` is recursive
      unproven  9:12  call       gcd(b, a%b)  not analyzed
      unproven  9:17  remainder  a%b          not analyzed

    Period (p.go:12)
      not analyzed, because of line 12: `gcd(n, 60)` calls gcd, which isn't analyzed
      unproven  12:42  division  60 / gcd(n, 60)  not analyzed
      unproven  12:47  call      gcd(n, 60)       not analyzed

    Not shown safe:
      p.go:3:5: var common isn't analyzed: it's outside any declared function
      p.go:9:9: gcd isn't analyzed: `gcd(b, a%b)` is recursive
      p.go:12:44: Period isn't analyzed: `gcd(n, 60)` calls gcd, which isn't analyzed

    Functions: 0 analyzed, 3 not analyzed. An int has 64 bits.
    Operations: 0 safe, 5 unproven.

    """
  arguments = "p.go"
  expect run([("p.go", source)], arguments) == CommandResult { exit_code: 1, stdout }
}

test "a call to a method that's declared for each machine isn't followed" with scenarios {
  source = `
    package p

    type Metres int32

    func Pace(m Metres) int32 { return 3600 / m.Step() }
    `
  arm = `
    //go:build arm

    package p

    func (m Metres) Step() int32 { return 4 }
    `
  other = `
    //go:build !arm

    package p

    func (m Metres) Step() int32 { return 0 }
    `
  stdout = """
    Pace (p.go:5)
      not analyzed, because of line 5: `m.Step()` calls Metres.Step, which isn't analyzed
      unproven  5:41  division  3600 / m.Step()  not analyzed
      unproven  5:49  call      m.Step()         not analyzed

    Not shown safe:
      p.go:5:43: Pace isn't analyzed: `m.Step()` calls Metres.Step, which isn't analyzed

    Functions: 0 analyzed, 1 not analyzed. An int has 64 bits.
    Operations: 0 safe, 2 unproven.

    """
  copies = each("step_arm.go step_other.go", "step_other.go step_arm.go")
  arguments = "p.go {copies} -f Pace"
  expect run([("p.go", source), ("step_arm.go", arm), ("step_other.go", other)], arguments)
    == CommandResult { exit_code: 1, stdout }
}

// Tables that take their initializers' ranges

test "a table has the range of its initializer" with scenarios {
  source = `
    package p

    var decel = [4]int32{70, 50, 110, 90}

    func Braking(v int32, class int) int32 {
     return v * v / (200 * decel[class])
    }
    `
  stdout = """
    Braking (p.go:5)
      input   v      int32     0..8888
      input   class  int       0..3
      input   decel  [4]int32  50..110 (from its initializer)
      result  1      int32     0..7899
      safe  6:11  multiplication  v * v                         (0..8888) * (0..8888) = 0..78996544 fits int32
      safe  6:15  division        v * v / (200 * decel[class])  (0..78996544) / (10000..22000) = 0..7899 fits int32
      safe  6:22  multiplication  200 * decel[class]            200 * (50..110) = 10000..22000 fits int32
      safe  6:29  index           decel[class]                  0..3 fits length 4

    Functions: 1 analyzed, 0 not analyzed. An int has 64 bits.
    Operations: 4 safe, 0 unproven.

    """
  arguments = "p.go -r Braking.v=0..8888 -r Braking.class=0..3"
  expect run([("p.go", source)], arguments) == CommandResult { exit_code: 0, stdout }
}

test "an integer or a bool has its initializer's one value, from any file" with scenarios {
  source = `
    package p

    func Stop(m int32) int32 {
     if strict {
      return m + overlap + int32(dwell.Milliseconds())
     }
     return m / slack
    }
    `
  settings = `
    package p

    import "time"

    const base = 25

    var (
     overlap, slack int32 = -2 * base, 0
     strict               = true
     dwell                = 3 * time.Second
    )
    `
  stdout = """
    Stop (p.go:3)
      input   m        int32          0..1000
      input   strict   bool           1 (from its initializer)
      input   overlap  int32          -50 (from its initializer)
      input   dwell    time.Duration  3000000000 (from its initializer)
      input   slack    int32          0 (from its initializer)
      result  1        int32          2950..3950
      safe  5:12  addition    m + overlap                                (0..1000) + (-50) = -50..950 fits int32
      safe  5:22  addition    m + overlap + int32(dwell.Milliseconds())  (-50..950) + 3000 = 2950..3950 fits int32
      safe  5:29  conversion  int32(dwell.Milliseconds())                3000 fits int32
      safe  7:11  division    m / slack                                  never reached with these inputs

    Functions: 1 analyzed, 0 not analyzed. An int has 64 bits.
    Operations: 4 safe, 0 unproven.

    """
  arguments = "p.go settings.go -r Stop.m=0..1000"
  expect run([("p.go", source), ("settings.go", settings)], arguments)
    == CommandResult { exit_code: 0, stdout }
}

test "an element that a literal leaves out counts as 0" with scenarios {
  source = `
    package p

    var keyed = [...]uint16{0: 30, 1: 60, 3: 160}
    var short = [3]uint16{40, 80}
    var full = [...]uint16{1: 90, 0: 45}

    func Keyed(i int) uint16 { return 3600 / keyed[i] }
    func Short(i int) uint16 { return 3600 / short[i] }
    func Full(i int) uint16  { return 3600 / full[i] }
    `
  stdout = """
    Keyed (p.go:7)
      input   i      int        0..3
      input   keyed  [4]uint16  0..160 (from its initializer)
      result  1      uint16     22..3600
      unproven  7:40  division  3600 / keyed[i]  3600 / (0..160) = 22..3600 but the divisor may be 0
      safe      7:47  index     keyed[i]         0..3 fits length 4

    Short (p.go:8)
      input   i      int        0..2
      input   short  [3]uint16  0..80 (from its initializer)
      result  1      uint16     45..3600
      unproven  8:40  division  3600 / short[i]  3600 / (0..80) = 45..3600 but the divisor may be 0
      safe      8:47  index     short[i]         0..2 fits length 3

    Full (p.go:9)
      input   i     int        0..1
      input   full  [2]uint16  45..90 (from its initializer)
      result  1     uint16     40..80
      safe  9:40  division  3600 / full[i]  3600 / (45..90) = 40..80 fits uint16
      safe  9:46  index     full[i]         0..1 fits length 2

    Not shown safe:
      p.go:7:40: division `3600 / keyed[i]`: 3600 / (0..160) = 22..3600 but the divisor may be 0
      p.go:8:40: division `3600 / short[i]`: 3600 / (0..80) = 45..3600 but the divisor may be 0

    Functions: 3 analyzed, 0 not analyzed. An int has 64 bits.
    Operations: 4 safe, 2 unproven.

    """
  arguments = "p.go -r Keyed.i=0..3 -r Short.i=0..2 -r Full.i=0..1"
  expect run([("p.go", source)], arguments) == CommandResult { exit_code: 1, stdout }
}

test "a slice has its literal's elements and length" with scenarios {
  source = `
    package p

    var steps = []uint8{30, 60, 80}

    func Total() (t uint8) {
     for i := 0; i < len(steps); i++ {
      t += steps[i]
     }
     return t
    }
    `
  stdout = """
    Total (p.go:5)
      input   steps       []uint8  30..80 (from its initializer)
      input   len(steps)  int      3 (from its initializer)
      local   t (line 5)  uint8    0..240
      local   i (line 6)  int      0..3
      result  1           uint8    90..240
      safe  6:31  addition  i++            (0..2) + 1 = 1..3 fits int64
      safe  7:5   addition  t += steps[i]  (0..160) + (30..80) = 30..240 fits uint8
      safe  7:13  index     steps[i]       0..2 fits length 3

    Functions: 1 analyzed, 0 not analyzed. An int has 64 bits.
    Operations: 3 safe, 0 unproven.

    """
  arguments = "p.go"
  expect run([("p.go", source)], arguments) == CommandResult { exit_code: 0, stdout }
}

test "a variable with no initializer, another kind or no elements has its type's range"
    with scenarios {
  source = `
    package p

    var unset uint8
    var mixed = [2]uint8{7, unset}
    var empty = []uint8{}

    func Most() uint8 { return max(unset, mixed[0]) }
    func Count() int  { return len(empty) }
    `
  stdout = """
    Most (p.go:7)
      input   unset  uint8     0..255 (none declared)
      input   mixed  [2]uint8  0..255 (none declared)
      result  1      uint8     0..255
      safe  7:44  index  mixed[0]  0 fits length 2

    Count (p.go:8)
      input   empty       []uint8  0..255 (none declared)
      input   len(empty)  int      0..9223372036854775807 (none declared)
      result  1           int      0..9223372036854775807

    Functions: 2 analyzed, 0 not analyzed. An int has 64 bits.
    Operations: 1 safe, 0 unproven.

    """
  arguments = "p.go"
  expect run([("p.go", source)], arguments) == CommandResult { exit_code: 0, stdout }
}

test "a helper has its table's range, even if it has no section" with scenarios {
  source = `
    package p

    func Time(m int32, i int) int32 { return m * 36 / speed(i) }
    `
  tables = `
    package p

    type KmH uint16

    const top KmH = 320

    var limits = [...]KmH{30, top / 2, top}

    func speed(i int) int32 { return int32(limits[i]) }
    `
  stdout = """
    Time (p.go:3)
      input   m  int32  0..50000
      input   i  int    0..2
      result  1  int32  0..60000
      safe  3:44  multiplication  m * 36             (0..50000) * 36 = 0..1800000 fits int32
      safe  3:49  division        m * 36 / speed(i)  (0..1800000) / (30..320) = 0..60000 fits int32
      safe  3:56  call            speed(i)           speed(0..2) = 30..320

    Functions: 1 analyzed, 0 not analyzed. An int has 64 bits.
    Operations: 3 safe, 0 unproven.

    """
  arguments = "p.go tables.go -f Time -r Time.m=0..50000 -r Time.i=0..2"
  expect run([("p.go", source), ("tables.go", tables)], arguments)
    == CommandResult { exit_code: 0, stdout }
}

test "a range that's declared for a table is for that function alone" with scenarios {
  source = `
    package p

    var rates = [2]int16{40, 120}

    func rate(i int) int16 { return rates[i] }

    func Worn(i int) int16 { return rate(i) - rates[i] }
    `
  stdout = """
    rate (p.go:5)
      input   i      int       0..1
      input   rates  [2]int16  40..120 (from its initializer)
      result  1      int16     40..120
      safe  5:38  index  rates[i]  0..1 fits length 2

    Worn (p.go:7)
      input   i      int       0..1
      input   rates  [2]int16  10..20
      result  1      int16     20..110
      safe  7:37  call         rate(i)             rate(0..1) = 40..120
      safe  7:41  subtraction  rate(i) - rates[i]  (40..120) - (10..20) = 20..110 fits int16
      safe  7:48  index        rates[i]            0..1 fits length 2

    Functions: 2 analyzed, 0 not analyzed. An int has 64 bits.
    Operations: 4 safe, 0 unproven.

    """
  arguments = "p.go -r rate.i=0..1 -r Worn.i=0..1 -r Worn.rates=10..20"
  expect run([("p.go", source)], arguments) == CommandResult { exit_code: 0, stdout }
}

test "a slice's elements and its length are taken separately" with scenarios {
  source = `
    package p

    var grades = []int8{-35, 4: 12}

    func Steeper(i int) int8 { return grades[i] }
    func Longer(i int) int8  { return grades[i] }
    `
  stdout = """
    Steeper (p.go:5)
      input   i            int     0..4
      input   grades       []int8  -60..60
      input   len(grades)  int     5 (from its initializer)
      result  1            int8    -60..60
      safe  5:41  index  grades[i]  0..4 fits length 5

    Longer (p.go:6)
      input   i            int     0..7
      input   grades       []int8  -35..12 (from its initializer)
      input   len(grades)  int     8..9
      result  1            int8    -35..12
      safe  6:41  index  grades[i]  0..7 fits length 8..9

    Functions: 2 analyzed, 0 not analyzed. An int has 64 bits.
    Operations: 2 safe, 0 unproven.

    """
  arguments =
    "p.go -r Steeper.i=0..4 -r Steeper.grades=-60..60 -r Longer.i=0..7 -r Longer.len(grades)=8..9"
  expect run([("p.go", source)], arguments) == CommandResult { exit_code: 0, stdout }
}

// Tables that may be changed

test "a table that other code changes doesn't make a division safe" with scenarios {
  source = `
    package p

    var decel = [2]uint8{50, 70}

    func Time(v uint8) uint8 { return v / decel[0] }

    func Release() { decel[0] = 0 }
    `
  stdout = """
    Time (p.go:5)
      input   v      uint8     0..255 (none declared)
      input   decel  [2]uint8  0..255 (none declared)
      result  1      uint8     0..255
      unproven  5:37  division  v / decel[0]  (0..255) / (0..255) = 0..255 but the divisor may be 0
      safe      5:44  index     decel[0]      0 fits length 2

    Not shown safe:
      p.go:5:37: division `v / decel[0]`: (0..255) / (0..255) = 0..255 but the divisor may be 0

    Functions: 1 analyzed, 0 not analyzed. An int has 64 bits.
    Operations: 1 safe, 1 unproven.

    """
  expect run([("p.go", source)], "p.go -f Time") == CommandResult { exit_code: 1, stdout }
}

test "a table keeps its range if it's searched, but not if it's sorted or exported" with scenarios {
  source = `
    package p

    import "slices"

    var Open uint8 = 5
    var searched = []uint8{30, 60}
    var sorted = []uint8{80, 40}

    func init() {
     if slices.Contains(searched, 30) {
      slices.Sort(sorted)
     }
    }

    func Least() uint8 { return min(Open, searched[1], sorted[1]) }
    `
  stdout = """
    Least (p.go:15)
      input   Open           uint8    0..255 (none declared)
      input   searched       []uint8  30..60 (from its initializer)
      input   len(searched)  int      2 (from its initializer)
      input   sorted         []uint8  0..255 (none declared)
      input   len(sorted)    int      2 (from its initializer)
      result  1              uint8    0..60
      safe  15:47  index  searched[1]  1 fits length 2
      safe  15:58  index  sorted[1]    1 fits length 2

    Functions: 1 analyzed, 0 not analyzed. An int has 64 bits.
    Operations: 2 safe, 0 unproven.

    """
  arguments = "p.go -f Least"
  expect run([("p.go", source)], arguments) == CommandResult { exit_code: 0, stdout }
}

test "a table may be changed by a method that's declared for each machine" with scenarios {
  source = `
    package p

    type Rates [2]uint16

    var decel = Rates{50, 70}

    func init() { decel.Tune() }

    func Stop(v uint16) uint16 { return v / decel[0] }
    `
  arm = `
    //go:build arm

    package p

    func (r *Rates) Tune() {}
    `
  other = `
    //go:build !arm

    package p

    func (r *Rates) Tune() { r[0] = 0 }
    `
  stdout = """
    Stop (p.go:9)
      input   v      uint16  0..900
      input   decel  Rates   0..65535 (none declared)
      result  1      uint16  0..900
      unproven  9:39  division  v / decel[0]  (0..900) / (0..65535) = 0..900 but the divisor may be 0
      safe      9:46  index     decel[0]      0 fits length 2

    Not shown safe:
      p.go:9:39: division `v / decel[0]`: (0..900) / (0..65535) = 0..900 but the divisor may be 0

    Functions: 1 analyzed, 0 not analyzed. An int has 64 bits.
    Operations: 1 safe, 1 unproven.

    """
  copies = each("tune_arm.go tune_other.go", "tune_other.go tune_arm.go")
  arguments = "p.go {copies} -f Stop -r Stop.v=0..900"
  expect run([("p.go", source), ("tune_arm.go", arm), ("tune_other.go", other)], arguments)
    == CommandResult { exit_code: 1, stdout }
}

test "a table may be changed by a method that an embedded imported struct hides" with scenarios {
  source = `
    package p

    import "m/track"

    var decel = []uint16{50, 70}

    type defaults struct{}

    func (defaults) Apply(s []uint16) {}

    type Options struct{ defaults }

    // track.Base has a method Apply, which sets s[0] to 0.
    type Train struct {
     track.Base
     Options
    }

    func init() {
     t := Train{}
     t.Apply(decel)
    }

    func Stop(v uint16) uint16 { return v / decel[0] }
    `
  stdout = """
    Stop (p.go:24)
      input   v           uint16    0..900
      input   decel       []uint16  0..65535 (none declared)
      input   len(decel)  int       2 (from its initializer)
      result  1           uint16    0..900
      unproven  24:39  division  v / decel[0]  (0..900) / (0..65535) = 0..900 but the divisor may be 0
      safe      24:46  index     decel[0]      0 fits length 2

    Not shown safe:
      p.go:24:39: division `v / decel[0]`: (0..900) / (0..65535) = 0..900 but the divisor may be 0

    Functions: 1 analyzed, 0 not analyzed. An int has 64 bits.
    Operations: 1 safe, 1 unproven.

    """
  arguments = "p.go -f Stop -r Stop.v=0..900"
  expect run([("p.go", source)], arguments) == CommandResult { exit_code: 1, stdout }
}

test "a variable that's named by go:linkname may be changed, and so may its length" with scenarios {
  source = `
    package p

    var rate uint8 = 5
    var steps = []uint8{30, 60}
    var base uint8 = 100

    func Share() uint8 { return base / rate }
    func Count() int   { return len(steps) }
    `
  link = `
    package p

    import _ "unsafe"

    //go:linkname rate
    //go:linkname steps
    `
  stdout = """
    Share (p.go:7)
      input   base  uint8  100 (from its initializer)
      input   rate  uint8  0..255 (none declared)
      result  1     uint8  0..100
      unproven  7:34  division  base / rate  100 / (0..255) = 0..100 but the divisor may be 0

    Count (p.go:8)
      input   steps       []uint8  0..255 (none declared)
      input   len(steps)  int      0..9223372036854775807 (none declared)
      result  1           int      0..9223372036854775807

    Not shown safe:
      p.go:7:34: division `base / rate`: 100 / (0..255) = 0..100 but the divisor may be 0

    Functions: 2 analyzed, 0 not analyzed. An int has 64 bits.
    Operations: 0 safe, 1 unproven.

    """
  arguments = "p.go link.go"
  expect run([("p.go", source), ("link.go", link)], arguments)
    == CommandResult { exit_code: 1, stdout }
}

test "a range that's declared for a linked variable comes first" with scenarios {
  source =
    "package p\n//go:linkname rate\nvar rate uint8 = 5\nfunc Share() uint8 \{ return 9 / rate }"
  expect run([("p.go", source)], "p.go").exit_code == 1
  expect run([("p.go", source)], "p.go -r Share.rate=1..9").exit_code == 0
}

// Formatted slices

test "a function that formats a slice with a String method isn't analyzed" with scenarios {
  source = `
    package p

    import "fmt"

    type Profile []int32

    func (p Profile) String() string {
     for i := range p {
      p[i] /= 10
     }
     return fmt.Sprint([]int32(p))
    }

    func Time(p Profile) (int32, error) {
     var warning error
     if p[0] < 10 {
      warning = fmt.Errorf("slow profile %v", p)
     }
     return 3600 / p[0], warning
    }
    `
  stdout = """
    Time (p.go:14)
      not analyzed, because of line 17: `p` may be changed by a method that formats it
      unproven  16:6   index     p[0]         not analyzed
      unproven  19:14  division  3600 / p[0]  not analyzed
      unproven  19:17  index     p[0]         not analyzed

    Not shown safe:
      p.go:17:43: Time isn't analyzed: `p` may be changed by a method that formats it

    Functions: 0 analyzed, 1 not analyzed. An int has 64 bits.
    Operations: 0 safe, 3 unproven.

    """
  arguments = "p.go -f Time -r Time.p=5..320 -r Time.len(p)=1..8"
  expect run([("p.go", source)], arguments) == CommandResult { exit_code: 1, stdout }
}

test "a function that uses a slice as an error isn't analyzed, nor is its caller" with scenarios {
  source = `
    package p

    import "fmt"

    type Fault []int32

    func (f Fault) Error() string {
     f[0] = 0
     return "fault"
    }

    func fault(f Fault) error { return f }

    func Time(f Fault) (int32, error) {
     warning := fmt.Errorf("slow: %w", fault(f))
     return 3600 / f[0], warning
    }
    `
  stdout = """
    fault (p.go:12)
      not analyzed, because of line 12: `f` may be changed by a method that formats it

    Time (p.go:14)
      not analyzed, because of line 15: `fault(f)` calls fault, which isn't analyzed
      unproven  15:41  call      fault(f)     not analyzed
      unproven  16:14  division  3600 / f[0]  not analyzed
      unproven  16:17  index     f[0]         not analyzed

    Not shown safe:
      p.go:12:36: fault isn't analyzed: `f` may be changed by a method that formats it
      p.go:15:36: Time isn't analyzed: `fault(f)` calls fault, which isn't analyzed

    Functions: 0 analyzed, 2 not analyzed. An int has 64 bits.
    Operations: 0 safe, 3 unproven.

    """
  arguments = "p.go -f fault -f Time -r Time.f=5..320 -r Time.len(f)=1..8"
  expect run([("p.go", source)], arguments) == CommandResult { exit_code: 1, stdout }
}

test "a slice counts as formatted once it's an error, a panic or an imported type" with scenarios {
  source = `
    package p

    import "m/track"

    type Fault []int32

    func (f Fault) Error() string { return "fault" }

    func pair(f Fault) (int32, Fault) { return 1, f }

    func Kept(a Fault) (err error) {
     _, err = pair(a)
     return err
    }

    func Passed(b Fault) (int32, error) { return pair(b) }

    func Raised(c Fault) { panic(c) }

    func Plain(d []int32) track.Profile { return d }
    `
  stdout = """
    Kept (p.go:11)
      not analyzed, because of line 12: `pair(a)` may be changed by a method that formats it
      unproven  12:15  call  pair(a)  not analyzed

    Passed (p.go:16)
      not analyzed, because of line 16: `pair(b)` may be changed by a method that formats it
      unproven  16:50  call  pair(b)  not analyzed

    Raised (p.go:18)
      not analyzed, because of line 18: `c` may be changed by a method that formats it

    Plain (p.go:20)
      not analyzed, because of line 20: `d` may be changed by a method that formats it

    Not shown safe:
      p.go:12:11: Kept isn't analyzed: `pair(a)` may be changed by a method that formats it
      p.go:16:46: Passed isn't analyzed: `pair(b)` may be changed by a method that formats it
      p.go:18:30: Raised isn't analyzed: `c` may be changed by a method that formats it
      p.go:20:46: Plain isn't analyzed: `d` may be changed by a method that formats it

    Functions: 0 analyzed, 4 not analyzed. An int has 64 bits.
    Operations: 0 safe, 2 unproven.

    """
  arguments = "p.go -f Kept -f Passed -f Raised -f Plain"
  expect run([("p.go", source)], arguments) == CommandResult { exit_code: 1, stdout }
}

test "an integer with a String method, and a slice with none, are followed" with scenarios {
  source = `
    package p

    import "fmt"

    type Metres int32

    func (m Metres) String() string { return fmt.Sprintf("%d m", int32(m)) }

    type Speeds []int32

    func (s Speeds) First() int32 { return s[0] }

    func Time(m Metres, s Speeds) (int32, error) {
     warning := fmt.Errorf("%v at %v", m, s)
     return int32(m) / s[0], warning
    }
    `
  stdout = """
    Time (p.go:13)
      input   m       Metres  0..3600
      input   s       Speeds  5..320
      input   len(s)  int     1..8
      result  1       int32   0..720
      safe  15:14  conversion  int32(m)         0..3600 fits int32
      safe  15:18  division    int32(m) / s[0]  (0..3600) / (5..320) = 0..720 fits int32
      safe  15:21  index       s[0]             0 fits length 1..8

    Functions: 1 analyzed, 0 not analyzed. An int has 64 bits.
    Operations: 3 safe, 0 unproven.

    """
  arguments = "p.go -f Time -r Time.m=0..3600 -r Time.s=5..320 -r Time.len(s)=1..8"
  expect run([("p.go", source)], arguments) == CommandResult { exit_code: 0, stdout }
}

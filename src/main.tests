import server/scenarios { CommandResult, run_command }

const distance = `
  package p

  func Distance(speed, seconds int32) int16 {
    metres := speed * seconds
    seconds = -metres
    return int16(metres / speed)
  }
  `

const calls = `
  package p

  func Twice(x int) int { return scaled(x + 1) }
  func Nothing() { scaled(1) }
  func double(x int) int { return x * 2 }
  var scaled = double
  `

fn with_tool(scene: fn()) {
  scenarios.run(
    main,
    autostart: false,
    files: [
      ("distance.go", distance),
      ("calls.go", calls),
      ("limits.go", "package p\nfunc Limits() (string, int8, int8) \{ return \"Nord\", 30, 90 }"),
      ("broken.go", "package p\nfunc ("),
      ("ranges", "Distance.seconds = 1..60\n"),
    ],
    scene,
  )
}

test "the report shows each range, and lists what's unproven" with scenarios {
  stdout = """
    Distance (distance.go:3)
      input     speed            int32  0..90
      input     seconds          int32  1..60
      assigned  seconds          int32  -5400..0
      local     metres (line 4)  int32  0..5400
      result    1                int16  0..5400
      safe      4:19  multiplication  speed * seconds        (0..90) * (1..60) = 0..5400 fits int32
      safe      5:13  negation        -metres                -(0..5400) = -5400..0 fits int32
      safe      6:15  conversion      int16(metres / speed)  0..5400 fits int16
      unproven  6:23  division        metres / speed         (0..5400) / (0..90) = 0..5400 but the divisor may be 0

    Not shown safe:
      distance.go:6:23: division `metres / speed`: (0..5400) / (0..90) = 0..5400 but the divisor may be 0

    Functions: 1 analyzed, 0 not analyzed. An int has 64 bits.
    Operations: 3 safe, 1 unproven.

    """
  with_tool(() => {
    expect run_command("distance.go --ranges ranges -r Distance.speed=0..90")
      == CommandResult { exit_code: 1, stdout }
  })
}

test "it exits with 0 only if everything is safe" with scenarios {
  with_tool(() => {
    expect run_command("distance.go --ranges ranges -r Distance.speed=1..90").exit_code == 0
    expect run_command("distance.go --ranges ranges -r Distance.speed=1..900").exit_code == 1
    expect run_command("calls.go -f double -r double.x=0..9").exit_code == 0
    expect run_command("calls.go -f Nothing").exit_code == 1
  })
}

test "an input with no range can be anything in its type" with scenarios {
  with_tool(() => {
    expect run_command("calls.go -f double --int-bits 32").stdout
      .contains("input   x  int  -2147483648..2147483647 (none declared)\n")
  })
}

test "a result has the number that it has in the source" with scenarios {
  with_tool(() => {
    expect run_command("limits.go").stdout
      .contains("  result  2  int8  30\n  result  3  int8  90\n")
  })
}

test "the operations of a function that isn't analyzed are unproven" with scenarios {
  stdout = """
    Twice (calls.go:3)
      not analyzed, because of line 3: `scaled(x + 1)` is a call, so the function isn't self-contained
      unproven  3:41  addition  x + 1  not analyzed

    Not shown safe:
      calls.go:3:32: Twice isn't analyzed: `scaled(x + 1)` is a call, so the function isn't self-contained

    Functions: 0 analyzed, 1 not analyzed. An int has 64 bits.
    Operations: 0 safe, 1 unproven.

    """
  with_tool(() => {
    expect run_command("calls.go -f Twice") == CommandResult { exit_code: 1, stdout }
  })
}

fn refused(message: Str) -> CommandResult {
  CommandResult { exit_code: 2, stderr: "range-evidence: {message}\n" }
}

test "a mistake in the input gives no report" with scenarios {
  with_tool(() => {
    expect run_command("missing.go") == refused(`"missing.go": no such file or folder`)
    expect run_command("broken.go") == refused("broken.go:2:7: expected ')', found 'EOF'")
    expect run_command("calls.go -f Thrice") == refused("there's no function Thrice")
    expect run_command("calls.go --ranges ranges")
      == refused("ranges:1: there's no function Distance")
    expect run_command("calls.go -r double.y=1")
      == refused("--range double.y=1: double has no integer input y")
    expect run_command("calls.go --int-bits 16").exit_code == 2
    expect run_command("").exit_code == 2
  })
}

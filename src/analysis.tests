import ./graph { Operand }

fn number(value: Int) -> Operand { :constant(Integer.from_int(value)) }

// Returns the range of each step's left operand.
fn lefts(steps: [Step], start: List<Range>, exact_passes: Size) -> List<Text> {
  var follower = Follower(exact_passes)
  seen = analyze([], steps, State(start), edit follower)
  seen.map(operands => operands.map(both => "{both.left}") else "unreached")
}

test "the arms of a branch are joined, and one that can't be taken is left out" {
  // if x < 10 { x = 100 }
  steps = [
    Step { action: :pass, next: [1, 3] },
    Step { action: :assume(:less), left: :slot(0), right: number(10), next: [2] },
    Step { action: :assign(0), left: number(100), next: [4] },
    Step { action: :assume(:at_least), left: :slot(0), right: number(10), next: [4] },
    Step { action: :pass, left: :slot(0) },
  ]

  expect lefts(steps, [Range(0, 50)], 0) == ["0", "0..50", "100", "0..50", "10..100"]
  expect lefts(steps, [Range(20, 50)], 0) == ["0", "20..50", "unreached", "20..50", "20..50"]
}

// for x < limit { x += 7 }
fn counting_up(limit: Int) -> List<Step> {
  [
    Step { action: :start_loop([0]), next: [1, 2] },
    Step { action: :assume(:at_least), left: :slot(0), right: number(limit), next: [4] },
    Step { action: :assume(:less), left: :slot(0), right: number(limit), next: [3] },
    Step { action: :compute(0, :add, :int64), left: :slot(0), right: number(7), next: [0] },
    Step { action: :pass, left: :slot(0) },
  ]
}

test "a short loop is exact" {
  expect lefts(counting_up(20), [Range(0, 0)], 3) == ["0", "0..21", "0..21", "0..14", "21"]
}

test "a long loop settles just past its limit" {
  expect lefts(counting_up(1_000_000_000_000), [Range(0, 0)], 3).last()
    == "1000000000000..1000000000006"
}

test "a loop that never ends settles too" {
  steps = [
    Step { action: :start_loop([0]), next: [1] },
    Step { action: :compute(0, :add, :int8), left: :slot(0), right: number(1), next: [0] },
  ]

  expect lefts(steps, [Range(0, 0)], 5) == ["0", "-128..127"]
}

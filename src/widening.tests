fn one_slot(low: Int, high: Int) -> State { State([Range(low, high)]) }

// Returns the range with which each pass begins, as these ranges arrive after a first of 0.
fn passes(widening: Widening, arrivals: [(Int, Int)]) -> List<Text> {
  var started = Loop(one_slot(0, 0))
  var shown = List<Text>()
  for (low, high) in arrivals {
    var state = one_slot(low, high)
    shown.push(
      if started.repeat(edit state, true, [0], widening) { "{state.ranges[0]}" } else { "done" }
    )
  }

  shown
}

test "the first passes are exact, and later ones only grow" {
  expect passes(Widening(2, []), [(10, 10), (20, 20), (40, 40), (21, 64), (30, 99)])
    == ["10", "20", "20..63", "20..127", "done"]
}

test "a bound stops beside a landmark" {
  widening = Widening(0, [Integer.from_int(1000), Integer.from_int(-90)])
  expect passes(widening, [(0, 600), (-70, 1000), (-92, 1002)])
    == ["0..999", "-89..1000", "-128..1023"]
}

test "widening goes no further than the widest types" {
  var started = Loop(one_slot(0, 0))
  var state = State([Range(-(1 << 62) - 1, (1 << 63) + 1)])
  expect started.repeat(edit state, true, [0], Widening(0, []))
  expect state.ranges == [Range(-(1 << 63), (1 << 64) - 1)]
}

test "a slot that the loop doesn't change isn't widened" {
  var started = Loop(one_slot(0, 0)), state = one_slot(5, 5)
  expect started.repeat(edit state, true, [], Widening(0, [])) and state == one_slot(0, 5)
}

test "entering a loop again is no pass, but is widened once the exact passes are over" {
  var started = Loop(one_slot(0, 0)), shown = List<Text>()
  for (value, ends_pass) in [(10, false), (20, true), (30, false), (40, true), (70, false)] {
    var state = one_slot(value, value)
    expect started.repeat(edit state, ends_pass, [0], Widening(1, []))
    shown.push("{state.ranges[0]}")
  }

  expect shown == ["10", "20", "30", "30..63", "30..127"]
}

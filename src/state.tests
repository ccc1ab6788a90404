fn after(step: Step) -> List<Range>? {
  var state = State([Range(0, 9), Range(5, 20)])
  if state.advance(step) { state.ranges } else { none }
}

expect after(Step { action: :assign(0), left: :slot(1) }) == [Range(5, 20), Range(5, 20)]

// The other elements of an array keep their values.
expect after(Step { action: :store(0), left: :slot(1) }) == [Range(0, 20), Range(5, 20)]

expect after(Step { action: :compute(0, :add, :int8), left: :slot(0), right: :slot(1) })
  == [Range(5, 29), Range(5, 20)]

test "a condition narrows both sides, or shows that the path can't be taken" {
  expect after(Step { action: :assume(:greater), left: :slot(0), right: :slot(1) })
    == [Range(6, 9), Range(5, 8)]
  ten: Operand = :constant(Integer.from_int(10))
  expect after(Step { action: :assume(:equal), left: :slot(0), right: ten }) is none
}

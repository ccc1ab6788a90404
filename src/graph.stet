// A function as a graph of small steps, and what it means to run one.
//
// The spec functions here, with routine.stet's for calls, are the whole of what the proofs assume
// about a program.
import big { Integer }
import ./arithmetic { Operator, can_give }
import ./comparison { Comparison }
import ./range { IntegerType, is_go_integer }

pub type Constant = Integer where is_go_integer(it)

// A slot holds one variable or one intermediate result. An array's slot holds all its elements.
pub type Operand = constant(Constant) | slot(Size)

// `helper` is a place in the package's list of functions. Its results, which have these types, go
// into the slots from `first_result` on.
pub data Call {
  helper: Size,
  arguments: List<Operand>,
  first_result: Size,
  results: List<IntegerType>,
}

pub type Action =
  | pass                  // This changes nothing, but its operands' ranges are still recorded.
  | assign(target: Size)  // The target becomes the left operand.
  | store(target: Size)   // Some element of the target becomes the left operand.
  | compute(target: Size, Operator, IntegerType)
  | assume(Comparison)               // A run only goes on from here if the comparison is true.
  | start_loop(changed: List<Size>)  // See `loops_are_marked`.
  | call(Call)

// A run starts at step 0, and may go on from a step to any that's in its `next`.
pub data Step {
  action: Action,
  left: Operand = :constant(Integer.from_int(0)),
  right: Operand = :constant(Integer.from_int(0)),
  next: List<Size> = [],
}

// Whether the step leaves alone every slot but these.
pub spec fn only_changes(step: Step, slots: [Size]) -> Bool {
  match step.action {
    :pass | :start_loop(_) | :assume(_) => true
    :assign(slot) | :store(slot) | :compute(slot, _, _) => slots.has(slot)
    :call(call) => every slot: Size {
      if 0 <= slot - call.first_result < call.results.size { slots.has(slot) }
    }
  }
}

// Whether a loop that goes from step `first` to step `last` is marked at its start, with every slot
// that's changed in it.
pub spec fn is_marked_loop(steps: [Step], first: Int, last: Int) -> Bool {
  0 <= first <= last < steps.size
    and steps[first].action is :start_loop(changed)
    and every at in first..=last { only_changes(steps[at], changed) }
}

// A cycle has to go back somewhere, so this makes each one pass through a `start_loop`.
pub spec fn loops_are_marked(steps: [Step]) -> Bool {
  every at, step in steps {
    every target in step.next { target > at or is_marked_loop(steps, target, at) }
  }
}

// A running program's memory has one cell for each integer, and one for each element of an array.
pub data Cell { slot: Size, value: i128 }

// A running program, just before it takes the step `at`. If that's a call, `inner` is the helper's
// run.
pub data Snapshot { at: Size, memory: List<Cell>, inner: List<Snapshot> }

pub spec fn call_at(steps: [Step], at: Int) -> Call? {
  if 0 <= at < steps.size and steps[at].action is :call(call) { call } else { none }
}

pub spec fn can_read(operand: Operand, memory: [Cell], x: Int) -> Bool {
  match operand {
    :constant(constant) => x == constant.value()
    :slot(slot) => any cell in memory { cell.slot == slot and cell.value == x }
  }
}

// Only single integers are compared, and never arrays.
pub spec fn is_exactly(operand: Operand, memory: [Cell], x: Int) -> Bool {
  can_read(operand, memory, x) and every cell in memory {
    if operand is :slot(slot) and cell.slot == slot { cell.value == x }
  }
}

// Whether `cell` may be in memory after the step.
pub spec fn can_leave(step: Step, before: [Cell], cell: Cell) -> Bool {
  match step.action {
    :pass | :start_loop(_) | :assume(_) => before.has(cell)
    :assign(target) => if cell.slot == target {
      can_read(step.left, before, cell.value)
    } else {
      before.has(cell)
    }
    :store(target) =>
      before.has(cell) or (cell.slot == target and can_read(step.left, before, cell.value))
    :compute(target, operator, type) => if cell.slot == target {
      any x: i128, y: i128 {
        can_read(step.left, before, x)
          and can_read(step.right, before, y)
          and can_give(operator, type, x, y, cell.value)
      }
    } else {
      before.has(cell)
    }

    // `comes_back`, in routine.stet, says which values these are.
    :call(call) => match call.results.get(cell.slot - call.first_result) {
      some(type) => type.has(cell.value)
      none => before.has(cell)
    }
  }
}

pub spec fn can_take(step: Step, before: [Cell], after: [Cell]) -> Bool {
  is_open = if step.action is :assume(comparison) {
    any x: i128, y: i128 {
      is_exactly(step.left, before, x)
        and is_exactly(step.right, before, y)
        and comparison.holds(x, y)
    }
  } else {
    true
  }

  is_open and every cell in after { can_leave(step, before, cell) }
}

pub spec fn leads_to(steps: [Step], before: Snapshot, after: Snapshot) -> Bool {
  before.at < steps.size
    and steps[before.at].next.has(after.at)
    and can_take(steps[before.at], before.memory, after.memory)
}

// Whether `run` is a way that the function can go, from whatever memory it starts with.
pub spec fn is_path(steps: [Step], run: [Snapshot]) -> Bool {
  run.size > 0 and run[0].at == 0 and every i in 1..run.size { leads_to(steps, run[i - 1], run[i]) }
}

// A definition that ruled out every step would make the other proofs empty. This shows that each
// kind of step can be taken, and does what it should, on a memory of two integers.
pub proof fn steps_can_be_taken(step: Step, x: i128, y: i128, sum: i128) {
  require step.left == :slot(0), step.right == :slot(1)

  spec before = [Cell { slot: 0, value: x }, Cell { slot: 1, value: y }]
  spec copied = Cell { slot: 1, value: x }
  spec added = Cell { slot: 1, value: sum }
  claim if step.action is :pass | :start_loop(_) { can_take(step, before, before) }
  claim if step.action is :assume(:less) { can_take(step, before, before) == (x < y) }
  claim if step.action is :assign(1) { can_take(step, before, [before[0], copied]) }
  claim if step.action is :store(1) { can_take(step, before, before + [copied]) }
  claim if step.action is :compute(1, :add, :int8) and -128 <= x + y <= 127 {
    can_take(step, before, [before[0], added]) == (sum == x + y)
  }

  claim if step.action is :call(call) and call.first_result == 1 and call.results == [:int8] {
    can_take(step, before, [before[0], added]) == (-128 <= sum <= 127)
  }

  prove is_exactly(step.left, before, x) and is_exactly(step.right, before, y)
}

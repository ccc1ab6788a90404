// A function that's ready to be analyzed, and what it means to call one.
import ./graph { Call, Cell, Snapshot, Step, call_at, can_read, is_path, loops_are_marked }
import ./lowering { Program }
import ./state { State }
import ./verdict { goes_right }

// `start` has the ranges in its inputs' rows. Its parameters have the first slots.
pub type Routine { pub readonly program: Program, pub readonly start: State }
  claim loops_are_marked(@program.steps)

pub fn Routine.new(take program: Program, take start: State) -> Routine {
  proved require loops_are_marked(program.steps)

  Routine { program, start }
}

// Whether each call on this path runs its helper, and only goes on with what that returns. A run
// may stop anywhere, so this includes those that panic or never end inside a helper.
pub spec fn follows_calls(routines: [Routine?], steps: [Step], run: [Snapshot]) -> Bool {
  every i, now in run {
    if call_at(steps, now.at) is some(call) {
      runs_helper(routines, call, now)
        and (i + 1 == run.size or comes_back(routines, call, now, run[i + 1].memory))
    }
  }
}

pub spec fn runs_helper(routines: [Routine?], call: Call, now: Snapshot) -> Bool {
  some(some(helper)) = routines.get(call.helper) else return true
  is_path(helper.program.steps, now.inner)
    and follows_calls(routines, helper.program.steps, now.inner)
    and every cell in now.inner[0].memory { can_start_with(helper, call, now.memory, cell) }
}

// A parameter has its argument's value, whatever was declared for it. A package's variable is in
// the range that it has in the helper's own section.
pub spec fn can_start_with(helper: Routine, call: Call, memory: [Cell], cell: Cell) -> Bool {
  if cell.slot < call.arguments.size {
    can_read(call.arguments[cell.slot], memory, cell.value)
  } else {
    helper.declares(cell.slot, cell.value)
  }
}

pub spec fn Routine.declares(self, slot: Int, x: Int) -> Bool {
  0 <= slot < @start.ranges.size and @start.ranges[slot].has(x)
}

// Whether the helper has returned, with the results that its caller has in `after`.
pub spec fn comes_back(routines: [Routine?], call: Call, now: Snapshot, after: [Cell]) -> Bool {
  some(some(helper)) = routines.get(call.helper) else return true
  has_returned(helper.program, now.inner) and every cell in after {
    if 0 <= cell.slot - call.first_result < call.results.size {
      call.results[cell.slot - call.first_result].has(cell.value)
        and gives(helper.program, now.inner, cell.slot - call.first_result, cell.value)
    }
  }
}

pub spec fn has_returned(program: Program, run: [Snapshot]) -> Bool {
  any now in run { program.exits.has(now.at) }
}

// Whether the run returns `x` as the result that's at this place.
pub spec fn gives(program: Program, run: [Snapshot], place: Int, x: Int) -> Bool {
  0 <= place < program.returns.size and any now in run {
    program.returns[place].has(now.at)
      and now.at < program.steps.size
      and can_read(program.steps[now.at].left, now.memory, x)
  }
}

// What "safe" promises, for one time that a call is made.
pub spec fn is_harmless(routines: [Routine?], call: Call, now: Snapshot) -> Bool {
  some(some(helper)) = routines.get(call.helper) else return false
  keeps_to_ranges = every i, argument in call.arguments {
    every x: i128 {
      if can_read(argument, now.memory, x) { helper.declares(i, x) }
    }
  }

  keeps_to_ranges and every inner in now.inner { step_goes_right(routines, helper.program, inner) }
}

pub spec fn step_goes_right(routines: [Routine?], program: Program, now: Snapshot) -> Bool {
  step = program.steps.get(now.at) else return true
  every site in program.sites {
    site.step != now.at or match site.kind {
      :checked(check) => every x: i128, y: i128 {
        if can_read(step.left, now.memory, x) and can_read(step.right, now.memory, y) {
          goes_right(check, x, y)
        }
      }
      :call => step.action is :call(call) and is_harmless(routines, call, now)
    }
  }
}

// A definition that ruled out every call would make the proofs about calls empty. This shows that a
// call to `func(x int8) int8 { return x }` can be made, even with an argument that's outside its
// declared range, and gives just what it was passed.
pub proof fn calls_can_be_made(helper: Routine, call: Call, now: Snapshot, x: i8, y: i8) {
  require helper.program.steps is [Step { action: :pass, left: :slot(0), .. }]
  require helper.program.returns == [[0]], helper.program.exits == [0]
  require call == Call { helper: 0, arguments: [:slot(5)], first_result: 6, results: [:int8] }
  require now.memory == [Cell { slot: 5, value: x }]
  require now.inner == [Snapshot { at: 0, memory: [Cell { slot: 0, value: x }], inner: [] }]
  claim runs_helper([helper], call, now)
  claim comes_back([helper], call, now, [Cell { slot: 6, value: y }]) == (x == y)
}

// Carries ranges through a function's steps until nothing changes.
import big { Integer }
import ./graph { Step }
import ./range { Range }
import ./state { State }
import ./widening { Loop, Widening }

// The ranges of one step's operands, over all the times that it's taken.
pub data Operands { left: Range, right: Range }

// Returns the ranges of each step's operands, or none for a step that no run reaches.
pub fn analyze(steps: [Step], start: State, exact_passes: Size) -> List<Operands?> {
  landmarks = first_landmarks(steps, start)
  first = search(steps, start, Widening(exact_passes, landmarks))
  learned = learned_landmarks(steps, first.loops)
  if learned.is_empty() { return first.seen }
  search(steps, start, Widening(exact_passes, landmarks + learned)).seen
}

// The bounds of the inputs and the function's constants, apart from those in its tables.
fn first_landmarks(steps: [Step], start: State) -> List<Integer> {
  var landmarks = start.ranges.flat_map(range => [range.low, range.high])
  for step in steps {
    if step.action is :store(_) { continue }
    if step.left is :constant(value) { landmarks.push(value) }
    if step.right is :constant(value) { landmarks.push(value) }
  }

  landmarks
}

fn learned_landmarks(steps: [Step], loops: [Loop?]) -> List<Integer> {
  var landmarks = List<Integer>()
  for at, step in steps {
    if step.action is :start_loop(changed) and loops[at] is some(started) {
      landmarks.append(started.landmarks(changed))
    }
  }

  landmarks
}

type Findings { seen: List<Operands?>, loops: List<Loop?> }

// It always takes the earliest step that has a state waiting. Steps are in the order of the source,
// so both arms of a branch are done before what follows them, and so is a whole loop. The
// step that tests for a loop's exit should come before the body, or the passes are merged before it
// can tell them apart. The order only affects how tight the ranges are.
fn search(steps: [Step], start: State, widening: Widening) -> Findings {
  var seen = List<Operands?>.filled(steps.size, none)
  var loops = List<Loop?>.filled(steps.size, none)
  var waiting = List<State?>.filled(steps.size, none)
  waiting[0] = start

  var at: Size = 0
  while at < steps.size {
    var state = waiting[at].take() else {
      at += 1
      continue
    }

    step = steps[at]
    if step.action is :start_loop(changed)
        and not begin_pass(edit loops[at], edit state, changed, widening) {
      continue
    }

    record(edit seen[at], step, state)
    if state.advance(step) {
      at = min(at, step.next.min() else at)
      send(edit waiting, step.next, state)
    }
  }

  Findings { seen, loops }
}

// Returns false if the loop needs no pass for this state.
fn begin_pass(edit started: Loop?, edit state: State, changed: [Size], widening: Widening) -> Bool {
  if edit started is some(earlier) { return earlier.repeat(edit state, changed, widening) }
  started = Loop(state)
  true
}

fn record(edit seen: Operands?, step: Step, state: State) {
  left = state.range_of(step.left)
  right = state.range_of(step.right)
  if edit seen is some(operands) {
    operands.left.include(left)
    operands.right.include(right)
  } else {
    seen = Operands { left, right }
  }
}

// The last target gets the state itself, so straight-line code never copies one.
fn send(edit waiting: [State?], targets: [Size], take state: State) {
  last = targets.last() else return
  for target in targets[..targets.size - 1] { merge(edit waiting[target], state) }
  merge(edit waiting[last], state)
}

fn merge(edit waiting: State?, take state: State) {
  if edit waiting is some(earlier) { earlier.include(state) } else { waiting = state }
}

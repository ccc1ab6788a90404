// Carries ranges through a function's steps until nothing changes.
part analysis_lemmas

import big { Integer }
import ./calls { Follower, has_arguments }
import ./graph {
  Cell, Snapshot, Step, call_at, can_read, can_take, is_path, leads_to, loops_are_marked,
}
import ./range { Range }
import ./routine { Routine, comes_back, follows_calls, runs_helper }
import ./state { State }
import ./widening { Loop, Widening }

// The ranges of one step's operands, over all the times that it's taken. Only a call has arguments.
pub data Operands { left: Range, right: Range, arguments: List<Range> }

// Whether `run` is a way that the function can go, from inputs that `start` allows.
pub spec fn is_run(routines: [Routine?], steps: [Step], start: State, run: [Snapshot]) -> Bool {
  is_path(steps, run) and follows_calls(routines, steps, run) and start.allows(run[0].memory)
}

// Whether the snapshot's step is marked as reached, with ranges that have what it reads.
pub spec fn is_recorded(steps: [Step], seen: [Operands?], now: Snapshot) -> Bool {
  now.at < steps.size
    and now.at < seen.size
    and has_operands(seen[now.at], steps[now.at], now.memory)
}

spec fn has_operands(seen: Operands?, step: Step, memory: [Cell]) -> Bool {
  operands = seen else return false
  if step.action is :call(call) and not has_arguments(operands.arguments, call, memory) {
    return false
  }

  every x: i128 {
    (not can_read(step.left, memory, x) or operands.left.has(x))
      and (not can_read(step.right, memory, x) or operands.right.has(x))
  }
}

pub spec fn covers_all_runs(
  routines: [Routine?],
  steps: [Step],
  start: State,
  seen: [Operands?],
) -> Bool {
  every run: List<Snapshot> {
    if is_run(routines, steps, start, run) {
      every now in run { is_recorded(steps, seen, now) }
    }
  }
}

// A search has to be given a widening, even for steps that have no loop to widen.
const widening_without_loops = Widening(0, [])

// Returns the ranges of each step's operands, or none for a step that no run reaches.
pub fn analyze(
  routines: [Routine?],
  steps: [Step],
  start: State,
  edit follower: Follower,
) -> List<Operands?> {
  proved require loops_are_marked(steps)
  proved require follower.is_true_of(routines)
  claim follower.is_true_of(routines)
  claim terminates
  claim if succeeds { covers_all_runs(routines, steps, start, result) }

  // Sorting the stops would take most of the time that's spent on a small helper.
  if not steps.any(step => step.action is :start_loop(_)) {
    return search(routines, steps, start, widening_without_loops, edit follower).seen
  }

  exact_passes = follower.exact_passes
  landmarks = first_landmarks(steps, start)
  first = search(routines, steps, start, Widening(exact_passes, landmarks), edit follower)
  learned = learned_landmarks(steps, first.loops)
  if learned.is_empty() { return first.seen }
  search(routines, steps, start, Widening(exact_passes, landmarks + learned), edit follower).seen
}

// The bounds of the inputs and the function's constants, apart from those in its tables.
fn first_landmarks(steps: [Step], start: State) -> List<Integer> {
  var landmarks = start.ranges.flat_map(range => [range.low, range.high])
  for step in steps {
    if step.action is :store(_) { continue }
    if step.left is :constant(value) { landmarks.push(value) }
    if step.right is :constant(value) { landmarks.push(value) }
  }

  landmarks
}

fn learned_landmarks(steps: [Step], loops: [Loop?]) -> List<Integer> {
  var landmarks = List<Integer>()
  for at, step in steps {
    if step.action is :start_loop(changed) and loops[at] is some(started) {
      landmarks.append(started.landmarks(changed))
    }
  }

  landmarks
}

type Findings { seen: List<Operands?>, loops: List<Loop?> }

// It always takes the earliest step that has a state waiting. Steps are in the order of the source,
// so both arms of a branch are done before what follows them, and so is a whole loop. The
// step that tests for a loop's exit should come before the body, or the passes are merged before it
// can tell them apart. The order only affects how tight the ranges are.
fn search(
  routines: [Routine?],
  steps: [Step],
  start: State,
  widening: Widening,
  edit follower: Follower,
) -> Findings {
  proved require loops_are_marked(steps)
  proved require follower.is_true_of(routines)
  claim follower.is_true_of(routines)
  claim terminates
  claim if succeeds { covers_all_runs(routines, steps, start, result.seen) }

  var seen = List<Operands?>.filled(steps.size, none)
  var loops = List<Loop?>.filled(steps.size, none)
  var waiting = List<State?>.filled(steps.size, none)
  waiting[0] = start
  follower.count_steps(steps.size)  // Even those that aren't reached are looked at.

  var at: Size = 0
  var swept: Size = 0  // Just past the step that was taken last. Only a loop goes back before it.
  spec var visits: [Visit] = []
  while at < steps.size {
    // Either a loop is started or ends a pass, or the search moves forward.
    decreases (
      loops.count(started => started is none),
      exact_passes_left(loops, widening),
      room_left(loops, widening),
      steps.size - swept,
      steps.size - at,
    )
    invariant 0 <= swept <= steps.size
      and every i in 0..swept { waiting[i] is none or steps[i].action is :start_loop(_) }

    invariant every i in 0..min(at, steps.size) { waiting[i] is none }

    invariant follower.is_true_of(routines)

    // Neither the start nor anything that follows a visit has been dropped.
    invariant every now: Snapshot {
      if now.at == 0 and start.allows(now.memory) {
        was_visited(visits, now) or is_waiting(waiting, now)
      }
    }

    invariant every now: Snapshot, next: Snapshot {
      if was_visited(visits, now) and goes_on_to(routines, steps, now, next) {
        was_visited(visits, next) or is_waiting(waiting, next)
      }
    }

    // Every visit has left its operands in `seen`.
    invariant every now: Snapshot {
      if was_visited(visits, now) { is_recorded(steps, seen, now) }
    }

    // This is why a state that a loop's latest pass covers can be dropped.
    invariant every now: Snapshot {
      if is_in_latest_pass(loops, now) { was_visited(visits, now) }
    }

    var state = waiting[at].take() else {
      at += 1
      continue
    }

    step = steps[at]
    ends_pass = at < swept  // The search has come back from a loop's body, and isn't entering it.
    if step.action is :start_loop(changed)
        and not begin_pass(edit loops[at], edit state, ends_pass, changed, widening) {
      at += 1
      continue
    }

    swept = at + 1
    spec visits = visits + [Visit { at, state }]
    record(edit seen[at], step, state)
    follower.count_steps(1)
    if advance(routines, edit state, step, at, edit follower) {
      at = min(at, step.next.min() else at)
      send(edit waiting, step.next, state)
    }
  }

  proof visits_cover_all_runs(routines, steps, start, seen, visits)
  Findings { seen, loops }
}

// Returns false if the loop needs no pass for this state.
fn begin_pass(
  edit started: Loop?,
  edit state: State,
  ends_pass: Bool,
  changed: [Size],
  widening: Widening,
) -> Bool {
  if edit started is some(earlier) {
    return earlier.repeat(edit state, ends_pass, changed, widening)
  }

  started = Loop(state)
  true
}

// Moves past a step. Returns false if no run gets past it.
fn advance(
  routines: [Routine?],
  edit state: State,
  step: Step,
  at: Size,
  edit follower: Follower,
) -> Bool {
  proved require follower.is_true_of(routines)
  claim follower.is_true_of(routines)
  claim fails or every now: Snapshot, after: List<Cell> {
    if (old state).allows(now.memory) and gets_past(routines, step, now, after) {
      result and state.allows(after)
    }
  }

  :call(call) = step.action else return state.advance(step)
  followed = follower.follow(routines, call, argument_ranges(step, state), at)
  results = followed.results else return false
  state.put(call.first_result, results)
  true
}

fn argument_ranges(step: Step, state: State) -> List<Range> {
  claim result.size == if step.action is :call(call) { call.arguments.size } else { 0 }
  claim every memory: List<Cell> {
    if step.action is :call(call) and state.allows(memory) { has_arguments(result, call, memory) }
  }

  :call(call) = step.action else return []
  call.arguments.map(argument => state.range_of(argument))
}

fn record(edit seen: Operands?, step: Step, state: State) {
  claim every memory: List<Cell> {
    if state.allows(memory) or has_operands(old seen, step, memory) {
      has_operands(seen, step, memory)
    }
  }

  left = state.range_of(step.left)
  right = state.range_of(step.right)
  arguments = argument_ranges(step, state)
  if edit seen is some(operands) {
    operands.left.include(left)
    operands.right.include(right)
    include_each(edit operands.arguments, arguments)
  } else {
    seen = Operands { left, right, arguments }
  }
}

fn include_each(edit ranges: [Range], others: [Range]) {
  require ranges.size == others.size
  claim every i, range in ranges {
    range.includes(others[i]) and range.includes((old ranges)[i])
  }

  for i, other in others { ranges[i].include(other) }
}

// The last target gets the state itself, so straight-line code never copies one.
fn send(edit waiting: [State?], targets: [Size], take state: State) {
  claim every now: Snapshot {
    if is_waiting(old waiting, now) or (targets.has(now.at) and (old state).allows(now.memory)) {
      is_waiting(waiting, now)
    }
  }

  claim every i in 0..waiting.size {
    if not targets.has(i) { waiting[i] == (old waiting)[i] }
  }

  last = targets.last() else return
  for done, target in targets[..targets.size - 1] {
    invariant every now: Snapshot {
      if is_waiting(old waiting, now)
          or (targets[..done].has(now.at) and state.allows(now.memory)) {
        is_waiting(waiting, now)
      }
    }

    merge(edit waiting[target], state)
  }

  merge(edit waiting[last], state)
}

fn merge(edit waiting: State?, take state: State) {
  if edit waiting is some(earlier) { earlier.include(state) } else { waiting = state }
}

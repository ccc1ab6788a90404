// Why the search misses nothing. Whatever follows a snapshot that it has visited is visited too, or
// is still waiting. So once nothing is waiting, it has visited the whole of every run.
part of analysis

// Whether a run can take the step, and be left with the memory `after`.
spec fn gets_past(routines: [Routine?], step: Step, now: Snapshot, after: [Cell]) -> Bool {
  can_take(step, now.memory, after)
    and if step.action is :call(call) {
      runs_helper(routines, call, now) and comes_back(routines, call, now, after)
    } else {
      true
    }
}

spec fn goes_on_to(routines: [Routine?], steps: [Step], now: Snapshot, next: Snapshot) -> Bool {
  leads_to(steps, now, next) and gets_past(routines, steps[now.at], now, next.memory)
}

// One time that the search took a step.
data Visit { at: Size, state: State }

spec fn was_visited(visits: [Visit], now: Snapshot) -> Bool {
  any visit in visits { visit.at == now.at and visit.state.allows(now.memory) }
}

spec fn is_waiting(waiting: [State?], now: Snapshot) -> Bool {
  now.at < waiting.size and waiting[now.at] is some(state) and state.allows(now.memory)
}

spec fn is_in_latest_pass(loops: [Loop?], now: Snapshot) -> Bool {
  now.at < loops.size and loops[now.at] is some(started) and started.latest.allows(now.memory)
}

spec fn exact_passes_left(loops: [Loop?], widening: Widening) -> Int {
  claim result >= 0

  loops.sum(started => if started is some(found) { found.exact_passes_left(widening) } else { 0 })
}

spec fn room_left(loops: [Loop?], widening: Widening) -> Int {
  claim result >= 0

  loops.sum(started => if started is some(found) { found.room_left(widening) } else { 0 })
}

proof fn visits_cover_all_runs(
  routines: [Routine?],
  steps: [Step],
  start: State,
  seen: [Operands?],
  visits: [Visit],
) {
  require every now: Snapshot {
    if now.at == 0 and start.allows(now.memory) { was_visited(visits, now) }
  }

  require every now: Snapshot, next: Snapshot {
    if was_visited(visits, now) and goes_on_to(routines, steps, now, next) {
      was_visited(visits, next)
    }
  }

  require every now: Snapshot {
    if was_visited(visits, now) { is_recorded(steps, seen, now) }
  }

  claim covers_all_runs(routines, steps, start, seen)

  prove every run: List<Snapshot> {
    if is_run(routines, steps, start, run) {
      every i in 0..run.size { was_visited(visits, run[i]) }
    }
  } by {
    run_is_visited(routines, steps, start, visits, run, run.size - 1)
  }
}

proof fn run_is_visited(
  routines: [Routine?],
  steps: [Step],
  start: State,
  visits: [Visit],
  run: [Snapshot],
  last: Int,
) {
  decreases last
  require is_run(routines, steps, start, run), 0 <= last < run.size, was_visited(visits, run[0])
  require every now: Snapshot, next: Snapshot {
    if was_visited(visits, now) and goes_on_to(routines, steps, now, next) {
      was_visited(visits, next)
    }
  }

  claim every i in 0..=last { was_visited(visits, run[i]) }

  if last > 0 {
    run_is_visited(routines, steps, start, visits, run, last - 1)
  }
}

// What's known about one function: its operations' verdicts, and the ranges of its integers.
import ./analysis { Operands, analyze, is_recorded, is_run }
import ./calls { Followed, Follower }
import ./graph { Snapshot, Step, call_at, can_read, loops_are_marked }
import ./lowering { Program, Site }
import ./range { Range }
import ./routine { Routine, has_returned, runs_helper }
import ./state { State }
import ./verdict { Check, Doubt, doubt, goes_right }

pub type Verdict =
  | unreached
  | safe(Check, Operands)
  | unproven(Check, Operands, Doubt)
  | call(Followed)

pub fn Verdict.is_unproven(self) -> Bool {
  match self {
    :unreached | :safe(_, _) => false
    :unproven(_, _, _) => true
    :call(followed) => followed.doubt is not none
  }
}

// A range is none if no run gives that variable or result a value. `assigned` has a range for each
// slot, which leaves out the value that it starts with.
pub data Evidence {
  verdicts: List<Verdict>,
  assigned: List<Range?>,
  returned: List<Range?>,
  can_return: Bool,
}

// Whether the verdict is true of one time that the operation is worked out, on `x` and `y`.
pub spec fn Verdict.is_true_of(self, check: Check, x: Int, y: Int) -> Bool {
  match self {
    :unreached | :call(_) => false
    :safe(judged, operands) =>
      judged == check and operands.left.has(x) and operands.right.has(y) and goes_right(check, x, y)
    :unproven(judged, operands, _) =>
      judged == check and operands.left.has(x) and operands.right.has(y)
  }
}

// Whether an operation that's unproven has a doubt that follows from the ranges shown with it.
pub spec fn Verdict.is_fair(self) -> Bool {
  if self is :call(followed) { return followed.is_fair() }
  :unproven(check, operands, reason) = self else return true
  doubt(check, operands.left, operands.right) == reason
}

// Whether the evidence is true of a step that a run takes, with `x` as its left operand.
pub spec fn Evidence.is_true_of(self, program: Program, now: Snapshot, x: Int) -> Bool {
  step = program.steps.get(now.at) else return false
  has_verdicts = every i, site in program.sites {
    every y: i128 {
      if site.step == now.at
          and site.kind is :checked(check)
          and can_read(step.right, now.memory, y) {
        i < @verdicts.size and @verdicts[i].is_true_of(check, x, y)
      }
    }
  }

  has_results = every i, steps in program.returns {
    if steps.has(now.at) { has_at(@returned, i, x) }
  }

  has_variables = if step.action is :assign(slot) | :store(slot) {
    has_at(@assigned, slot, x)
  } else {
    true
  }

  has_verdicts and has_results and has_variables
}

pub spec fn Evidence.covers(self, program: Program, run: [Snapshot]) -> Bool {
  every now: Snapshot, x: i128 {
    if run.has(now)
        and now.at < program.steps.size
        and can_read(program.steps[now.at].left, now.memory, x) {
      @is_true_of(program, now, x)
    }
  }
}

// Whether the evidence is true of each call that the run makes, and of whether it returns.
pub spec fn Evidence.covers_calls(
  self,
  routines: [Routine?],
  program: Program,
  run: [Snapshot],
) -> Bool {
  (@can_return or not has_returned(program, run)) and every now in run {
    every i, site in program.sites {
      if site.step == now.at and site.kind is :call {
        i < @verdicts.size and @verdicts[i].is_true_of_call(routines, program.steps, now)
      }
    }
  }
}

pub spec fn Verdict.is_true_of_call(
  self,
  routines: [Routine?],
  steps: [Step],
  now: Snapshot,
) -> Bool {
  self is :call(followed)
    and call_at(steps, now.at) is some(call)
    and followed.is_true_of(routines, call, now)
}

// Whether there's a fair verdict for each operation, and all is true of every run from `start`.
pub spec fn Evidence.is_sound(self, routines: [Routine?], program: Program, start: State) -> Bool {
  @verdicts.size == program.sites.size
    and every verdict in @verdicts { verdict.is_fair() }
    and every run: List<Snapshot> {
      if is_run(routines, program.steps, start, run) {
        @covers(program, run) and @covers_calls(routines, program, run)
      }
    }
}

pub spec fn has_at(ranges: [Range?], at: Int, x: Int) -> Bool {
  0 <= at < ranges.size and ranges[at] is some(range) and range.has(x)
}

pub fn gather(
  routines: [Routine?],
  program: Program,
  start: State,
  edit follower: Follower,
) -> Evidence {
  proved require loops_are_marked(program.steps)
  proved require follower.is_true_of(routines)
  claim follower.is_true_of(routines)
  claim terminates
  claim if succeeds { result.is_sound(routines, program, start) }

  seen = analyze(routines, program.steps, start, edit follower)
  verdicts = judge_all(routines, program, seen, edit follower)
  Evidence {
    verdicts,
    assigned: assigned_ranges(program, seen),
    returned: program.returns.map(steps => left_range(steps, seen)),
    can_return: program.exits.any(at => seen[at] is not none),
  }
}

spec fn follows_from(
  verdict: Verdict,
  routines: [Routine?],
  steps: [Step],
  site: Site,
  seen: [Operands?],
) -> Bool {
  verdict.is_fair() and site.step < seen.size and match site.kind {
    :checked(check) => every x: i128, y: i128 {
      if seen[site.step] is some(operands) and operands.left.has(x) and operands.right.has(y) {
        verdict.is_true_of(check, x, y)
      }
    }
    :call => call_at(steps, site.step) is some(call) and every now: Snapshot {
      if now.at == site.step
          and is_recorded(steps, seen, now)
          and runs_helper(routines, call, now) {
        verdict.is_true_of_call(routines, steps, now)
      }
    }
  }
}

fn judge_all(
  routines: [Routine?],
  program: Program,
  seen: [Operands?],
  edit follower: Follower,
) -> List<Verdict> {
  proved require follower.is_true_of(routines)
  claim follower.is_true_of(routines)
  claim if succeeds {
    result.size == program.sites.size and every i, site in program.sites {
      follows_from(result[i], routines, program.steps, site, seen)
    }
  }

  var verdicts = List<Verdict>()
  for site in program.sites {
    verdicts.push(match site.kind {
      :checked(check) => judge(check, seen[site.step])
      :call => judge_call(routines, program.steps, site, seen, edit follower)
    })
  }

  verdicts
}

fn judge(check: Check, seen: Operands?) -> Verdict {
  claim result.is_fair()
  claim every x: i128, y: i128 {
    if seen is some(operands) and operands.left.has(x) and operands.right.has(y) {
      result.is_true_of(check, x, y)
    }
  }

  operands = seen else return :unreached
  match doubt(check, operands.left, operands.right) {
    none => :safe(check, operands)
    some(reason) => :unproven(check, operands, reason)
  }
}

// Like any other operation, a call is judged on its operands' ranges over all the times it's
// reached.
fn judge_call(
  routines: [Routine?],
  steps: [Step],
  site: Site,
  seen: [Operands?],
  edit follower: Follower,
) -> Verdict {
  proved require follower.is_true_of(routines)
  claim follower.is_true_of(routines)
  claim if succeeds and site.kind is :call { follows_from(result, routines, steps, site, seen) }

  :call(call) = steps[site.step].action else panic("a call's site is the step that makes it")
  operands = seen[site.step] else return :unreached
  :call(follower.follow(routines, call, operands.arguments, none))
}

spec fn has_left(range: Range?, seen: [Operands?], at: Int) -> Bool {
  some(some(operands)) = seen.get(at) else return true
  range is some(found)
    and found.has(operands.left.low.value())
    and found.has(operands.left.high.value())
}

spec fn has_assigned(assigned: [Range?], step: Step, seen: [Operands?], at: Int) -> Bool {
  if step.action is :assign(slot) | :store(slot) {
    slot < assigned.size and has_left(assigned[slot], seen, at)
  } else {
    true
  }
}

fn assigned_ranges(program: Program, seen: [Operands?]) -> List<Range?> {
  claim every at, step in program.steps { has_assigned(result, step, seen, at) }

  var assigned = List<Range?>.filled(program.slot_count, none)
  for at, step in program.steps {
    if step.action is :assign(slot) | :store(slot) { add_left(edit assigned[slot], seen[at]) }
  }

  assigned
}

fn left_range(steps: [Size], seen: [Operands?]) -> Range? {
  claim every at in steps { has_left(result, seen, at) }

  var range: Range? = none
  for at in steps { add_left(edit range, seen[at]) }

  range
}

fn add_left(edit range: Range?, seen: Operands?) {
  operands = seen else return
  if edit range is some(so_far) { so_far.include(operands.left) } else { range = operands.left }
}

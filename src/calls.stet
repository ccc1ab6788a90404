// Follows a call, by analyzing its helper for the ranges of its arguments.
import ./analysis { is_run }
import ./evidence { Evidence, Verdict, gather }
import ./graph { Call, Cell, Snapshot, can_read }
import ./lowering { Program }
import ./range { Range }
import ./routine {
  Routine, comes_back, gives, has_returned, is_harmless, runs_helper, step_goes_right,
}
import ./state { State }

// What's known of a call. `results` is none if it can't return, and `doubt` is none if it's safe.
pub data Followed { helper: Size, arguments: List<Range>, results: List<Range>?, doubt: CallDoubt? }

pub type CallDoubt = outside(input: Size, declared: Range) | reaches(Frozen<Cause>)

// An unproven operation, by its function's place in the package and its own place in that function.
pub type Cause {
  pub readonly function: Size,
  pub readonly operation: Size,
  pub readonly verdict: Verdict,
}
  claim @verdict.is_unproven() and @verdict.is_fair()

pub spec fn has_arguments(ranges: [Range], call: Call, memory: [Cell]) -> Bool {
  ranges.size == call.arguments.size and every i, argument in call.arguments {
    every x: i128 {
      if can_read(argument, memory, x) { ranges[i].has(x) }
    }
  }
}

pub spec fn has_results(results: List<Range>?, call: Call, after: [Cell]) -> Bool {
  results is some(ranges) and ranges.size == call.results.size and every cell in after {
    if 0 <= cell.slot - call.first_result < ranges.size {
      ranges[cell.slot - call.first_result].has(cell.value)
    }
  }
}

// Whether it's true of one time that the call is made.
pub spec fn Followed.is_true_of(self, routines: [Routine?], call: Call, now: Snapshot) -> Bool {
  @helper == call.helper
    and has_arguments(@arguments, call, now.memory)
    and (@doubt is not none or is_harmless(routines, call, now))
    and every after: List<Cell> {
      if comes_back(routines, call, now, after) { has_results(@results, call, after) }
    }
}

pub spec fn Followed.is_fair(self) -> Bool {
  some(:outside(input, declared)) = @doubt else return true
  input < @arguments.size and not declared.includes(@arguments[input])
}

// All that a caller needs of a helper's evidence.
data Summary { results: List<Range>?, cause: Frozen<Cause>? }

spec fn Summary.covers(self, routines: [Routine?], program: Program, run: [Snapshot]) -> Bool {
  has_all_results = match @results {
    none => not has_returned(program, run)
    some(ranges) => every place: Size, x: i128 {
      if gives(program, run, place, x) { place < ranges.size and ranges[place].has(x) }
    }
  }

  has_all_results
    and (@cause is not none or every now in run { step_goes_right(routines, program, now) })
}

spec fn Summary.is_sound(self, routines: [Routine?], function: Size, start: State) -> Bool {
  some(some(routine)) = routines.get(function) else return false
  every run: List<Snapshot> {
    if is_run(routines, routine.program.steps, start, run) {
      @covers(routines, routine.program, run)
    }
  }
}

// What one call in the function under review may cost, over all the passes of the loops around it.
// A step costs 1 for each call that it's inside, since it's depth that makes the work explode.
const work_limit = 500_000

data TooMuchWork {}

// What came of trying to analyze a helper for one call's arguments.
type Attempt =
  | analyzed(Summary)
  | same_as_own  // They're the ranges of the helper's own section, so there was no need.
  | past_limit   // The call goes too deep or costs too much.

pub type Follower {
  pub readonly exact_passes: Size,
  // Of each function that's been reviewed, for its declared ranges.
  own: Map<Size, Summary> = Map(),

  // The rest starts again for each function, so that none's section depends on which others are
  // asked for.
  known: Map<(Size, State), Summary> = Map(),  // By the helper and its starting ranges.
  work_by_step: Map<Size, Size> = Map(),
  work: Size = 0,
  depth: Size = 0,
}

// Whether all that it remembers is true.
pub spec fn Follower.is_true_of(self, routines: [Routine?]) -> Bool {
  summaries_are_sound(@own, @known, routines)
}

spec fn summaries_are_sound(
  own: Map<Size, Summary>,
  known: Map<(Size, State), Summary>,
  routines: [Routine?],
) -> Bool {
  opaque
  every key, summary in known { summary.is_sound(routines, key.0, key.1) }
    and every function, summary in own {
      routines.get(function) is some(some(routine))
        and summary.is_sound(routines, function, routine.start)
    }
}

pub fn Follower.new(exact_passes: Size) -> Follower {
  claim every routines: List<Routine?> { result.is_true_of(routines) }

  Follower { exact_passes }
}

// Analyzes a function for its declared ranges. Its helpers have to be reviewed before it.
pub fn Follower.review(edit self, routines: [Routine?], function: Size) -> Evidence {
  proved require @is_true_of(routines)
  claim @is_true_of(routines)
  claim terminates
  claim routines.get(function) is some(some(routine))
    and result.is_sound(routines, routine.program, routine.start)

  routine = routines[function] else panic("only a function that's understood is analyzed")
  @known.clear()
  @work_by_step.clear()
  found = gather(routines, routine.program, routine.start, edit self) catch _ {
    panic("the outermost call stops these failures")
  }

  @own[function] = summary_of(function, found)
  found
}

pub fn Follower.count_steps(edit self, steps: Size) { @work += steps * @depth }

// Calls from the same `step` share their limit. With no step, a call has the whole of it.
pub fn Follower.follow(
  edit self,
  routines: [Routine?],
  call: Call,
  take arguments: List<Range>,
  step: Size?,
) -> Followed {
  proved require @is_true_of(routines)
  claim @is_true_of(routines)
  claim if succeeds { result.is_fair() }
  claim fails or every now: Snapshot {
    if has_arguments(old arguments, call, now.memory) and runs_helper(routines, call, now) {
      result.is_true_of(routines, call, now)
    }
  }

  helper = routines[call.helper] else panic("a function that's analyzed only calls others that are")
  var start = copy helper.start
  start.put(0, arguments)

  attempt: Attempt = if start == helper.start {
    :same_as_own
  } else if @depth > 0 {
    // Past the limit, this fails all the way out to the call in the function under review.
    :analyzed(@analyze(routines, call.helper, start))
  } else {
    @analyze_within_limit(routines, call.helper, start, step)
  }

  outside = first_outside(arguments, helper.start.ranges)
  summary = match take attempt {
    :analyzed(found) => found

    // The helper's own section doesn't cover these arguments, so it may return anything.
    :past_limit if outside is not none => {
      results = call.results.map(type => type.range())
      return Followed { helper: call.helper, arguments, results, doubt: outside }
    }
    :same_as_own | :past_limit =>
      @own.get(call.helper) else panic("a helper is reviewed before its callers")
  }

  if summary.results is some(ranges) and ranges.size != call.results.size {
    panic("a call has as many results as its helper")
  }

  Followed {
    helper: call.helper,
    arguments,
    results: summary.results,
    doubt: outside else summary.cause.map(cause => CallDoubt.reaches(cause)),
  }
}

fn Follower.analyze_within_limit(
  edit self,
  routines: [Routine?],
  function: Size,
  start: State,
  step: Size?,
) -> Attempt {
  proved require @is_true_of(routines)
  claim @is_true_of(routines)
  claim if result is :analyzed(summary) { summary.is_sound(routines, function, start) }

  @work = if step is some(at) { @work_by_step.get(at) else 0 } else { 0 }
  attempt = Attempt.analyzed(@analyze(routines, function, start)) catch _ { :past_limit }
  @depth = 0
  if step is some(at) { @work_by_step[at] = @work }
  attempt
}

fn Follower.analyze(edit self, routines: [Routine?], function: Size, start: State) -> Summary {
  max_depth 200
  proved require @is_true_of(routines)
  claim @is_true_of(routines)
  claim if succeeds { result.is_sound(routines, function, start) }

  key = (function, start)
  if @known.get(key) is some(summary) { return summary }
  if @work > work_limit { fail TooMuchWork {} }

  routine = routines[function] else panic("only a function that's understood is analyzed")
  @depth += 1
  summary = summary_of(function, gather(routines, routine.program, start, edit self))
  @depth -= 1
  @known[key] = summary
  summary
}

fn first_outside(arguments: [Range], declared: [Range]) -> CallDoubt? {
  claim match result {
    none => every i, argument in arguments { i < declared.size and declared[i].includes(argument) }
    some(:outside(input, range)) => input < min(arguments.size, declared.size)
      and range == declared[input]
      and not range.includes(arguments[input])
    some(:reaches(_)) => false
  }

  for input, argument in arguments {
    if not declared[input].includes(argument) { return :outside(input, declared[input]) }
  }

  none
}

fn summary_of(function: Size, found: Evidence) -> Summary {
  proved require every verdict in found.verdicts { verdict.is_fair() }
  claim every routines: List<Routine?>, start: State {
    if routines.get(function) is some(some(routine))
        and found.is_sound(routines, routine.program, start) {
      result.is_sound(routines, function, start)
    }
  }

  cause = first_cause(function, found.verdicts)
  if not found.can_return { return Summary { results: none, cause } }
  results = found.returned.map(range => range else panic("a return gives every result a value"))
  Summary { results, cause }
}

fn first_cause(function: Size, verdicts: [Verdict]) -> Frozen<Cause>? {
  proved require every verdict in verdicts { verdict.is_fair() }
  claim (result is none) == every verdict in verdicts { not verdict.is_unproven() }

  operation = try verdicts.find_where(verdict => verdict.is_unproven())
  verdict = verdicts[operation]
  if verdict is :call(inner) and inner.doubt is some(:reaches(cause)) { return cause }
  Frozen.of(Cause { function, operation, verdict })
}

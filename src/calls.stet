// Follows a call, by analyzing its helper for the ranges of its arguments.
import ./evidence { Evidence, Verdict, gather }
import ./graph { Call }
import ./range { Range }
import ./routine { Routine }
import ./state { State }

// What's known of a call. `results` is none if it can't return, and `doubt` is none if it's safe.
pub data Followed { helper: Size, arguments: List<Range>, results: List<Range>?, doubt: CallDoubt? }

pub type CallDoubt = outside(input: Size, declared: Range) | reaches(Frozen<Cause>)

// An unproven operation, by its function's place in the package and its own place in that function.
pub data Cause { function: Size, operation: Size, verdict: Verdict }

// All that a caller needs of a helper's evidence.
data Summary { results: List<Range>?, cause: Frozen<Cause>? }

// What one call in the function under review may cost, over all the passes of the loops around it.
// A step costs 1 for each call that it's inside, since it's depth that makes the work explode.
const work_limit = 500_000

data TooMuchWork {}

pub type Follower {
  pub readonly exact_passes: Size,
  // Of each function that's been reviewed, for its declared ranges.
  own: Map<Size, Summary> = Map(),

  // The rest starts again for each function, so that none's section depends on which others are
  // asked for.
  known: Map<(Size, List<Range>), Summary> = Map(),  // By the helper and its starting ranges.
  work_by_step: Map<Size, Size> = Map(),
  work: Size = 0,
  depth: Size = 0,
}

pub fn Follower.new(exact_passes: Size) -> Follower { Follower { exact_passes } }

// Analyzes a function for its declared ranges. Its helpers have to be reviewed before it.
pub fn Follower.review(edit self, routines: [Routine?], function: Size) -> Evidence {
  routine = routines[function] else panic("only a function that's understood is analyzed")
  @known.clear()
  @work_by_step.clear()
  found = gather(routines, routine.program, routine.start, edit self) catch _ {
    panic("the outermost call stops these failures")
  }

  @own[function] = summary_of(function, found)
  found
}

pub fn Follower.count_steps(edit self, steps: Size) { @work += steps * @depth }

// Calls from the same `step` share their limit. With no step, a call has the whole of it.
pub fn Follower.follow(
  edit self,
  routines: [Routine?],
  call: Call,
  take arguments: List<Range>,
  step: Size?,
) -> Followed {
  helper = routines[call.helper] else panic("a function that's analyzed only calls others that are")
  var start = copy helper.start
  start.put(0, arguments)

  var summary: Summary? = if start == helper.start {
    none
  } else if @depth > 0 {
    @analyze(routines, call.helper, start)
  } else {
    @analyze_within_limit(routines, call.helper, start, step)
  }

  outside = first_outside(arguments, helper.start.ranges)
  if summary is none and outside is none {
    summary = @own.get(call.helper) else panic("a helper is reviewed before its callers")
  }

  Followed {
    helper: call.helper,
    arguments,
    results: if summary is some(found) {
      found.results
    } else {
      call.results.map(type => type.range())
    },
    doubt: outside else summary?.cause.map(cause => CallDoubt.reaches(cause)),
  }
}

// Returns none if the call goes too deep or costs too much.
fn Follower.analyze_within_limit(
  edit self,
  routines: [Routine?],
  function: Size,
  start: State,
  step: Size?,
) -> Summary? {
  @work = if step is some(at) { @work_by_step.get(at) else 0 } else { 0 }
  summary: Summary? = @analyze(routines, function, start) catch _ { none }
  @depth = 0
  if step is some(at) { @work_by_step[at] = @work }
  summary
}

fn Follower.analyze(edit self, routines: [Routine?], function: Size, start: State) -> Summary {
  max_depth 200

  key = (function, start.ranges)
  if @known.get(key) is some(summary) { return summary }
  if @work > work_limit { fail TooMuchWork {} }

  routine = routines[function] else panic("only a function that's understood is analyzed")
  @depth += 1
  summary = summary_of(function, gather(routines, routine.program, start, edit self))
  @depth -= 1
  @known[key] = summary
  summary
}

fn first_outside(arguments: [Range], declared: [Range]) -> CallDoubt? {
  for input, argument in arguments {
    if not declared[input].includes(argument) { return :outside(input, declared[input]) }
  }

  none
}

fn summary_of(function: Size, found: Evidence) -> Summary {
  cause = first_cause(function, found.verdicts)
  if not found.can_return { return Summary { results: none, cause } }
  results = found.returned.map(range => range else panic("a return gives every result a value"))
  Summary { results, cause }
}

fn first_cause(function: Size, verdicts: [Verdict]) -> Frozen<Cause>? {
  operation = try verdicts.find_where(verdict => verdict.is_unproven())
  verdict = verdicts[operation]
  if verdict is :call(inner) and inner.doubt is some(:reaches(cause)) { return cause }
  Frozen.of(Cause { function, operation, verdict })
}

// Follows a call, by analyzing its helper for the ranges of its arguments.
import ./evidence { Evidence, Verdict, gather }
import ./graph { Call }
import ./range { Range }
import ./routine { Routine }

// What's known of a call. `results` is none if it can't return, and `doubt` is none if it's safe.
pub data Followed { helper: Size, arguments: List<Range>, results: List<Range>?, doubt: CallDoubt? }

pub type CallDoubt = outside(input: Size, declared: Range) | reaches(Frozen<Cause>)

// An unproven operation, by its function's place in the package and its own place in that function.
pub data Cause { function: Size, operation: Size, verdict: Verdict }

// All that a caller needs of a helper's evidence.
data Summary { results: List<Range>?, cause: Frozen<Cause>? }

pub fn follow(
  routines: [Routine?],
  call: Call,
  take arguments: List<Range>,
  exact_passes: Size,
) -> Followed {
  helper = routines[call.helper] else panic("a function that's analyzed only calls others that are")
  var start = copy helper.start
  start.put(0, arguments)

  summary = summary_of(call.helper, gather(routines, helper.program, start, exact_passes))
  doubt = first_outside(arguments, helper.start.ranges)
    else summary.cause.map(cause => CallDoubt.reaches(cause))
  Followed { helper: call.helper, arguments, results: summary.results, doubt }
}

fn first_outside(arguments: [Range], declared: [Range]) -> CallDoubt? {
  for input, argument in arguments {
    if not declared[input].includes(argument) { return :outside(input, declared[input]) }
  }

  none
}

fn summary_of(function: Size, found: Evidence) -> Summary {
  cause = first_cause(function, found.verdicts)
  if not found.can_return { return Summary { results: none, cause } }
  results = found.returned.map(range => range else panic("a return gives every result a value"))
  Summary { results, cause }
}

fn first_cause(function: Size, verdicts: [Verdict]) -> Frozen<Cause>? {
  operation = try verdicts.find_where(verdict => verdict.is_unproven())
  verdict = verdicts[operation]
  if verdict is :call(inner) and inner.doubt is some(:reaches(cause)) { return cause }
  Frozen.of(Cause { function, operation, verdict })
}

// Reviews one Go function for the inputs that were declared.
import graph as call_graph
import ./calls { Followed, Follower }
import ./declarations { Declarations }
import ./evidence { Evidence }
import ./graph { Cell, Snapshot, is_path }
import ./lowering { lower }
import ./range { Range }
import ./routine { Routine }
import ./state { State }
import ./syntax { Code, Function, Refusal }

// `declared` has the range, if any, that was declared for each variable.
pub type Outcome = analyzed(Code, declared: List<Range?>, Evidence) | refused(Refusal)

pub type Review { pub readonly function: Function, pub readonly outcome: Outcome }
  // Every operation has a verdict.
  claim if @outcome is :analyzed(_, _, found) { found.verdicts.size == @function.operations.size }

  // None is unproven without cause.
  claim if @outcome is :analyzed(_, _, found) {
    every verdict in found.verdicts { verdict.is_fair() }
  }

// Whether the function can be called with this value: it's an input's, and is in the range that was
// declared for that input or, if none was, in its type.
pub spec fn is_input(name: Text, code: Code, declarations: Declarations, cell: Cell) -> Bool {
  variable = code.variables.get(cell.slot) else return false
  variable.origin is :parameter | :package_level and match declarations.given(name, variable.name) {
    some(range) => range.has(cell.value)
    none => variable.type.has(cell.value) and (cell.value >= 0 or not variable.is_length)
  }
}

// Returns none for a function that was refused.
pub fn routine_of(function: Function, declarations: Declarations) -> Routine? {
  :understood(code) = function.body else return none
  program = lower(code, function.operations.size)

  // Every slot but an input's is assigned before it's read, so its first range doesn't matter.
  var ranges = List.filled(program.slot_count, Range(0, 0))
  for slot, variable in code.variables {
    invariant every cell: Cell {
      if cell.slot < slot and is_input(function.name, code, declarations, cell) {
        cell.slot < ranges.size and ranges[cell.slot].has(cell.value)
      }
    }

    if variable.is_input() {
      ranges[slot] = declarations.range_of(function, variable) else variable.range()
    }
  }

  // allow(slow-guard): It tests the starting ranges once for each function.
  Routine(program, State(ranges))
}

// Reviews the functions that are at these places in the package.
pub fn review_each(
  functions: [Function],
  places: [Size],
  declarations: Declarations,
  exact_passes: Size,
) -> List<Review> {
  routines = functions.map(function => routine_of(function, declarations))
  var follower = Follower(exact_passes), found = List<Evidence?>.filled(functions.size, none)
  for at in helpers_first(routines, places) {
    if routines[at] is not none { found[at] = follower.review(routines, at) }
  }

  places.map(at => Review(functions[at], declarations, found[at]))
}

// Returns these places and those of all that they call, with each helper before its callers.
fn helpers_first(routines: [Routine?], places: [Size]) -> List<Size> {
  calls = call_graph.Graph.of(routines, (edit edges, routine) => {
    caller = routine else return
    for step in caller.program.steps {
      if step.action is :call(call) { edges.add(call.helper) }
    }
  })

  // allow(slow-guard): It tests the places once for the whole report.
  calls.postorder(places).map(at => Size(at))
}

fn Review.new(function: Function, declarations: Declarations, take evidence: Evidence?) -> Review {
  claim result.function == function
  claim if function.body is :refused(refusal) { result.outcome == :refused(refusal) }

  // Each input is shown with the range that was declared for it.
  claim if function.body is :understood(code) {
    result.outcome is :analyzed(shown, declared, _)
      and shown == code
      and declared.size == code.variables.size
      and every slot, variable in code.variables {
        variable.origin is :local
          or declared[slot] == declarations.given(function.name, variable.name)
      }
  }

  // The evidence is true of every run from such inputs.
  claim if function.body is :understood(code) and result.outcome is :analyzed(_, _, found) {
    program = lower(code, function.operations.size)
    every run: List<Snapshot> {
      if is_path(program.steps, run)
          and every cell in run[0].memory { is_input(function.name, code, declarations, cell) } {
        found.covers(program, run)
      }
    }
  }

  code = match function.body {
    :understood(code) => code
    :refused(refusal) => return Review { function, outcome: :refused(refusal) }
  }

  declared = code.variables.map(variable => declarations.range_of(function, variable))
  found = evidence else panic("every function that's understood has been analyzed")
  Review { function, outcome: :analyzed(code, declared, found) }
}

pub fn Review.unproven_count(self) -> Size {
  match @outcome {
    :analyzed(_, _, found) => found.verdicts.count(verdict => verdict.is_unproven())
    :refused(_) => @function.operations.size
  }
}

// A function that was refused doesn't pass, even if no operation was found in it.
pub fn Review.passes(self) -> Bool {
  claim result
    == (@outcome is :analyzed(_, _, found) and every verdict in found.verdicts {
      verdict is :safe(_, _) | :unreached | :call(Followed { doubt: none, .. })
    })

  @outcome is not :refused(_) and @unproven_count() == 0
}

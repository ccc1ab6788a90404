// Reviews one Go function for the inputs that were declared.
import graph as call_graph
import ./calls { Followed, Follower }
import ./declarations { Declarations, InputRange }
import ./evidence { Evidence }
import ./graph { Cell, Snapshot, is_path }
import ./lowering { lower }
import ./range { Range }
import ./routine { Routine, follows_calls }
import ./state { State }
import ./syntax { Code, Function, Refusal }

// `inputs` has a place for each variable, which is none for a local.
pub type Outcome = analyzed(Code, inputs: List<InputRange?>, Evidence) | refused(Refusal)

pub type Review { pub readonly function: Function, pub readonly outcome: Outcome }
  // Every operation has a verdict.
  claim if @outcome is :analyzed(_, _, found) { found.verdicts.size == @function.operations.size }

  // None is unproven without cause.
  claim if @outcome is :analyzed(_, _, found) {
    every verdict in found.verdicts { verdict.is_fair() }
  }

// Whether the function can be called with this value: it's an input's, and is in the range that was
// declared for that input or, if none was, in its initializer's, or else in its type.
pub spec fn is_input(name: Text, code: Code, declarations: Declarations, cell: Cell) -> Bool {
  variable = code.variables.get(cell.slot) else return false
  variable.origin is :parameter | :package_level and match declarations.given(name, variable.name) {
    some(range) => range.has(cell.value)
    none => match variable.initial {
      some(initial) => initial.has(cell.value)
      none => variable.type.has(cell.value) and (cell.value >= 0 or not variable.is_length)
    }
  }
}

// The range in an input's row has just the values that the function is reviewed for.
pub proof fn rows_are_what_is_reviewed(review: Review, declarations: Declarations, cell: Cell) {
  require review.shows(review.function, declarations)
  claim if review.outcome is :analyzed(code, inputs, _) {
    is_input(review.function.name, code, declarations, cell)
      == (inputs.get(cell.slot) is some(some(input)) and input.range.has(cell.value))
  }
}

// Returns none for a function that was refused.
pub fn routine_of(function: Function, declarations: Declarations) -> Routine? {
  claim if function.body is :refused(_) { result is none }

  // It starts with just those values that its inputs can have.
  claim if function.body is :understood(code) {
    result is some(routine)
      and routine.program == lower(code, function.operations.size)
      and every cell: Cell {
        if cell.slot < code.variables.size and code.variables[cell.slot].origin is not :local {
          routine.declares(cell.slot, cell.value)
            == is_input(function.name, code, declarations, cell)
        }
      }
  }

  claim if result is some(routine) { routine.program.sites.size == function.operations.size }

  :understood(code) = function.body else return none
  program = lower(code, function.operations.size)

  // Every slot but an input's is assigned before it's read, so its first range doesn't matter.
  var ranges = List.filled(program.slot_count, Range(0, 0))
  for slot, variable in code.variables {
    invariant every cell: Cell {
      if cell.slot < slot and code.variables[cell.slot].origin is not :local {
        cell.slot < ranges.size
          and ranges[cell.slot].has(cell.value) == is_input(function.name, code, declarations, cell)
      }
    }

    if declarations.input_range(function, variable) is some(input) { ranges[slot] = input.range }
  }

  // allow(slow-guard): It tests the starting ranges once for each function.
  Routine(program, State(ranges))
}

pub fn routines_of(functions: [Function], declarations: Declarations) -> List<Routine?> {
  functions.map(function => routine_of(function, declarations))
}

// Whether it's of this function, and shows each input with its range and where that came from.
pub spec fn Review.shows(self, function: Function, declarations: Declarations) -> Bool {
  @function == function and match function.body {
    :refused(refusal) => @outcome == :refused(refusal)
    :understood(code) => @outcome is :analyzed(shown, inputs, _)
      and shown == code
      and inputs.size == code.variables.size
      and every slot, variable in code.variables {
        match inputs[slot] {
          some(input) => variable.origin is not :local
            and input.is_true_of(variable, declarations.given(function.name, variable.name))
          none => variable.origin is :local
        }
      }
  }
}

// Reviews the functions that are at these places in the package.
pub fn review_each(
  functions: [Function],
  places: [Size],
  declarations: Declarations,
  exact_passes: Size,
) -> List<Review> {
  claim result.size == places.size and every i, at in places {
    at < functions.size and result[i].shows(functions[at], declarations)
  }

  // The evidence is true of every run from the declared inputs, through all the calls that it
  // makes.
  claim every i, at in places {
    if result[i].outcome is :analyzed(code, _, found) {
      all = routines_of(functions, declarations)
      all[at] is some(routine) and every run: List<Snapshot> {
        if is_path(routine.program.steps, run)
            and follows_calls(all, routine.program.steps, run)
            and every cell in run[0].memory {
              is_input(functions[at].name, code, declarations, cell)
            } {
          found.covers(routine.program, run) and found.covers_calls(all, routine.program, run)
        }
      }
    }
  }

  routines = routines_of(functions, declarations)
  prove every at, function in functions {
    if function.body is :understood(code) {
      routines[at] is some(routine) and every memory: List<Cell> {
        if every cell in memory { is_input(function.name, code, declarations, cell) } {
          routine.start.allows(memory)
        }
      }
    }
  }

  found = evidence_for(routines, places, exact_passes)
  var reviews = List<Review>()
  for done, at in places {
    invariant reviews.size == done and every i, review in reviews {
      places[i] < functions.size
        and review.shows(functions[places[i]], declarations)
        and if review.outcome is :analyzed(_, _, evidence) {
          found[places[i]] == evidence
        } else {
          true
        }
    }

    reviews.push(Review(functions[at], declarations, found[at]))
  }

  reviews
}

// Analyzes the functions at these places, and all that they call.
fn evidence_for(routines: [Routine?], places: [Size], exact_passes: Size) -> List<Evidence?> {
  claim result.size == routines.size and all_evidence_is_sound(result, routines)

  var follower = Follower(exact_passes), found = List<Evidence?>.filled(routines.size, none)
  for at in helpers_first(routines, places) {
    invariant follower.is_true_of(routines) and all_evidence_is_sound(found, routines)

    if routines[at] is not none { found[at] = follower.review(routines, at) }
  }

  found
}

spec fn all_evidence_is_sound(found: [Evidence?], routines: [Routine?]) -> Bool {
  every at, each in found {
    if each is some(evidence) {
      routines.get(at) is some(some(routine))
        and evidence.is_sound(routines, routine.program, routine.start)
    }
  }
}

// Returns these places and those of all that they call, with each helper before its callers.
fn helpers_first(routines: [Routine?], places: [Size]) -> List<Size> {
  calls = call_graph.Graph.of(routines, (edit edges, routine) => {
    caller = routine else return
    for step in caller.program.steps {
      if step.action is :call(call) { edges.add(call.helper) }
    }
  })

  // allow(slow-guard): It tests the places once for the whole report.
  calls.postorder(places).map(at => Size(at))
}

fn Review.new(function: Function, declarations: Declarations, evidence: Evidence?) -> Review {
  proved require if evidence is some(found) {
    found.verdicts.size == function.operations.size
      and every verdict in found.verdicts { verdict.is_fair() }
  }

  claim result.shows(function, declarations)
  claim if result.outcome is :analyzed(_, _, found) { evidence == found }

  code = match function.body {
    :understood(code) => code
    :refused(refusal) => return Review { function, outcome: :refused(refusal) }
  }

  inputs = code.variables.map(variable => declarations.input_range(function, variable))
  found = evidence else panic("every function that's understood has been analyzed")
  Review { function, outcome: :analyzed(code, inputs, found) }
}

pub fn Review.unproven_count(self) -> Size {
  match @outcome {
    :analyzed(_, _, found) => found.verdicts.count(verdict => verdict.is_unproven())
    :refused(_) => @function.operations.size
  }
}

// A function that was refused doesn't pass, even if no operation was found in it.
pub fn Review.passes(self) -> Bool {
  claim result
    == (@outcome is :analyzed(_, _, found) and every verdict in found.verdicts {
      verdict is :safe(_, _) | :unreached | :call(Followed { doubt: none, .. })
    })

  @outcome is not :refused(_) and @unproven_count() == 0
}

// Reviews one Go function for the inputs that were declared.
import ./declarations { Declarations }
import ./evidence { Evidence }
import ./lowering
import ./range { Range }
import ./state { State }
import ./syntax { Code, Function, Refusal }

// `declared` has the range, if any, that was declared for each variable.
pub type Outcome = analyzed(Code, declared: List<Range?>, Evidence) | refused(Refusal)

pub data Review { function: Function, outcome: Outcome }

pub fn Review.new(function: Function, declarations: Declarations, exact_passes: Size) -> Review {
  code = match function.body {
    :understood(code) => code
    :refused(refusal) => return Review { function, outcome: :refused(refusal) }
  }

  program = lowering.lower(code, function.operations.size)
  declared = code.variables.map(variable => declarations.range_of(function, variable))

  // Every slot but an input's is assigned before it's read, so its first range doesn't matter.
  var ranges = List.filled(program.slot_count, Range(0, 0))
  for slot, variable in code.variables {
    if variable.is_input() { ranges[slot] = declared[slot] else variable.range() }
  }

  found = evidence.gather(program, State { ranges }, exact_passes)
  Review { function, outcome: :analyzed(code, declared, found) }
}

pub fn Review.unproven_count(self) -> Size {
  match @outcome {
    :analyzed(_, _, found) => found.verdicts.count(verdict => verdict is :unproven(_, _, _))
    :refused(_) => @function.operations.size
  }
}

// A function that was refused doesn't pass, even if no operation was found in it.
pub fn Review.passes(self) -> Bool {
  claim result
    == (@outcome is :analyzed(_, _, found)
      and every verdict in found.verdicts { verdict is :safe(_, _) | :unreached })

  @outcome is not :refused(_) and @unproven_count() == 0
}

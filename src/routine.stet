// A function that's ready to be analyzed, by itself or for a call.
import ./graph { loops_are_marked }
import ./lowering { Program }
import ./state { State }

// `start` has the ranges that were declared for its inputs. Its parameters have the first slots.
pub type Routine { pub readonly program: Program, pub readonly start: State }
  claim loops_are_marked(@program.steps)

pub fn Routine.new(take program: Program, take start: State) -> Routine {
  proved require loops_are_marked(program.steps)

  Routine { program, start }
}

// What's known about one function: its operations' verdicts, and the ranges of its integers.
import ./analysis { Operands, analyze }
import ./lowering { Program }
import ./range { Range }
import ./state { State }
import ./verdict { Check, Doubt, doubt }

pub type Verdict = unreached | safe(Check, Operands) | unproven(Check, Operands, Doubt)

// A range is none if no run gives that variable or result a value. `assigned` has a range for each
// slot, which leaves out the value that it starts with.
pub data Evidence { verdicts: List<Verdict>, assigned: List<Range?>, returned: List<Range?> }

pub fn gather(program: Program, start: State, exact_passes: Size) -> Evidence {
  seen = analyze(program.steps, start, exact_passes)
  var assigned = List<Range?>.filled(program.slot_count, none)
  for at, step in program.steps {
    if step.action is :assign(slot) | :store(slot) { add_left(edit assigned[slot], seen[at]) }
  }

  Evidence {
    verdicts: program.sites.map(site => judge(site.check, seen[site.step])),
    assigned,
    returned: program.returns.map(steps => left_range(steps, seen)),
  }
}

fn judge(check: Check, seen: Operands?) -> Verdict {
  operands = seen else return :unreached
  match doubt(check, operands.left, operands.right) {
    none => :safe(check, operands)
    some(reason) => :unproven(check, operands, reason)
  }
}

fn left_range(steps: [Size], seen: [Operands?]) -> Range? {
  var range: Range? = none
  for at in steps { add_left(edit range, seen[at]) }
  range
}

fn add_left(edit range: Range?, seen: Operands?) {
  operands = seen else return
  if edit range is some(so_far) { so_far.include(operands.left) } else { range = operands.left }
}

// Turns a function's statements into a graph of steps.
import big { Integer }
import ./graph { Action, Operand, Step }
import ./syntax { Assignment, Code, Expression, Statement, Variable }
import ./verdict { Check }

// The step whose two operands decide whether an operation is safe.
pub data Site { step: Size, check: Check }

// The variables have the first slots, in order. `sites` has one for each operation, and `returns`
// has, for each result, the steps whose left operand is a value that's returned.
pub data Program {
  steps: List<Step>,
  slot_count: Size,
  sites: List<Site>,
  returns: List<List<Size>>,
}

pub fn lower(code: Code, operation_count: Size) -> Program {
  var builder = Builder {
    variables: code.variables,
    free_slot: code.variables.size,
    slot_count: code.variables.size,
    sites: List.filled(operation_count, none),
    returns: List.filled(code.result_types.size, []),
  }

  builder.emit(:pass)
  builder.statements(code.statements)
  Program {
    steps: builder.steps,
    slot_count: builder.slot_count,
    sites: builder.sites.map(site => site else panic("the statements have every operation")),
    returns: builder.returns,
  }
}

type Builder {
  variables: [Variable],
  steps: List<Step> = [],
  open: List<Size> = [],  // The steps that lead to whichever is emitted next.
  free_slot: Size,  // Slots past the variables' are used as a stack, for intermediate results.
  slot_count: Size,
  sites: List<Site?>,
  returns: List<List<Size>>,
}

const zero: Operand = :constant(Integer.from_int(0))

fn Builder.emit(edit self, take action: Action, left: Operand = zero, right: Operand = zero) {
  for earlier in @open { @steps[earlier].next.push(@steps.size) }
  @open = [@steps.size]
  @steps.push(Step { action, left, right })
}

// Makes the step that's emitted next the evidence for an operation.
fn Builder.mark(edit self, operation: Size?, check: Check) {
  number = operation else return
  if @sites[number] is not none { panic("each operation is lowered once") }
  @sites[number] = Site { step: @steps.size, check }
}

fn Builder.new_slot(edit self) -> Size {
  @free_slot += 1
  @slot_count = max(@slot_count, @free_slot)
  @free_slot - 1
}

// Returns a copy that later steps can narrow or keep without regard to the original.
fn Builder.copied(edit self, value: Operand) -> Operand {
  slot = @new_slot()
  @emit(:assign(slot), value)
  :slot(slot)
}

// Emits the steps that work out an expression, and returns where its value is.
fn Builder.value(edit self, expression: Expression) -> Operand {
  first_free = @free_slot
  match expression {
    :constant(value) => :constant(value)

    // Other code may change a package's variable at any time, so a test of it says nothing later.
    :variable(slot) if @variables[slot].origin is :package_level => @copied(:slot(slot))
    :variable(slot) => :slot(slot)
    :arithmetic(operator, type, left, right, operation) => {
      a = @value(left)
      b = @value(right)
      @free_slot = first_free
      slot = @new_slot()
      @mark(operation, :arithmetic(operator, type))
      @emit(:compute(slot, operator, type), a, b)
      :slot(slot)
    }
    :conversion(value, source, target, operation) => {
      a = @value(value)
      @mark(operation, :arithmetic(:convert, target))

      // If no value can change, `int64(x) < 9` is a condition on x itself.
      if target.range().includes(source.range()) {
        @emit(:pass, a)
        return a
      }

      slot = @new_slot()
      @emit(:compute(slot, :convert, target), a)
      :slot(slot)
    }
  }
}

fn Builder.statements(edit self, statements: [Statement]) {
  for statement in statements {
    first_free = @free_slot
    match statement {
      :assign(assignments) => @assign(assignments)
      :leave(results) => @leave(results)
    }

    @free_slot = first_free
  }
}

fn Builder.assign(edit self, assignments: [Assignment]) {
  var values = List<Operand>()
  for assignment in assignments {
    value = @value(assignment.value)

    // In `a, b = b, a`, the second value has to be read before the first is assigned.
    values.push(if assignments.size > 1 { @copied(value) } else { value })
  }

  for i, assignment in assignments {
    match assignment.target {
      :variable(slot) => @emit(:assign(slot), values[i])
      :blank => {}
    }
  }
}

fn Builder.leave(edit self, results: [Expression]) {
  for i, expression in results {
    value = @value(expression)
    @returns[i].push(@steps.size)
    @emit(:pass, value)
  }

  @open = []
}

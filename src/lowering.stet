// Turns a function's statements into a graph of steps.
import big { Integer }
import ./comparison { Comparison }
import ./graph { Action, Call, Operand, Step, loops_are_marked, only_changes }
import ./syntax { BlockId, Case, Code, Count, ExpressionId, HelperCall, Target }
import ./verdict { Check }

// The step whose operands decide whether an operation is safe.
pub data Site { step: Size, kind: SiteKind }

// A call is judged by following its helper, and any other operation by a check of its two operands.
pub type SiteKind = checked(Check) | call

// The variables have the first slots, in order. `sites` has one for each operation, and `returns`
// has, for each result, the steps whose left operand is a value that's returned. A run has returned
// when it comes to one of the `exits`.
pub data Program {
  steps: List<Step>,
  slot_count: Size,
  sites: List<Site>,
  returns: List<List<Size>>,
  exits: List<Size>,
}

pub fn lower(code: Code, operation_count: Size) -> Program {
  claim result.sites.size == operation_count
  claim loops_are_marked(result.steps)

  var builder = Builder {
    code,
    free_slot: code.variables.size,
    slot_count: code.variables.size,
    sites: List.filled(operation_count, none),
    returns: List.filled(code.results.size, []),
  }

  builder.emit(:pass)
  builder.statements(code.body)
  if code.results.is_empty() { builder.leave([]) }  // Go lets no other function run off its end.
  Program {
    steps: builder.steps,
    slot_count: builder.slot_count,
    sites: builder.sites.map(site => site else panic("the statements have every operation")),
    returns: builder.returns,
    exits: builder.exits,
  }
}

type Builder {
  code: read Code,
  steps: List<Step> = [],
  open: List<Size> = [],  // The steps that lead to whichever is emitted next.
  jumps: List<Jumps> = [],  // One for each loop or switch that's being lowered, from the outermost.
  free_slot: Size,  // Slots past the variables' are used as a stack, for intermediate results.
  slot_count: Size,
  sites: List<Site?>,
  returns: List<List<Size>>,
  exits: List<Size> = [],
}
  claim loops_are_marked(@steps)
  claim every method { @sites.size == (old self).sites.size }

// The steps that lead to a place that hasn't been emitted yet.
type Jumps { breaks: List<Size> = [], continues: List<Size> = [] }

const zero: Operand = :constant(Integer.from_int(0))
const one: Operand = :constant(Integer.from_int(1))

fn Builder.emit(edit self, take action: Action, left: Operand = zero, right: Operand = zero) {
  for earlier in @open { @steps[earlier].next.push(@steps.size) }
  @open = [@steps.size]
  @steps.push(Step { action, left, right })
}

// Makes the step that's emitted next the evidence for an operation.
fn Builder.mark(edit self, operation: Size?, kind: SiteKind) {
  number = operation else return
  if @sites[number] is not none { panic("each operation is lowered once") }
  @sites[number] = Site { step: @steps.size, kind }
}

fn Builder.new_slot(edit self) -> Size {
  @free_slot += 1
  @slot_count = max(@slot_count, @free_slot)
  @free_slot - 1
}

// Returns a copy that later steps can narrow or keep without regard to the original.
fn Builder.copied(edit self, value: Operand) -> Operand {
  slot = @new_slot()
  @emit(:assign(slot), value)
  :slot(slot)
}

fn Builder.copied_value(edit self, expression: ExpressionId) -> Operand {
  value = @value(expression)
  @copied(value)
}

// Emits the steps that work out an expression, and returns where its value is.
fn Builder.value(edit self, expression: ExpressionId) -> Operand {
  first_free = @free_slot
  match @code.expressions[expression] {
    // allow(slow-guard): It tests a constant from Go once, as it comes in.
    :constant(value) => :constant(value)

    // Other code may change a package's variable at any time, so a test of it says nothing later.
    :variable(slot) if @code.variables[slot].origin is :package_level => @copied(:slot(slot))
    :variable(slot) => :slot(slot)
    :arithmetic(operator, type, left, right, operation) => {
      a = @value(left)
      b = @value(right)
      @free_slot = first_free
      slot = @new_slot()
      @mark(operation, :checked(:arithmetic(operator, type)))
      @emit(:compute(slot, operator, type), a, b)
      :slot(slot)
    }
    :conversion(value, source, target, operation) => {
      a = @value(value)
      @mark(operation, :checked(:arithmetic(:convert, target)))

      // If no value can change, `int64(x) < 9` is a condition on x itself.
      if target.range().includes(source.range()) {
        @emit(:pass, a)
        return a
      }

      slot = @new_slot()
      @emit(:compute(slot, :convert, target), a)
      :slot(slot)
    }
    :element(array, index, length, operation) => {
      elements = @value(array)
      a = @value(index)
      b = @value(length)
      @mark(operation, :checked(:index))
      @emit(:pass, a, b)

      // A condition on this element mustn't narrow the others.
      @free_slot = first_free
      @copied(elements)
    }
    :array(first, rest) => {
      slot = @new_slot()
      first_value = @value(first)
      @emit(:assign(slot), first_value)
      for item in rest {
        @free_slot = slot + 1
        value = @value(item)
        @emit(:store(slot), value)
      }

      :slot(slot)
    }
    :compare(_, _, _) | :opposite(_) | :both(_, _) | :either(_, _) | :nil_test(_) => {
      slot = @new_slot()
      if_false = @test(expression)
      @emit(:assign(slot), one)
      after_true = replace(edit @open, if_false)
      @emit(:assign(slot), zero)
      @open.append(after_true)
      :slot(slot)
    }
    :call(call) => @call(call)[0]
    :ignored(_) => panic("it's only found in a list of values")
  }
}

// Works out the expressions from left to right, and returns the values that they have.
fn Builder.values(
  edit self,
  expressions: [ExpressionId],
  as_copies: Bool = false,
) -> List<Operand> {
  var values = List<Operand>()
  for expression in expressions {
    match @code.expressions[expression] {
      :ignored(parts) => for part in parts {
        first_free = @free_slot
        _ = @values([part])
        @free_slot = first_free
      }
      :call(call) => values.append(@call(call))
      else => values.push(if as_copies { @copied_value(expression) } else { @value(expression) })
    }
  }

  values
}

// Each result gets a slot of its own. Returns those that are used.
fn Builder.call(edit self, call: HelperCall) -> List<Operand> {
  first_result = @free_slot
  arguments = @values(call.arguments)
  @mark(call.operation, :call)
  @emit(:call(Call { helper: call.helper, arguments, first_result, results: call.results }))

  @free_slot = first_result
  for _ in call.results { _ = @new_slot() }
  call.used.map(at => Operand.slot(first_result + at))
}

// Emits the steps that test a condition. Those where it's true are left open, and those where it's
// false are returned.
fn Builder.test(edit self, condition: ExpressionId) -> List<Size> {
  first_free = @free_slot
  if_false = match @code.expressions[condition] {
    :compare(comparison, left, right) => {
      a = @value(left)
      b = @value(right)
      @compare(comparison, a, b)
    }
    :opposite(inner) => {
      inner_false = @test(inner)
      replace(edit @open, inner_false)
    }
    :both(left, right) => {
      left_false = @test(left)
      left_false + @test(right)
    }
    :either(left, right) => {
      left_false = @test(left)
      left_true = replace(edit @open, left_false)
      both_false = @test(right)
      @open.append(left_true)
      both_false
    }
    :nil_test(error) => {
      _ = @values([error])
      @emit(:pass)
      copy @open
    }
    else => {
      flag = @value(condition)
      @compare(:not_equal, flag, zero)
    }
  }

  @free_slot = first_free
  if_false
}

// Both outcomes are emitted at once, so that a loop's exit is tested before its body.
fn Builder.compare(edit self, comparison: Comparison, a: Operand, b: Operand) -> List<Size> {
  before = @open
  @emit(:assume(comparison.negated()), a, b)
  if_false = replace(edit @open, before)
  @emit(:assume(comparison), a, b)
  if_false
}

fn Builder.statements(edit self, block: BlockId) {
  for statement in @code.blocks[block] {
    first_free = @free_slot
    match statement {
      :assign(targets, values) => @assign(targets, values)
      :leave(results) => @leave(results)
      :abort => @open = []
      :branch(condition, then, otherwise) => @branch(condition, then, otherwise)
      :choose(tag, cases) => @choose(tag, cases)
      :repeat(condition, body, post) => @repeat(condition, body, post)
      :count(count) => @count(count)
      :break_out(depth) => @jumps[depth].breaks.append(replace(edit @open, []))
      :next_pass(depth) => @jumps[depth].continues.append(replace(edit @open, []))
    }

    @free_slot = first_free
  }
}

fn Builder.assign(edit self, targets: [Target], expressions: [ExpressionId]) {
  // In `a, b = b, a`, the second value has to be read before the first is assigned.
  values = @values(expressions, as_copies: targets.size > 1)
  for i, target in targets { @put(target, values[i]) }
}

fn Builder.put(edit self, target: Target, value: Operand) {
  match target {
    :variable(slot) => @emit(:assign(slot), value)
    :element_of(slot) => @emit(:store(slot), value)
    :blank => {}
  }
}

fn Builder.leave(edit self, results: [ExpressionId]) {
  for i, value in @values(results) {
    @returns[i].push(@steps.size)
    @emit(:pass, value)
  }

  @exits.push(@steps.size)
  @emit(:pass)
  @open = []
}

fn Builder.branch(edit self, condition: ExpressionId, then: BlockId, otherwise: BlockId) {
  if_false = @test(condition)
  @statements(then)
  after_then = replace(edit @open, if_false)
  @statements(otherwise)
  @open.append(after_then)
}

// All the tests come first, since the default may be anywhere among the cases.
fn Builder.choose(edit self, tag: ExpressionId?, cases: [Case]) {
  chosen: Operand? = if tag is some(expression) { @value(expression) } else { none }
  var entries = List<List<Size>>.filled(cases.size, [])
  for at, case in cases {
    for expression in case.tests {
      if_false = if chosen is some(a) {
        b = @value(expression)
        @compare(:equal, a, b)
      } else {
        @test(expression)
      }

      entries[at].append(replace(edit @open, if_false))
    }
  }

  var jumps = Jumps {}
  unmatched = replace(edit @open, [])
  match cases.find_where(case => case.tests.is_empty()) {
    some(default_at) => entries[default_at] = unmatched
    none => jumps.breaks = unmatched
  }

  depth = @jumps.size
  @jumps.push(jumps)
  for at, case in cases {
    @open.append(entries[at])
    @statements(case.body)
    if not case.falls_through { @jumps[depth].breaks.append(replace(edit @open, [])) }
  }

  @land_breaks()
}

fn Builder.repeat(edit self, condition: ExpressionId, body: BlockId, post: BlockId) {
  start = @start_loop()
  exits = @test(condition)
  @loop_body(body, exits)
  @statements(post)
  @end_loop(start)
}

// The counter has a slot of its own, since assigning to the key doesn't affect the next pass.
fn Builder.count(edit self, count: Count) {
  limit = @copied_value(count.limit)
  elements: Operand? = if count.elements is some(array) { @copied_value(array) } else { none }
  counter = @new_slot()
  @emit(:assign(counter), zero)

  start = @start_loop()
  exits = @compare(:less, :slot(counter), limit)
  @put(count.key, :slot(counter))
  if elements is some(element) { @put(count.value, element) }
  @loop_body(count.body, exits)
  @emit(:compute(counter, :add, :uint64), :slot(counter), one)
  @end_loop(start)
}

fn Builder.start_loop(edit self) -> Size {
  @emit(:start_loop([]))
  @steps.size - 1
}

fn Builder.loop_body(edit self, body: BlockId, take exits: List<Size>) {
  depth = @jumps.size
  @jumps.push(Jumps { breaks: exits })
  @statements(body)
  @open.append(@jumps[depth].continues)
}

// All paths go back through one last step, so that a pass is finished before the next begins.
fn Builder.end_loop(edit self, start: Size) {
  @emit(:pass)
  last = @steps.size - 1
  @steps[start].action = :start_loop(changed_slots(@steps[start..]))
  @steps[last].next = [start]
  @open = []
  @land_breaks()
}

fn changed_slots(steps: [Step]) -> List<Size> {
  claim every step in steps { only_changes(step, result) }

  var changed = Set<Size>()
  for done, step in steps {
    invariant every earlier in steps[..done] { only_changes(earlier, changed.keys()) }

    if step.action is :assign(slot) | :store(slot) | :compute(slot, _, _) { changed.add(slot) }
    if step.action is :call(call) {
      spec before = changed
      for slot in call.first_result..call.first_result + call.results.size {
        invariant every other: Size {
          if before.has(other) or call.first_result <= other < slot { changed.has(other) }
        }

        changed.add(slot)
      }
    }
  }

  changed.keys()
}

// Ends the innermost loop or switch.
fn Builder.land_breaks(edit self) {
  jumps = @jumps.pop() else panic("its jumps were pushed at its start")
  @open.append(jumps.breaks)
}

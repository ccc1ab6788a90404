// What's known at one point in a function: a range for each slot.
import big { Integer }
import ./arithmetic { result_range }
import ./graph { Cell, Operand, Step, can_read, can_take }
import ./range { Range, is_go_integer }

pub type State { pub readonly ranges: List<Range> }
  // So a range can't grow forever.
  claim every range in @ranges { range.has_go_bounds() }

pub fn State.new(take ranges: List<Range>) -> State {
  require every range in ranges { range.has_go_bounds() }
  claim result.ranges == ranges

  State { ranges }
}

pub spec fn State.allows(self, memory: [Cell]) -> Bool {
  every cell in memory {
    cell.slot < @ranges.size and @ranges[cell.slot].has(cell.value)
  }
}

pub spec fn State.has_grown_from(self, earlier: State) -> Bool {
  @ranges.size == earlier.ranges.size
    and every slot, range in @ranges { range.includes(earlier.ranges[slot]) }
}

pub fn State.range_of(self, operand: Operand) -> Range {
  claim every memory: List<Cell>, x: i128 {
    if @allows(memory) and can_read(operand, memory, x) { result.has(x) }
  }

  match operand {
    :constant(constant) => Range.only(constant)
    :slot(slot) => @ranges[slot]
  }
}

pub fn State.includes(self, other: State) -> Bool {
  require @ranges.size == other.ranges.size
  claim result == every slot, range in @ranges { range.includes(other.ranges[slot]) }
  claim if result {
    every memory: List<Cell> {
      if other.allows(memory) { @allows(memory) }
    }
  }

  for slot, range in @ranges {
    if not range.includes(other.ranges[slot]) { return false }
  }

  true
}

pub fn State.include(edit self, other: State) {
  require @ranges.size == other.ranges.size
  claim @has_grown_from(old self) and @has_grown_from(other)
  claim every memory: List<Cell> {
    if (old self).allows(memory) or other.allows(memory) { @allows(memory) }
  }

  for slot, range in other.ranges { @ranges[slot].include(range) }
}

// Grows one slot's range just enough to include `bound`.
pub fn State.stretch(edit self, slot: Size, bound: Integer) {
  proved require is_go_integer(bound)

  @ranges[slot].include(Range.only(bound))
}

// Replaces the ranges of the slots from `first` on, with a call's arguments or its results.
pub fn State.put(edit self, first: Size, ranges: [Range]) {
  require every range in ranges { range.has_go_bounds() }
  claim @ranges.size == (old @ranges).size
    and (ranges.is_empty() or first + ranges.size <= @ranges.size)
  claim every slot, range in @ranges {
    range
      == if 0 <= slot - first < ranges.size { ranges[slot - first] } else { (old @ranges)[slot] }
  }

  for i, range in ranges { @ranges[first + i] = range }
}

// Moves past a step. Returns false if no run gets past it.
pub fn State.advance(edit self, step: Step) -> Bool {
  claim every before: List<Cell>, after: List<Cell> {
    if (old self).allows(before) and can_take(step, before, after) { result and @allows(after) }
  }

  left = @range_of(step.left)
  right = @range_of(step.right)
  match step.action {
    :pass | :start_loop(_) => {}
    :call(_) => panic("a call is followed into its helper instead")
    :assign(target) => @ranges[target] = left
    :store(target) => @ranges[target].include(left)
    :compute(target, operator, type) => @ranges[target] = result_range(operator, type, left, right)
    :assume(comparison) => {
      (narrow_left, narrow_right) = comparison.narrow(left, right) else return false
      if step.left is :slot(slot) { @ranges[slot] = narrow_left }
      if step.right is :slot(slot) { @ranges[slot] = narrow_right }
    }
  }

  true
}
